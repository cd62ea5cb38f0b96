// A set of block or file numbers that's quick to count, and to take the lowest number from.

import bitset { BitSet }

pub type NumberSet {
  members: BitSet = BitSet.new(),
  pub readonly size: Size = 0,
  // No member is below this, so a search needn't start from 0.
  floor: Size = 0,
}

pub fn NumberSet.new() -> NumberSet { NumberSet {} }

pub fn NumberSet.has(self, number: Int) -> Bool { @members.has(number) }

pub fn NumberSet.add(edit self, number: Size) {
  if not @members.add(number) { return }
  @floor = if @size == 0 { number } else { min(@floor, number) }
  @size += 1
}

pub fn NumberSet.remove(edit self, number: Size) {
  if not @members.remove(number) { return }
  if number == @floor { @floor += 1 }
  @size -= 1
}

// Returns the lowest member that's `from` or more.
pub fn NumberSet.first_from(self, from: Int) -> Size? {
  if @size == 0 { none } else { @members.first_from(max(from, @floor)) }
}

// Returns the lowest member, and remembers where it was for the next search.
pub fn NumberSet.lowest(edit self) -> Size? {
  number = try @first_from(0)
  @floor = number
  number
}
