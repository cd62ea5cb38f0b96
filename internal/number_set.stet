// A set of block or file numbers that's quick to count, and to take the lowest or highest from.

import bitset { BitSet }

pub type NumberSet {
  members: BitSet = BitSet.new(),
  pub readonly size: Size = 0,
  // No member is below this, so a search needn't start from 0.
  floor: Size = 0,
  // Nor is any above this.
  ceiling: Size = 0,
  // The members again, in a form that a proof can count.
  counted: ProofOnly<SpecSet<Int>> = proof_only(SpecSet<Int>()),
}
  claim every n: Int {
    if @members.has(n) { n >= @floor }
  }
  claim @size == @counted.size() and every n: Int { @counted.has(n) == @members.has(n) }

pub fn NumberSet.new() -> NumberSet {
  claim every n: Int { not result.has(n) }

  NumberSet {}
}

pub fn NumberSet.has(self, number: Int) -> Bool { @members.has(number) }

pub fn NumberSet.add(edit self, number: Size) {
  claim every n: Int { @has(n) == (n == number or (old self).has(n)) }
  claim @size == old @size + if (old self).has(number) { 0 } else { 1 }

  if not @members.add(number) { return }
  @counted = proof_only(@counted.with_key(number))
  @floor = if @size == 0 { number } else { min(@floor, number) }
  @ceiling = if @size == 0 { number } else { max(@ceiling, number) }
  @size += 1
}

pub fn NumberSet.remove(edit self, number: Size) {
  claim every n: Int { @has(n) == (n != number and (old self).has(n)) }
  claim @size == old @size - if (old self).has(number) { 1 } else { 0 }

  if not @members.remove(number) { return }
  @counted = proof_only(@counted.without(number))
  if number == @floor { @floor += 1 }
  @size -= 1
}

// Returns the lowest member that's `from` or more.
pub fn NumberSet.first_from(self, from: Int) -> Size? {
  claim if result is some(found) { found >= from and @has(found) }
  claim every n: Int {
    if n >= from and @has(n) { result is some(found) and found <= n }
  }

  if @size == 0 { none } else { @members.first_from(max(from, @floor)) }
}

// Returns the lowest member, and remembers where it was for the next search.
pub fn NumberSet.lowest(edit self) -> Size? {
  claim if result is some(found) {
    @has(found)
  } else {
    every n: Int { not @has(n) }
  }

  claim @size == old @size and every n: Int { @has(n) == (old self).has(n) }

  number = try @first_from(0)
  @floor = number
  number
}

// The same, for the highest.
pub fn NumberSet.highest(edit self) -> Size? {
  claim if result is some(found) { @has(found) } else { @size == 0 }
  claim @size == old @size and every n: Int { @has(n) == (old self).has(n) }

  if @size == 0 { return none }

  // A BitSet only searches upward, but it's quick to count, so this skips the empty stretches.
  stride = 1024
  while @ceiling >= stride and @members.count_in(@ceiling - stride, @ceiling + 1) == 0 {
    @ceiling -= stride
  }

  while not @has(@ceiling) { @ceiling -= 1 }
  @ceiling
}
