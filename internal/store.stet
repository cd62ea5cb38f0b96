// Owns the device, and keeps track of its data blocks: which are free, and which hold remnants.
//
// A block's contents are its first `used` bytes, and a free block has none. Nothing after them can
// be read from here, and every write of the block replaces what's after them with zeros.

import ../device { Device, block_size }
import ./number_set { NumberSet }
import ./zeros { is_zeros, nonzero_size }

// A position in a block, or a number of its bytes.
pub type Offset = Int where 0 <= it <= block_size

// `written` is where the block's last nonzero byte ends on the device.
type Fill { used: u16, written: u16 } where used <= block_size and written <= block_size

fn Fill.has_remnants(self) -> Bool { @written > @used }

pub type Store {
  pub readonly device: Device,
  // The blocks before this one hold the tables, and their fills aren't used.
  pub readonly first_block: Size,
  fills: List<Fill>,
  // Free blocks that hold only zeros.
  pub readonly blank: NumberSet = NumberSet.new(),
  // Free blocks that hold remnants.
  pub readonly freed: NumberSet = NumberSet.new(),
  // Blocks in use that hold remnants after their contents.
  pub readonly ends: NumberSet = NumberSet.new(),
  // How many writes were made only to wipe remnants.
  pub readonly scrub_writes: Size = 0,
}
  claim @first_block <= @fills.size and @fills.size == @device.bytes.size / block_size

  // Every remnant on the device is tracked.
  claim every block in @first_block..@fills.size {
    every offset in @fills[block].written..block_size { @device.byte(block, offset) == 0 }
  }

  claim every block in @first_block..@fills.size {
    if @fills[block].has_remnants() { @freed.has(block) or @ends.has(block) }
  }

  // A block that's in use is never offered as a free one.
  claim every block: Int {
    if @blank.has(block) or @freed.has(block) {
      @first_block <= block < @fills.size and @fills[block].used == 0
    }
  }

  // Each free block is counted once.
  claim every block in @first_block..@fills.size {
    if @fills[block].used == 0 {
      @freed.has(block) == @fills[block].has_remnants() and @blank.has(block) != @freed.has(block)
    }
  }

// Takes over a device, given how much of each block is in use. Whatever else is in its data blocks
// is a remnant.
pub fn Store.new(take device: Device, first_block: Size, used: [Offset]) -> Store {
  require first_block <= used.size, used.size == device.block_count()
  claim identical(result.device, device) and result.first_block == first_block
  claim result.sizes().size == used.size
  claim every block in 0..used.size {
    result.sizes()[block] == if block < first_block { 0 } else { used[block] }
  }

  var fills = List.filled(used.size, Fill { used: 0, written: 0 })
  var blank = NumberSet.new(), freed = NumberSet.new(), ends = NumberSet.new()
  for block in first_block..used.size {
    fill = Fill { used: u16(used[block]), written: u16(nonzero_size(device.read(block))) }
    fills[block] = fill
    if fill.used == 0 {
      if fill.has_remnants() { freed.add(block) } else { blank.add(block) }
    } else if fill.has_remnants() {
      ends.add(block)
    }
  }

  Store { device, first_block, fills, blank, freed, ends }
}

pub fn Store.free_blocks(self) -> Int { @blank.size + @freed.size }

pub fn Store.contents(self, block: Size) -> [u8] {
  claim block < @sizes().size and result.size == @sizes()[block]
  claim every offset in 0..result.size { result[offset] == @device.byte(block, offset) }

  @device.read(block)[..@fills[block].used]
}

// Takes a free block, and makes its contents `at` zeros followed by `bytes`.
pub fn Store.allocate(edit self, at: Offset, bytes: [u8]) -> Size {
  require 0 < at + bytes.size <= block_size

  // The block was nobody's, and nothing that it held is left in it.
  claim @first_block <= result < (old self).sizes().size and (old self).sizes()[result] == 0
  claim @sizes() == (old self).sizes().with_item_at(result, at + bytes.size)
  claim @only_wrote(old self, result)
  claim @free_blocks() == (old self).free_blocks() - 1
  claim every offset in 0..block_size {
    @device.byte(result, offset)
      == if at <= offset < at + bytes.size { bytes[offset - at] } else { 0 }
  }

  // Data has to be written anyway, so it goes over remnants, which saves scrubbing them. Zeros
  // needn't be written at all, if they go in a blank block.
  found = if is_zeros(bytes) {
    @blank.lowest() else @freed.lowest()
  } else {
    @freed.lowest() else @blank.lowest()
  }

  block = found else panic("the caller checks that there's a free block")
  @write(block, at, bytes)
  block
}

// Puts `bytes` in a block at `at`. If its contents end before that, the gap reads as zeros. The
// block is only written if that changes it, or if it has remnants that can't wait.
pub fn Store.write(edit self, block: Size, at: Offset, bytes: [u8]) {
  require @first_block <= block < @fills.size, 0 < at + bytes.size <= block_size
  spec old_size = (old self).sizes()[block]

  claim @first_block <= block < (old self).sizes().size
  claim @sizes() == (old self).sizes().with_item_at(block, max(old_size, at + bytes.size))
  claim @only_wrote(old self, block)
  claim @free_blocks() == (old self).free_blocks() - if old_size == 0 { 1 } else { 0 }
  claim every offset in 0..max(old_size, at + bytes.size) {
    @device.byte(block, offset)
      == if at <= offset < at + bytes.size {
        bytes[offset - at]
      } else if offset < old_size {
        (old @device).byte(block, offset)
      } else {
        0
      }
  }

  // Only a block that was in use, and that isn't written, can keep remnants after its contents.
  claim @is_clean(block) or (old_size > 0 and identical(@device, old @device))

  // Unless its contents grow, it's written just when they change.
  claim if at + bytes.size <= old_size {
    is_changed = any i in 0..bytes.size { bytes[i] != (old @device).byte(block, at + i) }
    @device.writes == old @device.writes + if is_changed { 1 } else { 0 }
  }

  size = max(@contents(block).size, at + bytes.size)
  if not would_change(@contents(block), at, bytes) {
    @extend(block, size)
  } else if bytes.size == size {
    @rewrite(block, bytes)
  } else {
    @rewrite(block, merged(@contents(block), at, bytes)[..size])
  }
}

// Whether `bytes` differ from the contents at `at`. All that's past their end counts as zeros.
fn would_change(contents: [u8], at: Offset, bytes: [u8]) -> Bool {
  claim result == any i in 0..bytes.size { bytes[i] != (contents.get(at + i) else 0) }

  replaced = contents[min(at, contents.size)..].first_items(bytes.size)
  bytes[..replaced.size] != replaced or not is_zeros(bytes[replaced.size..])
}

// Returns a whole block that has the contents, with `bytes` put at `at`, and otherwise zeros.
fn merged(contents: [u8], at: Offset, bytes: [u8]) -> [u8; block_size] {
  var whole = [u8(0); block_size]
  whole[..contents.size].copy_from(contents)
  whole[at..at + bytes.size].copy_from(bytes)
  whole
}

// Extends a block's contents to `size` with zeros. That takes no write, unless it has to be wiped.
fn Store.extend(edit self, block: Size, size: Offset) {
  require @first_block <= block < @fills.size, size > 0, size >= @fills[block].used

  if @needs_wiping(block, size) { @scrub(block) }
  @fills[block].used = u16(size)
  @blank.remove(block)
}

// Whether a block has to be wiped before zeros extend its contents to `size`. Remnants under those
// zeros would be read in their place, and any in a free block may be another learner's.
fn Store.needs_wiping(self, block: Size, size: Offset) -> Bool {
  fill = @fills[block]
  fill.has_remnants() and (fill.used == 0 or not is_zeros(@device.read(block)[fill.used..size]))
}

// Deletes all but the first `size` bytes of a block's contents, and frees it if that leaves none.
// The bytes stay on the device for now.
pub fn Store.cut(edit self, block: Size, size: Offset) {
  require @first_block <= block < @fills.size, size <= @fills[block].used
  claim @sizes() == (old self).sizes().with_item_at(block, size)
  claim identical(@device, old @device) and @first_block == old @first_block
  claim @free_blocks()
    == (old self).free_blocks() + if size == 0 and (old self).sizes()[block] > 0 { 1 } else { 0 }

  @fills[block].used = u16(size)
  has_remnants = @fills[block].has_remnants()
  if size == 0 {
    @ends.remove(block)
    if has_remnants { @freed.add(block) } else { @blank.add(block) }
  } else if has_remnants {
    @ends.add(block)
  }
}

// Scrubs up to `max_writes` free blocks, and returns how many. Of those that hold remnants, it
// leaves the lowest `spared_count`, which are the next to be allocated. Leaving any others would
// move the file that gets them, and its links could then take more writes.
pub fn Store.scrub_freed(edit self, max_writes: Size, spared_count: Size) -> Size {
  claim result <= max_writes and @keeps_contents(old self) and @keeps_tables(old self)
  claim if result < max_writes and spared_count == 0 {
    every block: Int { not @freed.has(block) }
  }

  var writes = 0
  while writes < max_writes and @freed.size > spared_count {
    next = if spared_count == 0 { @freed.lowest() } else { @freed.highest() }
    block = next else panic("a set with a size has a member")
    @scrub(block)
    writes += 1
  }

  writes
}

// Scrubs the ends of up to `max_writes` blocks, apart from `spared_blocks`, and returns how many.
pub fn Store.scrub_ends(edit self, max_writes: Size, spared_blocks: Set<Size>) -> Size {
  claim result <= max_writes and @keeps_contents(old self) and @keeps_tables(old self)
  claim if result < max_writes and spared_blocks.is_empty() {
    every block: Int { not @ends.has(block) }
  }

  claim every block: Int {
    if @freed.has(block) { (old @freed).has(block) }
  }

  var writes = 0, from = 0
  while writes < max_writes and @ends.first_from(from) is some(block) {
    invariant if spared_blocks.is_empty() {
      every n: Int {
        if @ends.has(n) { n >= from }
      }
    }

    from = block + 1
    if spared_blocks.has(block) { continue }
    @scrub(block)
    writes += 1
  }

  writes
}

// Wipes a block's remnants, and keeps its contents.
fn Store.scrub(edit self, block: Size) {
  require @first_block <= block < @fills.size, @fills[block].has_remnants()
  claim @keeps_contents(old self) and @keeps_tables(old self)
  claim every n: Int { @freed.has(n) == (n != block and (old @freed).has(n)) }
  claim every n: Int { @ends.has(n) == (n != block and (old @ends).has(n)) }

  size = @fills[block].used
  var kept = [u8(0); block_size]
  kept[..size].copy_from(@contents(block))
  @rewrite(block, kept[..size])
  @scrub_writes += 1
}

// Gives a block these contents and no remnants. Every write of a data block is made here, and
// it's inline for speed.
inline fn Store.rewrite(edit self, block: Size, contents: [u8]) {
  require @first_block <= block < @fills.size, contents.size <= block_size

  @device.write(block, contents)
  @fills[block] = Fill { used: u16(contents.size), written: u16(nonzero_size(contents)) }
  @freed.remove(block)
  @ends.remove(block)
  if contents.is_empty() { @blank.add(block) } else { @blank.remove(block) }
}

pub fn Store.write_table(edit self, block: Size, bytes: [u8]) {
  require block < @first_block
  claim @sizes() == (old self).sizes() and @only_wrote(old self, block)
  claim every offset in 0..block_size { @device.byte(block, offset) == (bytes.get(offset) else 0) }

  @device.write(block, bytes)
}

// Writes a table's block only to wipe its remnants.
pub fn Store.scrub_table(edit self, block: Size, bytes: [u8]) {
  @write_table(block, bytes)
  @scrub_writes += 1
}

// The claims above are written in these terms.

// How many bytes at the start of each block are its contents.
pub spec fn Store.sizes(self) -> [Int] {
  opaque

  claim result.size == @fills.size
  claim every block in 0..@fills.size { result[block] == @fills[block].used }

  @fills.map(fill => Int(fill.used))
}

// Whether every block but this one is on the device just as it was.
pub spec fn Store.only_wrote(self, before: Store, block: Int) -> Bool {
  @first_block == before.first_block and every other: Int {
    other == block or @device.has_same_block(before.device, other)
  }
}

// Whether a block holds only zeros after its contents, and so only zeros if it's free.
pub spec fn Store.is_clean(self, block: Int) -> Bool {
  every offset in (@sizes().get(block) else 0)..block_size { @device.byte(block, offset) == 0 }
}

pub spec fn Store.is_spotless(self) -> Bool {
  every block in @first_block..@sizes().size { @is_clean(block) }
}

// Whether every data block has the contents that it had.
pub spec fn Store.keeps_contents(self, before: Store) -> Bool {
  @sizes() == before.sizes()
    and @first_block == before.first_block
    and @free_blocks() == before.free_blocks()
    and every block in @first_block..@sizes().size {
      every offset in 0..@sizes()[block] {
        @device.byte(block, offset) == before.device.byte(block, offset)
      }
    }
}

// Whether the blocks before the data are on the device just as they were.
pub spec fn Store.keeps_tables(self, before: Store) -> Bool {
  @first_block == before.first_block
    and every block in 0..@first_block { @device.has_same_block(before.device, block) }
}

// Every remnant is tracked, so a store that's tracking none has none.
pub proof fn tracking_is_enough(store: Store) {
  require every block: Int { not store.freed.has(block) and not store.ends.has(block) }
  claim store.is_spotless()
}
