// One of the device's tables of fixed-size entries, such as its directory slots.
//
// The table keeps an image of what its blocks should hold, with zeros in every entry that isn't in
// use. Blocks are only ever written from that image, so changing one entry also wipes the remnants
// around it, at no cost.

import ../device { Device, block_size }
import ./number_set { NumberSet }
import ./store { Store }

pub type EntrySize = Int where 1 <= it <= block_size

// Blocks are counted from the table's first.
pub type Table {
  first_block: Size,
  entry_size: EntrySize,
  image: List<u8>,
  // The blocks that the next flush will write.
  changed: NumberSet = NumberSet.new(),
  // The blocks that hold remnants, and how many entries of each block are remnants.
  stale: NumberSet = NumberSet.new(),
  remnants: List<u16>,
}

// Returns a table with no entries in use, for the blocks from `first_block` up to `end_block`.
pub fn Table.new(first_block: Size, end_block: Size, entry_size: EntrySize) -> Table {
  require first_block <= end_block, block_size % entry_size == 0

  block_count = end_block - first_block
  Table {
    first_block,
    entry_size,
    image: List.filled(block_count * block_size, u8(0)),
    remnants: List.filled(block_count, u16(0)),
  }
}

pub fn Table.get(self, entry: Size) -> [u8] { @image.chunk(entry, @entry_size) }

fn Table.block_of(self, entry: Size) -> Size { entry * @entry_size / block_size }

// Changes an entry, which reaches the device at the next flush.
pub fn Table.set(edit self, entry: Size, bytes: [u8]) {
  require bytes.size == @entry_size

  if @get(entry) == bytes { return }
  @image.chunk(entry, @entry_size).copy_from(bytes)
  @changed.add(@block_of(entry))
}

// Gives up an entry without a write, so what the device has there becomes a remnant.
pub fn Table.abandon(edit self, entry: Size) {
  if @get(entry).all(byte => byte == 0) { return }
  @image.chunk(entry, @entry_size).fill(0)
  block = @block_of(entry)
  @stale.add(block)
  @remnants[block] += 1
}

// Takes the entries that have been set to be on the device already, and whatever else is there to
// be remnants.
pub fn Table.find_remnants(edit self, device: Device) {
  for block in 0..@remnants.size {
    @note_written(block)
    found = device.read(@first_block + block)
    wanted = @image.chunk(block, block_size)
    if found == wanted { continue }
    @stale.add(block)
    for entry in 0..block_size / @entry_size {
      if found.chunk(entry, @entry_size) != wanted.chunk(entry, @entry_size) {
        @remnants[block] += 1
      }
    }
  }
}

pub fn Table.remnant_count(self) -> Int { @remnants.sum(count => Int(count)) }

// Writes each block that has changed, once.
pub fn Table.flush(edit self, edit store: Store) {
  while @changed.lowest() is some(block) {
    store.write_table(@first_block + block, @image.chunk(block, block_size))
    @note_written(block)
  }
}

// Scrubs up to `max_writes` blocks, apart from those that have an entry in `spared`, and returns
// how many.
pub fn Table.scrub(edit self, edit store: Store, max_writes: Size, spared: [Size]) -> Size {
  claim result <= max_writes and store.keeps_contents(old store)

  var writes = 0, from = 0
  while writes < max_writes and @stale.first_from(from) is some(block) {
    from = block + 1
    if spared.any(entry => @block_of(entry) == block) { continue }
    store.scrub_table(@first_block + block, @image.chunk(block, block_size))
    @note_written(block)
    writes += 1
  }

  writes
}

fn Table.note_written(edit self, block: Size) {
  @changed.remove(block)
  @stale.remove(block)
  @remnants[block] = 0
}
