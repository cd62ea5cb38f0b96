// One of the device's tables of fixed-size entries, such as its directory slots.
//
// The table keeps an image of what its blocks should hold, with zeros in every entry that isn't in
// use. Blocks are only ever written from that image, so changing one entry also wipes the remnants
// around it, at no cost.

import bitset { BitSet }
import ../device { Device, block_size }
import ./number_set { NumberSet }
import ./store { Store }
import ./zeros { is_zeros }

pub type EntrySize = Int where 1 <= it <= block_size

// Blocks are counted from the table's first.
pub type Table {
  pub readonly first_block: Size,
  pub readonly entry_size: EntrySize,
  pub readonly image: List<u8>,
  // The blocks that the next flush will write.
  changed: NumberSet = NumberSet.new(),
  // The blocks that hold remnants, and which entries of each block are remnants.
  pub readonly stale: NumberSet = NumberSet.new(),
  remnants: List<BitSet>,
}
  claim @image.size == @remnants.size * block_size and block_size % @entry_size == 0
  claim every block: Int {
    if @changed.has(block) or @stale.has(block) { 0 <= block < @remnants.size }
  }

// Returns a table with no entries in use, for the blocks from `first_block` up to `end_block`.
pub fn Table.new(first_block: Size, end_block: Size, entry_size: EntrySize) -> Table {
  require first_block <= end_block, block_size % entry_size == 0
  claim result.covers(first_block, end_block, entry_size)
  claim every entry: Int { is_blank(result.entry(entry)) }

  block_count = end_block - first_block
  Table {
    first_block,
    entry_size,
    image: List.filled(block_count * block_size, u8(0)),
    remnants: List.filled(block_count, BitSet.new()),
  }
}

pub fn Table.get(self, entry: Size) -> [u8] {
  claim result == @entry(entry)

  @image.chunk(entry, @entry_size)
}

fn Table.block_of(self, entry: Size) -> Size { entry * @entry_size / block_size }

// Changes an entry, which reaches the device at the next flush.
pub fn Table.set(edit self, entry: Size, bytes: [u8]) {
  require bytes.size == @entry_size
  claim @entry(entry) == bytes and @only_changed(old self, entry)
  claim identical(@stale, old @stale)
  claim if (old self).entry(entry) == bytes { identical(self, old self) }

  if @get(entry) == bytes { return }
  spec before = @image
  @image.chunk(entry, @entry_size).copy_from(bytes)
  proof entry_is_in_one_block(before, @image, @entry_size, entry)
  @changed.add(@block_of(entry))
}

// Gives up an entry without a write, so what the device has there becomes a remnant.
pub fn Table.abandon(edit self, entry: Size) {
  claim is_blank(@entry(entry)) and @only_changed(old self, entry)

  if is_zeros(@get(entry)) { return }
  spec before = @image
  @image.chunk(entry, @entry_size).fill(0)
  proof entry_is_in_one_block(before, @image, @entry_size, entry)
  block = @block_of(entry)
  @stale.add(block)
  @remnants[block].add(entry % (block_size / @entry_size))
}

// Takes the entries that have been set to be on the device already, and whatever else is there to
// be remnants.
pub fn Table.find_remnants(edit self, device: Device) {
  claim @keeps_entries(old self) and @tracks(device) and @is_flushed()
  claim if device.blocks(@first_block, @end_block()) == @image { @is_scrubbed() }

  for block in 0..@remnants.size {
    invariant @keeps_entries(old self)
    invariant every n in 0..block {
      not @changed.has(n) and (@stale.has(n) or @is_written(device, n))
    }

    invariant if device.blocks(@first_block, @end_block()) == @image {
      every n in 0..block { not @stale.has(n) }
    }

    @note_written(block)
    found = device.read(@first_block + block)
    wanted = @image.chunk(block, block_size)
    if found == wanted { continue }
    @stale.add(block)
    for entry in 0..block_size / @entry_size {
      if found.chunk(entry, @entry_size) != wanted.chunk(entry, @entry_size) {
        @remnants[block].add(entry)
      }
    }
  }
}

pub fn Table.remnant_count(self) -> Int { @remnants.sum(entries => entries.count()) }

// Writes each block that has changed, once.
pub fn Table.flush(edit self, edit store: Store) {
  proved require @tracks(store.device)
  claim @keeps_entries(old self) and @tracks(store.device) and @is_flushed()
  claim @only_wrote_here(store, old store)
  claim if (old self).is_scrubbed() { @is_scrubbed() }
  claim if (old self).is_flushed() { store.device.writes == old store.device.writes }

  while @changed.lowest() is some(block) {
    invariant @keeps_entries(old self) and @tracks(store.device)
    invariant if (old self).is_flushed() {
      @is_flushed() and store.device.writes == old store.device.writes
    }

    store.write_table(@first_block + block, @image.chunk(block, block_size))
    @note_written(block)
  }
}

// Scrubs up to `max_writes` blocks, apart from those that have one of `spared_entries`, and
// returns how many.
pub fn Table.scrub(edit self, edit store: Store, max_writes: Size, spared_entries: [Size]) -> Size {
  proved require @tracks(store.device) and @is_flushed()
  claim @keeps_entries(old self) and @tracks(store.device) and @is_flushed()
  claim result <= max_writes and @only_wrote_here(store, old store)
  claim if result < max_writes and spared_entries.is_empty() { @is_scrubbed() }

  spared_blocks = Set.of(spared_entries.map(entry => @block_of(entry)))
  var writes = 0, from = 0
  while writes < max_writes and @stale.first_from(from) is some(block) {
    invariant if spared_entries.is_empty() {
      every n: Int {
        if @stale.has(n) { n >= from }
      }
    }

    from = block + 1
    if spared_blocks.has(block) { continue }
    store.scrub_table(@first_block + block, @image.chunk(block, block_size))
    @note_written(block)
    writes += 1
  }

  writes
}

fn Table.note_written(edit self, block: Size) {
  claim @keeps_entries(old self)
  claim every n: Int { @changed.has(n) == (n != block and (old @changed).has(n)) }
  claim every n: Int { @stale.has(n) == (n != block and (old @stale).has(n)) }

  @changed.remove(block)
  @stale.remove(block)
  @remnants[block].clear()
}

// The claims above are written in these terms.

// Whether this is a table of such entries, in the blocks from `first_block` up to `end_block`.
pub spec fn Table.covers(self, first_block: Int, end_block: Int, entry_size: Int) -> Bool {
  @first_block == first_block and @end_block() == end_block and @entry_size == entry_size
}

pub spec fn Table.end_block(self) -> Int { @first_block + @remnants.size }

// What the device should hold for an entry. One that's outside the table has no bytes.
pub spec fn Table.entry(self, entry: Int) -> [u8] { entry_in(@image, @entry_size, entry) }

pub spec fn entry_in(image: [u8], entry_size: Int, entry: Int) -> [u8] {
  opaque
  start = entry * entry_size
  if 0 <= start <= start + entry_size <= image.size { image[start..start + entry_size] } else { [] }
}

pub spec fn is_blank(bytes: [u8]) -> Bool {
  every byte in bytes { byte == 0 }
}

pub spec fn Table.keeps_entries(self, before: Table) -> Bool {
  @covers(before.first_block, before.end_block(), before.entry_size) and @image == before.image
}

// Whether this is the same table, and has noted each block that it has changed since then.
pub spec fn Table.follows(self, before: Table) -> Bool {
  @covers(before.first_block, before.end_block(), before.entry_size) and every device: Device {
    if before.tracks(device) { @tracks(device) }
  }
}

pub spec fn Table.only_changed(self, before: Table, entry: Int) -> Bool {
  @follows(before) and every other: Int { other == entry or @entry(other) == before.entry(other) }
}

spec fn Table.byte(self, block: Int, offset: Int) -> u8 { byte_in(@image, block, offset) }

spec fn byte_in(image: [u8], block: Int, offset: Int) -> u8 {
  opaque
  image.get(block * block_size + offset) else 0
}

spec fn Table.is_pending(self, block: Int) -> Bool { @changed.has(block) or @stale.has(block) }

// Whether the device has the image in every block that isn't waiting for a flush or a scrub.
pub spec fn Table.tracks(self, device: Device) -> Bool {
  every block in 0..@remnants.size { @is_pending(block) or @is_written(device, block) }
}

spec fn Table.is_written(self, device: Device, block: Int) -> Bool {
  every offset in 0..block_size {
    device.byte(@first_block + block, offset) == @byte(block, offset)
  }
}

pub spec fn Table.is_flushed(self) -> Bool {
  every block: Int { not @changed.has(block) }
}

pub spec fn Table.is_scrubbed(self) -> Bool {
  every block: Int { not @stale.has(block) }
}

// Whether the store is just as it was, apart from this table's blocks.
pub spec fn Table.only_wrote_here(self, store: Store, before: Store) -> Bool {
  store.keeps_contents(before) and every block: Int {
    @first_block <= block < @end_block() or store.device.has_same_block(before.device, block)
  }
}

// Changing an entry changes no other entry, and no other block.
proof fn entry_is_in_one_block(before: [u8], after: [u8], entry_size: EntrySize, entry: Size) {
  spec start = entry * entry_size

  require block_size % entry_size == 0, after.size == before.size
  require every at in 0..after.size { start <= at < start + entry_size or after[at] == before[at] }

  claim every other: Int {
    other == entry or entry_in(after, entry_size, other) == entry_in(before, entry_size, other)
  }

  claim every block: Int {
    block == start / block_size or every offset in 0..block_size {
      byte_in(after, block, offset) == byte_in(before, block, offset)
    }
  }

  prove start % block_size + entry_size <= block_size
}

// A table with nothing left to write is on the device, byte for byte.
pub proof fn is_on_device(table: Table, device: Device) {
  require table.tracks(device), table.is_flushed(), table.is_scrubbed()
  require table.end_block() <= device.block_count()
  claim device.blocks(table.first_block, table.end_block()) == table.image

  prove every at in 0..table.image.size {
    device.bytes[table.first_block * block_size + at] == table.image[at]
  } by {
    prove device.byte(table.first_block + at / block_size, at % block_size)
      == table.byte(at / block_size, at % block_size)
  }
}

// Every byte of a table is in some entry.
pub proof fn has_blank_entries(image: [u8], entry_size: EntrySize) {
  require image.size % entry_size == 0
  require every entry: Int { is_blank(entry_in(image, entry_size, entry)) }
  claim is_blank(image)

  prove every at in 0..image.size { image[at] == 0 } by {
    prove entry_in(image, entry_size, at / entry_size)[at % entry_size] == image[at]
  }
}
