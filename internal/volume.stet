// Every learner's files, by number. Callers check names, owners and space first, and flush once
// they've made a change.

import ../device { Device, block_size }
import ./catalog {
  Catalog, File, accounts_for, are_bits_of, are_only_in, blocks_of, has_no_repeats, moves_blocks,
}
import ./layout { Layout, blocks_for }
import ./number_set { NumberSet }
import ./store { Store, nonzero_size }
import ./table { Table, entry_in, is_blank }

// A file that's about to be written up to `size`. It has no number if it doesn't exist yet.
pub data PlannedWrite { number: Size?, size: Size }

// What the planned writes will overwrite: how many free blocks, which blocks in use, and the slots
// and records of which files.
data Spared {
  free_blocks: Size = 0,
  ends: List<Size> = [],
  slots: List<Size> = [],
  records: List<Size> = [],
}

pub type Volume {
  pub readonly layout: Layout,
  pub readonly store: Store,
  in_use: Table,
  pub readonly slots: Table,
  pub readonly records: Table,
  pub readonly links: Table,
  pub readonly files: List<File?>,
  pub readonly unused_numbers: NumberSet,
}
  claim @layout.is_in_order() and @layout.block_count == @store.sizes().size
  claim @store.first_block == @layout.data and @in_use.covers(@layout.in_use, @layout.slots, 1)
  claim @slots.covers(@layout.slots, @layout.records, layout.slot_size)
  claim @records.covers(@layout.records, @layout.links, layout.record_size)
  claim @links.covers(@layout.links, @layout.data, layout.link_size)

  claim every number: Int {
    @unused_numbers.has(number) == (@files.get(number) is some(none))
  }

  // What the store has in use is exactly what the files hold.
  claim accounts_for(@files, @store.sizes(), @layout.data)

  // Every remnant in a table is tracked.
  claim @in_use.tracks(@store.device) and @slots.tracks(@store.device)
  claim @records.tracks(@store.device) and @links.tracks(@store.device)

  // What the tables should hold is the files that exist, and nothing else.
  claim are_slots_of(@slots.image, @files) and are_records_of(@records.image, @files)
  claim are_links_of(@links.image, @files) and are_bits_of(@in_use.image, @files)

  // The header and the bits are never scrubbed, since they never hold remnants.
  claim @layout.heads(@store.device) and @in_use.is_scrubbed()

// Makes a volume with no files. Whatever the device held before becomes remnants.
pub fn Volume.format(take device: Device, plan: Layout) -> Volume {
  proved require plan.is_in_order() and plan.block_count == device.block_count()
  claim result.is_flushed() and every entry in result.files { entry is none }

  device.write(0, plan.header())
  for block in plan.in_use..plan.slots {
    invariant plan.heads(device) and device.block_count() == plan.block_count
    invariant is_blank(device.blocks(plan.in_use, block))

    if nonzero_size(device.read(block)) > 0 { device.write(block, []) }
  }

  Volume.open(device, Catalog.empty(plan))
}

// Takes over a device that has the catalog's files. Nothing is stored about remnants, so they're
// found by comparing the device with what those files account for.
pub fn Volume.open(take device: Device, take catalog: Catalog) -> Volume {
  proved require catalog.is_sound() and catalog.is_on(device)
  claim result.is_flushed() and identical(result.files, catalog.files)

  Catalog { layout: plan, files, used } = take catalog
  var in_use = Table.new(plan.in_use, plan.slots, 1)
  var slots = Table.new(plan.slots, plan.records, layout.slot_size)
  var records = Table.new(plan.records, plan.links, layout.record_size)
  var links = Table.new(plan.links, plan.data, layout.link_size)
  var unused_numbers = NumberSet.new()
  for number, entry in files {
    invariant in_use.covers(plan.in_use, plan.slots, 1)
    invariant slots.covers(plan.slots, plan.records, layout.slot_size)
    invariant records.covers(plan.records, plan.links, layout.record_size)
    invariant links.covers(plan.links, plan.data, layout.link_size)
    invariant are_slots_of(slots.image, files[..number])
    invariant are_records_of(records.image, files[..number])
    invariant are_links_of(links.image, files[..number])
    invariant are_bits_of(in_use.image, files[..number])
    invariant every n: Int {
      unused_numbers.has(n) == (files[..number].get(n) is some(none))
    }

    if entry is some(file) {
      spec before = links.image
      link_blocks(edit links, file.blocks)
      proof relink_one_file(files[..number] + [none], before, number, file, links.image)
      prove (files[..number] + [none]).with_item_at(number, file) == files[..number + 1]
      slots.set(number, layout.encode_slot(file.name))
      records.set(number, file.record())
      mark_in_use(edit in_use, number, true)
    } else {
      unused_numbers.add(number)
    }
  }

  proof layout.same_bits(in_use.image, device.blocks(plan.in_use, plan.slots))
  in_use.find_remnants(device)
  slots.find_remnants(device)
  records.find_remnants(device)
  links.find_remnants(device)
  store = Store.new(device, plan.data, used)
  prove store.sizes() == used
  Volume { layout: plan, store, in_use, slots, records, links, files, unused_numbers }
}

pub fn Volume.file(self, number: Size) -> read File { existing(@files, number) }

// Returns up to `count` of a file's bytes, starting at `at`.
pub fn Volume.read(self, number: Size, at: Size, count: Size) -> List<u8> {
  claim result == part_of(@contents(number), at, count)

  file = @file(number)
  end = min(at + count, file.size)
  var bytes = List<u8>(), next = at
  bytes.reserve(max(end - at, 0))
  while next < end {
    invariant at <= next and bytes == part_of(@contents(number), at, min(next - at, count))

    part = @store.contents(file.blocks[next / block_size])[next % block_size..]
    bytes.extend(part.first_items(end - next))
    next += part.size
  }

  bytes
}

// Makes an empty file, and returns its number.
pub fn Volume.create(edit self, owner: Str, name: Str) -> Size {
  claim (old @files).get(result) is some(none) and @is_named(result, owner, name)
  claim @contents(result).size == 0
    and @only_changed(old self, result)
    and @gave_no_blocks(old self)

  number = @unused_numbers.lowest() else panic("the caller checks that a number is unused")
  @unused_numbers.remove(number)
  file = File { owner, name }
  @slots.set(number, layout.encode_slot(name))
  @records.set(number, file.record())
  mark_in_use(edit @in_use, number, true)
  proof change_file(old self, number, file, @store, @links)
  @files[number] = file
  number
}

// Puts `bytes` in a file at `at`, with zeros in any gap after the file's old end.
pub fn Volume.write(edit self, number: Size, at: Size, bytes: [u8]) {
  claim @contents(number) == overwritten((old self).contents(number), at, bytes)
  claim @only_edited(old self, number)
  claim every earlier: Volume {
    if (old self).gave_no_blocks(earlier) { @gave_clean_blocks(earlier) }
  }

  edit file = existing(edit @files, number)
  if bytes.is_empty() and at <= file.size { return }
  write_blocks(edit file, edit @store, edit @links, at, bytes)
  @records.set(number, file.record())
  proof change_file(old self, number, file, @store, @links)
}

// Deletes all but the first `size` bytes of a file. Only its record is rewritten.
pub fn Volume.truncate(edit self, number: Size, size: Size) {
  claim @contents(number) == part_of((old self).contents(number), 0, size)
  claim @only_edited(old self, number) and @gave_no_blocks(old self)

  edit file = existing(edit @files, number)
  if size >= file.size { return }
  cut_blocks(edit file, edit @store, edit @links, size)
  @records.set(number, file.record())
  proof change_file(old self, number, file, @store, @links)
}

// The new name takes the old one's slot, so this leaves no remnant.
pub fn Volume.rename(edit self, number: Size, name: Str) {
  claim (old @files).get(number) is some(some(was)) and @is_named(number, was.owner, name)
  claim @contents(number) == (old self).contents(number) and @only_changed(old self, number)

  edit file = existing(edit @files, number)
  file.name = name
  @slots.set(number, layout.encode_slot(name))
  proof change_file(old self, number, file, @store, @links)
}

// Deletes a file by clearing its bit, which leaves the rest of it as remnants.
pub fn Volume.remove(edit self, number: Size) {
  claim @files.get(number) is some(none) and @only_changed(old self, number)

  cut_blocks(edit existing(edit @files, number), edit @store, edit @links, 0)
  @slots.abandon(number)
  @records.abandon(number)
  mark_in_use(edit @in_use, number, false)
  @files[number] = none
  @unused_numbers.add(number)
  proof change_file(old self, number, none, @store, @links)
}

// Writes the table blocks that have changed.
pub fn Volume.flush(edit self) {
  claim @is_flushed() and @keeps_files(old self)
  claim every earlier: Volume {
    if (old self).gave_clean_blocks(earlier) { @gave_clean_blocks(earlier) }
  }

  @links.flush(edit @store)
  @records.flush(edit @store)
  @slots.flush(edit @store)
  @in_use.flush(edit @store)
  proof same_contents(self, old self)
  proof same_clean_blocks(self, old self)
}

// Scrubs up to `max_writes` blocks, and returns how many. It skips those that the planned writes
// will overwrite. The tables come last, since other writes are the most likely to wipe them anyway.
pub fn Volume.scrub(edit self, max_writes: Size, planned: [PlannedWrite]) -> Int {
  proved require @is_flushed()
  claim result <= max_writes and @store.keeps_contents(old @store) and @is_flushed()
  claim @keeps_files(old self)
  claim if result < max_writes and planned.is_empty() { @store.is_spotless() and @is_scrubbed() }

  spared = @spared_by(planned)
  var writes = @store.scrub_freed(max_writes, spared.free_blocks)
  writes += @store.scrub_ends(max_writes - writes, spared.ends)

  // Scrubbing the tables doesn't touch the data blocks, so they're as clean at the end as now.
  spec data_scrubbed = @store
  prove if writes < max_writes and planned.is_empty() { data_scrubbed.is_spotless() }
  writes += @slots.scrub(edit @store, max_writes - writes, spared.slots)
  writes += @records.scrub(edit @store, max_writes - writes, spared.records)

  // New blocks get new links. Rather than predict where, leave all the links, which hold no text.
  if spared.free_blocks == 0 { writes += @links.scrub(edit @store, max_writes - writes, []) }

  // None of the three tables reaches into the data.
  prove every block in @layout.data..@layout.block_count {
    @store.device.has_same_block(data_scrubbed.device, block)
  }

  proof same_contents(self, old self)
  writes
}

fn Volume.spared_by(self, planned: [PlannedWrite]) -> Spared {
  var spared = Spared {}, next_number = @unused_numbers.first_from(0)
  for write in planned {
    needed = blocks_for(write.size)
    if write.number is some(number) {
      file = @file(number)

      // A save that makes the file shorter rewrites its record too.
      if write.size != file.size { spared.records.push(number) }
      if needed < file.blocks.size { continue }
      spared.free_blocks += needed - file.blocks.size
      if file.blocks.last() is some(last) { spared.ends.push(last) }
    } else if next_number is some(number) {
      spared.free_blocks += needed
      spared.slots.push(number)
      spared.records.push(number)
      next_number = @unused_numbers.first_from(number + 1)
    }
  }

  spared
}

// A Volume has to be whole whenever it's passed on, so each of these helpers takes just its parts.

fn write_blocks(edit file: File, edit store: Store, edit links: Table, at: Size, bytes: [u8]) {
  proved require file.fills(store.sizes(), store.first_block) and is_chain(links.image, file.blocks)
  proved require links.entry_size == layout.link_size
  proved require every block, size in store.sizes() { size > 0 or link_of(links.image, block) == 0 }
  claim file.owner == old file.owner and file.name == old file.name
  claim file.size == max(old file.size, at + bytes.size)
    and file.fills(store.sizes(), store.first_block)
  claim moves_blocks(old file.blocks, (old store).sizes(), file.blocks, store.sizes())
  claim relinks(old file.blocks, old links.image, file.blocks, links.image)
  claim store.keeps_tables(old store) and links.follows(old links)
  claim file.contents(store.device) == overwritten((old file).contents(old store.device), at, bytes)
  claim only_wrote_to(file.blocks, store.device, old store.device)
  claim every block in file.blocks { (old file.blocks).has(block) or store.is_clean(block) }

  end = at + bytes.size
  spec first = min(at, file.size) / block_size
  spec wanted = overwritten(file.contents(store.device), at, bytes)
  for index in min(at, file.size) / block_size..blocks_for(end) {
    invariant file.blocks.size == max(old file.blocks.size, index)
    invariant (old file.blocks).is_prefix_of(file.blocks) and has_no_repeats(file.blocks)
    invariant every i, block in file.blocks {
      if first <= i < index {
        every o in 0..block_size {
          store.device.byte(block, o) == (wanted.get(i * block_size + o) else 0)
        }
      } else {
        store.device.has_same_block(old store.device, block)
      }
    }

    invariant every i, block in file.blocks {
      size = if i < index { max(file.size, end) } else { file.size }
      store.first_block <= block < store.sizes().size
        and store.sizes()[block] == min(size - i * block_size, block_size)
    }

    // A block that's wholly in the gap gets no bytes, at the offset of its end.
    start = index * block_size
    offset = (at - start).clamp(0, block_size)
    part = bytes[max(start - at, 0)..(start + block_size - at).clamp(0, bytes.size)]
    if index < file.blocks.size {
      store.write(file.blocks[index], offset, part)
    } else {
      block = u32(store.allocate(offset, part))
      if file.blocks.last() is some(previous) { set_link(edit links, previous, block) }
      file.blocks.push(block)
    }
  }

  file.size = max(file.size, end)
}

fn cut_blocks(edit file: File, edit store: Store, edit links: Table, size: Size) {
  proved require file.fills(store.sizes(), store.first_block) and is_chain(links.image, file.blocks)
  proved require links.entry_size == layout.link_size and size <= file.size
  claim file.owner == old file.owner and file.name == old file.name
  claim file.size == size and file.fills(store.sizes(), store.first_block)
  claim moves_blocks(old file.blocks, (old store).sizes(), file.blocks, store.sizes())
  claim relinks(old file.blocks, old links.image, file.blocks, links.image)
  claim store.keeps_tables(old store) and links.follows(old links)
  claim identical(store.device, old store.device) and file.blocks.is_prefix_of(old file.blocks)

  kept = blocks_for(size)
  for done, block in file.blocks[kept..] {
    invariant store.sizes().size == (old store).sizes().size
    invariant every b in 0..store.sizes().size {
      store.sizes()[b]
        == if file.blocks[kept..kept + done].has(b) { 0 } else { (old store).sizes()[b] }
    }

    invariant relinks(file.blocks[kept..kept + done], old links.image, [], links.image)

    store.cut(block, 0)
    abandon_link(edit links, block)
  }

  file.blocks.truncate(kept)
  file.size = size
  if file.blocks.last() is some(last) {
    store.cut(last, size - (kept - 1) * block_size)
    abandon_link(edit links, last)
  }
}

fn link_blocks(edit links: Table, blocks: [u32]) {
  proved require links.entry_size == layout.link_size
  proved require has_no_repeats(blocks)
    and every block in blocks { link_of(links.image, block) == 0 }
  claim links.follows(old links) and relinks([], old links.image, blocks, links.image)

  for index in 1..blocks.size {
    invariant links.follows(old links)
      and relinks([], old links.image, blocks[..min(index, blocks.size)], links.image)

    set_link(edit links, blocks[index - 1], blocks[index])
  }
}

fn set_link(edit links: Table, block: u32, next: u32) {
  proved require links.entry_size == layout.link_size
  claim has_new_link(links, old links, block, next)

  links.set(block, next.le_bytes())
}

fn abandon_link(edit links: Table, block: u32) {
  proved require links.entry_size == layout.link_size
  claim has_new_link(links, old links, block, 0)

  links.abandon(block)
}

fn mark_in_use(edit in_use: Table, number: Size, is_in_use: Bool) {
  proved require in_use.entry_size == 1
  claim in_use.follows(old in_use) and identical(in_use.stale, old in_use.stale)
  claim every n: Int {
    layout.has_bit(in_use.image, n)
      == if n == number { is_in_use } else { layout.has_bit(old in_use.image, n) }
  }

  bits = in_use.get(number / 8)[0]
  bit = u8(1) << (number % 8)
  in_use.set(number / 8, [if is_in_use { bits | bit } else { bits & ~bit }])
}

// This takes just the list, so that a method can edit the file and the tables together.
fn existing(files: [File?], number: Size) -> edit File {
  files[number] else panic("the caller only has the numbers of files that exist")
}

// The claims above are written in these terms.

// What the device holds for a file, or nothing if there's no such file.
pub spec fn Volume.contents(self, number: Int) -> [u8] {
  if @files.get(number) is some(some(file)) { file.contents(@store.device) } else { [] }
}

// Up to `count` bytes of a text, starting at `at`.
pub spec fn part_of(text: [u8], at: Size, count: Int) -> [u8] {
  text[min(at, text.size)..min(at + max(count, 0), text.size)]
}

// A text that's been cut to this size, or extended to it with zeros.
pub spec fn resized(text: [u8], size: Size) -> [u8] {
  if size <= text.size { text[..size] } else { text + repeated_byte(0, size - text.size) }
}

// A text with `bytes` put at `at`, and zeros in any gap before them.
pub spec fn overwritten(text: [u8], at: Size, bytes: [u8]) -> [u8] {
  resized(text, at) + bytes + text[min(at + bytes.size, text.size)..]
}

pub spec fn Volume.is_named(self, number: Int, owner: Str, name: Str) -> Bool {
  @files.get(number) is some(entry) and catalog.is_named(entry, owner, name)
}

// Whether every file is just as it was.
pub spec fn Volume.keeps_files(self, before: Volume) -> Bool {
  identical(@files, before.files)
    and every number: Int { @contents(number) == before.contents(number) }
}

// Whether every file but this one is just as it was.
pub spec fn Volume.only_changed(self, before: Volume, number: Int) -> Bool {
  @files.size == before.files.size and every other in 0..@files.size {
    other == number
      or (identical(@files[other], before.files[other])
        and @contents(other) == before.contents(other))
  }
}

// Whether nothing has changed but this file's contents.
pub spec fn Volume.only_edited(self, before: Volume, number: Int) -> Bool {
  @only_changed(before, number)
    and before.files.get(number) is some(some(was))
    and @is_named(number, was.owner, was.name)
}

// Whether each block that a file has gained holds that file's bytes, and otherwise only zeros.
pub spec fn Volume.gave_clean_blocks(self, before: Volume) -> Bool {
  opaque
  every number, entry in @files {
    every block in blocks_of(entry) { before.has_block(number, block) or @store.is_clean(block) }
  }
}

pub spec fn Volume.gave_no_blocks(self, before: Volume) -> Bool {
  every number, entry in @files {
    every block in blocks_of(entry) { before.has_block(number, block) }
  }
}

spec fn Volume.has_block(self, number: Int, block: u32) -> Bool {
  @files.get(number) is some(some(file)) and file.blocks.has(block)
}

spec fn only_wrote_to(blocks: [u32], device: Device, before: Device) -> Bool {
  every block: Int { blocks.has(block) or device.has_same_block(before, block) }
}

// Whether each slot has the name of the file with its number, or else only zeros.
spec fn are_slots_of(slots: [u8], files: [File?]) -> Bool {
  every number: Int {
    slot = entry_in(slots, layout.slot_size, number)
    if files.get(number) is some(some(file)) {
      layout.spells(slot, file.name)
    } else {
      is_blank(slot)
    }
  }
}

// Whether each record is that of the file with its number, or else only zeros.
spec fn are_records_of(records: [u8], files: [File?]) -> Bool {
  every number: Int {
    record = entry_in(records, layout.record_size, number)
    if files.get(number) is some(some(file)) { file.has_record(record) } else { is_blank(record) }
  }
}

// Whether the links are the files' chains, and otherwise only zeros.
spec fn are_links_of(links: [u8], files: [File?]) -> Bool {
  opaque
  (every entry in files { is_chain(links, blocks_of(entry)) }) and every block: Int {
    link_of(links, block) == 0 or any entry in files { blocks_of(entry).has(block) }
  }
}

// The number in a block's link, which is only 0 if all its bytes are.
spec fn link_of(links: [u8], block: Int) -> Int {
  opaque
  little_endian(entry_in(links, layout.link_size, block))
}

spec fn has_new_link(links: Table, before: Table, block: Int, next: Int) -> Bool {
  links.follows(before) and every b: Int {
    link_of(links.image, b) == if b == block { next } else { link_of(before.image, b) }
  }
}

// Whether each of these blocks links to the next, and the last to nothing.
spec fn is_chain(links: [u8], blocks: [u32]) -> Bool {
  every index, block in blocks { link_of(links, block) == (blocks.get(index + 1) else 0) }
}

// Whether a file that went from the blocks `had` to the blocks `has` chained those, cleared the
// links that it gave up, and left the rest alone.
spec fn relinks(had: [u32], before: [u8], has: [u32], after: [u8]) -> Bool {
  is_chain(after, has) and every block: Int {
    has.has(block)
      or link_of(after, block) == if had.has(block) { 0 } else { link_of(before, block) }
  }
}

pub spec fn Volume.is_flushed(self) -> Bool {
  @in_use.is_flushed() and @slots.is_flushed() and @records.is_flushed() and @links.is_flushed()
}

pub spec fn Volume.is_scrubbed(self) -> Bool {
  @slots.is_scrubbed() and @records.is_scrubbed() and @links.is_scrubbed()
}

// Whether each byte of the raw device is a zero, the header's, or part of a file that exists.
pub spec fn Volume.has_no_leftovers(self) -> Bool {
  device = @store.device
  @layout.is_in_order()
    and @layout.block_count == device.block_count()
    and @layout.heads(device)
    and are_bits_of(device.blocks(@layout.in_use, @layout.slots), @files)
    and are_slots_of(device.blocks(@layout.slots, @layout.records), @files)
    and are_records_of(device.blocks(@layout.records, @layout.links), @files)
    and are_links_of(device.blocks(@layout.links, @layout.data), @files)
    and every block in @layout.data..@layout.block_count {
      every offset in 0..block_size {
        device.byte(block, offset) == 0 or is_in_a_file(@files, block, offset)
      }
    }
}

spec fn is_in_a_file(files: [File?], block: Int, offset: Int) -> Bool {
  any entry in files {
    entry is some(file) and any index, held in file.blocks {
      held == block and index * block_size + offset < file.size
    }
  }
}

pub proof fn scrubbing_is_enough(volume: Volume) {
  require volume.is_flushed(), volume.is_scrubbed(), volume.store.is_spotless()
  claim volume.has_no_leftovers()

  table.is_on_device(volume.in_use, volume.store.device)
  table.is_on_device(volume.slots, volume.store.device)
  table.is_on_device(volume.records, volume.store.device)
  table.is_on_device(volume.links, volume.store.device)
}

// If one file's blocks and links change properly, the other files' are still right.
proof fn change_file(before: Volume, number: Size, entry: File?, store: Store, links: Table) {
  spec had = blocks_of(before.files[number])
  spec files = before.files.with_item_at(number, entry)

  require number < before.files.size
  require if entry is some(file) { file.fills(store.sizes(), before.layout.data) }
  require moves_blocks(had, before.store.sizes(), blocks_of(entry), store.sizes())
  require relinks(had, before.links.image, blocks_of(entry), links.image)

  require only_wrote_to(blocks_of(entry), store.device, before.store.device)

  claim every other in 0..files.size {
    if other != number and before.files[other] is some(file) {
      file.contents(store.device) == file.contents(before.store.device)
    }
  }

  claim accounts_for(files, store.sizes(), before.layout.data) and are_links_of(links.image, files)

  catalog.change_one_file(
    before.files,
    before.store.sizes(),
    number,
    entry,
    store.sizes(),
    before.layout.data,
  )
  relink_one_file(before.files, before.links.image, number, entry, links.image)
}

proof fn relink_one_file(files: [File?], before: [u8], number: Size, entry: File?, after: [u8]) {
  require number < files.size, are_links_of(before, files)
  require are_only_in(files, number, blocks_of(files[number])),
    are_only_in(files, number, blocks_of(entry))
  require relinks(blocks_of(files[number]), before, blocks_of(entry), after)
  claim are_links_of(after, files.with_item_at(number, entry))
}

proof fn same_contents(volume: Volume, before: Volume) {
  require identical(volume.files, before.files), volume.store.keeps_contents(before.store)
  claim volume.keeps_files(before)
}

proof fn same_clean_blocks(volume: Volume, before: Volume) {
  require identical(volume.files, before.files), volume.store.sizes() == before.store.sizes()
  require every block in volume.layout.data..volume.layout.block_count {
    volume.store.device.has_same_block(before.store.device, block)
  }

  claim every earlier: Volume {
    if before.gave_clean_blocks(earlier) { volume.gave_clean_blocks(earlier) }
  }
}
