// Every learner's files, by number. Callers check names, owners and space first, and flush once
// they've made a change.

import ../device { Device, block_size }
import ./catalog { Catalog, File }
import ./layout { Layout, Record, blocks_for }
import ./number_set { NumberSet }
import ./store { Store, nonzero_size }
import ./table { Table }

// A file that's about to be written up to `size`. It has no number if it doesn't exist yet.
pub data PlannedWrite { number: Size?, size: Size }

// What the planned writes will overwrite: how many free blocks, which blocks in use, and the slots
// and records of which files.
data Spared {
  free_blocks: Size = 0,
  ends: List<Size> = [],
  slots: List<Size> = [],
  records: List<Size> = [],
}

pub type Volume {
  pub readonly layout: Layout,
  pub readonly store: Store,
  in_use: Table,
  pub readonly slots: Table,
  pub readonly records: Table,
  pub readonly links: Table,
  pub readonly files: List<File?>,
  pub readonly unused_numbers: NumberSet,
}

// Makes a volume with no files. Whatever the device held before becomes remnants.
pub fn Volume.format(take device: Device, plan: Layout) -> Volume {
  device.write(0, plan.header())
  for block in plan.in_use..plan.slots {
    if nonzero_size(device.read(block)) > 0 { device.write(block, []) }
  }

  Volume.open(device, Catalog.empty(plan))
}

// Takes over a device that has the catalog's files. Nothing is stored about remnants, so they're
// found by comparing the device with what those files account for.
pub fn Volume.open(take device: Device, take catalog: Catalog) -> Volume {
  plan = catalog.layout
  var volume = Volume {
    layout: plan,
    store: Store.new(device, plan.data, catalog.used),
    in_use: Table.new(plan.in_use, plan.slots, 1),
    slots: Table.new(plan.slots, plan.records, layout.slot_size),
    records: Table.new(plan.records, plan.links, layout.record_size),
    links: Table.new(plan.links, plan.data, layout.link_size),
    files: take catalog.files,
    unused_numbers: NumberSet.new(),
  }

  for number in 0..plan.max_files {
    if volume.files[number] is none {
      volume.unused_numbers.add(number)
    } else {
      volume.enter(number)
    }
  }

  volume.in_use.find_remnants(volume.store.device)
  volume.slots.find_remnants(volume.store.device)
  volume.records.find_remnants(volume.store.device)
  volume.links.find_remnants(volume.store.device)
  volume
}

pub fn Volume.file(self, number: Size) -> read File { existing(@files, number) }

// Returns up to `count` of a file's bytes, starting at `at`.
pub fn Volume.read(self, number: Size, at: Size, count: Size) -> List<u8> {
  file = @file(number)
  end = min(at + count, file.size)
  var bytes = List<u8>(), next = at
  bytes.reserve(max(end - at, 0))
  while next < end {
    part = @store.contents(file.blocks[next / block_size])[next % block_size..]
    bytes.extend(part.first_items(end - next))
    next += part.size
  }

  bytes
}

// Makes an empty file, and returns its number.
pub fn Volume.create(edit self, owner: Str, name: Str) -> Size {
  number = @unused_numbers.lowest() else panic("the caller checks that a number is unused")
  @unused_numbers.remove(number)
  @files[number] = File { owner, name }
  @enter(number)
  number
}

// Puts `bytes` in a file at `at`, with zeros in any gap after the file's old end.
pub fn Volume.write(edit self, number: Size, at: Size, bytes: [u8]) {
  edit file = existing(edit @files, number)
  end = at + bytes.size
  if bytes.is_empty() and end <= file.size { return }

  for index in min(at, file.size) / block_size..blocks_for(end) {
    // A block that's wholly in the gap gets no bytes, at the offset of its end.
    start = index * block_size
    offset = (at - start).clamp(0, block_size)
    part = bytes[max(start - at, 0)..(start + block_size - at).clamp(0, bytes.size)]
    if index < file.blocks.size {
      @store.write(file.blocks[index], offset, part)
    } else {
      block = u32(@store.allocate(offset, part))
      if file.blocks.last() is some(previous) { @links.set(previous, block.le_bytes()) }
      file.blocks.push(block)
    }
  }

  file.size = max(file.size, end)
  @update_record(number)
}

// Deletes all but the first `size` bytes of a file. Only its record is rewritten.
pub fn Volume.truncate(edit self, number: Size, size: Size) {
  if size >= @file(number).size { return }
  @cut_blocks(number, size)
  @update_record(number)
}

// The new name takes the old one's slot, so this leaves no remnant.
pub fn Volume.rename(edit self, number: Size, name: Str) {
  edit file = existing(edit @files, number)
  file.name = name
  @slots.set(number, layout.encode_slot(name))
}

// Deletes a file by clearing its bit, which leaves the rest of it as remnants.
pub fn Volume.remove(edit self, number: Size) {
  @cut_blocks(number, 0)
  @slots.abandon(number)
  @records.abandon(number)
  @mark_in_use(number, false)
  @files[number] = none
  @unused_numbers.add(number)
}

// Writes the table blocks that have changed.
pub fn Volume.flush(edit self) {
  @links.flush(edit @store)
  @records.flush(edit @store)
  @slots.flush(edit @store)
  @in_use.flush(edit @store)
}

// Scrubs up to `max_writes` blocks, and returns how many. It skips those that the planned writes
// will overwrite. The tables come last, since other writes are the most likely to wipe them anyway.
pub fn Volume.scrub(edit self, max_writes: Size, planned: [PlannedWrite]) -> Int {
  claim result <= max_writes and @store.keeps_contents(old @store)
  claim if result < max_writes and planned.is_empty() { @store.is_spotless() }

  spared = @spared_by(planned)
  var writes = @store.scrub_freed(max_writes, spared.free_blocks)
  writes += @store.scrub_ends(max_writes - writes, spared.ends)
  writes += @slots.scrub(edit @store, max_writes - writes, spared.slots)
  writes += @records.scrub(edit @store, max_writes - writes, spared.records)

  // New blocks get new links. Rather than predict where, leave all the links, which hold no text.
  if spared.free_blocks == 0 { writes += @links.scrub(edit @store, max_writes - writes, []) }
  writes
}

fn Volume.spared_by(self, planned: [PlannedWrite]) -> Spared {
  var spared = Spared {}, next_number = @unused_numbers.first_from(0)
  for write in planned {
    needed = blocks_for(write.size)
    if write.number is some(number) {
      file = @file(number)

      // A save that makes the file shorter rewrites its record too.
      if write.size != file.size { spared.records.push(number) }
      if needed < file.blocks.size { continue }
      spared.free_blocks += needed - file.blocks.size
      if file.blocks.last() is some(last) { spared.ends.push(last) }
    } else if next_number is some(number) {
      spared.free_blocks += needed
      spared.slots.push(number)
      spared.records.push(number)
      next_number = @unused_numbers.first_from(number + 1)
    }
  }

  spared
}

fn Volume.cut_blocks(edit self, number: Size, size: Size) {
  edit file = existing(edit @files, number)
  kept = blocks_for(size)
  for block in file.blocks[kept..] {
    @store.cut(block, 0)
    @links.abandon(block)
  }

  file.blocks.truncate(kept)
  file.size = size
  if file.blocks.last() is some(last) {
    @store.cut(last, size - (kept - 1) * block_size)
    @links.abandon(last)
  }
}

// Puts a file in all four tables.
fn Volume.enter(edit self, number: Size) {
  file = existing(@files, number)
  for index in 1..file.blocks.size {
    @links.set(file.blocks[index - 1], file.blocks[index].le_bytes())
  }

  @slots.set(number, layout.encode_slot(file.name))
  @update_record(number)
  @mark_in_use(number, true)
}

fn Volume.update_record(edit self, number: Size) {
  file = @file(number)
  first_block = file.blocks.first() else 0
  record = layout.encode_record(Record { size: u64(file.size), first_block, owner: file.owner })
  @records.set(number, record)
}

fn Volume.mark_in_use(edit self, number: Size, is_in_use: Bool) {
  bits = @in_use.get(number / 8)[0]
  bit = u8(1) << (number % 8)
  @in_use.set(number / 8, [if is_in_use { bits | bit } else { bits & ~bit }])
}

// This takes just the list, so that a method can edit the file and the tables together.
fn existing(files: [File?], number: Size) -> edit File {
  files[number] else panic("the caller only has the numbers of files that exist")
}
