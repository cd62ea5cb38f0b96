// Every learner's files, by number, and their shares. Callers check names, owners and space first,
// and flush once they've made a change.

part volume_terms, volume_lemmas

import ../device { Device, block_size }
import ./catalog {
  Catalog, File, accounts_for, are_bits_of, are_charged, are_only_in, blocks_of, has_no_repeats,
  is_owned_by, moves_blocks, usage_in,
}
import ./layout { Layout, blocks_for }
import ./number_set { NumberSet }
import ./room { Room }
import ./shares { Share, Shares }
import ./store { Store }
import ./table { Table, entry_in, is_blank }
import ./zeros { is_zeros }

// `scrub_all` scrubs this many blocks at a time, until there are none left.
const scrub_batch = 4096

// A file that's about to be written up to `size`. It has no number if it doesn't exist yet.
pub data PlannedWrite { number: Size?, size: Size }

// What the planned writes will overwrite or leave new remnants in: how many free blocks, which
// blocks in use, the slots and records of which files, and whether any links.
data Spared {
  free_block_count: Size = 0,
  ends: Set<Size> = Set(),
  slots: List<Size> = [],
  records: List<Size> = [],
  links: Bool = false,
}

pub type Volume {
  pub readonly layout: Layout,
  pub readonly store: Store,
  in_use: Table,
  pub readonly slots: Table,
  pub readonly records: Table,
  pub readonly links: Table,
  pub readonly files: List<File?>,
  pub readonly shares: Shares,
  pub readonly unused_numbers: NumberSet,
}
  claim @layout.is_in_order() and @layout.block_count == @store.sizes().size
  claim @store.first_block == @layout.data and @in_use.covers(@layout.in_use, @layout.slots, 1)
  claim @slots.covers(@layout.slots, @layout.records, layout.slot_size)
  claim @records.covers(@layout.records, @layout.links, layout.record_size)
  claim @links.covers(@layout.links, @layout.data, layout.link_size)

  claim @files.size == @layout.max_files and catalog.are_apart(@files, @shares)
  claim every number: Int {
    @unused_numbers.has(number) == (@files.get(number) is some(none) and @shares.at(number) is none)
  }

  // What the store has in use is exactly what the files hold.
  claim accounts_for(@files, @store.sizes(), @layout.data)

  // Each share is charged for just its learner's files.
  claim are_charged(@files, @shares)

  // Every remnant in a table is tracked.
  claim @in_use.tracks(@store.device) and @slots.tracks(@store.device)
  claim @records.tracks(@store.device) and @links.tracks(@store.device)

  // What the tables should hold is the files and shares that exist, and nothing else.
  claim are_slots_of(@slots.image, @files) and are_records_of(@records.image, @files, @shares)
  claim are_links_of(@links.image, @files) and are_bits_of(@in_use.image, @files, @shares)

  // The header and the bits are never scrubbed, since they never hold remnants.
  claim @layout.heads(@store.device) and @in_use.is_scrubbed()

// Makes a volume with no files. Whatever the device held before becomes remnants.
pub fn Volume.format(take device: Device, plan: Layout) -> Volume {
  proved require plan.is_in_order() and plan.block_count == device.block_count()
  claim result.layout == plan
    and result.is_flushed()
    and result.shares.is_empty()
    and every entry in result.files { entry is none }

  device.write(0, plan.header())
  for block in plan.in_use..plan.slots {
    invariant plan.heads(device) and device.block_count() == plan.block_count
    invariant is_blank(device.blocks(plan.in_use, block))

    if not is_zeros(device.read(block)) { device.write(block, []) }
  }

  Volume.open(device, Catalog.empty(plan))
}

// Takes over a device that has the catalog's files. Nothing is stored about remnants, so they're
// found by comparing the device with what those files account for.
pub fn Volume.open(take device: Device, take catalog: Catalog) -> Volume {
  proved require catalog.is_sound() and catalog.is_on(device)
  proved require are_charged(catalog.files, catalog.shares)
  claim result.is_flushed() and identical(result.files, catalog.files)
  claim identical(result.shares, catalog.shares)
  claim identical(result.store.device, device) and result.layout == catalog.layout

  Catalog { layout: plan, files, used, shares } = take catalog
  var in_use = Table.new(plan.in_use, plan.slots, 1)
  var slots = Table.new(plan.slots, plan.records, layout.slot_size)
  var records = Table.new(plan.records, plan.links, layout.record_size)
  var links = Table.new(plan.links, plan.data, layout.link_size)
  var unused_numbers = NumberSet.new()
  spec no_shares = Shares.new()
  for number, entry in files {
    invariant in_use.covers(plan.in_use, plan.slots, 1)
    invariant slots.covers(plan.slots, plan.records, layout.slot_size)
    invariant records.covers(plan.records, plan.links, layout.record_size)
    invariant links.covers(plan.links, plan.data, layout.link_size)
    invariant are_slots_of(slots.image, files[..number])
    invariant are_records_of(records.image, files[..number], no_shares)
    invariant are_links_of(links.image, files[..number])
    invariant are_bits_of(in_use.image, files[..number], no_shares)
    invariant every n: Int {
      unused_numbers.has(n) == (files[..number].get(n) is some(none))
    }

    if entry is some(file) {
      spec before = links.image
      link_blocks(edit links, file.blocks)
      proof relink_one_file(files[..number] + [none], before, number, file, links.image)
      prove (files[..number] + [none]).with_item_at(number, file) == files[..number + 1]
      slots.set(number, layout.encode_slot(file.name))
      records.set(number, file.record())
      mark_in_use(edit in_use, number, true)
    } else {
      unused_numbers.add(number)
    }
  }

  enter_shares(edit records, edit in_use, edit unused_numbers, shares)
  proof layout.same_bits(in_use.image, device.blocks(plan.in_use, plan.slots))
  in_use.find_remnants(device)
  slots.find_remnants(device)
  records.find_remnants(device)
  links.find_remnants(device)
  store = Store.new(device, plan.data, used)
  prove store.sizes() == used
  Volume { layout: plan, store, in_use, slots, records, links, files, shares, unused_numbers }
}

pub fn Volume.file(self, number: Size) -> read File { existing(@files, number) }

// Returns all the free blocks and file numbers, even those that are held for a share.
pub fn Volume.free_room(self) -> Room {
  Room { blocks: @store.free_blocks(), files: @unused_numbers.size }
}

pub fn Volume.has_remnants(self) -> Bool {
  proved require @is_flushed()
  claim if not result { @has_no_leftovers() } by {
    store.tracking_is_enough(@store)
    scrubbing_is_enough(self)
  }

  in_tables = @slots.stale.size + @records.stale.size + @links.stale.size
  @store.freed.size + @store.ends.size + in_tables > 0
}

// Returns how much room a learner's files take.
pub fn Volume.used_by(self, owner: Str) -> Room {
  claim catalog.is_usage_of(result, @files, owner)

  catalog.usage(@files, only: owner).get(owner) else Room {}
}

pub fn Volume.has_files_of(self, owner: Str) -> Bool {
  claim result == (usage_in(@files, owner).files > 0)

  @files.any(entry => is_owned_by(entry, owner))
}

// Returns how many blocks a file, or a new one, would gain at this size. It's below zero if the
// file would lose some.
pub fn Volume.blocks_to_add(self, number: Size?, size: Int) -> Int {
  spec had = if number is some(n) and @files.get(n) is some(some(file)) {
    file.blocks.size
  } else {
    0
  }

  claim result == blocks_for(size) - had

  held = if number is some(known) { @file(known).blocks.size } else { 0 }
  blocks_for(size) - held
}

// Returns up to `count` of a file's bytes, starting at `at`.
pub fn Volume.read(self, number: Size, at: Size, count: Size) -> List<u8> {
  claim result == part_of(@contents(number), at, count)

  file = @file(number)
  end = min(at + count, file.size)
  var bytes = List<u8>(), next = at
  bytes.reserve(max(end - at, 0))
  while next < end {
    invariant at <= next and bytes == part_of(@contents(number), at, min(next - at, count))

    part = @store.contents(file.blocks[next / block_size])[next % block_size..]
    bytes.extend(part.first_items(end - next))
    next += part.size
  }

  bytes
}

// Makes an empty file, and returns its number.
pub fn Volume.create(edit self, owner: Str, name: Str) -> Size {
  claim (old @files).get(result) is some(none) and @is_named(result, owner, name)
  claim @contents(result).size == 0
    and @only_changed(old self, result)
    and @gave_no_blocks(old self)
  claim @charged(old self, owner, 0, 1)

  number = @unused_numbers.lowest() else panic("the caller checks that a number is unused")
  @unused_numbers.remove(number)
  file = File { owner, name }
  @slots.set(number, layout.encode_slot(name))
  @records.set(number, file.record())
  mark_in_use(edit @in_use, number, true)
  proof change_file(old self, number, file, @store, @links)
  @files[number] = file
  @shares.charge(owner, Room { files: 1 })
  number
}

// Puts `bytes` in a file at `at`, with zeros in any gap after the file's old end.
pub fn Volume.write(edit self, number: Size, at: Size, bytes: [u8]) {
  claim @contents(number) == overwritten((old self).contents(number), at, bytes)
  claim @only_edited(old self, number)
  claim @charged_for_edit(old self, number)
  claim every earlier: Volume {
    if (old self).gave_no_blocks(earlier) { @gave_clean_blocks(earlier) }
  }

  // Unless the file grows, this writes just the blocks that change, and leaves nothing to flush.
  claim if at + bytes.size <= (old self).contents(number).size and (old self).is_flushed() {
    changed = changed_blocks((old self).contents(number), @contents(number))
    @store.device.writes == old @store.device.writes + changed and @is_flushed()
  }

  edit file = existing(edit @files, number)
  proof none_changed(file.contents(@store.device))
  if bytes.is_empty() and at <= file.size { return }
  held = file.blocks.size
  write_blocks(edit file, edit @store, edit @links, at, bytes)
  @shares.charge(file.owner, Room { blocks: file.blocks.size - held })
  prove if at + bytes.size <= (old self).contents(number).size {
    @records.entry(number) == file.record()
  } by {
    first_block = file.blocks.first() else 0
    layout.same_record(@records.entry(number), file.record(), file.size, first_block, file.owner)
  }

  @records.set(number, file.record())
  proof change_file(old self, number, file, @store, @links)
}

// Deletes all but the first `size` bytes of a file. Only its record is rewritten.
pub fn Volume.truncate(edit self, number: Size, size: Size) {
  claim @contents(number) == part_of((old self).contents(number), 0, size)
  claim @only_edited(old self, number) and @gave_no_blocks(old self)
  claim @charged_for_edit(old self, number)
  claim if size >= (old self).contents(number).size { identical(self, old self) }

  edit file = existing(edit @files, number)
  if size >= file.size { return }
  held = file.blocks.size
  cut_blocks(edit file, edit @store, edit @links, size)
  @shares.refund(file.owner, Room { blocks: held - file.blocks.size })
  @records.set(number, file.record())
  proof change_file(old self, number, file, @store, @links)
}

// The new name takes the old one's slot, so this leaves no remnant.
pub fn Volume.rename(edit self, number: Size, name: Str) {
  claim (old @files).get(number) is some(some(was)) and @is_named(number, was.owner, name)
  claim @contents(number) == (old self).contents(number) and @only_changed(old self, number)

  edit file = existing(edit @files, number)
  file.name = name
  @slots.set(number, layout.encode_slot(name))
  proof change_file(old self, number, file, @store, @links)
}

// Deletes a file by clearing its bit, which leaves the rest of it as remnants.
pub fn Volume.remove(edit self, number: Size) {
  claim @files.get(number) is some(none) and @only_changed(old self, number)
  claim (old @files).get(number) is some(some(was))
    and @charged(old self, was.owner, -was.blocks.size, -1)

  edit file = existing(edit @files, number)
  @shares.refund(file.owner, file.room())
  cut_blocks(edit file, edit @store, edit @links, 0)
  @slots.abandon(number)
  @records.abandon(number)
  mark_in_use(edit @in_use, number, false)
  @files[number] = none
  @unused_numbers.add(number)
  proof change_file(old self, number, none, @store, @links)
}

// Gives a share to a learner whose files take `used`. It replaces any that they had, and keeps that
// one's number.
pub fn Volume.give_share(edit self, owner: Str, size: Room, used: Room) {
  proved require catalog.is_usage_of(used, @files, owner)
  claim @shares.size_of(owner) == size and @shares.only_changed(old @shares, owner)
  claim @keeps_files(old self)

  // A share that's replaced gives back what was left of it, and a new one takes a file number.
  claim if (old @shares).get(owner) is some(had) {
    @took(old self, size.blocks - had.size.blocks, size.files - had.size.files)
  } else {
    @took(old self, size.blocks - used.blocks, size.files - used.files + 1)
  }

  prove if @shares.get(owner) is some(had) {
    had.left.is_down_from(had.size, used.blocks, used.files) and not @unused_numbers.has(had.number)
  }

  left = size.minus(used)
  found = @shares.get(owner)?.number else @unused_numbers.lowest()
  number = found else panic("the caller checks that a number is unused")
  @unused_numbers.remove(number)
  @records.set(number, layout.encode_share(owner, size))
  mark_in_use(edit @in_use, number, true)
  @shares.put(owner, Share { number, size, left })
}

// Ends a learner's share, if they have one, which leaves its record as a remnant.
pub fn Volume.end_share(edit self, owner: Str) {
  claim @shares.get(owner) is none and @shares.only_changed(old @shares, owner)
  claim @keeps_files(old self)

  share = @shares.get(owner) else return
  @records.abandon(share.number)
  mark_in_use(edit @in_use, share.number, false)
  @unused_numbers.add(share.number)
  @shares.remove(owner)
}

// Deletes all of a learner's files.
pub fn Volume.remove_all(edit self, owner: Str) {
  claim @removed_files_of(old self, owner, @files.size) and @keeps_shares(old self)
  claim @took_no_room(old self)

  for number in 0..@files.size {
    invariant @removed_files_of(old self, owner, number) and @keeps_shares(old self)
    invariant @took_no_room(old self)

    if is_owned_by(@files[number], owner) { @remove(number) }
  }
}

// Writes the table blocks that have changed.
pub fn Volume.flush(edit self) {
  claim @is_flushed() and @keeps_files(old self)
  claim @store.free_blocks() == (old @store).free_blocks()
  claim if (old self).is_flushed() { @store.device.writes == old @store.device.writes }
  claim every earlier: Volume {
    if (old self).gave_clean_blocks(earlier) { @gave_clean_blocks(earlier) }
  }

  @links.flush(edit @store)
  @records.flush(edit @store)
  @slots.flush(edit @store)
  @in_use.flush(edit @store)
  proof same_contents(self, old self)
  proof same_clean_blocks(self, old self)
}

// Scrubs up to `max_writes` blocks, and returns how many. It skips those that the planned writes
// will change. The tables come last, since other writes are the most likely to wipe them anyway.
pub fn Volume.scrub(edit self, max_writes: Size, planned: [PlannedWrite]) -> Int {
  proved require @is_flushed()
  claim result <= max_writes and @store.keeps_contents(old @store) and @is_flushed()
  claim @keeps_files(old self)
  claim if result < max_writes and planned.is_empty() { @store.is_spotless() and @is_scrubbed() }

  spared = @spared_by(planned)
  var writes = @store.scrub_freed(max_writes, spared.free_block_count)
  writes += @store.scrub_ends(max_writes - writes, spared.ends)

  // Scrubbing the tables doesn't touch the data blocks, so they're as clean at the end as now.
  spec data_scrubbed = @store
  prove if writes < max_writes and planned.is_empty() { data_scrubbed.is_spotless() } by {
    store.tracking_is_enough(data_scrubbed)
  }

  writes += @slots.scrub(edit @store, max_writes - writes, spared.slots)
  writes += @records.scrub(edit @store, max_writes - writes, spared.records)

  // Rather than predict which links will change, leave them all, since they hold no text.
  if not spared.links { writes += @links.scrub(edit @store, max_writes - writes, []) }

  // None of the three tables reaches into the data.
  prove every block in @layout.data..@layout.block_count {
    @store.device.has_same_block(data_scrubbed.device, block)
  }

  // Every block has the contents that it had, so every file does too.
  proof same_contents(self, old self)
  writes
}

// Scrubs every remnant, and returns how many writes that took.
pub fn Volume.scrub_all(edit self) -> ignorable Int {
  proved require @is_flushed()
  claim @store.is_spotless() and @has_no_leftovers() and @is_flushed()
  claim @store.keeps_contents(old @store) and @keeps_files(old self)
  claim @took_no_room(old self)

  var writes = 0
  loop {
    made = @scrub(scrub_batch, [])
    writes += made
    if made < scrub_batch {
      proof scrubbing_is_enough(self)
      return writes
    }
  }
}

fn Volume.spared_by(self, planned: [PlannedWrite]) -> Spared {
  var spared = Spared {}, next_number = @unused_numbers.first_from(0)
  for write in planned {
    needed = blocks_for(write.size)
    if write.number is some(number) {
      file = @file(number)

      // A save that makes the file shorter rewrites its record too.
      if write.size != file.size { spared.records.push(number) }
      if needed != file.blocks.size { spared.links = true }
      spared.free_block_count += max(needed - file.blocks.size, 0)

      // The last block is either written or freed, and a freed one would be scrubbed again.
      if file.blocks.last() is some(last) { spared.ends.add(last) }
    } else {
      // If there are too few numbers for the new files, any of them may be the one that's saved.
      spared.links = true
      spared.free_block_count += needed
      number = next_number else continue
      spared.slots.push(number)
      spared.records.push(number)
      next_number = @unused_numbers.first_from(number + 1)
    }
  }

  spared
}

// A Volume has to be whole whenever it's passed on, so each of these helpers takes just its parts.

fn write_blocks(edit file: File, edit store: Store, edit links: Table, at: Size, bytes: [u8]) {
  proved require file.fills(store.sizes(), store.first_block) and is_chain(links.image, file.blocks)
  proved require links.entry_size == layout.link_size
  proved require every block, size in store.sizes() { size > 0 or link_of(links.image, block) == 0 }
  claim file.owner == old file.owner and file.name == old file.name
  claim file.size == max(old file.size, at + bytes.size)
    and file.fills(store.sizes(), store.first_block)
  claim moves_blocks(old file.blocks, (old store).sizes(), file.blocks, store.sizes())
  claim relinks(old file.blocks, old links.image, file.blocks, links.image)
  claim store.keeps_tables(old store) and links.follows(old links)
  claim file.contents(store.device) == overwritten((old file).contents(old store.device), at, bytes)
  claim only_wrote_to(file.blocks, store.device, old store.device)
  claim every block in file.blocks { (old file.blocks).has(block) or store.is_clean(block) }
  claim store.free_blocks() + file.blocks.size == (old store).free_blocks() + old file.blocks.size
  claim if at + bytes.size <= old file.size {
    changed = changed_blocks((old file).contents(old store.device), file.contents(store.device))
    store.device.writes == old store.device.writes + changed
      and identical(file, old file)
      and identical(links, old links)
  }

  end = at + bytes.size
  spec first = min(at, file.size) / block_size
  spec was = file.contents(store.device)
  spec wanted = overwritten(was, at, bytes)
  for index in min(at, file.size) / block_size..blocks_for(end) {
    invariant file.blocks.size == max(old file.blocks.size, index)
    invariant (old file.blocks).is_prefix_of(file.blocks) and has_no_repeats(file.blocks)
    invariant every i, block in file.blocks {
      if first <= i < index {
        every o in 0..(if i < old file.blocks.size { store.sizes()[block] } else { block_size }) {
          store.device.byte(block, o) == (wanted.get(i * block_size + o) else 0)
        }
      } else {
        store.device.has_same_block(old store.device, block)
      }
    }

    invariant every i, block in file.blocks {
      size = if i < index { max(file.size, end) } else { file.size }
      store.first_block <= block < store.sizes().size
        and store.sizes()[block] == min(size - i * block_size, block_size)
    }

    invariant if end <= file.size {
      store.device.writes == old store.device.writes + changed_between(was, wanted, first, index)
        and identical(file, old file)
        and identical(links, old links)
    }

    // A block that's wholly in the gap gets no bytes, at the offset of its end.
    start = index * block_size
    offset = (at - start).clamp(0, block_size)
    part = bytes[max(start - at, 0)..(start + block_size - at).clamp(0, bytes.size)]
    if index < file.blocks.size {
      prove if end <= file.size {
        has_changed(was, wanted, index)
          == any i in 0..part.size { part[i] != store.device.byte(file.blocks[index], offset + i) }
      } by {
        changed_by_write(was, at, bytes, index, offset, part)
      }

      store.write(file.blocks[index], offset, part)
    } else {
      block = u32(store.allocate(offset, part))
      if file.blocks.last() is some(previous) { set_link(edit links, previous, block) }
      file.blocks.push(block)
    }
  }

  prove if end <= file.size {
    changed_blocks(was, wanted) == changed_between(was, wanted, first, blocks_for(end))
  } by {
    only_changed_between(was, wanted, first, blocks_for(end))
  }

  file.size = max(file.size, end)
}

fn cut_blocks(edit file: File, edit store: Store, edit links: Table, size: Size) {
  proved require file.fills(store.sizes(), store.first_block) and is_chain(links.image, file.blocks)
  proved require links.entry_size == layout.link_size and size <= file.size
  claim file.owner == old file.owner and file.name == old file.name
  claim file.size == size and file.fills(store.sizes(), store.first_block)
  claim moves_blocks(old file.blocks, (old store).sizes(), file.blocks, store.sizes())
  claim relinks(old file.blocks, old links.image, file.blocks, links.image)
  claim store.keeps_tables(old store) and links.follows(old links)
  claim identical(store.device, old store.device) and file.blocks.is_prefix_of(old file.blocks)
  claim store.free_blocks() + file.blocks.size == (old store).free_blocks() + old file.blocks.size

  kept = blocks_for(size)
  for done, block in file.blocks[kept..] {
    invariant store.free_blocks() == (old store).free_blocks() + done
    invariant store.sizes().size == (old store).sizes().size
    invariant every b in 0..store.sizes().size {
      store.sizes()[b]
        == if file.blocks[kept..kept + done].has(b) { 0 } else { (old store).sizes()[b] }
    }

    invariant relinks(file.blocks[kept..kept + done], old links.image, [], links.image)

    store.cut(block, 0)
    abandon_link(edit links, block)
  }

  file.blocks.truncate(kept)
  file.size = size
  if file.blocks.last() is some(last) {
    store.cut(last, size - (kept - 1) * block_size)
    abandon_link(edit links, last)
  }
}

fn enter_shares(edit records: Table, edit in_use: Table, edit unused: NumberSet, shares: Shares) {
  proved require in_use.entry_size == 1
  claim records.follows(old records) and in_use.follows(old in_use)
  claim every n: Int {
    if shares.at(n) is some((owner, size)) {
      layout.is_share_record(records.entry(n), owner, size)
    } else {
      records.entry(n) == (old records).entry(n)
    }
  }

  claim every n: Int {
    unused.has(n) == ((old unused).has(n) and shares.at(n) is none)
  }

  claim every n: Int {
    layout.has_bit(in_use.image, n)
      == (layout.has_bit(old in_use.image, n) or shares.at(n) is not none)
  }

  for owner, share in shares.by_learner {
    invariant every n: Int {
      if shares.at(n) is some((learner, size)) and not _rest.has(learner) {
        layout.is_share_record(records.entry(n), learner, size)
          and layout.has_bit(in_use.image, n)
          and not unused.has(n)
      } else {
        records.entry(n) == (old records).entry(n)
          and layout.has_bit(in_use.image, n) == layout.has_bit(old in_use.image, n)
          and unused.has(n) == (old unused).has(n)
      }
    }

    unused.remove(share.number)
    records.set(share.number, layout.encode_share(owner, share.size))
    mark_in_use(edit in_use, share.number, true)
  }
}

fn link_blocks(edit links: Table, blocks: [u32]) {
  proved require links.entry_size == layout.link_size
  proved require has_no_repeats(blocks)
    and every block in blocks { link_of(links.image, block) == 0 }
  claim links.follows(old links) and relinks([], old links.image, blocks, links.image)

  for index in 1..blocks.size {
    invariant links.follows(old links)
      and relinks([], old links.image, blocks[..min(index, blocks.size)], links.image)

    set_link(edit links, blocks[index - 1], blocks[index])
  }
}

fn set_link(edit links: Table, block: u32, next: u32) {
  proved require links.entry_size == layout.link_size
  claim has_new_link(links, old links, block, next)

  links.set(block, next.le_bytes())
}

fn abandon_link(edit links: Table, block: u32) {
  proved require links.entry_size == layout.link_size
  claim has_new_link(links, old links, block, 0)

  links.abandon(block)
}

fn mark_in_use(edit in_use: Table, number: Size, is_in_use: Bool) {
  proved require in_use.entry_size == 1
  claim in_use.follows(old in_use) and identical(in_use.stale, old in_use.stale)
  claim every n: Int {
    layout.has_bit(in_use.image, n)
      == if n == number { is_in_use } else { layout.has_bit(old in_use.image, n) }
  }

  bits = in_use.get(number / 8)[0]
  bit = u8(1) << (number % 8)
  in_use.set(number / 8, [if is_in_use { bits | bit } else { bits & ~bit }])
}

// This takes just the list, so that a method can edit the file and the tables together.
fn existing(files: [File?], number: Size) -> edit File {
  files[number] else panic("the caller only has the numbers of files that exist")
}
