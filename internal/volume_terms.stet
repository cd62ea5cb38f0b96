// The terms that a volume's claims are written in.

part of volume

// What the device holds for a file, or nothing if there's no such file.
pub spec fn Volume.contents(self, number: Int) -> [u8] {
  if @files.get(number) is some(some(file)) { file.contents(@store.device) } else { [] }
}

// Up to `count` bytes of a text, starting at `at`.
pub spec fn part_of(text: [u8], at: Size, count: Int) -> [u8] {
  text[min(at, text.size)..min(at + max(count, 0), text.size)]
}

// A text that's been cut to this size, or extended to it with zeros.
pub spec fn resized(text: [u8], size: Size) -> [u8] {
  if size <= text.size { text[..size] } else { text + repeated_byte(0, size - text.size) }
}

// A text with `bytes` put at `at`, and zeros in any gap before them.
pub spec fn overwritten(text: [u8], at: Size, bytes: [u8]) -> [u8] {
  resized(text, at) + bytes + text[min(at + bytes.size, text.size)..]
}

// How many of a text's blocks differ from what the file had.
pub spec fn changed_blocks(was: [u8], text: [u8]) -> Int {
  opaque
  changed_between(was, text, 0, text.size.ceil_div(block_size))
}

spec fn changed_between(was: [u8], text: [u8], first: Int, end: Int) -> Int {
  range_list(first, end).count(index => has_changed(was, text, index))
}

// Every position past the file's old end counts as a zero.
spec fn has_changed(was: [u8], text: [u8], index: Int) -> Bool {
  opaque
  any at in 0..text.size {
    at / block_size == index and text[at] != (was.get(at) else 0)
  }
}

pub spec fn Volume.is_named(self, number: Int, owner: Str, name: Str) -> Bool {
  @files.get(number) is some(entry) and catalog.is_named(entry, owner, name)
}

// Whether every file is just as it was.
pub spec fn Volume.keeps_files(self, before: Volume) -> Bool {
  identical(@files, before.files)
    and every number: Int { @contents(number) == before.contents(number) }
}

// Whether every file but this one is just as it was.
pub spec fn Volume.only_changed(self, before: Volume, number: Int) -> Bool {
  @files.size == before.files.size and every other in 0..@files.size {
    other == number
      or (identical(@files[other], before.files[other])
        and @contents(other) == before.contents(other))
  }
}

// Whether nothing has changed but this file's contents.
pub spec fn Volume.only_edited(self, before: Volume, number: Int) -> Bool {
  @only_changed(before, number)
    and before.files.get(number) is some(some(was))
    and @is_named(number, was.owner, was.name)
}

// Whether this learner's files with numbers below `end` are gone, and the rest are as they were.
pub spec fn Volume.removed_files_of(self, before: Volume, owner: Str, end: Int) -> Bool {
  @files.size == before.files.size and every number in 0..@files.size {
    if number < end and before.files[number] is some(file) and file.owner == owner {
      @files[number] is none
    } else {
      identical(@files[number], before.files[number])
        and @contents(number) == before.contents(number)
    }
  }
}

pub spec fn Volume.keeps_shares(self, before: Volume) -> Bool { @shares.keeps_sizes(before.shares) }

// How many blocks would still be free, if every learner filled their share.
pub spec fn Volume.unshared_blocks(self) -> Int { @store.free_blocks() - @shares.left.blocks }

// The same, for file numbers.
pub spec fn Volume.unshared_files(self) -> Int { @unused_numbers.size - @shares.left.files }

// Whether just this much has come out of the unshared room.
pub spec fn Volume.took(self, before: Volume, blocks: Int, files: Int) -> Bool {
  @unshared_blocks() == before.unshared_blocks() - blocks
    and @unshared_files() == before.unshared_files() - files
}

// Whether only this learner's usage has changed, and this much has come out of the unshared room
// unless they have a share.
pub spec fn Volume.charged(self, before: Volume, owner: Str, blocks: Int, files: Int) -> Bool {
  @keeps_shares(before)
    and (every other: Text {
      other == owner or usage_in(@files, other) == usage_in(before.files, other)
    })
    and if before.shares.size_of(owner) is none {
      @unshared_blocks() == before.unshared_blocks() - blocks
        and @unshared_files() == before.unshared_files() - files
    } else {
      @unshared_blocks() == before.unshared_blocks()
        and @unshared_files() == before.unshared_files()
    }
}

// The same, for the blocks that a file has gained or lost.
pub spec fn Volume.charged_for_edit(self, before: Volume, number: Int) -> Bool {
  before.files.get(number) is some(some(was))
    and @files.get(number) is some(some(file))
    and was.blocks.size == was.size.ceil_div(block_size)
    and file.blocks.size == file.size.ceil_div(block_size)
    and @charged(before, was.owner, file.blocks.size - was.blocks.size, 0)
}

pub spec fn Volume.took_no_room(self, before: Volume) -> Bool {
  @unshared_blocks() >= before.unshared_blocks() and @unshared_files() >= before.unshared_files()
}

// Whether each block that a file has gained holds that file's bytes, and otherwise only zeros.
pub spec fn Volume.gave_clean_blocks(self, before: Volume) -> Bool {
  opaque
  every number, entry in @files {
    every block in blocks_of(entry) { before.has_block(number, block) or @store.is_clean(block) }
  }
}

pub spec fn Volume.gave_no_blocks(self, before: Volume) -> Bool {
  every number, entry in @files {
    every block in blocks_of(entry) { before.has_block(number, block) }
  }
}

spec fn Volume.has_block(self, number: Int, block: u32) -> Bool {
  @files.get(number) is some(some(file)) and file.blocks.has(block)
}

spec fn only_wrote_to(blocks: [u32], device: Device, before: Device) -> Bool {
  every block: Int { blocks.has(block) or device.has_same_block(before, block) }
}

// Whether each slot has the name of the file with its number, or else only zeros.
spec fn are_slots_of(slots: [u8], files: [File?]) -> Bool {
  every number: Int {
    slot = entry_in(slots, layout.slot_size, number)
    if files.get(number) is some(some(file)) {
      layout.spells(slot, file.name)
    } else {
      is_blank(slot)
    }
  }
}

// Whether each record is that of the file or the share with its number, or else only zeros.
spec fn are_records_of(records: [u8], files: [File?], shares: Shares) -> Bool {
  every number: Int {
    record = entry_in(records, layout.record_size, number)
    if files.get(number) is some(some(file)) {
      file.has_record(record)
    } else if shares.at(number) is some((owner, size)) {
      layout.is_share_record(record, owner, size)
    } else {
      is_blank(record)
    }
  }
}

// Whether the links are the files' chains, and otherwise only zeros.
spec fn are_links_of(links: [u8], files: [File?]) -> Bool {
  opaque
  (every entry in files { is_chain(links, blocks_of(entry)) }) and every block: Int {
    link_of(links, block) == 0 or any entry in files { blocks_of(entry).has(block) }
  }
}

// The number in a block's link, which is only 0 if all its bytes are.
spec fn link_of(links: [u8], block: Int) -> Int {
  opaque
  little_endian(entry_in(links, layout.link_size, block))
}

spec fn has_new_link(links: Table, before: Table, block: Int, next: Int) -> Bool {
  links.follows(before) and every b: Int {
    link_of(links.image, b) == if b == block { next } else { link_of(before.image, b) }
  }
}

// Whether each of these blocks links to the next, and the last to nothing.
spec fn is_chain(links: [u8], blocks: [u32]) -> Bool {
  every index, block in blocks { link_of(links, block) == (blocks.get(index + 1) else 0) }
}

// Whether a file that went from the blocks `had` to the blocks `has` chained those, cleared the
// links that it gave up, and left the rest alone.
spec fn relinks(had: [u32], before: [u8], has: [u32], after: [u8]) -> Bool {
  is_chain(after, has) and every block: Int {
    has.has(block)
      or link_of(after, block) == if had.has(block) { 0 } else { link_of(before, block) }
  }
}

pub spec fn Volume.is_flushed(self) -> Bool {
  @in_use.is_flushed() and @slots.is_flushed() and @records.is_flushed() and @links.is_flushed()
}

pub spec fn Volume.is_scrubbed(self) -> Bool {
  @slots.is_scrubbed() and @records.is_scrubbed() and @links.is_scrubbed()
}

// Whether each byte of the raw device is a zero, the header's, or part of a file or a share that
// exists.
pub spec fn Volume.has_no_leftovers(self) -> Bool {
  device = @store.device
  @layout.is_in_order()
    and @layout.block_count == device.block_count()
    and @layout.heads(device)
    and are_bits_of(device.blocks(@layout.in_use, @layout.slots), @files, @shares)
    and are_slots_of(device.blocks(@layout.slots, @layout.records), @files)
    and are_records_of(device.blocks(@layout.records, @layout.links), @files, @shares)
    and are_links_of(device.blocks(@layout.links, @layout.data), @files)
    and every block in @layout.data..@layout.block_count {
      every offset in 0..block_size {
        device.byte(block, offset) == 0 or is_in_a_file(@files, block, offset)
      }
    }
}

// Whether each byte of the raw device is a zero or the header's.
pub spec fn Volume.has_only_its_header(self) -> Bool {
  @layout.heads(@store.device) and is_blank(@store.device.blocks(1, @store.device.block_count()))
}

spec fn is_in_a_file(files: [File?], block: Int, offset: Int) -> Bool {
  any entry in files {
    entry is some(file) and any index, held in file.blocks {
      held == block and index * block_size + offset < file.size
    }
  }
}
