// The lemmas that a volume's proofs use.

part of volume

proof fn scrubbing_is_enough(volume: Volume) {
  require volume.is_flushed(), volume.is_scrubbed(), volume.store.is_spotless()
  claim volume.has_no_leftovers()

  table.is_on_device(volume.in_use, volume.store.device)
  table.is_on_device(volume.slots, volume.store.device)
  table.is_on_device(volume.records, volume.store.device)
  table.is_on_device(volume.links, volume.store.device)
}

pub proof fn nothing_is_left(volume: Volume) {
  spec device = volume.store.device
  spec plan = volume.layout

  require volume.has_no_leftovers()
  require volume.shares.is_empty(), every entry in volume.files { entry is none }

  claim volume.has_only_its_header()

  spec bits = device.blocks(plan.in_use, plan.slots)
  layout.same_bits(bits, repeated_byte(0, bits.size))
  table.has_blank_entries(device.blocks(plan.slots, plan.records), layout.slot_size)
  table.has_blank_entries(device.blocks(plan.records, plan.links), layout.record_size)
  table.has_blank_entries(device.blocks(plan.links, plan.data), layout.link_size)
  prove every at in plan.data * block_size..device.bytes.size { device.bytes[at] == 0 } by {
    prove device.byte(at / block_size, at % block_size) == 0
  }
}

// If one file's blocks and links change properly, the other files' are still right.
proof fn change_file(before: Volume, number: Size, entry: File?, store: Store, links: Table) {
  spec had = blocks_of(before.files[number])
  spec files = before.files.with_item_at(number, entry)

  require number < before.files.size
  require if entry is some(file) { file.fills(store.sizes(), before.layout.data) }
  require moves_blocks(had, before.store.sizes(), blocks_of(entry), store.sizes())
  require relinks(had, before.links.image, blocks_of(entry), links.image)

  require only_wrote_to(blocks_of(entry), store.device, before.store.device)

  claim every other in 0..files.size {
    if other != number and before.files[other] is some(file) {
      file.contents(store.device) == file.contents(before.store.device)
    }
  }

  claim accounts_for(files, store.sizes(), before.layout.data) and are_links_of(links.image, files)

  catalog.change_one_file(
    before.files,
    before.store.sizes(),
    number,
    entry,
    store.sizes(),
    before.layout.data,
  )
  relink_one_file(before.files, before.links.image, number, entry, links.image)
}

proof fn relink_one_file(files: [File?], before: [u8], number: Size, entry: File?, after: [u8]) {
  require number < files.size, are_links_of(before, files)
  require are_only_in(files, number, blocks_of(files[number])),
    are_only_in(files, number, blocks_of(entry))
  require relinks(blocks_of(files[number]), before, blocks_of(entry), after)
  claim are_links_of(after, files.with_item_at(number, entry))
}

proof fn same_contents(volume: Volume, before: Volume) {
  require identical(volume.files, before.files), volume.store.keeps_contents(before.store)
  claim volume.keeps_files(before)
}

proof fn same_clean_blocks(volume: Volume, before: Volume) {
  require identical(volume.files, before.files), volume.store.sizes() == before.store.sizes()
  require every block in volume.layout.data..volume.layout.block_count {
    volume.store.device.has_same_block(before.store.device, block)
  }

  claim every earlier: Volume {
    if before.gave_clean_blocks(earlier) { volume.gave_clean_blocks(earlier) }
  }
}

pub proof fn none_changed(text: [u8]) { claim changed_blocks(text, text) == 0 }

pub proof fn one_changed(was: [u8], at: Size, byte: u8) {
  spec text = was.with_item_at(at, byte)

  require at < was.size, was[at] != byte

  claim changed_blocks(was, text) == 1

  only_changed_between(was, text, at / block_size, at / block_size + 1)
}

proof fn only_changed_between(was: [u8], text: [u8], first: Int, end: Int) {
  spec count = text.size.ceil_div(block_size)

  require was.size == text.size, 0 <= first <= end <= count
  require every at in 0..text.size { first <= at / block_size < end or text[at] == was[at] }

  claim changed_blocks(was, text) == changed_between(was, text, first, end)

  prove changed_between(was, text, 0, first) == 0 and changed_between(was, text, end, count) == 0
}

// A write inside a file changes a block just if the part that goes there differs from what it had.
proof fn changed_by_write(was: [u8], at: Size, bytes: [u8], index: Size, offset: Size, part: [u8]) {
  spec start = index * block_size
  spec text = overwritten(was, at, bytes)

  require at + bytes.size <= was.size,
    at / block_size <= index < (at + bytes.size).ceil_div(block_size)
  require offset == max(at - start, 0)
  require part == bytes[max(start - at, 0)..min(start + block_size - at, bytes.size)]

  claim has_changed(was, text, index)
    == any i in 0..part.size { part[i] != was[start + offset + i] }
}
