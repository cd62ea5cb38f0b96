// The lemmas that a volume's proofs use.

part of volume

pub proof fn scrubbing_is_enough(volume: Volume) {
  require volume.is_flushed(), volume.is_scrubbed(), volume.store.is_spotless()
  claim volume.has_no_leftovers()

  table.is_on_device(volume.in_use, volume.store.device)
  table.is_on_device(volume.slots, volume.store.device)
  table.is_on_device(volume.records, volume.store.device)
  table.is_on_device(volume.links, volume.store.device)
}

// If one file's blocks and links change properly, the other files' are still right.
proof fn change_file(before: Volume, number: Size, entry: File?, store: Store, links: Table) {
  spec had = blocks_of(before.files[number])
  spec files = before.files.with_item_at(number, entry)

  require number < before.files.size
  require if entry is some(file) { file.fills(store.sizes(), before.layout.data) }
  require moves_blocks(had, before.store.sizes(), blocks_of(entry), store.sizes())
  require relinks(had, before.links.image, blocks_of(entry), links.image)

  require only_wrote_to(blocks_of(entry), store.device, before.store.device)

  claim every other in 0..files.size {
    if other != number and before.files[other] is some(file) {
      file.contents(store.device) == file.contents(before.store.device)
    }
  }

  claim accounts_for(files, store.sizes(), before.layout.data) and are_links_of(links.image, files)

  catalog.change_one_file(
    before.files,
    before.store.sizes(),
    number,
    entry,
    store.sizes(),
    before.layout.data,
  )
  relink_one_file(before.files, before.links.image, number, entry, links.image)
}

proof fn relink_one_file(files: [File?], before: [u8], number: Size, entry: File?, after: [u8]) {
  require number < files.size, are_links_of(before, files)
  require are_only_in(files, number, blocks_of(files[number])),
    are_only_in(files, number, blocks_of(entry))
  require relinks(blocks_of(files[number]), before, blocks_of(entry), after)
  claim are_links_of(after, files.with_item_at(number, entry))
}

proof fn same_contents(volume: Volume, before: Volume) {
  require identical(volume.files, before.files), volume.store.keeps_contents(before.store)
  claim volume.keeps_files(before)
}

proof fn same_clean_blocks(volume: Volume, before: Volume) {
  require identical(volume.files, before.files), volume.store.sizes() == before.store.sizes()
  require every block in volume.layout.data..volume.layout.block_count {
    volume.store.device.has_same_block(before.store.device, block)
  }

  claim every earlier: Volume {
    if before.gave_clean_blocks(earlier) { volume.gave_clean_blocks(earlier) }
  }
}
