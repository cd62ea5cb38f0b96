// Checks that an edit makes just the writes that it has to.

import ../../device { block_size }
import ../../internal/catalog { Catalog }
import ../../leftovers { FileSystem }
import ./model { Model }
import ./steps { Name }

// A block has changed if a byte that the file now has there differs from the one that it had, with
// zeros for every position past its old end.
fn has_changed(was: [u8], text: [u8], index: Int) -> Bool {
  for at in index * block_size..min((index + 1) * block_size, text.size) {
    if text[at] != (was.get(at) else 0) { return true }
  }

  false
}

// An edit writes the blocks that have changed, those that it has to wipe, and the tables' blocks
// whose entries it sets. `was` is none for a new file.
pub fn check_writes(before: FileSystem, fs: FileSystem, was: List<u8>?, model: Model, name: Name) {
  text = model.get(name)
  old_text = was else []
  had = old_text.size.ceil_div(block_size)
  files = Catalog.read(fs.device()).files.filter_map(entry => entry)
  file = files.first_where(it => it.owner == model.learner.name and it.name == name.name)
    else panic("the file is on the device")

  var changed = 0, wiped = 0, new_zeros = 0, link_blocks = Set<Int>()
  for index, block in file.blocks {
    start = index * block_size
    if has_changed(old_text, text, index) {
      changed += 1
    } else if index >= had {
      new_zeros += 1
    } else if before.device().read(block).starts_with(text[start..].first_items(block_size)) {
      expect fs.device().read(block) == before.device().read(block)
    } else {
      wiped += 1
    }

    if index >= max(had, 1) {
      link_blocks.add(Int(file.blocks[index - 1]) * 4 / block_size)
    }
  }

  // A new block of zeros is only wiped once the blank blocks have run out.
  used = Catalog.read(before.device()).used
  blank =
    used[used.size - model.capacity..].count(size => size == 0) - before.remnants().freed_blocks
  wiped += max(new_zeros - blank, 0)

  // A new file has a bit, a slot and a record, and a record has its file's size.
  entries = if was is none { 3 } else if text.size != old_text.size { 1 } else { 0 }
  expect fs.scrub_writes() == before.scrub_writes() + wiped
  expect fs.device().writes == before.device().writes + changed + wiped + entries + link_blocks.size
}

// If the save were announced, idle time wouldn't scrub any block that it then writes.
pub fn check_plan(take fs: FileSystem, name: Str, bytes: [u8]) {
  before = copy fs.device()
  fs.plan_write(name, bytes.size) catch _ { return }
  fs.idle(before.block_count())
  scrubbed = copy fs.device()
  fs.save(name, bytes) catch _ { return }
  for block in 0..before.block_count() {
    expect scrubbed.read(block) == before.read(block)
      or scrubbed.read(block) == fs.device().read(block)
  }
}
