// Checks what's tracked and what's scrubbed against the raw device.

import ../../audit
import ../../device { block_size }
import ../../internal/catalog { Catalog }
import ../../leftovers { FileSystem, Problem, Remnants }
import ../helpers { restarted }
import ./file_checks { check_roll }
import ./model { Model, audit_blocks }
import ./steps { Learner, Name, is_from }

pub fn sweep(fs: FileSystem) -> List<audit.Finding> {
  audit.sweep(fs.device()) catch _ { panic("the device can't be swept") }
}

fn dirty_blocks(fs: FileSystem) -> Int {
  Set.of(sweep(fs).map(found => found.start / block_size)).size
}

pub fn check_tracking(fs: FileSystem) {
  // What's tracked is exactly what's on the device.
  found = sweep(fs)
  expect fs.remnants() == Remnants {
    freed_blocks: found.count(it => it.place == :freed_block),
    block_ends: found.count(it => it.place == :block_end),
    directory_slots: found.count(it => it.place == :directory_slot),
    file_records: found.count(it => it.place == :file_record),
    block_links: found.count(it => it.place == :block_link),
  }

  // No block of a file has another learner's bytes, even after the file's end.
  for entry in Catalog.read(fs.device()).files {
    file = entry else continue
    for block in file.blocks {
      expect fs.device().read(block).all(byte => is_from(file.owner, byte))
    }
  }
}

// Each write leaves one block fewer with remnants, so none is wasted.
pub fn idle_and_check(edit fs: FileSystem, allowed: Size) {
  dirty = dirty_blocks(fs)
  writes = fs.device().writes
  made = fs.idle(allowed)
  expect made <= allowed and fs.device().writes == writes + made
  expect dirty_blocks(fs) == dirty - made
}

// Only the plans that still stand hold idle time back, so it leaves what it would in a new turn
// with just those plans.
pub fn check_what_idle_time_leaves(take fs: FileSystem, model: Model) {
  var fresh = FileSystem.mount(fs.device())
  fresh.sign_in(model.learner.name)
  for name, size in model.plans {
    // One that no longer fits can't be made again, so it's canceled.
    fresh.plan_write(name.name, size) catch _ { fs.plan_write(name.name, 0) }
  }

  block_count = fs.device().block_count()
  expect fs.idle(block_count) == fresh.idle(block_count)
  expect fs.device().bytes == fresh.device().bytes
  if model.plans.is_empty() { expect fs.remnants() == Remnants {} }
}

pub fn sign_out_and_check(edit fs: FileSystem, model: Model) {
  dirty = dirty_blocks(fs)
  writes = fs.device().writes
  expect fs.sign_out() == dirty and fs.device().writes == writes + dirty
  check_scrubbed(fs, model)
}

pub fn check_scrubbed(fs: FileSystem, model: Model) {
  expect sweep(fs).is_empty()

  // These don't rely on reading the tables. The data blocks have as many nonzero bytes as the files
  // do, and the tables have a name just as often as a file or a share has it.
  raw = fs.device().bytes
  data_start = raw.size - model.capacity * block_size
  expect raw[data_start..].count(byte => byte != 0)
    == model.files.values().sum(bytes => bytes.count(byte => byte != 0))

  for name in Name.all {
    expect raw[..data_start].find_all_bytes(name.name).size
      == model.files.keys().count(key => key.1 == name)
  }

  for learner in Learner.all {
    expect raw[..data_start].find_all_bytes(learner.name).size
      == model.used_by(learner).files + if model.shares.has(learner) { 1 } else { 0 }
  }
}

pub fn restart_and_check(edit fs: FileSystem) {
  loaded = restarted(fs)
  expect loaded.device().bytes == fs.device().bytes and loaded.remnants() == fs.remnants()
  fs = loaded
}

// An audit with room leaves what a sign-out would, and passes only if that's what was there. One
// with no room changes nothing.
pub fn check_audit(take fs: FileSystem, model: Model) {
  var expected = copy fs
  if model.shares.is_empty() and model.files.size == model.max_files {
    expect audit.run(edit fs) fails Problem.too_many_files
  } else if model.shares.is_empty() and model.common_room().blocks < audit_blocks {
    expect audit.run(edit fs) fails Problem.no_space
  } else {
    before = copy fs
    report = audit.run(edit fs) catch _ { panic("there's room for the audit") }
    expected.sign_out()
    expect report.trials.size == 4 and report.trials.all(trial => trial.passed())
    expect report.remnants_before == sweep(before)
    expect report.passed() == (before.device().bytes == expected.device().bytes)
  }

  expect fs.remnants() == expected.remnants() and fs.device().bytes == expected.device().bytes
  check_roll(fs, model)
}
