// Checks a file system by looking at its raw device, without asking what it has tracked.

pub module

import ./device { Device, block_size }
import ./internal/budget { audit_room }
import ./internal/catalog { Catalog }
import ./internal/layout
import ./internal/zeros { nonzero_size }
import ./leftovers { FileSystem, MountError, Problem }

const tag_prefix = "AUDIT#"

// The largest file that a trial plants. It takes two blocks to leave a link behind.
const most_blocks = audit_room.blocks

pub table Place  | title: Str {
  freed_block    | "freed block"
  block_end      | "end of a block"
  directory_slot | "directory slot"
  file_record    | "file record"
  block_link     | "block link"
}

// Bytes that belong to no file or share. They're `device.bytes[start..end]`, inside one block.
pub data Finding { place: Place, start: Size, end: Size }

// What became of the marked text that was planted in one kind of place, and then deleted.
pub data Trial {
  place: Place,
  // How many copies of the mark were on the device.
  before_sign_out: Int,
  after_sign_out: Int,
  // What a sweep found after the sign-out, marked or not.
  strays: List<Finding>,
}

// A trial whose mark never reached the device has tested nothing, so it doesn't pass.
pub fn Trial.passed(self) -> Bool {
  @before_sign_out > 0 and @after_sign_out == 0 and @strays.is_empty()
}

pub data Report {
  trials: List<Trial>,
  // What a sweep found when the audit began.
  remnants_before: List<Finding> = [],
}

pub fn Report.passed(self) -> Bool {
  @remnants_before.is_empty() and @trials.all(trial => trial.passed())
}

Report is Shown {
  fn text(self) -> Text {
    var out = "place           marks before sign-out  marks after  stray places\n"
    for trial in @trials {
      out.add(trial.place.title.pad_end(16))
      out.add("{trial.before_sign_out}".pad_start(21))
      out.add("{trial.after_sign_out}".pad_start(13))
      out.add("{trial.strays.size}\n".pad_start(15))
    }

    if not @remnants_before.is_empty() {
      out.add("Places with remnants before the audit: {@remnants_before.size}\n")
    }

    out + if @passed() { "The audit passed." } else { "The audit FAILED." }
  }
}

// Takes a turn as a new learner for each kind of place that can hold text. It plants marked text
// there, deletes it, signs out and searches the raw device. Nobody can be signed in, and there has
// to be room for one more file of two blocks, as there always is while anyone has a share. The
// learners' files and shares are left as they were. Any remnants that were already there fail the
// audit, and are scrubbed.
pub fn run(edit fs: FileSystem) -> Report fails Problem | MountError {
  // An audit that's refused changes nothing.
  claim if fails Problem(_) { identical(fs, old fs) }

  // While anyone has a share, it's only refused during a turn, and nobody else gets its room.
  claim if (old fs).has_shares() and (old fs).learner() is none and not (old fs).is_in_audit() {
    never fails Problem(_)
  }

  claim if fs.is_in_audit() { (old fs).is_in_audit() }

  // It never passes a device where a sweep would have found something.
  claim if succeeds and result.passed() { sweep((old fs).device()).is_empty() }
  claim if succeeds { result.remnants_before == sweep((old fs).device()) }

  fs.begin_audit()
  report = run_with(edit fs, (edit audited) => { audited.sign_out() }) catch failure {
    match failure {
      Problem(_) => panic("there was room for the audit, and each trial gives its room back")
      MountError(damage) => {
        fs.end_audit()
        fail damage
      }
    }
  }

  fs.end_audit()
  report
}

// The tests pass a faulty `sign_out`, to show that the audit can fail.
fn run_with(edit fs: FileSystem, sign_out: fn(edit FileSystem)) -> Report
    fails Problem | MountError {
  // This has to come first, since the trials write over remnants and scrub the rest.
  remnants_before = sweep(fs.device())
  tag = unused_tag(fs.device())
  var trials = List<Trial>()
  for place in [Place.freed_block, :block_end, :directory_slot, :file_record] {
    // Each trial has its own mark, which is in just one of these.
    mark = "{tag}{Int(place)}"
    learner = if place == :file_record { mark } else { "{tag}auditor" }
    name = if place == :directory_slot { mark } else { "audit" }
    filler = if place is :freed_block | :block_end { mark } else { "unmarked" }
    blocks = if place == :block_end { 1 } else { most_blocks }

    fs.sign_in(learner)
    fs.save(name, filler.repeat(blocks * block_size / filler.size))
    if place == :block_end { fs.resize(name, 1) } else { fs.remove(name) }
    before_sign_out = fs.device().bytes.find_all_bytes(mark).size
    sign_out(edit fs)
    after_sign_out = fs.device().bytes.find_all_bytes(mark).size
    trials.push(Trial { place, before_sign_out, after_sign_out, strays: sweep(fs.device()) })

    if place == :block_end {
      fs.sign_in(learner)
      fs.remove(name)
      fs.sign_out()
    }
  }

  Report { trials, remnants_before }
}

// Returns text that's nowhere on the device, so that no learner's name or writing can be mistaken
// for the audit's.
fn unused_tag(device: Device) -> Text {
  var taken = Set<Int>()
  for at in device.bytes.find_all_bytes(tag_prefix) {
    (digits, _) = device.bytes[at + tag_prefix.size..].first_items(20).cut('-')
    if digits.parse_digits(10) is some(number) { taken.add(number) }
  }

  var number = 0
  while taken.has(number) { number += 1 }
  "{tag_prefix}{number}-"
}

// Returns every place on a device that has nonzero bytes which no file or share accounts for, in
// order.
pub fn sweep(device: Device) -> List<Finding> fails MountError {
  Catalog { layout: plan, files, used, shares } = Catalog.read(device)
  var findings = List<Finding>()

  for number in 0..entry_count(plan.slots, plan.records, layout.slot_size) {
    at = plan.slots * block_size + number * layout.slot_size
    held = if files.get(number) is some(some(file)) { layout.slot_used(file.name) } else { 0 }
    look_at(device, :directory_slot, at + held, at + layout.slot_size, edit findings)
  }

  var held_by_shares = Map<Size, Int>()
  for owner, share in shares.by_learner { held_by_shares[share.number] = layout.record_used(owner) }

  for number in 0..entry_count(plan.records, plan.links, layout.record_size) {
    at = plan.records * block_size + number * layout.record_size
    var held = held_by_shares.get(number) else 0
    if files.get(number) is some(some(file)) {
      held = layout.record_used(file.owner)
      if file.blocks.is_empty() {
        first_block = at + layout.first_block_offset
        look_at(device, :file_record, first_block, at + layout.owner_offset, edit findings)
      }
    }

    look_at(device, :file_record, at + held, at + layout.record_size, edit findings)
  }

  var has_next = List.filled(plan.block_count, false)
  for entry in files {
    file = entry else continue
    for index in 1..file.blocks.size { has_next[file.blocks[index - 1]] = true }
  }

  for block in 0..entry_count(plan.links, plan.data, layout.link_size) {
    if has_next.get(block) == true { continue }
    at = plan.links * block_size + block * layout.link_size
    look_at(device, :block_link, at, at + layout.link_size, edit findings)
  }

  for block in plan.data..plan.block_count {
    at = block * block_size
    place = if used[block] == 0 { Place.freed_block } else { :block_end }
    look_at(device, place, at + used[block], at + block_size, edit findings)
  }

  findings
}

// Returns how many entries a table's blocks have room for, which may be more than it uses.
fn entry_count(first_block: Size, end_block: Size, entry_size: Size) -> Int {
  (end_block - first_block) * block_size / entry_size
}

// Adds a finding unless the bytes from `start` up to `end` are all zeros.
fn look_at(device: Device, place: Place, start: Size, end: Size, edit findings: List<Finding>) {
  bytes = device.bytes[start..end]
  stray = bytes[..nonzero_size(bytes)]
  first = stray.find_where(byte => byte != 0) else return
  findings.push(Finding { place, start: start + first, end: start + stray.size })
}
