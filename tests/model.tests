// Runs the file system beside a plain model, and checks every rule after every step.

import random
import ../audit
import ../device { Device, block_size }
import ../internal/catalog { Catalog }
import ../leftovers { FileSystem, Problem, Remnants, RollEntry, Room }
import ./helpers { differing_blocks, refusal, restarted }

type Learner = annabel | bo | cy
type Name = diary | letter_to_my_daughter | poem

// A size or a position. It's often at or beside the edge of a block.
data Length { blocks: u8, extra: u8 }

fn Length.bytes(self) -> Size {
  extras = [0, 1, 2, 300, 700, block_size - 1]
  Int(@blocks) % 6 * block_size + extras[Int(@extra) % extras.size]
}

// What the teacher does between turns. A share is some blocks, and then some files.
type Task = give_share(Learner, u8, u8) | erase(Learner)

fn small_share(blocks: u8, files: u8) -> Room { Room { blocks: blocks % 12, files: files % 4 } }

// What an editor does to a file's text before it saves it again.
type Revision = untouched | byte_at(Length) | zero_at(Length) | sized(Length) | zeros_added(Length)

type Step =
  | save(Name, Length)
  | save_again(Name, Revision)
  | write(Name, Length, Length)
  | append(Name, Length)
  | resize(Name, Length)
  | rename(Name, Name)
  | remove(Name)
  | plan(Name, Length)
  | planned_save(Name, Length)
  | idle(u8)
  // The rest end the turn. These two say whose turn is next.
  | sign_out(Learner)
  | pull_plug(Learner)
  // The teacher does a task, and then the same learner has another turn.
  | after_sign_out(Task)
  | after_restart(Task)

// Each learner writes bytes that the others never do, and some zeros.
fn is_from(learner: Str, byte: u8) -> Bool {
  byte == 0 or Learner.all[(byte - 1) / 85].name == learner
}

fn writing_of(learner: Learner, step_number: Int, size: Size) -> List<u8> {
  base = 1 + 85 * Int(learner)
  List.filled_by(size, at => {
    if step_number % 4 == 3 and at >= size / 2 { 0 } else { u8(base + (step_number + at) % 85) }
  })
}

// The room that the audit needs, and that's kept for it while anyone has a share.
const audit_blocks = 2
const audit_files = 1

type Model {
  capacity: Int,
  max_files: Int,
  learner: Learner = :annabel,
  files: Map<(Learner, Name), List<u8>> = Map(),
  shares: Map<Learner, Room> = Map(),
  plans: Map<Name, Size> = Map(),
}

fn Model.get(self, name: Name) -> List<u8> {
  @files.get((@learner, name)) else fail Problem.not_found
}

fn Model.revised(self, name: Name, revision: Revision, number: Int) -> List<u8> {
  var text = @get(name)
  match revision {
    :untouched => {}
    :byte_at(at) | :zero_at(at) => {
      text.grow_to(at.bytes() + 1, 0)
      text[at.bytes()] = if revision is :zero_at(_) {
        0
      } else {
        writing_of(@learner, number, 2)[0]
      }
    }
    :sized(size) => text = List.filled_by(size.bytes(), at => text.get(at) else 0)
    :zeros_added(count) => text.grow_by(count.bytes(), 0)
  }

  text
}

fn Model.used_by(self, learner: Learner) -> Room {
  theirs = @files.filter((key, _) => key.0 == learner).values()
  Room { blocks: theirs.sum(bytes => bytes.size.ceil_div(block_size)), files: theirs.size }
}

// Unlike a Room, this can go below zero.
data Balance { blocks: Int, files: Int }

fn Balance.less(self, blocks: Int, files: Int) -> Balance {
  Balance { blocks: @blocks - blocks, files: @files - files }
}

fn Model.common_room(self) -> Balance {
  var left = Balance { blocks: @capacity, files: @max_files }
  if not @shares.is_empty() { left = left.less(audit_blocks, audit_files) }
  for learner in Learner.all {
    left = if @shares.get(learner) is some(share) {
      left.less(share.blocks, share.files + 1)
    } else {
      left.less(@used_by(learner).blocks, @used_by(learner).files)
    }
  }

  left
}

fn Model.room_left(self) -> Balance {
  share = @shares.get(@learner) else return @common_room()
  used = @used_by(@learner)
  Balance { blocks: share.blocks - used.blocks, files: share.files - used.files }
}

fn Model.roll(self) -> List<RollEntry> {
  Learner.all
    .map(it => RollEntry { learner: it.name, share: @shares.get(it), used: @used_by(it) })
    .filter(entry => entry.share is not none or entry.used.files > 0)
}

fn Model.check_space(self, name: Name, size: Int) {
  held = @files.get((@learner, name))?.size else 0
  if size.ceil_div(block_size) > @room_left().blocks + held.ceil_div(block_size) {
    fail if @shares.has(@learner) { Problem.no_space_in_share } else { Problem.no_space }
  }
}

fn Model.put(edit self, name: Name, take bytes: List<u8>) {
  if not @files.has((@learner, name)) and @room_left().files == 0 {
    fail if @shares.has(@learner) {
      Problem.too_many_files_in_share
    } else {
      Problem.too_many_files
    }
  }

  @check_space(name, bytes.size)
  @files[(@learner, name)] = bytes
}

fn Model.make_call(edit self, step: Step, number: Int) {
  match step {
    :save(name, size) => @put(name, writing_of(@learner, number, size.bytes()))
    :save_again(name, revision) => @put(name, @revised(name, revision, number))
    :append(name, size) => @put(name, @get(name) + writing_of(@learner, number, size.bytes()))
    :write(name, at, size) => {
      var bytes = @get(name)
      for offset, byte in writing_of(@learner, number, size.bytes()) {
        bytes.grow_to(at.bytes() + offset + 1, 0)
        bytes[at.bytes() + offset] = byte
      }

      @put(name, bytes)
    }
    :resize(name, size) => {
      before = @get(name)
      @put(name, List.filled_by(size.bytes(), at => before.get(at) else 0))
    }
    :rename(name, new_name) => {
      bytes = @get(name)
      if new_name != name and @files.has((@learner, new_name)) { fail Problem.already_exists }
      _ = @files.swap_remove((@learner, name))
      @files[(@learner, new_name)] = bytes
    }
    :remove(name) => _ = @files.swap_remove((@learner, name)) else fail Problem.not_found
    :plan(name, size) => @check_space(name, size.bytes())
    :planned_save(name, size) => @put(name, writing_of(@learner, number, size.bytes()))
    :idle(_) => {}
    else => panic("a step that ends the turn isn't a learner's call")
  }
}

fn Model.start_turn(edit self, learner: Learner) {
  @learner = learner
  @plans.clear()
}

// Keeps the plans up to date with a call that wasn't refused. `before` is the model before it.
fn Model.update_plans(edit self, step: Step, before: Model) {
  match step {
    :plan(name, size) if size.bytes() > 0 => @plans[name] = size.bytes()
    :plan(name, _) | :remove(name) => _ = @plans.swap_remove(name)
    :save(name, _) | :save_again(name, _) | :planned_save(name, _) => _ = @plans.swap_remove(name)
    :write(name, at, size) if size.bytes() > 0 => @reach(name, at.bytes() + size.bytes())
    :append(name, size) if size.bytes() > 0 => @reach(name, @get(name).size)
    :resize(name, size) if size.bytes() >= before.get(name).size => @reach(name, size.bytes())
    else => {}
  }
}

fn Model.reach(edit self, name: Name, end: Int) {
  @plans.retain((planned, size) => planned != name or size > end)
}

fn Model.do_task(edit self, task: Task, has_remnants: Bool) {
  match task {
    :give_share(learner, blocks, files) => {
      share = small_share(blocks, files)
      used = @used_by(learner)
      if share.blocks < used.blocks or share.files < used.files { fail Problem.share_too_small }

      var next = copy self
      next.shares[learner] = share
      common = next.common_room()
      if common.blocks < 0 or common.files < 0 { fail Problem.no_room_for_share }
      @shares = next.shares
    }
    :erase(learner) => {
      if not @roll().any(entry => entry.learner == learner.name) {
        fail if has_remnants { Problem.may_have_remnants } else { Problem.not_on_roll }
      }

      @files.retain((key, _) => key.0 != learner)
      @shares.swap_remove(learner)
    }
  }
}

fn do_task(edit fs: FileSystem, task: Task) {
  match task {
    :give_share(learner, blocks, files) => {
      share = small_share(blocks, files)
      fs.give_share(learner.name, share.blocks, share.files)
    }
    :erase(learner) => fs.erase(learner.name)
  }
}

// Does the teacher's task on both, between turns.
fn compare_task(edit fs: FileSystem, edit model: Model, task: Task) {
  before = copy fs.device()
  has_remnants = not sweep(fs).is_empty()
  refused = refusal(() => do_task(edit fs, task))
  expect refused == refusal(() => model.do_task(task, has_remnants))
  expect fs.device().writes == before.writes + differing_blocks(before, fs.device())
  if refused is not none {
    expect fs.device().writes == before.writes
  } else if task is :erase(_) {
    check_scrubbed(fs, model)
  }

  expect fs.roll() == model.roll() and free_balance(fs) == model.common_room()
  check_audit(fs, model)
}

fn free_balance(fs: FileSystem) -> Balance {
  Balance { blocks: fs.free_blocks(), files: fs.free_files() }
}

fn make_call(edit fs: FileSystem, model: Model, step: Step, number: Int) {
  learner = model.learner
  match step {
    :save(name, size) => fs.save(name.name, writing_of(learner, number, size.bytes()))
    :save_again(name, revision) => fs.save(name.name, model.revised(name, revision, number))
    :append(name, size) => fs.append(name.name, writing_of(learner, number, size.bytes()))
    :write(name, at, size) =>
      fs.write(name.name, at.bytes(), writing_of(learner, number, size.bytes()))
    :resize(name, size) => fs.resize(name.name, size.bytes())
    :rename(name, new_name) => fs.rename(name.name, new_name.name)
    :remove(name) => fs.remove(name.name)
    :plan(name, size) => fs.plan_write(name.name, size.bytes())
    :planned_save(name, size) => {
      bytes = writing_of(learner, number, size.bytes())
      if bytes.size > 0 { check_plan(fs, name.name, bytes) }
      fs.save(name.name, bytes)
    }
    :idle(allowed) => {
      // Each write leaves one block fewer with remnants, so none is wasted.
      dirty = dirty_blocks(fs)
      writes = fs.device().writes
      made = fs.idle(allowed % 8)
      expect made <= allowed % 8 and fs.device().writes == writes + made
      expect dirty_blocks(fs) == dirty - made
    }
    else => panic("a step that ends the turn isn't a learner's call")
  }
}

// If the save were announced, idle time wouldn't scrub any block that it then writes.
fn check_plan(take fs: FileSystem, name: Str, bytes: [u8]) {
  before = copy fs.device()
  fs.plan_write(name, bytes.size) catch _ { return }
  fs.idle(before.block_count())
  scrubbed = copy fs.device()
  fs.save(name, bytes) catch _ { return }
  for block in 0..before.block_count() {
    expect scrubbed.read(block) == before.read(block)
      or scrubbed.read(block) == fs.device().read(block)
  }
}

// Only the plans that still stand hold idle time back, so it leaves what it would in a new turn
// with just those plans.
fn check_what_idle_time_leaves(take fs: FileSystem, model: Model) {
  var fresh = FileSystem.mount(fs.device())
  fresh.sign_in(model.learner.name)
  for name, size in model.plans {
    // One that no longer fits can't be made again, so it's canceled.
    fresh.plan_write(name.name, size) catch _ { fs.plan_write(name.name, 0) }
  }

  block_count = fs.device().block_count()
  expect fs.idle(block_count) == fresh.idle(block_count)
  expect fs.device().bytes == fresh.device().bytes
  if model.plans.is_empty() { expect fs.remnants() == Remnants {} }
}

// An audit with room leaves what a sign-out would, and passes only if that's what was there. One
// with no room changes nothing.
fn check_audit(take fs: FileSystem, model: Model) {
  var expected = copy fs
  if model.shares.is_empty() and model.files.size == model.max_files {
    expect audit.run(edit fs) fails Problem.too_many_files
  } else if model.shares.is_empty() and model.common_room().blocks < audit_blocks {
    expect audit.run(edit fs) fails Problem.no_space
  } else {
    before = copy fs
    report = audit.run(edit fs) catch _ { panic("there's room for the audit") }
    expected.sign_out()
    expect report.trials.size == 4 and report.trials.all(trial => trial.passed())
    expect report.remnants_before == sweep(before)
    expect report.passed() == (before.device().bytes == expected.device().bytes)
  }

  expect fs.remnants() == expected.remnants() and fs.device().bytes == expected.device().bytes
  expect fs.roll() == model.roll() and free_balance(fs) == model.common_room()
}

fn sweep(fs: FileSystem) -> List<audit.Finding> {
  audit.sweep(fs.device()) catch _ { panic("the device can't be swept") }
}

fn dirty_blocks(fs: FileSystem) -> Int {
  Set.of(sweep(fs).map(found => found.start / block_size)).size
}

fn sign_out_and_check(edit fs: FileSystem, model: Model) {
  dirty = dirty_blocks(fs)
  writes = fs.device().writes
  expect fs.sign_out() == dirty and fs.device().writes == writes + dirty
  check_scrubbed(fs, model)
}

fn restart_and_check(edit fs: FileSystem) {
  loaded = restarted(fs)
  expect loaded.device().bytes == fs.device().bytes and loaded.remnants() == fs.remnants()
  fs = loaded
}

fn check_scrubbed(fs: FileSystem, model: Model) {
  expect sweep(fs).is_empty()

  // These don't rely on reading the tables. The data blocks have as many nonzero bytes as the files
  // do, and the tables have a name just as often as a file or a share has it.
  raw = fs.device().bytes
  data_start = raw.size - model.capacity * block_size
  expect raw[data_start..].count(byte => byte != 0)
    == model.files.values().sum(bytes => bytes.count(byte => byte != 0))

  for name in Name.all {
    expect raw[..data_start].find_all_bytes(name.name).size
      == model.files.keys().count(key => key.1 == name)
  }

  for learner in Learner.all {
    expect raw[..data_start].find_all_bytes(learner.name).size
      == model.used_by(learner).files + if model.shares.has(learner) { 1 } else { 0 }
  }
}

fn check_rules(fs: FileSystem, model: Model) {
  mine = Name.all.filter(name => model.files.has((model.learner, name)))
  expect fs.list() == mine.map(name => copy name.name)
  for name in mine { expect fs.read(name.name) == model.get(name) }
  expect free_balance(fs) == model.room_left()

  // What's tracked is exactly what's on the device.
  found = sweep(fs)
  expect fs.remnants() == Remnants {
    freed_blocks: found.count(it => it.place == :freed_block),
    block_ends: found.count(it => it.place == :block_end),
    directory_slots: found.count(it => it.place == :directory_slot),
    file_records: found.count(it => it.place == :file_record),
    block_links: found.count(it => it.place == :block_link),
  }

  // No block of a file has another learner's bytes, even after the file's end.
  for entry in Catalog.read(fs.device()).files {
    file = entry else continue
    for block in file.blocks {
      expect fs.device().read(block).all(byte => is_from(file.owner, byte))
    }
  }
}

// The file whose contents a step sets, if there is one.
fn Step.edits(self) -> Name? {
  match self {
    :save(name, _) | :save_again(name, _) | :planned_save(name, _) => name
    :write(name, _, _) | :append(name, _) | :resize(name, _) => name
    else => none
  }
}

// A block has changed if a byte that the file now has there differs from the one that it had, with
// zeros for every position past its old end.
fn has_changed(was: [u8], text: [u8], index: Int) -> Bool {
  for at in index * block_size..min((index + 1) * block_size, text.size) {
    if text[at] != (was.get(at) else 0) { return true }
  }

  false
}

// An edit writes the blocks that have changed, those that it has to wipe, and the tables' blocks
// whose entries it sets. `was` is none for a new file.
fn check_writes(before: FileSystem, fs: FileSystem, was: List<u8>?, model: Model, name: Name) {
  text = model.get(name)
  old_text = was else []
  had = old_text.size.ceil_div(block_size)
  files = Catalog.read(fs.device()).files.filter_map(entry => entry)
  file = files.first_where(it => it.owner == model.learner.name and it.name == name.name)
    else panic("the file is on the device")

  var changed = 0, wiped = 0, new_zeros = 0, link_blocks = Set<Int>()
  for index, block in file.blocks {
    start = index * block_size
    if has_changed(old_text, text, index) {
      changed += 1
    } else if index >= had {
      new_zeros += 1
    } else if before.device().read(block).starts_with(text[start..].first_items(block_size)) {
      expect fs.device().read(block) == before.device().read(block)
    } else {
      wiped += 1
    }

    if index >= max(had, 1) {
      link_blocks.add(Int(file.blocks[index - 1]) * 4 / block_size)
    }
  }

  // A new block of zeros is only wiped once the blank blocks have run out.
  used = Catalog.read(before.device()).used
  blank =
    used[used.size - model.capacity..].count(size => size == 0) - before.remnants().freed_blocks
  wiped += max(new_zeros - blank, 0)

  // A new file has a bit, a slot and a record, and a record has its file's size.
  entries = if was is none { 3 } else if text.size != old_text.size { 1 } else { 0 }
  expect fs.scrub_writes() == before.scrub_writes() + wiped
  expect fs.device().writes == before.device().writes + changed + wiped + entries + link_blocks.size
}

// Makes one of the learner's calls on both.
fn compare_call(edit fs: FileSystem, edit model: Model, step: Step, number: Int) {
  before = copy fs
  model_before = copy model
  refused = refusal(() => make_call(edit fs, model, step, number))
  expect refused == refusal(() => model.make_call(step, number))
  if refused is not none {
    expect fs.device().writes == before.device().writes
  } else {
    model.update_plans(step, model_before)
    if step.edits() is some(name) {
      check_writes(before, fs, model_before.files.get((model.learner, name)), model, name)
    }
  }
}

fn start_turn(edit fs: FileSystem, edit model: Model, learner: Learner) {
  fs.sign_in(learner.name)
  model.start_turn(learner)
}

fn compare_step(edit fs: FileSystem, edit model: Model, step: Step, number: Int) {
  learner = model.learner
  match step {
    :sign_out(next) => {
      sign_out_and_check(edit fs, model)
      start_turn(edit fs, edit model, next)
    }
    :pull_plug(next) => {
      restart_and_check(edit fs)
      check_audit(fs, model)
      start_turn(edit fs, edit model, next)
    }
    :after_sign_out(task) => {
      sign_out_and_check(edit fs, model)
      compare_task(edit fs, edit model, task)
      start_turn(edit fs, edit model, learner)
    }
    :after_restart(task) => {
      restart_and_check(edit fs)
      compare_task(edit fs, edit model, task)
      start_turn(edit fs, edit model, learner)
    }
    else => compare_call(edit fs, edit model, step, number)
  }
}

fn compare(steps: [Step], block_count: u32, max_files: u32) {
  var fs = FileSystem.format(Device.new(block_count), max_files)
  var model = Model { capacity: fs.free_blocks(), max_files }
  fs.sign_in(model.learner.name)
  for number, step in steps {
    compare_step(edit fs, edit model, step, number)
    check_rules(fs, model)
    check_what_idle_time_leaves(fs, model)
  }

  sign_out_and_check(edit fs, model)
}

fn random_length(edit rng: random.Rng) -> Length {
  Length { blocks: u8(rng.below(6)), extra: u8(rng.below(6)) }
}

// Generated lists are short, so these give a device time to fill up and fragment.
fn long_lesson(seed: u32) -> List<Step> {
  var rng = random.new(seed)
  List.filled_by(120, _ => {
    name = Name.all[rng.below(3)]
    learner = Learner.all[rng.below(2)]
    size = random_length(edit rng)
    match rng.below(17) {
      0..=2 => :save(name, size)
      3..=4 => :write(name, random_length(edit rng), size)
      5 => :append(name, size)
      6..=8 => :resize(name, size)
      9 => :rename(name, Name.all[rng.below(3)])
      10 => :remove(name)
      11 => :plan(name, size)
      12 => :idle(u8(rng.below(8)))
      13 => :sign_out(learner)
      14..=15 => :planned_save(name, size)
      else => :pull_plug(learner)
    }
  })
}

// A long lesson where all three learners take turns, and the teacher often steps in.
fn lesson_with_shares(seed: u32) -> List<Step> {
  var rng = random.new(~seed), steps = List<Step>()
  for step in long_lesson(seed) {
    if rng.below(6) == 0 {
      learner = Learner.all[rng.below(3)]
      share = Task.give_share(learner, u8(rng.below(12)), u8(rng.below(4)))
      task = if rng.below(5) == 0 { Task.erase(learner) } else { share }
      steps.push(:pull_plug(Learner.all[rng.below(3)]))
      steps.push(if rng.below(2) == 0 { :after_sign_out(task) } else { :after_restart(task) })
    }

    steps.push(step)
  }

  steps
}

// A long lesson where an editor often saves a file again, with little or nothing changed.
fn lesson_with_an_editor(seed: u32) -> List<Step> {
  var rng = random.new(~seed), steps = List<Step>()
  for step in long_lesson(seed) {
    steps.push(step)
    name = step.edits() else continue
    length = random_length(edit rng)
    revision: Revision = match rng.below(5) {
      0 => :untouched
      1 => :byte_at(length)
      2 => :zero_at(length)
      3 => :sized(length)
      else => :zeros_added(length)
    }

    steps.push(:save_again(name, revision))
  }

  steps
}

test "any steps keep the rules" (steps: List<Step>) { compare(steps, 22, 5) }

test "a long lesson on a small device keeps the rules" (seed: u32) {
  set_time_limit(120s)
  compare(long_lesson(seed), 22, 5)
}

test "a long lesson with shares keeps the rules" (seed: u32) {
  set_time_limit(120s)
  compare(lesson_with_shares(seed), 22, 8)
}

test "a long lesson with an editor keeps the rules" (seed: u32) {
  set_time_limit(120s)
  compare(lesson_with_an_editor(seed), 22, 5)
}

// With this many files, the data starts at block 248, and a block of links ends at 256.
test "a long lesson keeps the rules where chains cross from one block of links to the next" {
  set_time_limit(120s)
  compare(long_lesson(u32(each(0..4))), 268, 780)
}

// What becomes of a write that was announced.
type Outcome = saved | appended | written_at_its_end | resized | dropped

data Announced { name: Name, size: Size, outcome: Outcome }

fn carry_out(edit fs: FileSystem, write: Announced) {
  name = write.name.name
  bytes = List.filled(write.size, u8('x'))
  match write.outcome {
    :saved => fs.save(name, bytes)
    :appended => fs.append(name, bytes[min(fs.size(name), write.size)..])
    :written_at_its_end => fs.write(name, write.size - 1, "x")
    :resized => fs.resize(name, write.size)
    :dropped => {}
  }
}

fn scrubs_by_sign_out(take fs: FileSystem, idle_writes: Size, writes: [Announced]) -> Size {
  fs.idle(idle_writes)
  for write in writes { _ = refusal(() => carry_out(edit fs, write)) }
  fs.sign_out()
  fs.scrub_writes()
}

// Plans a write for each name that it can, and returns them in another order.
fn announce(edit fs: FileSystem, edit rng: random.Rng) -> List<Announced> {
  var writes = List<Announced>()
  for name in Name.all {
    size = max(random_length(edit rng).bytes(), 1)
    outcome = if rng.below(2) == 0 { Outcome.saved } else { Outcome.all[rng.below(5)] }
    if refusal(() => fs.plan_write(name.name, size)) is none {
      writes.push(Announced { name, size, outcome })
    }
  }

  rng.shuffle(edit writes)
  writes
}

// Leaving everything for sign-out takes the fewest writes that there can be.
fn check_idle_time(steps: [Step], max_files: u32, seed: u32) {
  var fs = FileSystem.format(Device.new(22), max_files), rng = random.new(seed)
  var model = Model { capacity: fs.free_blocks(), max_files }
  fs.sign_in(model.learner.name)
  for number, step in steps {
    compare_step(edit fs, edit model, step, number)

    var planned = copy fs
    writes = announce(edit planned, edit rng)
    expect scrubs_by_sign_out(planned, 99, writes) == scrubs_by_sign_out(planned, 0, writes)
  }
}

test "idle time costs no extra write, if the writes that follow it were planned" (seed: u32) {
  set_time_limit(120s)
  check_idle_time(long_lesson(seed), 5, seed)
}

test "idle time costs no extra write in a lesson with shares either" (seed: u32) {
  set_time_limit(120s)
  check_idle_time(lesson_with_shares(seed), 8, seed)
}
