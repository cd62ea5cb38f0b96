// Runs the file system beside a plain model, and checks every rule after every step.

import random
import ../audit
import ../device { Device, block_size }
import ../internal/catalog { Catalog }
import ../leftovers { FileSystem, Problem, Remnants }

type Learner = annabel | bo
type Name = diary | letter_to_my_daughter | poem

// A size or a position. It's often at or beside the edge of a block.
data Length { blocks: u8, extra: u8 }

fn Length.bytes(self) -> Size {
  extras = [0, 1, 2, 300, 700, block_size - 1]
  Int(@blocks) % 6 * block_size + extras[Int(@extra) % extras.size]
}

type Step =
  | save(Name, Length)
  | write(Name, Length, Length)
  | append(Name, Length)
  | resize(Name, Length)
  | rename(Name, Name)
  | remove(Name)
  | plan(Name, Length)
  | planned_save(Name, Length)
  | idle(u8)
  | sign_out(Learner)
  | pull_plug(Learner)

// Each learner writes bytes that the other never does, and some zeros.
fn is_from(learner: Str, byte: u8) -> Bool { byte == 0 or (byte < 128) == (learner == "annabel") }

fn writing_of(learner: Learner, step_number: Int, size: Size) -> List<u8> {
  base = if learner == :annabel { 1 } else { 128 }
  List.filled_by(size, at => {
    if step_number % 4 == 3 and at >= size / 2 { 0 } else { u8(base + (step_number + at) % 127) }
  })
}

type Model {
  capacity: Int,
  max_files: Int,
  learner: Learner = :annabel,
  files: Map<(Learner, Name), List<u8>> = Map(),
}

fn Model.get(self, name: Name) -> List<u8> {
  @files.get((@learner, name)) else fail Problem.not_found
}

fn Model.free_blocks(self) -> Int {
  @capacity - @files.values().sum(bytes => bytes.size.ceil_div(block_size))
}

fn Model.check_space(self, name: Name, size: Int) {
  held = @files.get((@learner, name))?.size else 0
  if size.ceil_div(block_size) > @free_blocks() + held.ceil_div(block_size) {
    fail Problem.no_space
  }
}

fn Model.put(edit self, name: Name, take bytes: List<u8>) {
  if not @files.has((@learner, name)) and @files.size == @max_files { fail Problem.too_many_files }
  @check_space(name, bytes.size)
  @files[(@learner, name)] = bytes
}

fn Model.take_step(edit self, step: Step, number: Int) {
  match step {
    :save(name, size) => @put(name, writing_of(@learner, number, size.bytes()))
    :append(name, size) => @put(name, @get(name) + writing_of(@learner, number, size.bytes()))
    :write(name, at, size) => {
      var bytes = @get(name)
      for offset, byte in writing_of(@learner, number, size.bytes()) {
        bytes.grow_to(at.bytes() + offset + 1, 0)
        bytes[at.bytes() + offset] = byte
      }

      @put(name, bytes)
    }
    :resize(name, size) => {
      before = @get(name)
      @put(name, List.filled_by(size.bytes(), at => before.get(at) else 0))
    }
    :rename(name, new_name) => {
      bytes = @get(name)
      if new_name != name and @files.has((@learner, new_name)) { fail Problem.already_exists }
      _ = @files.swap_remove((@learner, name))
      @files[(@learner, new_name)] = bytes
    }
    :remove(name) => _ = @files.swap_remove((@learner, name)) else fail Problem.not_found
    :plan(name, size) => @check_space(name, size.bytes())
    :planned_save(name, size) => @put(name, writing_of(@learner, number, size.bytes()))
    :idle(_) => {}
    :sign_out(next) | :pull_plug(next) => @learner = next
  }
}

fn take_step(edit fs: FileSystem, model: Model, step: Step, number: Int) {
  learner = model.learner
  match step {
    :save(name, size) => fs.save(name.name, writing_of(learner, number, size.bytes()))
    :append(name, size) => fs.append(name.name, writing_of(learner, number, size.bytes()))
    :write(name, at, size) =>
      fs.write(name.name, at.bytes(), writing_of(learner, number, size.bytes()))
    :resize(name, size) => fs.resize(name.name, size.bytes())
    :rename(name, new_name) => fs.rename(name.name, new_name.name)
    :remove(name) => fs.remove(name.name)
    :plan(name, size) => fs.plan_write(name.name, size.bytes())
    :planned_save(name, size) => {
      bytes = writing_of(learner, number, size.bytes())
      if bytes.size > 0 { check_plan(fs, name.name, bytes) }
      fs.save(name.name, bytes)
    }
    :idle(allowed) => {
      // Each write leaves one block fewer with remnants, so none is wasted.
      dirty = dirty_blocks(fs)
      writes = fs.device().writes
      made = fs.idle(allowed % 8)
      expect made <= allowed % 8 and fs.device().writes == writes + made
      expect dirty_blocks(fs) == dirty - made
    }
    :sign_out(next) => {
      sign_out_and_check(edit fs, model)
      fs.sign_in(next.name)
    }
    :pull_plug(next) => {
      tracked = fs.remnants()
      loaded = Device.from_sealed(fs.device().sealed()) catch _ { panic("the copy is whole") }
      expect loaded.bytes == fs.device().bytes
      fs = FileSystem.mount(loaded) catch _ { panic("the device can't be mounted") }
      expect fs.remnants() == tracked
      check_audit(fs, model)
      fs.sign_in(next.name)
    }
  }
}

// If the save were announced, idle time wouldn't scrub any block that it then writes.
fn check_plan(take fs: FileSystem, name: Str, bytes: [u8]) {
  before = copy fs.device()
  fs.plan_write(name, bytes.size) catch _ { return }
  fs.idle(before.block_count())
  scrubbed = copy fs.device()
  fs.save(name, bytes) catch _ { return }
  for block in 0..before.block_count() {
    expect scrubbed.read(block) == before.read(block)
      or scrubbed.read(block) == fs.device().read(block)
  }
}

// An audit with room leaves what a sign-out would, and passes only if that's what was there. One
// with no room changes nothing.
fn check_audit(take fs: FileSystem, model: Model) {
  var expected = copy fs
  if model.files.size == model.max_files {
    expect audit.run(edit fs) fails Problem.too_many_files
  } else if model.free_blocks() < 2 {
    expect audit.run(edit fs) fails Problem.no_space
  } else {
    before = copy fs
    report = audit.run(edit fs) catch _ { panic("there's room for the audit") }
    expected.sign_out()
    expect report.trials.size == 4 and report.trials.all(trial => trial.passed())
    expect report.remnants_before == sweep(before)
    expect report.passed() == (before.device().bytes == expected.device().bytes)
  }

  expect fs.remnants() == expected.remnants() and fs.device().bytes == expected.device().bytes
}

fn sweep(fs: FileSystem) -> List<audit.Finding> {
  audit.sweep(fs.device()) catch _ { panic("the device can't be swept") }
}

fn dirty_blocks(fs: FileSystem) -> Int {
  Set.of(sweep(fs).map(found => found.start / block_size)).size
}

fn sign_out_and_check(edit fs: FileSystem, model: Model) {
  dirty = dirty_blocks(fs)
  writes = fs.device().writes
  expect fs.sign_out() == dirty and fs.device().writes == writes + dirty
  expect sweep(fs).is_empty()

  // These two don't rely on reading the tables. The data blocks have as many nonzero bytes as the
  // files do, and the tables have a name just as often as a file has it.
  raw = fs.device().bytes
  data_start = raw.size - model.capacity * block_size
  expect raw[data_start..].count(byte => byte != 0)
    == model.files.values().sum(bytes => bytes.count(byte => byte != 0))

  for name in Name.all {
    expect raw[..data_start].find_all_bytes(name.name).size
      == model.files.keys().count(key => key.1 == name)
  }
}

fn check_rules(fs: FileSystem, model: Model) {
  mine = Name.all.filter(name => model.files.has((model.learner, name)))
  expect fs.list() == mine.map(name => copy name.name)
  for name in mine { expect fs.read(name.name) == model.get(name) }
  expect fs.free_blocks() == model.free_blocks()

  // What's tracked is exactly what's on the device.
  found = sweep(fs)
  expect fs.remnants() == Remnants {
    freed_blocks: found.count(it => it.place == :freed_block),
    block_ends: found.count(it => it.place == :block_end),
    directory_slots: found.count(it => it.place == :directory_slot),
    file_records: found.count(it => it.place == :file_record),
    block_links: found.count(it => it.place == :block_link),
  }

  // No block of a file has another learner's bytes, even after the file's end.
  for entry in Catalog.read(fs.device()).files {
    file = entry else continue
    for block in file.blocks {
      expect fs.device().read(block).all(byte => is_from(file.owner, byte))
    }
  }
}

fn refusal(attempt: fn() fails Problem) -> Problem? {
  attempt() catch problem { return problem }
  none
}

fn compare(steps: [Step], block_count: u32, max_files: u32) {
  var fs = FileSystem.format(Device.new(block_count), max_files)
  var model = Model { capacity: fs.free_blocks(), max_files }
  fs.sign_in(model.learner.name)
  for number, step in steps {
    writes = fs.device().writes
    refused = refusal(() => take_step(edit fs, model, step, number))
    expect refused == refusal(() => model.take_step(step, number))
    if refused is not none { expect fs.device().writes == writes }
    check_rules(fs, model)
  }

  sign_out_and_check(edit fs, model)
}

fn random_length(edit rng: random.Rng) -> Length {
  Length { blocks: u8(rng.below(6)), extra: u8(rng.below(6)) }
}

// Generated lists are short, so these give a device time to fill up and fragment.
fn long_lesson(seed: u32) -> List<Step> {
  var rng = random.new(seed)
  List.filled_by(120, _ => {
    name = Name.all[rng.below(3)]
    learner = Learner.all[rng.below(2)]
    size = random_length(edit rng)
    match rng.below(17) {
      0..=2 => :save(name, size)
      3..=4 => :write(name, random_length(edit rng), size)
      5 => :append(name, size)
      6..=8 => :resize(name, size)
      9 => :rename(name, Name.all[rng.below(3)])
      10 => :remove(name)
      11 => :plan(name, size)
      12 => :idle(u8(rng.below(8)))
      13 => :sign_out(learner)
      14..=15 => :planned_save(name, size)
      else => :pull_plug(learner)
    }
  })
}

test "any steps keep the rules" (steps: List<Step>) { compare(steps, 22, 5) }

test "a long lesson on a small device keeps the rules" (seed: u32) {
  set_time_limit(120s)
  compare(long_lesson(seed), 22, 5)
}

// With this many files, the data starts at block 248, and a block of links ends at 256.
test "a long lesson keeps the rules where chains cross from one block of links to the next" {
  set_time_limit(120s)
  compare(long_lesson(u32(each(0..4))), 268, 780)
}

// What becomes of a write that was announced.
type Outcome = saved | appended | written_at_its_end | resized | dropped

data Announced { name: Name, size: Size, outcome: Outcome }

fn carry_out(edit fs: FileSystem, write: Announced) {
  name = write.name.name
  bytes = List.filled(write.size, u8('x'))
  match write.outcome {
    :saved => fs.save(name, bytes)
    :appended => fs.append(name, bytes[min(fs.size(name), write.size)..])
    :written_at_its_end => fs.write(name, write.size - 1, "x")
    :resized => fs.resize(name, write.size)
    :dropped => {}
  }
}

fn scrubs_by_sign_out(take fs: FileSystem, idle_writes: Size, writes: [Announced]) -> Size {
  fs.idle(idle_writes)
  for write in writes { _ = refusal(() => carry_out(edit fs, write)) }
  fs.sign_out()
  fs.scrub_writes()
}

// Plans a write for each name that it can, and returns them in another order.
fn announce(edit fs: FileSystem, edit rng: random.Rng) -> List<Announced> {
  var writes = List<Announced>()
  for name in Name.all {
    size = max(random_length(edit rng).bytes(), 1)
    outcome = if rng.below(2) == 0 { Outcome.saved } else { Outcome.all[rng.below(5)] }
    if refusal(() => fs.plan_write(name.name, size)) is none {
      writes.push(Announced { name, size, outcome })
    }
  }

  rng.shuffle(edit writes)
  writes
}

// Leaving everything for sign-out takes the fewest writes that there can be.
test "idle time costs no extra write, if the writes that follow it were planned" (seed: u32) {
  set_time_limit(120s)
  var fs = FileSystem.format(Device.new(22), 5), rng = random.new(seed)
  var model = Model { capacity: fs.free_blocks(), max_files: 5 }
  fs.sign_in(model.learner.name)
  for number, step in long_lesson(seed) {
    _ = refusal(() => take_step(edit fs, model, step, number))
    _ = refusal(() => model.take_step(step, number))

    var planned = copy fs
    writes = announce(edit planned, edit rng)
    expect scrubs_by_sign_out(planned, 99, writes) == scrubs_by_sign_out(planned, 0, writes)
  }
}
