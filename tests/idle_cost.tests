// Idle time adds no write before planned saves of text. The first tests use devices with several
// blocks of links, where what a save costs depends on which blocks it's given.

import random
import ../device { block_size }
import ../leftovers { FileSystem }
import ./helpers { anns_turn, refusal, writing }
import ./model/comparison { compare_step, first_turn }
import ./model/lessons { lesson_with_shares, long_lesson, random_length }
import ./model/steps { Name, Step }

// Returns a device of 1,024 blocks, where Ann has saved files of these sizes and is signed in.
fn with_files(files: [(Text, Size)]) -> FileSystem {
  var fs = anns_turn(blocks: 1024, max_files: 64)
  for (name, size) in files { fs.save(name, writing("x", size)) }
  fs
}

// Plans the saves, makes each after some idle time, and signs out. Returns the writes that took.
fn cost_of_saves(take fs: FileSystem, saves: [(Text, Size)], idle_writes: Size) -> Int {
  before = fs.device().writes
  for (name, size) in saves.sorted() { fs.plan_write(name, size) }
  for (name, size) in saves {
    fs.idle(idle_writes)
    fs.save(name, writing("x", size))
  }

  fs.sign_out()
  fs.device().writes - before
}

test "idle time doesn't scatter a new file that was planned" {
  var fs = with_files([("draft", 2048), ("book", 300_000), ("note 1", 3), ("note 2", 3)])
  for name in ["draft", "note 1", "note 2"] { fs.remove(name) }
  expect cost_of_saves(fs, [("final", 2048)], each(0, 1, 2, 3, 99)) == 8
}

test "idle time doesn't scatter the blocks that a file was planned to gain" {
  var fs = with_files([
    ("essay", 1024),
    ("draft", 2048),
    ("book", 300_000),
    ("note 1", 3),
    ("book 2", 300_000),
    ("note 2", 3),
  ])

  for name in ["draft", "note 1", "note 2"] { fs.remove(name) }
  expect cost_of_saves(fs, [("essay", 3072)], each(0, 1, 2, 3, 99)) == 8
}

// Most files are small, and a few large ones keep them far apart.
fn random_size(edit rng: random.Rng) -> Size {
  1 + rng.below(if rng.below(6) == 0 { 300 * block_size } else { 4 * block_size })
}

// Returns a device with up to six blocks of links, and with remnants scattered among Ann's files.
fn fragmented(edit rng: random.Rng, names: [Text]) -> FileSystem {
  var fs = anns_turn(blocks: 30 + rng.below(1500), max_files: u32(names.size))
  for name in names {
    fs.save(name, writing("x", random_size(edit rng))) catch :no_space {}
  }

  for name in fs.list() {
    match rng.below(4) {
      0 => fs.remove(name)
      1 => fs.resize(name, max(fs.size(name) - random_size(edit rng), 0))
      else => {}
    }
  }

  fs
}

test "idle time adds no write to planned saves, in any order, on any size of device" (seed: u32) {
  set_time_limit(120s)
  var rng = random.new(seed), names = List.filled_by(24, n => "file {n}")
  fs = fragmented(edit rng, names)
  for count in 1..=4 {
    rng.shuffle(edit names)
    most = fs.free_blocks() / count * block_size
    if most == 0 { return }
    saves = names[..count].map(name => (name, Size(min(random_size(edit rng), most))))
    without_idle_time = cost_of_saves(fs, saves, 0)
    for idle_writes in [1 + rng.below(8), fs.device().block_count()] {
      expect cost_of_saves(fs, saves, idle_writes) <= without_idle_time
    }
  }
}

// With one block of links, a file's links cost the same wherever it lies. So the tests below ask
// more than README.md promises, and also plan writes that add zeros or never come.

// What becomes of a write that was announced.
type Outcome = saved | appended | written_at_its_end | resized | dropped

data Announced { name: Name, size: Size, outcome: Outcome }

fn carry_out(edit fs: FileSystem, write: Announced) {
  name = write.name.name
  bytes = writing("x", write.size)
  match write.outcome {
    :saved => fs.save(name, bytes)
    :appended => fs.append(name, bytes[min(fs.size(name), write.size)..])
    :written_at_its_end => fs.write(name, write.size - 1, "x")
    :resized => fs.resize(name, write.size)
    :dropped => {}
  }
}

fn scrubs_by_sign_out(take fs: FileSystem, idle_writes: Size, writes: [Announced]) -> Size {
  fs.idle(idle_writes)
  for write in writes { _ = refusal(() => carry_out(edit fs, write)) }
  fs.sign_out()
  fs.scrub_writes()
}

// Plans a write for each name that it can, and returns them in another order.
fn announce(edit fs: FileSystem, edit rng: random.Rng) -> List<Announced> {
  var writes = List<Announced>()
  for name in Name.all {
    size = max(random_length(edit rng).bytes(), 1)
    outcome = if rng.below(2) == 0 { Outcome.saved } else { Outcome.all[rng.below(5)] }
    if refusal(() => fs.plan_write(name.name, size)) is none {
      writes.push(Announced { name, size, outcome })
    }
  }

  rng.shuffle(edit writes)
  writes
}

// Leaving everything for sign-out takes the fewest writes that there can be.
fn check_idle_time(steps: [Step], max_files: u32, seed: u32) {
  var (fs, model) = first_turn(22, max_files)
  var rng = random.new(seed)
  for number, step in steps {
    compare_step(edit fs, edit model, step, number)

    var planned = copy fs
    writes = announce(edit planned, edit rng)
    expect scrubs_by_sign_out(planned, 99, writes) == scrubs_by_sign_out(planned, 0, writes)
  }
}

test "with one block of links, idle time adds no scrubbing to any planned writes" (seed: u32) {
  set_time_limit(120s)
  check_idle_time(long_lesson(seed), 5, seed)
}

test "with one block of links and with shares, idle time adds no scrubbing" (seed: u32) {
  set_time_limit(120s)
  check_idle_time(lesson_with_shares(seed), 8, seed)
}
