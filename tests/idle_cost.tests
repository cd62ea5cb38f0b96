// Idle time costs no extra write before planned saves of text. These devices have several blocks of
// links, so what a save costs depends on which blocks it's given.

import random
import ../device { block_size }
import ../leftovers { FileSystem }
import ./helpers { anns_turn, writing }

// Returns a device of 1,024 blocks, where Ann has saved files of these sizes and is signed in.
fn with_files(files: [(Text, Size)]) -> FileSystem {
  var fs = anns_turn(blocks: 1024, max_files: 64)
  for (name, size) in files { fs.save(name, writing("x", size)) }
  fs
}

// Plans the saves, makes each after some idle time, and signs out. Returns the writes that took.
fn cost_of_saves(take fs: FileSystem, saves: [(Text, Size)], idle_writes: Size) -> Int {
  before = fs.device().writes
  for (name, size) in saves.sorted() { fs.plan_write(name, size) }
  for (name, size) in saves {
    fs.idle(idle_writes)
    fs.save(name, writing("x", size))
  }

  fs.sign_out()
  fs.device().writes - before
}

test "idle time doesn't scatter a new file that was planned" {
  var fs = with_files([("draft", 2048), ("book", 300_000), ("note 1", 3), ("note 2", 3)])
  for name in ["draft", "note 1", "note 2"] { fs.remove(name) }
  expect cost_of_saves(fs, [("final", 2048)], each(0, 1, 2, 3, 99)) == 8
}

test "idle time doesn't scatter the blocks that a file was planned to gain" {
  var fs = with_files([
    ("essay", 1024),
    ("draft", 2048),
    ("book", 300_000),
    ("note 1", 3),
    ("book 2", 300_000),
    ("note 2", 3),
  ])

  for name in ["draft", "note 1", "note 2"] { fs.remove(name) }
  expect cost_of_saves(fs, [("essay", 3072)], each(0, 1, 2, 3, 99)) == 8
}

// Most files are small, and a few large ones keep them far apart.
fn random_size(edit rng: random.Rng) -> Size {
  1 + rng.below(if rng.below(6) == 0 { 300 * block_size } else { 4 * block_size })
}

// Returns a device with up to six blocks of links, and with remnants scattered among Ann's files.
fn fragmented(edit rng: random.Rng, names: [Text]) -> FileSystem {
  var fs = anns_turn(blocks: 30 + rng.below(1500), max_files: u32(names.size))
  for name in names {
    fs.save(name, writing("x", random_size(edit rng))) catch :no_space {}
  }

  for name in fs.list() {
    match rng.below(4) {
      0 => fs.remove(name)
      1 => fs.resize(name, max(fs.size(name) - random_size(edit rng), 0))
      else => {}
    }
  }

  fs
}

test "idle time adds no write to planned saves, in any order, on any size of device" (seed: u32) {
  set_time_limit(120s)
  var rng = random.new(seed), names = List.filled_by(24, n => "file {n}")
  fs = fragmented(edit rng, names)
  for count in 1..=4 {
    rng.shuffle(edit names)
    most = fs.free_blocks() / count * block_size
    if most == 0 { return }
    saves = names[..count].map(name => (name, Size(min(random_size(edit rng), most))))
    without_idle_time = cost_of_saves(fs, saves, 0)
    for idle_writes in [1 + rng.below(8), fs.device().block_count()] {
      expect cost_of_saves(fs, saves, idle_writes) <= without_idle_time
    }
  }
}
