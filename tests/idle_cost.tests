// Idle time costs no extra write before planned saves of text. These devices have several blocks of
// links, so what a save costs depends on which blocks it's given.

import ../device { Device }
import ../leftovers { FileSystem }

fn text_of(size: Size) -> List<u8> { List.filled(size, u8('x')) }

// Returns a device of 1,024 blocks, where Ann has saved files of these sizes and is signed in.
fn with_files(files: [(Text, Size)]) -> FileSystem {
  var fs = FileSystem.format(Device.new(1024), 64)
  fs.sign_in("ann")
  for (name, size) in files { fs.save(name, text_of(size)) }
  fs
}

// Plans the saves, makes each after some idle time, and signs out. Returns the writes that took.
fn writes_for(take fs: FileSystem, saves: [(Text, Size)], idle_writes: Size) -> Int {
  before = fs.device().writes
  for (name, size) in saves.sorted() { fs.plan_write(name, size) }
  for (name, size) in saves {
    fs.idle(idle_writes)
    fs.save(name, text_of(size))
  }

  fs.sign_out()
  fs.device().writes - before
}

test "idle time doesn't scatter a new file that was planned" {
  var fs = with_files([("draft", 2048), ("book", 300_000), ("note 1", 3), ("note 2", 3)])
  for name in ["draft", "note 1", "note 2"] { fs.remove(name) }
  expect writes_for(fs, [("final", 2048)], each(0, 1, 2, 3, 99)) == 8
}

test "idle time doesn't scatter the blocks that a file was planned to gain" {
  var fs = with_files([
    ("essay", 1024),
    ("draft", 2048),
    ("book", 300_000),
    ("note 1", 3),
    ("book 2", 300_000),
    ("note 2", 3),
  ])

  for name in ["draft", "note 1", "note 2"] { fs.remove(name) }
  expect writes_for(fs, [("essay", 3072)], each(0, 1, 2, 3, 99)) == 8
}
