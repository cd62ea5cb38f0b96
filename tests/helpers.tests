// What more than one file of tests uses.

import ../device { BlockCount, Device }
import ../leftovers { FileSystem, Problem, Room }

pub const letter = "Dear Maya, I miss you."

// Returns a new file system, where nobody is signed in. The usual one has 32 blocks for contents.
pub fn formatted(blocks: BlockCount = 40, max_files: u32 = 16) -> FileSystem {
  FileSystem.format(Device.new(blocks), max_files)
}

// The usual one, once Bo and Ann have shares. That leaves a common room of 8 blocks and 6 files.
pub fn formatted_with_shares() -> FileSystem {
  var fs = formatted()
  fs.give_share("bo", blocks: 10, files: 3)
  fs.give_share("ann", blocks: 12, files: 4)
  fs
}

// Returns a new file system, where Ann is signed in.
pub fn anns_turn(blocks: BlockCount = 40, max_files: u32 = 16) -> FileSystem {
  var fs = formatted(blocks, max_files)
  fs.sign_in("ann")
  fs
}

// The same, with only 20 blocks for contents and 8 files, so that it's easy to fill.
pub fn anns_turn_on_small_device() -> FileSystem { anns_turn(blocks: 26, max_files: 8) }

// Takes a whole turn, to save one file.
pub fn save_as(edit fs: FileSystem, learner: Str, name: Str, bytes: [u8]) {
  fs.sign_in(learner)
  fs.save(name, bytes)
  fs.sign_out()
}

// Returns the file system as it would be after a restart, from a sealed copy.
pub fn restarted(fs: FileSystem) -> FileSystem {
  FileSystem.mount(Device.from_sealed(fs.device().sealed()))
}

// Returns how many writes a call makes.
pub fn writes_for(edit fs: FileSystem, call: fn(edit FileSystem) fails Problem) -> Int {
  before = fs.device().writes
  call(edit fs)
  fs.device().writes - before
}

// Returns why a call was refused, or none if it wasn't.
pub fn refusal(attempt: fn() fails Problem) -> Problem? {
  attempt() catch problem { return problem }
  none
}

// Returns how many of a device's blocks have other bytes than they had, the tables' included.
pub fn differing_blocks(before: Device, after: Device) -> Int {
  var count = 0
  for block in 0..before.block_count() {
    if after.read(block) != before.read(block) { count += 1 }
  }

  count
}

pub fn room(blocks: Size, files: Size) -> Room { Room { blocks, files } }

pub fn free_room(fs: FileSystem) -> Room { room(fs.free_blocks(), fs.free_files()) }

// Returns `size` bytes that repeat the phrase.
pub fn writing(phrase: Str, size: Size) -> List<u8> {
  List.filled_by(size, at => phrase[at % phrase.size])
}

pub fn zeros(size: Size) -> List<u8> { List.filled(size, u8(0)) }
