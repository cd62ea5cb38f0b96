import ../device { Device }
import ../leftovers { FileSystem, Room }

// Returns a file system with 8 files and 20 data blocks, where Ann is signed in.
pub fn classroom() -> FileSystem {
  var fs = FileSystem.format(Device.new(26), 8)
  fs.sign_in("ann")
  fs
}

// Returns a file system with 16 files and 32 data blocks, where nobody is signed in.
pub fn empty_class() -> FileSystem { FileSystem.format(Device.new(40), 16) }

// The same, once Bo and Ann have shares. That leaves a common room of 8 blocks and 6 files.
pub fn the_class() -> FileSystem {
  var fs = empty_class()
  fs.give_share("bo", blocks: 10, files: 3)
  fs.give_share("ann", blocks: 12, files: 4)
  fs
}

// Takes a whole turn, to save one file.
pub fn save_as(edit fs: FileSystem, learner: Str, name: Str, bytes: [u8]) {
  fs.sign_in(learner)
  fs.save(name, bytes)
  fs.sign_out()
}

pub fn restarted(fs: FileSystem) -> FileSystem {
  FileSystem.mount(Device.from_sealed(fs.device().sealed()))
}

pub fn changed_blocks(before: Device, after: Device) -> Int {
  var changed = 0
  for block in 0..before.block_count() {
    if after.read(block) != before.read(block) { changed += 1 }
  }

  changed
}

pub fn room(blocks: Size, files: Size) -> Room { Room { blocks, files } }

pub fn free_room(fs: FileSystem) -> Room { room(fs.free_blocks(), fs.free_files()) }

// Returns `size` bytes that repeat the phrase.
pub fn writing(phrase: Str, size: Size) -> List<u8> {
  List.filled_by(size, at => phrase[at % phrase.size])
}

pub fn zeros(size: Size) -> List<u8> { List.filled(size, u8(0)) }
