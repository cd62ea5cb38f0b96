import ../device { Device }
import ../leftovers { FileSystem }

// Returns a file system with 8 files and 20 data blocks, where Ann is signed in.
pub fn classroom() -> FileSystem {
  var fs = FileSystem.format(Device.new(26), 8)
  fs.sign_in("ann")
  fs
}

// Returns `size` bytes that repeat the phrase.
pub fn writing(phrase: Str, size: Size) -> List<u8> {
  List.filled_by(size, at => phrase[at % phrase.size])
}

pub fn zeros(size: Size) -> List<u8> { List.filled(size, u8(0)) }
