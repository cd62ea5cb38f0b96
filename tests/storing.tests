// Stores devices and loads them again, with and without an accident in between.

import ../device { DamagedCopy, Device, block_size, seal_size }
import ../leftovers { FileSystem }

const letter = "Dear Maya, I miss you."
const sums = "7 x 8 = 56, 9 x 6 = 54"

fn formatted() -> FileSystem { FileSystem.format(Device.new(30), 8) }

// Returns what's stored when Ann has saved her letter, and then when Bo's sums have its block.
fn two_copies() -> (List<u8>, List<u8>) {
  var fs = formatted()
  fs.sign_in("ann")
  fs.save("letter", letter)
  fs.sign_out()
  first = fs.device().sealed()

  fs.sign_in("ann")
  fs.remove("letter")
  fs.sign_out()
  fs.sign_in("bo")
  fs.save("sums", sums)
  fs.sign_out()
  (first, fs.device().sealed())
}

// Bo has his sums, and Ann has removed her letter and is still signed in.
fn during_a_turn() -> FileSystem {
  var fs = formatted()
  fs.sign_in("bo")
  fs.save("sums", sums)
  fs.sign_out()
  fs.sign_in("ann")
  fs.save("letter", letter)
  fs.remove("letter")
  fs
}

// Returns what Bo reads as his sums, or none if the copy is refused.
fn sums_in(stored: [u8]) -> Text? {
  device = Device.from_sealed(stored) catch _ { return none }
  var fs = FileSystem.mount(device)
  fs.sign_in("bo")
  fs.read("sums").utf8_lossy()
}

test "a copy that was cut off while it replaced the old one doesn't give Bo Ann's letter" {
  (first, second) = two_copies()
  expect sums_in(second) == sums
  cut = each(6144, seal_size + 6144)
  expect sums_in(concat([second[..cut], first[cut..]])) == none
}

test "a changed bit in Bo's record doesn't give him Ann's letter" {
  var stored = during_a_turn().device().sealed()
  expect sums_in(stored) == sums

  first_block = seal_size + 4104
  expect stored[first_block] == 6
  stored[first_block] = 7
  expect sums_in(stored) == none
}

// A device of up to three blocks, which are blank but for some bytes.
data Sample { blocks: u8, marks: List<(u16, u8)> }

fn Sample.device(self) -> Device {
  var bytes = List.filled(Int(@blocks) % 4 * block_size, u8(0))
  if not bytes.is_empty() {
    for (at, byte) in @marks { bytes[Int(at) % bytes.size] = byte }
  }

  Device.from_image(bytes)
}

// The last two involve a copy of another device.
type Accident =
  | overwritten(u16, List<u8>)
  | inserted(u16, List<u8>)
  | swapped(u16, u16)
  | cut_short(u16)
  | lost_blocks(u8)
  | gained_blocks(u8)
  | added(List<u8>)
  | followed_by_another
  | joined_to_another(u16)

fn suffer(take bytes: List<u8>, accident: Accident, other: [u8]) -> List<u8> {
  size = bytes.size
  match accident {
    :overwritten(at, noise) => {
      (start, rest) = split(bytes, at)
      concat([start, noise, rest[min(noise.size, rest.size)..]])
    }
    :inserted(at, noise) => {
      (start, rest) = split(bytes, at)
      concat([start, noise, rest])
    }
    :swapped(a, b) => {
      if size > 0 { bytes.swap(Int(a) % size, Int(b) % size) }
      bytes
    }
    :cut_short(at) => split(bytes, at).0
    :lost_blocks(count) => bytes[..max(size - Int(count) % 4 * block_size, 0)]
    :gained_blocks(count) => bytes + List.filled(Int(count) % 4 * block_size, u8(0))
    :added(noise) => bytes + noise
    :followed_by_another => concat([bytes, other])
    :joined_to_another(at) => {
      (start, _) = split(bytes, at)
      concat([start, other[min(start.size, other.size)..]])
    }
  }
}

fn split(bytes: [u8], at: u16) -> ([u8], [u8]) {
  edge = Int(at) % (bytes.size + 1)
  (bytes[..edge], bytes[edge..])
}

test "whatever happens to a copy, it loads as a device that was stored, or is refused" (
  sample: Sample,
  other_sample: Sample,
  accidents: List<Accident>,
) {
  (device, other) = (sample.device(), other_sample.device())
  var stored = device.sealed()
  expect Device.from_sealed(stored).bytes == device.bytes

  for accident in accidents {
    stored = suffer(stored, accident, other.sealed())
    if stored == device.sealed() {
      expect Device.from_sealed(stored).bytes == device.bytes
    } else if stored == other.sealed() {
      expect Device.from_sealed(stored).bytes == other.bytes
    } else {
      expect Device.from_sealed(stored) fails DamagedCopy {}
    }
  }
}
