// Stores devices and loads them again, with and without an accident in between.

import crc
import ../device { BadImageSize, DamagedCopy, Device, block_size, seal_size }
import ../leftovers { FileSystem, Remnants }
import ./helpers { anns_turn, formatted, letter, save_as, zeros }

const sums = "7 x 8 = 56, 9 x 6 = 54"

// Returns what's stored when Ann has saved her letter, and then when Bo's sums have its block.
fn two_copies() -> (List<u8>, List<u8>) {
  var fs = formatted(blocks: 30, max_files: 8)
  save_as(edit fs, "ann", "letter", letter)
  first = fs.device().sealed()

  fs.sign_in("ann")
  fs.remove("letter")
  fs.sign_out()
  save_as(edit fs, "bo", "sums", sums)
  (first, fs.device().sealed())
}

// Bo has his sums, and Ann has removed her letter and is still signed in.
fn during_a_turn() -> FileSystem {
  var fs = formatted(blocks: 30, max_files: 8)
  save_as(edit fs, "bo", "sums", sums)
  fs.sign_in("ann")
  fs.save("letter", letter)
  fs.remove("letter")
  fs
}

// Returns what Bo reads as his sums, or none if the copy is refused.
fn sums_in(stored: [u8]) -> Text? {
  device = Device.from_sealed(stored) catch _ { return none }
  var fs = FileSystem.mount(device)
  fs.sign_in("bo")
  fs.read("sums").utf8_lossy()
}

test "a copy that was cut off while it replaced the old one doesn't give Bo Ann's letter" {
  (first, second) = two_copies()
  expect sums_in(second) == sums
  cut = each(6144, seal_size + 6144)
  expect sums_in(concat([second[..cut], first[cut..]])) == none
}

test "a changed bit in Bo's record doesn't give him Ann's letter" {
  var stored = during_a_turn().device().sealed()
  expect sums_in(stored) == sums

  first_block = seal_size + 4104
  expect stored[first_block] == 6
  stored[first_block] = 7
  expect sums_in(stored) == none
}

fn files_of(stored: [u8], learner: Str) -> List<(Text, Text)> {
  var fs = FileSystem.mount(Device.from_sealed(stored))
  fs.sign_in(learner)
  fs.list().map(name => (copy name, fs.read(name).utf8_lossy()))
}

test "each copy has just the files of its own moment" {
  (first, second) = two_copies()
  expect files_of(first, "ann") == [("letter", letter)] and files_of(first, "bo").is_empty()
  expect files_of(second, "bo") == [("sums", sums)] and files_of(second, "ann").is_empty()
}

fn check_every_join(first: [u8], second: [u8]) {
  var joined = copy first
  for at, byte in second {
    if joined[at] == byte { continue }  // This join gives the same bytes as the one before it.
    joined[at] = byte
    if joined != second { expect Device.from_sealed(joined) fails DamagedCopy {} }
  }
}

test "the start of one copy and the rest of another are refused, wherever they're joined" {
  (first, second) = two_copies()
  check_every_join(first, second)
  check_every_join(second, first)
}

test "a join is refused even if all that differs is a file that ends with its own CRC" {
  copies = [letter, sums].map(text => {
    var fs = formatted(blocks: 30, max_files: 8)
    fs.sign_in("ann")
    fs.save("checked", concat([text, crc.crc64(0, text).le_bytes()]))
    fs.device().sealed()
  })

  check_every_join(copies[0], copies[1])
}

test "a copy that's made during a turn has its remnants, and the turn goes on" {
  var fs = during_a_turn()
  stored = fs.device().sealed()
  expect stored.size <= 30 * block_size + 1024

  loaded = FileSystem.mount(Device.from_sealed(stored))
  expect loaded.device().bytes == fs.device().bytes and loaded.device().writes == 0
  expect loaded.remnants() == Remnants { freed_blocks: 1, directory_slots: 1, file_records: 1 }
  expect fs.list().is_empty() and fs.sign_out() == 3
}

// test/every_bit.stet does the same for the rest of the copy.
test "a copy is refused if any bit of its seal has changed" {
  var stored = during_a_turn().device().sealed()
  stored[each(0..seal_size)] ^= u8(1) << each(0..8)
  expect Device.from_sealed(stored) fails DamagedCopy {}
}

test "a copy of the wrong size, a raw image and zeros are all refused as damaged" {
  fs = during_a_turn()
  stored = fs.device().sealed()
  wrong: List<List<u8>> = [
    stored[..stored.size - 1],
    stored[..stored.size - 1024],
    stored + zeros(1024),
    [],
    fs.device().bytes,
    zeros(stored.size),
    zeros(seal_size),
  ]

  for bytes in wrong { expect Device.from_sealed(bytes) fails DamagedCopy {} }
  expect "{DamagedCopy {}}" == "the stored copy is damaged"
}

test "a raw image still loads and mounts, and a sealed copy isn't one" {
  fs = during_a_turn()
  expect FileSystem.mount(Device.from_image(fs.device().bytes)).remnants() == fs.remnants()
  expect Device.from_image(fs.device().sealed()) fails BadImageSize { .. }
}

test "a copy that's made after sign-out has no trace of a removed file" {
  var fs = anns_turn(blocks: 30, max_files: 8)
  fs.save("letter", letter)
  fs.remove("letter")
  fs.sign_out()
  expect fs.device().sealed() == formatted(blocks: 30, max_files: 8).device().sealed()
}

// People keep copies for a long time. This hash is XXH64's published one, of no bytes.
test "the seal's format stays the same" {
  expect Device.new(0).sealed()
    == concat(["LEFTSEAL", zeros(8), u64(0xef46_db37_51d8_e999).le_bytes()])
  expect Device.new(1).sealed()[8..16] == [0, 4, 0, 0, 0, 0, 0, 0]
}

// This follows README.md.
fn rescue(stored: [u8], block_count: Size) -> FileSystem {
  var image = copy stored[min(seal_size, stored.size)..]
  image.truncate(block_count * block_size)
  image.grow_to(block_count * block_size, 0)
  FileSystem.mount(Device.from_image(image))
}

test "work can be rescued from a refused copy, which can show Bo Ann's letter" {
  (first, second) = two_copies()
  outcomes: List<(List<u8>, Text)> = [
    (second[..8000], sums),
    (second + zeros(5), sums),
    (concat([second[..6144], first[6144..]]), letter),
  ]

  for (refused, text) in outcomes {
    expect Device.from_sealed(refused) fails DamagedCopy {}
    var fs = rescue(refused, 30)
    fs.sign_in("bo")
    expect fs.read("sums") == text.bytes
  }
}

// A device of up to three blocks, which are blank but for some bytes.
data Sample { blocks: u8, marks: List<(u16, u8)> }

fn Sample.device(self) -> Device {
  var bytes = zeros(Int(@blocks) % 4 * block_size)
  if not bytes.is_empty() {
    for (at, byte) in @marks { bytes[Int(at) % bytes.size] = byte }
  }

  Device.from_image(bytes)
}

// The last two involve a copy of another device.
type Accident =
  | overwritten(u16, List<u8>)
  | inserted(u16, List<u8>)
  | swapped(u16, u16)
  | cut_short(u16)
  | lost_blocks(u8)
  | gained_blocks(u8)
  | added(List<u8>)
  | followed_by_another
  | joined_to_another(u16)

fn suffer(take bytes: List<u8>, accident: Accident, other: [u8]) -> List<u8> {
  size = bytes.size
  match accident {
    :overwritten(at, noise) => {
      (start, rest) = split(bytes, at)
      concat([start, noise, rest[min(noise.size, rest.size)..]])
    }
    :inserted(at, noise) => {
      (start, rest) = split(bytes, at)
      concat([start, noise, rest])
    }
    :swapped(a, b) => {
      if size > 0 { bytes.swap(Int(a) % size, Int(b) % size) }
      bytes
    }
    :cut_short(at) => split(bytes, at).0
    :lost_blocks(count) => bytes[..max(size - Int(count) % 4 * block_size, 0)]
    :gained_blocks(count) => bytes + zeros(Int(count) % 4 * block_size)
    :added(noise) => bytes + noise
    :followed_by_another => concat([bytes, other])
    :joined_to_another(at) => {
      (start, _) = split(bytes, at)
      concat([start, other[min(start.size, other.size)..]])
    }
  }
}

fn split(bytes: [u8], at: u16) -> ([u8], [u8]) {
  edge = Int(at) % (bytes.size + 1)
  (bytes[..edge], bytes[edge..])
}

test "whatever happens to a copy, it loads as a device that was stored, or is refused" (
  sample: Sample,
  other_sample: Sample,
  accidents: List<Accident>,
) {
  (device, other) = (sample.device(), other_sample.device())
  var stored = device.sealed()
  expect Device.from_sealed(stored).bytes == device.bytes

  for accident in accidents {
    stored = suffer(stored, accident, other.sealed())
    if stored == device.sealed() {
      expect Device.from_sealed(stored).bytes == device.bytes
    } else if stored == other.sealed() {
      expect Device.from_sealed(stored).bytes == other.bytes
    } else {
      expect Device.from_sealed(stored) fails DamagedCopy {}
    }
  }
}
