// Stores devices and loads them again, with and without an accident in between.

import ../device { Device }
import ../leftovers { FileSystem }

const letter = "Dear Maya, I miss you."
const sums = "7 x 8 = 56, 9 x 6 = 54"

// These two do what README.md tells people to.
fn store(device: Device) -> List<u8> { device.bytes }

fn load(stored: [u8]) -> Device { Device.from_image(copy stored) }

fn formatted() -> FileSystem { FileSystem.format(Device.new(30), 8) }

// Returns what's stored when Ann has saved her letter, and then when Bo's sums have its block.
fn two_copies() -> (List<u8>, List<u8>) {
  var fs = formatted()
  fs.sign_in("ann")
  fs.save("letter", letter)
  fs.sign_out()
  first = store(fs.device())

  fs.sign_in("ann")
  fs.remove("letter")
  fs.sign_out()
  fs.sign_in("bo")
  fs.save("sums", sums)
  fs.sign_out()
  (first, store(fs.device()))
}

// Bo has his sums, and Ann has removed her letter and is still signed in.
fn during_a_turn() -> FileSystem {
  var fs = formatted()
  fs.sign_in("bo")
  fs.save("sums", sums)
  fs.sign_out()
  fs.sign_in("ann")
  fs.save("letter", letter)
  fs.remove("letter")
  fs
}

// Returns what Bo reads as his sums, or none if the copy is refused.
fn sums_in(stored: [u8]) -> Text? {
  device = load(stored) catch _ { return none }
  var fs = FileSystem.mount(device)
  fs.sign_in("bo")
  fs.read("sums").utf8_lossy()
}

test "a copy that was cut off while it replaced the old one doesn't give Bo Ann's letter" {
  (first, second) = two_copies()
  expect sums_in(second) == sums
  expect sums_in(concat([second[..6144], first[6144..]])) == none
}

test "a changed bit in Bo's record doesn't give him Ann's letter" {
  var stored = store(during_a_turn().device())
  expect sums_in(stored) == sums

  first_block = 4104
  expect stored[first_block] == 6
  stored[first_block] = 7
  expect sums_in(stored) == none
}
