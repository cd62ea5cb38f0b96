import ../audit
import ../device { Device, block_size }
import ../leftovers { FileSystem, Remnants }
import ./helpers {
  formatted, formatted_with_shares, free_room, letter, room, save_as, writing, zeros,
}

test "a device has to have room for its tables" {
  expect FileSystem.format(Device.new(each(0, 1, 6)), 8) fails :device_too_small
}

test "formatting a blank device writes only its header" {
  expect formatted(blocks: 26, max_files: 8).device().writes == 1
}

test "formatting a used device leaves nobody's name or writing" {
  var used = formatted()
  save_as(edit used, "annabel", "letter", letter)
  var fs = FileSystem.format(used.device(), 16)
  for text in ["annabel", "letter", "Maya"] { expect not fs.device().sealed().contains(text) }
  expect fs.device().writes == used.device().writes + 5 and fs.scrub_writes() == 3
  expect fs.device().bytes == formatted().device().bytes and fs.remnants() == Remnants {}
  expect fs.sign_out() == 0 and audit.run(edit fs).passed()
}

test "formatting a used device for fewer files leaves it like a new one" {
  var used = formatted()
  save_as(edit used, "annabel", "letter", letter)
  fs = FileSystem.format(used.device(), 4)
  expect fs.device().writes == used.device().writes + 5 and fs.scrub_writes() == 3
  expect fs.free_blocks() == 35 and fs.free_files() == 4
  expect fs.device().bytes == formatted(max_files: 4).device().bytes
}

test "formatting ends every share, and scrubs its record" {
  var fs = formatted_with_shares()
  fs.sign_in("bo")
  fs.sign_out()
  fs = FileSystem.format(fs.device(), 16)
  expect fs.roll().is_empty() and free_room(fs) == room(32, 16)
  expect fs.remnants() == Remnants {} and fs.scrub_writes() == 1
  expect not fs.device().bytes.contains(each("ann", "bo"))
  expect audit.run(edit fs).passed()
}

test "formatting a device that has something in every block writes each once" {
  fs = FileSystem.format(Device.from_image(writing("S", 40 * block_size)), 16)
  expect fs.device().writes == 40 and fs.scrub_writes() == 38
  expect fs.device().bytes == formatted().device().bytes
}

test "formatting writes just the header and the blocks that held something" (strays: List<u16>) {
  var bytes = zeros(64 * block_size)
  for at in strays { bytes[at] = 'S' }
  fs = FileSystem.format(Device.from_image(bytes), 16)

  // Block 0 is the header, and block 1 has the bits.
  dirty = Set.of(strays.map(at => Int(at) / block_size))
  expect fs.device().writes == 1 + dirty.count(block => block > 0)
  expect fs.scrub_writes() == dirty.count(block => block > 1)
}
