test "a write replaces one whole block, and is counted" {
  var device = Device.from_image(List.filled(3 * block_size, u8(7)))
  device.write(1, "ab")
  expect device.read(1) == concat(["ab", List.filled(block_size - 2, u8(0))])
  expect device.read(0).all(byte => byte == 7) and device.read(2).all(byte => byte == 7)
  expect device.writes == 1
}

test "a new device is blank" {
  expect Device.new(2).bytes == List.filled(2 * block_size, u8(0))
}

test "an image has to be a whole number of blocks" {
  expect Device.from_image([1, 2, 3]) fails BadImageSize { size: 3 }
}
