// Block 0 is a table's, and the rest are free.
fn empty_store(take device: Device) -> Store {
  used = List.filled(device.block_count(), Offset(0))
  Store.new(device, 1, used)
}

fn Store.raw(self, block: Size) -> [u8] { @device.read(block).trim_end_chars("\0") }

test "a freed block keeps its bytes until it's scrubbed" {
  var store = empty_store(Device.new(3))
  block = store.allocate(0, "dear diary")
  store.cut(block, 0)
  expect store.raw(block) == "dear diary" and store.freed.has(block)
  store.scrub(block)
  expect store.raw(block).is_empty() and store.blank.has(block) and store.freed.size == 0
}

test "scrubbing the end of a block keeps its contents" {
  var store = empty_store(Device.new(2))
  block = store.allocate(0, "dear diary")
  store.cut(block, 4)
  expect store.raw(block) == "dear diary" and store.contents(block) == "dear"
  store.scrub(block)
  expect store.raw(block) == "dear" and store.ends.size == 0
}

test "growing a block over its remnants reveals zeros" {
  var store = empty_store(Device.new(2))
  block = store.allocate(0, "dear diary")
  store.cut(block, 4)
  store.write(block, 6, each("", "x"))
  expect store.contents(block)[..6] == "dear\0\0" and not store.device.bytes.contains("ary")
}

test "data goes over remnants, and zeros go in a blank block with no write" {
  var store = empty_store(Device.new(4))
  store.cut(store.allocate(0, "dear diary"), 0)
  expect store.allocate(block_size, []) == 2 and store.device.writes == 1
  expect store.allocate(0, "hi") == 1 and store.raw(1) == "hi" and store.scrub_writes == 0
}

test "a block with remnants is wiped if it's the only one left for zeros" {
  var store = empty_store(Device.from_image(List.filled(2 * block_size, u8(7))))
  block = store.allocate(5, [])
  expect store.contents(block) == [0, 0, 0, 0, 0] and store.raw(block).is_empty()
  expect store.scrub_writes == 1
}

test "deleted zeros aren't remnants" {
  var store = empty_store(Device.new(2))
  store.cut(store.allocate(0, "ab\0\0\0"), 2)
  expect store.ends.size == 0
}
