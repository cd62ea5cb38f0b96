import ../device { block_size }
import ./helpers { anns_turn_on_small_device, writing, zeros }

test "a write changes only the bytes that it covers" {
  var fs = anns_turn_on_small_device(), text = writing("abcdefg", 3000)
  fs.save("essay", text)
  at = each(0, 1, block_size - 1, block_size, 1900)
  patch = writing("XYZ", each(1, block_size, 1100))
  fs.write("essay", at, patch)
  text[at..at + patch.size].copy_from(patch)
  expect fs.read("essay") == text
}

test "appends add up" {
  var fs = anns_turn_on_small_device()
  fs.save("log", "")
  for _ in 0..300 { fs.append("log", "a line.") }
  expect fs.read("log") == writing("a line.", 2100)
}

test "a file that's cut short and extended again reveals zeros" {
  var fs = anns_turn_on_small_device()

  // With 20 blocks of secrets, there's no blank block to extend the file into.
  fs.save("diary", writing("secret", each(3000, 20 * block_size)))
  kept = each(0, 1, block_size - 1, block_size, block_size + 1)
  fs.resize("diary", kept)
  gap = each(1, block_size - 1, block_size, 2500)
  ending = each("", "end")
  if ending.is_empty() {
    fs.resize("diary", kept + gap)
  } else {
    fs.write("diary", kept + gap, ending)
  }

  expect fs.read("diary") == concat([writing("secret", kept), zeros(gap), ending])
}

test "a write of no bytes doesn't extend a file" {
  var fs = anns_turn_on_small_device()
  fs.save("essay", "abc")
  fs.write("essay", 1 << 40, "")
  expect fs.read("essay") == "abc".bytes
}

test "a file can't grow past the free blocks" {
  var fs = anns_turn_on_small_device()
  fs.save("essay", "abc")
  size = each(20 * block_size + 1, 1 << 56)
  expect fs.resize("essay", size) fails :no_space
  expect fs.write("essay", size, "x") fails :no_space
  expect fs.append("essay", zeros(20 * block_size)) fails :no_space
  expect fs.read("essay") == "abc".bytes and fs.free_blocks() == 19
}

test "renaming keeps the contents, and writes over the old name" {
  var fs = anns_turn_on_small_device()
  fs.save("letter to my sister", "hello")
  fs.rename("letter to my sister", "note")
  expect fs.list() == ["note"] and fs.read("note") == "hello".bytes
  expect not fs.device().bytes.contains("sister")
}

test "renaming never replaces another file" {
  var fs = anns_turn_on_small_device()
  fs.save("a", "1")
  fs.save("b", "2")
  expect fs.rename("a", "b") fails :already_exists
  expect fs.rename("a", "") fails :bad_name
  expect fs.rename("c", "d") fails :not_found
  expect fs.rename("a", "a") succeeds
  expect fs.read("a") == "1".bytes and fs.read("b") == "2".bytes
}
