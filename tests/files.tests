import ../device { block_size }
import ../leftovers { max_learner_size, max_name_size }
import ./helpers { anns_turn_on_small_device, formatted, writing }

test "a file reads back as it was last saved" {
  var fs = anns_turn_on_small_device()
  fs.save("essay", writing("first draft ", each(0, 5, block_size, 3000)))
  text = writing("second try ", each(0, 1, block_size - 1, block_size, block_size + 1, 5000))
  fs.save("essay", text)
  expect fs.read("essay") == text and fs.size("essay") == text.size
  expect fs.free_blocks() == 20 - text.size.ceil_div(block_size)
}

test "a read stops at the file's end" {
  var fs = anns_turn_on_small_device()
  text = writing("abcdefg", 2500)
  fs.save("essay", text)
  expect fs.read("essay", 1000, 1100) == text[1000..2100]
  expect fs.read("essay", 2400, 500) == text[2400..] and fs.read("essay", 7) == text[7..]
  expect fs.read("essay", each(2500, 1 << 56), 1 << 56).is_empty()
}

test "a removed file is gone, and its blocks are free" {
  var fs = anns_turn_on_small_device()
  for name in ["c", "a", "b"] { fs.save(name, writing(name, 2000)) }
  fs.remove("a")
  expect fs.list() == ["b", "c"] and fs.free_blocks() == 16
  expect fs.read("a") fails :not_found
  expect fs.remove("a") fails :not_found
}

test "learners only reach their own files, even by the same name" {
  var fs = anns_turn_on_small_device()
  fs.save("diary", "ann's")
  expect fs.sign_in("bo") fails :already_signed_in
  fs.sign_out()
  expect fs.read("diary") fails :not_signed_in
  expect fs.list() fails :not_signed_in
  expect fs.save("diary", "") fails :not_signed_in
  expect fs.remove("diary") fails :not_signed_in
  expect fs.write("diary", 0, "x") fails :not_signed_in
  expect fs.resize("diary", 0) fails :not_signed_in
  expect fs.rename("diary", "mine") fails :not_signed_in
  expect fs.plan_write("diary", 1) fails :not_signed_in

  fs.sign_in(each("bo", "an", "anna", "Ann", "ann\0"))
  expect fs.list().is_empty()
  expect fs.read("diary") fails :not_found
  expect fs.remove("diary") fails :not_found
  fs.save("diary", "not ann's")
  fs.sign_out()

  fs.sign_in("ann")
  expect fs.read("diary") == "ann's".bytes
}

test "names can be as long as the format allows, and no longer" {
  var fs = formatted(blocks: 10, max_files: 4)
  expect fs.sign_in(each("", "x".repeat(max_learner_size + 1))) fails :bad_learner
  fs.sign_in("x".repeat(max_learner_size))
  expect fs.save(each("", "x".repeat(max_name_size + 1)), "") fails :bad_name
  expect fs.save("x".repeat(max_name_size), "") succeeds
}

test "a save that doesn't fit changes nothing" {
  var fs = anns_turn_on_small_device()
  fs.save("essay", writing("kept", 19 * block_size))
  writes = fs.device().writes
  expect fs.save("essay", writing("lost", 20 * block_size + 1)) fails :no_space
  expect fs.save("other", writing("lost", block_size + 1)) fails :no_space
  expect fs.device().writes == writes and fs.list() == ["essay"]
  expect fs.save("essay", writing("full", 20 * block_size)) succeeds
}

test "there can be max_files files" {
  var fs = anns_turn_on_small_device()
  for n in 0..8 { fs.save("{n}", "x") }
  expect fs.save("8", "x") fails :too_many_files
  expect fs.save("7", "y") succeeds
  fs.remove("3")
  expect fs.save("8", "x") succeeds
}
