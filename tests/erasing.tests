import ../audit
import ../device { Device, block_size }
import ../leftovers { FileSystem, Remnants, RollEntry }
import ./helpers {
  differing_blocks, formatted, formatted_with_shares, free_room, letter, restarted, room, save_as,
  writing,
}

// Erases a learner, and checks that it leaves no remnant, with one write for each changed block.
fn erase_and_check(edit fs: FileSystem, learner: Str) {
  before = copy fs.device()
  fs.erase(learner)
  expect fs.device().writes == before.writes + differing_blocks(before, fs.device())
  expect not fs.device().bytes.contains(learner)
  expect audit.sweep(fs.device()).is_empty() and fs.remnants() == Remnants {}
}

test "erasing a learner leaves the device as if they had never used it" {
  // With this many files, each table of names or records takes several blocks.
  var fs = formatted(blocks: 400, max_files: 100)
  save_as(edit fs, "bo", "sums", "7 x 8 = 56")
  without_ann = copy fs.device().bytes
  for n in 0..99 {
    save_as(edit fs, "ann", "diary {n}", writing("secret ", 50 * n))
  }

  erase_and_check(edit fs, "ann")
  expect fs.device().bytes == without_ann
}

test "erasing takes a learner's share too, and leaves the others' as they were" {
  var fs = formatted_with_shares()
  save_as(edit fs, "ann", "letter", "Dear Maya")
  save_as(edit fs, "ann", "diary", writing("secret ", 2500))
  save_as(edit fs, "bo", "sums", "7 x 8 = 56")
  erase_and_check(edit fs, "ann")
  for text in ["letter", "diary", "Maya", "secret"] { expect not fs.device().bytes.contains(text) }
  expect fs.roll() == [RollEntry { learner: "bo", share: room(10, 3), used: room(1, 1) }]
  expect free_room(fs) == room(20, 11)
  fs.sign_in("bo")
  expect fs.read("sums") == "7 x 8 = 56".bytes
  fs.sign_out()

  expect fs.erase("ann") fails :not_on_roll
  erase_and_check(edit fs, "bo")
  expect fs.device().sealed() == formatted().device().sealed()
}

test "an erased learner starts again with nothing, even if their last turn was cut short" {
  var fs = formatted_with_shares()
  fs.sign_in("ann")
  fs.save("letter", "Dear Maya")
  fs.remove("letter")
  fs = restarted(fs)
  erase_and_check(edit fs, "ann")
  expect audit.run(edit fs).passed()
  expect fs.roll().map(entry => entry.learner) == ["bo"]
  fs.sign_in("ann")
  expect fs.list().is_empty() and free_room(fs) == room(20, 11)
}

test "erasing scrubs what others left before a restart, unless it's refused" {
  var fs = formatted()
  save_as(edit fs, "ann", "letter", "Dear Maya")
  fs.sign_in("bo")
  fs.save("sums", "7 x 8 = 56")
  fs.remove("sums")
  fs = restarted(fs)
  expect fs.erase(each("bo", "Ann", "", "a".repeat(52))) fails :may_have_remnants
  expect fs.device().writes == 0 and fs.device().bytes.contains("sums")
  erase_and_check(edit fs, "ann")
  expect fs.device().bytes == formatted().device().bytes
}

fn answer_to_erasing(edit fs: FileSystem, learner: Str) -> Text {
  fs.erase(learner) catch problem { return "{problem}" }
  "erased"
}

test "erasing doesn't say that there's no such learner, while their writing may be there" {
  var fs = formatted()
  fs.sign_in("annabel")
  fs.save("letter", letter)
  fs.remove("letter")
  fs = restarted(fs)
  learner = each("annabel", "bo", "")
  expect answer_to_erasing(edit fs, learner)
    == "that name isn't on the roll, but the device has remnants that may be theirs, "
      + "so sign out to scrub them"
  expect fs.device().writes == 0 and fs.sign_out() == 3
  expect answer_to_erasing(edit fs, learner) == "there's no learner with that name on the roll"
}

test "one byte of any kind of remnant may be that of a learner who isn't on the roll" {
  var fs = formatted()
  save_as(edit fs, "bo", "sums", "7 x 8 = 56")

  // These are the blocks of the slots, the records, the links and Bo's sums, and then a free one.
  var bytes = copy fs.device().bytes
  bytes[each(2..=9) * block_size + 1000] = 'S'
  fs = FileSystem.mount(Device.from_image(bytes))
  expect fs.erase("ann") fails :may_have_remnants
  expect fs.idle(99) == 1
  expect fs.erase("ann") fails :not_on_roll
}

test "nobody can be erased during a turn" {
  var fs = formatted()
  save_as(edit fs, "ann", "letter", "Dear Maya")
  fs.sign_in(each("ann", "bo"))
  if each(false, true) {
    fs.save("draft", "private")
    fs.remove("draft")
  }

  expect fs.erase(each("ann", "nobody")) fails :already_signed_in
}
