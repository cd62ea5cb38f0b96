// A block of a file's contents is only written if it has changed.

import ../audit
import ../device { block_size }
import ../leftovers { FileSystem, Problem, Remnants }
import ./helpers { anns_turn, formatted, restarted, writes_for, writing, zeros }

fn writes_to_save(edit fs: FileSystem, name: Str, bytes: [u8]) -> Int {
  writes_for(edit fs, (edit it) => it.save(name, bytes))
}

fn essay() -> List<u8> { writing("a", 20_000) }

fn with_essay() -> FileSystem {
  var fs = anns_turn()
  fs.save("essay", essay())
  fs
}

// Reads one of Ann's files as it would be after a restart.
fn stored(fs: FileSystem, name: Str) -> List<u8> {
  var loaded = restarted(fs)
  loaded.sign_in("ann")
  loaded.read(name)
}

test "saving a file again takes no write, and adding a byte takes two" {
  var fs = anns_turn()
  expect writes_to_save(edit fs, "essay", essay()) == 24
  expect writes_to_save(edit fs, "essay", essay()) == 0
  longer = concat([essay(), "b"])
  expect writes_to_save(edit fs, "essay", longer) == 2
  expect fs.read("essay") == longer and longer.size == 20_001
}

test "a save or a write takes one write for each block that it changes" {
  var fs = with_essay(), text = essay()
  text[5000] = 'b'
  expect writes_to_save(edit fs, "essay", text) == 1
  expect writes_for(edit fs, (edit it) => it.write("essay", 1023, "ab")) == 1
  expect writes_for(edit fs, (edit it) => it.write("essay", 1023, "ab")) == 0
  expect writes_for(edit fs, (edit it) => it.write("essay", 1023, "cc")) == 2
  text[1023..1025].copy_from("cc")
  expect stored(fs, "essay") == text
}

test "replacing a letter with a longer one moves the rest, so every block is written" {
  var fs = anns_turn()
  rest = writing(" wrote this.", 19_996)
  fs.save("essay", concat(["Jose", rest]))
  expect writes_to_save(edit fs, "essay", concat(["José", rest])) == 21
}

test "a drawing's blocks of zeros aren't written, and a loaded copy knows what's unchanged" {
  var fs = anns_turn()
  drawing = concat(["x", zeros(20_478), "x"])
  expect writes_to_save(edit fs, "drawing", drawing) == 6 and fs.free_blocks() == 12
  fs.sign_out()
  fs = restarted(fs)
  fs.sign_in("ann")
  expect fs.read("drawing") == drawing
  expect writes_to_save(edit fs, "drawing", drawing) == 0
}

test "a block that only gains zeros isn't written" {
  var fs = anns_turn()
  fs.save("sums", writing("a", 10))
  expect writes_for(edit fs, (edit it) => it.write("sums", 5000, "b")) == 3
  expect writes_for(edit fs, (edit it) => it.append("sums", zeros(100))) == 1
  expect fs.size("sums") == 5101 and fs.scrub_writes() == 0
  expect stored(fs, "sums") == concat([writing("a", 10), zeros(4990), "b", zeros(100)])
}

test "a save that only cuts text off leaves it for scrubbing" {
  var fs = with_essay()
  expect writes_to_save(edit fs, "essay", essay()[..19_500]) == 1
  expect fs.remnants() == Remnants { block_ends: 1 }
  expect fs.sign_out() == 1 and audit.sweep(fs.device()).is_empty()
}

test "zeros take room in a share, though they aren't written" {
  var fs = formatted()
  fs.give_share("bo", blocks: 3, files: 1)
  fs.sign_in("bo")
  expect writes_to_save(edit fs, "blank", zeros(3072)) == 4 and fs.free_blocks() == 0
  expect fs.append("blank", zeros(1)) fails :no_space_in_share
  expect "{Problem.no_space_in_share}" == "your share doesn't have enough free blocks"
}

test "a save that writes nothing ends a plan" {
  var fs = with_essay()
  fs.save("draft", writing("a", 2048))
  fs.remove("draft")
  fs.plan_write("essay", 22_528)
  expect fs.idle(99) == 1
  expect writes_to_save(edit fs, "essay", essay()) == 0
  expect fs.idle(99) == 4 and fs.remnants() == Remnants {}
}

test "a write that changes nothing ends a plan, if it gets as far as was planned" {
  var fs = with_essay()
  fs.resize("essay", 19_500)
  fs.plan_write("essay", 19_500)
  expect writes_for(edit fs, (edit it) => it.write("essay", 19_498, "a")) == 0
  expect fs.idle(99) == 0
  expect writes_for(edit fs, (edit it) => it.write("essay", 19_499, "a")) == 0
  expect fs.idle(99) == 1
}

test "saving a file as it is writes nothing, even among remnants of every kind" {
  var fs = with_essay()
  fs.save("draft", writing("private ", 2048))
  kept = each(0, 1, block_size, 19_500)
  fs.resize("essay", kept)
  fs.remove("draft")
  if each(false, true) {
    fs = restarted(fs)
    fs.sign_in("ann")
  }

  tracked = fs.remnants()
  expect writes_to_save(edit fs, "essay", essay()[..kept]) == 0 and fs.remnants() == tracked
  fs.sign_out()
  expect audit.sweep(fs.device()).is_empty()
}

test "zeros that replace text are written" {
  var fs = with_essay()
  expect writes_to_save(edit fs, "essay", zeros(20_000)) == 20 and fs.scrub_writes() == 0
  expect stored(fs, "essay") == zeros(20_000)
}

test "text that's put back over its own remnants is a change" {
  var fs = with_essay()
  fs.resize("essay", 19_500)
  expect writes_to_save(edit fs, "essay", essay()) == 2
  expect fs.scrub_writes() == 0 and fs.remnants() == Remnants {}
}

type Growth = saved | written | appended | resized

// Adds zeros to the end of a file, and returns how many writes that took.
fn add_zeros(edit fs: FileSystem, name: Str, count: Size, growth: Growth) -> Int {
  text = fs.read(name)
  before = fs.device().writes
  match growth {
    :saved => fs.save(name, text + zeros(count))
    :written => fs.write(name, text.size + count - 1, zeros(1))
    :appended => fs.append(name, zeros(count))
    :resized => fs.resize(name, text.size + count)
  }

  fs.device().writes - before
}

test "a block is wiped if the zeros that it gains lie over remnants" {
  var fs = anns_turn()
  fs.save("diary", "dear\0\0\0secret")
  fs.resize("diary", 4)
  expect add_zeros(edit fs, "diary", 4, each(Growth.all)) == 2 and fs.scrub_writes() == 1
  expect stored(fs, "diary") == "dear\0\0\0\0".bytes and fs.remnants() == Remnants {}
}

test "a block isn't wiped if the zeros that it gains stop short of its remnants" {
  var fs = anns_turn()
  fs.save("diary", "dear\0\0\0secret")
  fs.resize("diary", 4)
  expect add_zeros(edit fs, "diary", 3, each(Growth.all)) == 1 and fs.scrub_writes() == 0
  expect stored(fs, "diary") == "dear\0\0\0".bytes and fs.remnants() == Remnants { block_ends: 1 }
  expect fs.sign_out() == 1 and not fs.device().bytes.contains("secret")
}

// Bo removed a file of this many blocks and never signed out. Each of them starts with zeros.
fn after_bo_left(blocks: Size) -> FileSystem {
  var fs = formatted()
  fs.sign_in("bo")
  fs.save("letter", writing("\0\0secret", blocks * block_size))
  fs.remove("letter")
  fs = restarted(fs)
  fs.sign_in("ann")
  fs
}

test "a new block of zeros is wiped if every free block has remnants" {
  var fs = after_bo_left(32)
  fs.save("blank", "")
  _ = add_zeros(edit fs, "blank", 1, each(Growth.all))
  expect fs.scrub_writes() == 1 and stored(fs, "blank") == zeros(1)
  expect fs.remnants().freed_blocks == 31 and fs.remnants().block_ends == 0
}

test "zeros get the blank blocks and text gets the freed ones, in either order" {
  var fs = after_bo_left(16)
  text = writing("a", 16 * block_size)
  drawing = each(text + zeros(text.size), zeros(text.size) + text)
  expect writes_to_save(edit fs, "drawing", drawing) == 16 + 4
  expect fs.sign_out() == 0 and fs.scrub_writes() == 0 and stored(fs, "drawing") == drawing
}
