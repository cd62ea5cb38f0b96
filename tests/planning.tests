import ../device { block_size }
import ../leftovers { FileSystem, Remnants }
import ./helpers { anns_turn, anns_turn_on_small_device, letter, writes_for, writing }

// Leaves remnants in 10 data blocks and 3 table blocks.
fn after_removing_a_draft() -> FileSystem {
  var fs = anns_turn_on_small_device()
  fs.save("draft", writing("private ", 10 * block_size))
  fs.remove("draft")
  fs
}

test "idle time skips what a planned file will overwrite, and scrubs the rest" {
  var fs = after_removing_a_draft()
  fs.plan_write("final", 7 * block_size)
  expect fs.idle(99) == 3 and fs.remnants().freed_blocks == 7
  fs.save("final", writing("public ", 7 * block_size))
  expect fs.sign_out() == 0 and fs.scrub_writes() == 3
  expect not fs.device().bytes.contains("private")
}

test "an editor that rewrites a file in pieces causes no scrubbing" {
  var fs = anns_turn_on_small_device()
  fs.save("essay", writing("private ", 5000))
  fs.plan_write("essay", 5000)
  fs.resize("essay", each(0, 500))
  while fs.size("essay") < 5000 {
    fs.idle(99)
    fs.append("essay", writing("public ", 500))
  }

  fs.sign_out()
  expect fs.scrub_writes() == 0
}

test "two plans add up" {
  var fs = after_removing_a_draft()
  fs.plan_write("one", 2 * block_size)
  fs.plan_write("two", 2 * block_size + 1)
  expect fs.idle(99) == 5
}

test "a plan spares only the table blocks that it will write" {
  var fs = anns_turn_on_small_device()
  for n in 0..8 { fs.save("note {n}", "") }
  for n in 0..8 { fs.remove("note {n}") }
  fs.plan_write("new", 1)
  expect fs.idle(99) == 1 and fs.remnants() == Remnants { directory_slots: 4, file_records: 8 }
}

test "each new file that's planned spares a slot of its own" {
  var fs = anns_turn_on_small_device()
  for n in 0..8 { fs.save("note {n}", "") }
  for n in 0..8 { fs.remove("note {n}") }

  // A block has four slots, so the fifth file reaches the second block.
  for n in 0..5 { fs.plan_write("new {n}", 1) }
  expect fs.idle(99) == 0
  for n in 0..5 { fs.save("new {n}", "x") }
  expect fs.sign_out() == 0
}

test "either of two planned files may be the one that gets the last file number" {
  var fs = after_removing_a_draft()
  for n in 0..7 { fs.save("note {n}", "") }
  fs.plan_write("short", 1)
  fs.plan_write("long", 10 * block_size)
  expect fs.idle(99) == 0
  fs.save("long", writing("public ", 10 * block_size))
  expect fs.sign_out() == 0
}

test "a plan to grow a file spares its last block and its record's block" {
  var fs = anns_turn_on_small_device()
  fs.save("essay", writing("private ", 1000))
  fs.save("other", "")
  fs.resize("essay", 500)
  fs.remove("other")
  fs.plan_write("essay", 900)
  expect fs.idle(99) == 1 and fs.remnants() == Remnants { block_ends: 1, file_records: 1 }
  fs.append("essay", writing("public ", 400))
  expect fs.remnants() == Remnants {}
}

test "a plan to make a file shorter spares its record's block" {
  var fs = anns_turn(blocks: 60, max_files: 8)
  fs.save("f", writing("private ", each(900, 3000)))
  fs.save("g", "")
  fs.remove("g")
  fs.plan_write("f", 500)
  expect fs.idle(99) == 1 and fs.remnants() == Remnants { file_records: 1 }
  fs.save("f", writing("public ", 500))
  expect fs.remnants().file_records == 0
}

test "a block that one planned save frees and another overwrites isn't scrubbed" {
  var fs = anns_turn_on_small_device()
  fs.save("essay", writing("private ", 3000))
  fs.resize("essay", 2500)
  fs.plan_write("essay", 500)
  fs.plan_write("letter", 2 * block_size)
  fs.idle(99)
  fs.save("essay", writing("public ", 500))
  fs.save("letter", writing("public ", 2 * block_size))
  fs.sign_out()
  expect fs.scrub_writes() == 0
}

test "a plan to make a file shorter gets no block scrubbed twice" {
  var fs = anns_turn_on_small_device()
  fs.save("essay", writing("private ", 4000))
  fs.resize("essay", 2500)
  fs.plan_write("essay", 500)
  fs.idle(99)
  fs.save("essay", writing("public ", 500))
  fs.sign_out()

  // There are three freed blocks, and one block of links.
  expect fs.scrub_writes() == 4
}

test "a plan that keeps a file's size doesn't spare its record's block" {
  var fs = anns_turn_on_small_device()
  fs.save("f", writing("private ", 900))
  fs.save("g", "")
  fs.remove("g")
  fs.plan_write("f", 900)
  expect fs.idle(99) == 2 and fs.remnants() == Remnants {}
}

test "a plan that needs no new block spares no free block and no link" {
  var fs = after_removing_a_draft()
  fs.save("final", writing("public ", 2000))
  fs.save("second draft", writing("private ", 3000))
  fs.remove("second draft")
  fs.plan_write("final", 2000)
  fs.idle(99)
  expect fs.remnants() == Remnants {}
}

test "a plan to grow a file spares only as many free blocks as it adds" {
  var fs = after_removing_a_draft()
  fs.save("final", writing("public ", 2 * block_size))
  fs.plan_write("final", 5 * block_size)
  fs.idle(99)
  expect fs.remnants().freed_blocks == 3
}

test "a plan that stops short of a file's last block spares that block's end until it's written" {
  var fs = anns_turn_on_small_device()
  fs.save("essay", writing("private ", 3000))
  fs.resize("essay", 2500)
  fs.plan_write("essay", 2 * block_size)
  expect fs.idle(99) == 0 and fs.remnants() == Remnants { block_ends: 1 }
  fs.write("essay", 0, writing("public ", 2 * block_size))
  fs.idle(99)
  expect fs.remnants() == Remnants {}
}

test "planned files spare the slots that they'll get, when others are in use between them" {
  var fs = anns_turn_on_small_device()
  for n in 0..8 { fs.save("note {n}", "") }
  for n in [0, 7] { fs.remove("note {n}") }
  for name in ["one", "two"] { fs.plan_write(name, 1) }
  expect fs.idle(99) == 0
  for name in ["one", "two"] { fs.save(name, "x") }
  expect fs.sign_out() == 0
}

test "cutting a file short doesn't end its plan" {
  var fs = anns_turn_on_small_device()
  fs.save("essay", writing("private ", 1000))
  fs.plan_write("essay", 500)
  fs.resize("essay", 700)
  expect fs.idle(99) == 0
  fs.save("essay", writing("public ", 500))
  expect fs.sign_out() == 0
}

test "sign-out scrubs what was skipped for a write that never came" {
  var fs = after_removing_a_draft()
  fs.plan_write("final", 20 * block_size)
  expect fs.idle(99) == 0 and fs.sign_out() == 13
  expect fs.device().bytes == anns_turn_on_small_device().device().bytes
}

type Ending = canceled | saved_shorter | written | resized

test "a plan that has ended spares nothing" {
  var fs = after_removing_a_draft()
  fs.save("final", "")
  fs.plan_write("final", 2000)
  match each(Ending.all) {
    :canceled => fs.plan_write("final", 0)
    :saved_shorter => fs.save("final", "x")
    :written => fs.write("final", 1999, "x")
    :resized => fs.resize("final", 2000)
  }

  // Removing it under its own name would end the plan anyway.
  fs.rename("final", "unwanted")
  fs.remove("unwanted")
  fs.idle(99)
  expect fs.remnants() == Remnants {}
}

test "removing a file ends its plan, so idle time scrubs it" {
  var fs = anns_turn()
  fs.save("letter", letter)
  fs.plan_write("letter", 20)
  fs.remove("letter")
  expect fs.idle(99) == 3
  expect not fs.device().bytes.contains(each("letter", "Maya"))
}

test "a plan that's made after a remove stands, even if another remove is refused" {
  var fs = anns_turn()
  fs.save("letter", letter)
  fs.remove("letter")
  fs.plan_write("letter", 20)
  expect fs.remove("letter") fails :not_found
  expect fs.idle(99) == 0
  expect writes_for(edit fs, (edit it) => it.save("letter", writing("x", 20))) == 4
  expect fs.sign_out() == 0
}

test "a plan stays with its name when the file is renamed, until it's canceled" {
  var fs = anns_turn()
  fs.save("letter", letter)
  fs.plan_write("letter", 20)
  fs.rename("letter", "note")
  fs.remove("note")
  expect fs.idle(99) == 0
  fs.plan_write("letter", 0)
  expect fs.idle(99) == 3 and fs.sign_out() == 0
}

// Returns each of these letters that some block of the device is full of.
fn blocks_full_of(fs: FileSystem, letters: [Str]) -> List<Str> {
  letters.filter(it => fs.device().bytes.contains(it.repeat(block_size)))
}

test "idle time scrubs from the lowest block up, or from the highest down beside a plan" {
  var fs = anns_turn()
  letters: List<Str> = ["W", "X", "Y", "Z"]
  fs.save("draft", letters.map(it => it.repeat(block_size)).join(""))
  fs.remove("draft")
  expect fs.idle(1) == 1 and blocks_full_of(fs, letters) == ["X", "Y", "Z"]
  fs.plan_write("final", 1024)
  expect fs.idle(1) == 1 and blocks_full_of(fs, letters) == ["X", "Y"]
  expect fs.idle(99) == 1 and blocks_full_of(fs, letters) == ["X"]
  expect fs.sign_out() == 4
}

test "a plan has to be possible" {
  var fs = anns_turn_on_small_device()
  expect fs.plan_write("essay", 20 * block_size + 1) fails :no_space
  expect fs.plan_write("", 1) fails :bad_name
}
