import ../audit
import ../device { block_size }
import ../leftovers { FileSystem, Remnants }
import ./helpers { anns_turn_on_small_device, formatted, writing }

// Leaves remnants of every kind, in 7 blocks.
fn after_deleting() -> FileSystem {
  var fs = anns_turn_on_small_device()
  fs.save("homework", "2 + 2 = 4. I miss home.")
  fs.save("my appeal", writing("private ", 3 * block_size))
  fs.resize("homework", 10)
  fs.remove("my appeal")
  fs
}

test "deleting leaves remnants of every kind, and they're all tracked" {
  fs = after_deleting()
  expect ["private", "miss home", "my appeal"].all(text => fs.device().bytes.contains(text))
  expect fs.remnants() == Remnants {
    freed_blocks: 3,
    block_ends: 1,
    directory_slots: 1,
    file_records: 1,
    block_links: 2,
  }
}

test "after sign-out, the device is as if the deleted writing had never been there" {
  var fs = after_deleting(), innocent = anns_turn_on_small_device()
  innocent.save("homework", "2 + 2 = 4.")
  expect fs.sign_out() == 7
  expect fs.device().bytes == innocent.device().bytes and fs.remnants() == Remnants {}
  expect fs.sign_out() == 0
}

test "sign-out doesn't move a kept file, so its place can show how large a deleted one was" {
  var fs = formatted()
  (draft_size, start) = each((5000, 13_312), (9000, 17_408))
  fs.sign_in("ann")
  fs.save("draft", writing("x", draft_size))
  fs.save("sums", "7 x 8 = 56")
  fs.remove("draft")
  fs.sign_out()
  expect audit.sweep(fs.device()).is_empty()
  expect fs.device().bytes.find_bytes("7 x 8 = 56") == start
}

test "idle time does as much as it's allowed, and sign-out does the rest" {
  var fs = after_deleting()
  allowed = each(0..10)
  before = fs.device().writes
  expect fs.idle(allowed) == min(allowed, 7) and fs.device().writes == before + min(allowed, 7)
  expect fs.read("homework") == "2 + 2 = 4.".bytes
  fs.sign_out()
  expect fs.scrub_writes() == 7 and fs.device().writes == before + 7
}

test "remnants that share a block share a write" {
  var fs = anns_turn_on_small_device()
  for n in 0..8 { fs.save("{n}", "") }
  for n in 0..8 { fs.remove("{n}") }
  expect fs.remnants() == Remnants { directory_slots: 8, file_records: 8 }
  expect fs.sign_out() == 3
}

test "new writing takes the place of remnants, so they need no scrubbing" {
  var fs = anns_turn_on_small_device()
  fs.save("draft", writing("private ", 5000))
  fs.remove("draft")
  fs.save("final", writing("public ", 4100))
  expect fs.sign_out() == 0
  expect not fs.device().bytes.contains("private") and not fs.device().bytes.contains("draft")
}

test "saving a shorter text leaves nothing after it in its last block" {
  var fs = anns_turn_on_small_device()
  fs.save("essay", writing("private ", 1000))
  fs.save("essay", "short")
  expect fs.remnants() == Remnants {} and not fs.device().bytes.contains("private")
}
