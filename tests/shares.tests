import ../audit
import ../leftovers { FileSystem, Remnants, RollEntry, max_learner_size }
import ./helpers { empty_class, free_room, restarted, room, the_class }

test "shares outlast a restart, and are neither files nor remnants" {
  var fs = the_class()
  if each(false, true) { fs = restarted(fs) }
  expect fs.roll() == [
    RollEntry { learner: "ann", share: room(12, 4), used: room(0, 0) },
    RollEntry { learner: "bo", share: room(10, 3), used: room(0, 0) },
  ]

  expect audit.sweep(fs.device()).is_empty() and fs.remnants() == Remnants {}
  fs.sign_in("ann")
  expect fs.list().is_empty() and fs.sign_out() == 0
}

test "any name that can sign in can have a share, and no other" {
  var fs = empty_class()
  expect fs.give_share(each("", "L".repeat(max_learner_size + 1)), 99, 99) fails :bad_learner
  learner = each("\0", "Zoë ", "L".repeat(max_learner_size))
  fs.give_share(learner, 0, 0)
  expect restarted(fs).roll() == [RollEntry { learner, share: room(0, 0), used: room(0, 0) }]
}

test "a deleted name is still a remnant once a share has taken its number" {
  var fs = empty_class()
  fs.sign_in("ann")
  fs.save("letter", "")
  fs.remove("letter")
  fs = restarted(fs)
  fs.give_share("bo", 10, 3)
  if each(false, true) { fs = restarted(fs) }
  expect fs.remnants() == Remnants { directory_slots: 1 }
  expect audit.sweep(fs.device()).map(found => found.place) == [:directory_slot]

  fs.sign_in("bo")
  expect fs.list().is_empty()
  fs.sign_out()
  expect not fs.device().bytes.contains("letter")
}

test "the teacher's calls are refused during a turn, before any other failure" {
  var fs = the_class()
  fs.sign_in("bo")
  expect fs.roll() fails :already_signed_in
  expect fs.erase("nobody") fails :already_signed_in
  expect fs.give_share("", 1, 1) fails :already_signed_in
}

test "formatting turns shares into remnants" {
  var fs = the_class()
  fs.sign_in("bo")
  fs.sign_out()
  fs = FileSystem.format(fs.device(), 16)
  expect fs.roll().is_empty() and free_room(fs) == room(32, 16)
  expect fs.remnants() == Remnants { file_records: 2 }
  expect not audit.run(edit fs).passed()
  expect not fs.device().bytes.contains(each("ann", "bo"))
}
