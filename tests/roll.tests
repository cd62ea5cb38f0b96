import ../leftovers { RollEntry }
import ./helpers { anns_turn, formatted, free_room, letter, restarted, room, save_as, writing }

test "the roll adds up each learner's files" {
  var fs = formatted()
  expect fs.roll().is_empty() and free_room(fs) == room(32, 16)

  save_as(edit fs, "bo", "sums", "")
  save_as(edit fs, "ann", "letter", "Dear Maya")
  save_as(edit fs, "ann", "diary", writing("secret ", 2500))
  expect free_room(fs) == room(28, 13)
  expect fs.roll() == [
    RollEntry { learner: "ann", used: room(4, 2) },
    RollEntry { learner: "bo", used: room(0, 1) },
  ]
}

test "the roll is in the order of the names' bytes" {
  var fs = formatted()
  for learner in ["émile", "anna", "zed", "Zoë", "ann", "\0"] { save_as(edit fs, learner, "a", "") }
  expect fs.roll().map(entry => entry.learner) == ["\0", "Zoë", "ann", "anna", "zed", "émile"]
}

test "names that look the same are two learners, if their bytes differ" {
  var fs = formatted()
  (composed, decomposed) = ("Jos\u{e9}", "Jose\u{301}")
  fs.give_share(composed, 1, 1)
  fs.sign_in(decomposed)
  expect free_room(fs) == room(29, 13)
  fs.save("letter", letter)
  fs.sign_out()
  expect fs.roll() == [
    RollEntry { learner: decomposed, share: none, used: room(1, 1) },
    RollEntry { learner: composed, share: room(1, 1), used: room(0, 0) },
  ]

  expect fs.erase(composed) succeeds
  fs.sign_in(decomposed)
  expect fs.read("letter") == letter.bytes
}

test "a learner leaves the roll with their last file, even if it hasn't been scrubbed" {
  var fs = anns_turn()
  fs.save("letter", "Dear Maya")
  fs.remove("letter")
  expect restarted(fs).roll().is_empty()
}

test "the roll can't be read during a turn" {
  var fs = formatted()
  fs.sign_in("bo")
  expect fs.roll() fails :already_signed_in
}
