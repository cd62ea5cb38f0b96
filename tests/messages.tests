// What a refusal says to the person who reads it.

import ../leftovers { Problem }
import ./helpers { empty_class }

fn message_of(attempt: fn() fails Problem) -> Text? {
  attempt() catch problem { return "{problem}" }
  none
}

test "a refused name or share says what's wrong with it" {
  var fs = empty_class()
  expect message_of(() => fs.sign_in("")) == "a learner's name has to be 1 to 51 bytes long"
  expect message_of(() => fs.give_share("ann", 31, 1))
    == "the device doesn't have enough room for that share"

  fs.sign_in("ann")
  expect message_of(() => fs.save("", "x")) == "a file's name has to be 1 to 255 bytes long"
  fs.save("letter", "Dear Maya, I miss you.")
  fs.sign_out()
  expect message_of(() => fs.give_share("ann", 0, 1))
    == "that share is less than the learner already uses"
}
