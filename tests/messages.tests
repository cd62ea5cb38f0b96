// What a refusal says to the person who reads it.

import ../leftovers { Problem }
import ./helpers { formatted, letter, refusal }

fn message_of(attempt: fn() fails Problem) -> Text? { refusal(attempt).map(problem => "{problem}") }

test "a refused name or share says what's wrong with it" {
  var fs = formatted()
  expect message_of(() => fs.sign_in("")) == "a learner's name has to be 1 to 51 bytes long"
  expect message_of(() => fs.give_share("ann", 31, 1))
    == "the device doesn't have enough room for that share"

  fs.sign_in("ann")
  expect message_of(() => fs.save("", "x")) == "a file's name has to be 1 to 255 bytes long"
  fs.save("letter", letter)
  fs.sign_out()
  expect message_of(() => fs.give_share("ann", 0, 1))
    == "that share is less than the learner already uses"
}

expect "{Problem.no_space_in_share}" == "your share doesn't have enough free blocks"
expect "{Problem.too_many_files_in_share}" == "your share has no room for another file"
expect "{Problem.no_space}" == "the device doesn't have enough free blocks"
expect "{Problem.too_many_files}" == "the device has as many files as its max_files allows"
expect "{Problem.not_on_roll}" == "there's no learner with that name on the roll"
