// Why a call can be refused, and what each refusal says.

import ./layout { max_learner_size, max_name_size }

pub type Problem =
  | device_too_small
  | bad_learner
  | already_signed_in
  | not_signed_in
  | bad_name
  | not_found
  | already_exists
  | no_space
  | too_many_files
  | not_on_roll
  | share_too_small
  | no_room_for_share
  | no_space_in_share
  | too_many_files_in_share
  | may_have_remnants

Problem is Shown {
  fn text(self) -> Text {
    match self {
      :device_too_small => "the device is too small for that many files"
      :bad_learner => "a learner's name has to be 1 to {max_learner_size} bytes long"
      :already_signed_in => "a learner is already signed in"
      :not_signed_in => "nobody is signed in"
      :bad_name => "a file's name has to be 1 to {max_name_size} bytes long"
      :not_found => "there's no file with that name"
      :already_exists => "there's already a file with that name"
      :no_space => "the device doesn't have enough free blocks"
      :too_many_files => "the device has as many files as its max_files allows"
      :not_on_roll => "there's no learner with that name on the roll"
      :share_too_small => "that share is less than the learner already uses"
      :no_room_for_share => "the device doesn't have enough room for that share"
      :no_space_in_share => "your share doesn't have enough free blocks"
      :too_many_files_in_share => "your share has no room for another file"
      :may_have_remnants =>
        "that name isn't on the roll, but the device has remnants that may be theirs, "
          + "so sign out to scrub them"
    }
  }
}

pub fn check_learner(learner: Str) fails Problem {
  if not 1 <= learner.size <= max_learner_size { fail :bad_learner }
}

pub fn check_name(name: Str) fails Problem {
  if not 1 <= name.size <= max_name_size { fail :bad_name }
}
