// The rules in proved.stet say nothing of a call that's refused, so this shows that each can apply.

import ./tests/helpers { anns_turn_on_small_device, formatted_with_shares, writing }

test "each rule runs to its end on a device with remnants" {
  var fs = anns_turn_on_small_device()
  fs.save("diary", writing("secret ", 5000))
  fs.resize("diary", 10)
  expect saving_a_file_as_it_is_writes_nothing(edit fs, "diary")
  expect replacing_a_byte_writes_one_block(edit fs, "diary", 0, 'S')
  expect a_gap_reads_as_zeros(edit fs, "diary", 1500, 'x')
  expect resizing_reveals_zeros(edit fs, "diary", 5000)
  fs.sign_out()
  expect saving_is_private(edit fs, "bo", "ann", "diary", "bo's", each("diary", "none"))
  expect writing_outlasts_scrubbing(edit fs, "ann", "diary", "shorter", 2)
}

test "only a share hides what others use" {
  var fs = formatted_with_shares()
  expect a_share_hides_what_others_use(edit fs, each("bo", "cy"), "ann", "sums", "7 x 8 = 56")
  expect not a_share_hides_what_others_use(edit fs, "di", "cy", "sums", "7 x 8 = 56")
}
