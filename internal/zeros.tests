test "nonzero_size finds the last byte that isn't zero" {
  var bytes = List.filled(20, u8(0))
  expect nonzero_size(bytes) == 0
  at = each(0..20)
  bytes[at] = 1
  expect nonzero_size(bytes) == at + 1
}

test "is_zeros notices one byte that isn't zero, wherever it is" {
  var bytes = List.filled(20, u8(0))
  expect is_zeros(bytes) and is_zeros([])
  bytes[each(0..20)] = 1
  expect not is_zeros(bytes)
}
