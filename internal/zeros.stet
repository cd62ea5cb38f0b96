// Looks for bytes that aren't zeros, since a zero is what the device holds where it holds nothing.

// Returns the size of `bytes` without the zeros at its end.
pub fn nonzero_size(bytes: [u8]) -> Size {
  claim result <= bytes.size and every at in result..bytes.size { bytes[at] == 0 }
  claim result == 0 or bytes[result - 1] != 0

  var size = bytes.size
  while size >= 8 and bytes.load_le64(size - 8) == 0 { size -= 8 }
  while size > 0 and bytes[size - 1] == 0 { size -= 1 }
  size
}

pub fn is_zeros(bytes: [u8]) -> Bool {
  claim result == every byte in bytes { byte == 0 }

  // This reads from the start, since a table's entry is padded with zeros at its end.
  var at = 0
  while at + 8 <= bytes.size and bytes.load_le64(at) == 0 { at += 8 }
  bytes[at..].all(byte => byte == 0)
}
