import system { FakeLog, FakeStdout }

test "Bo finds nothing that Ann deleted" {
  var stdout = FakeStdout.new()
  code = with Console = edit stdout, Log = FakeLog.new() { main() }
  out = stdout.out.utf8_lossy()
  expect code == 0
  expect out.starts_with("""
    Ann deletes the end of her sums, and a letter.
      remnants: freed blocks 10, block ends 1, slots 1, records 1, links 9
      on the raw device: Dear Maya, letter home, I miss you
    """)
  expect out.contains("""
    Sign-out makes 4 writes.
      remnants: freed blocks 0, block ends 0, slots 0, records 0, links 0
      on the raw device: nothing
    Bo extends a file by 50,000 bytes, and 0 of them aren't zeros.
    """)
  expect out.ends_with("The audit passed.\n")
}
