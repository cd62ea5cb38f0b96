// Changes each bit of a sealed copy in turn, and checks that the copy is then refused.

import leftovers { FileSystem }
import leftovers/device { Device }

data Accepted { at: Int, bit: Int }

fn loads(stored: [u8]) -> Bool {
  _ = Device.from_sealed(stored) catch _ { return false }
  true
}

fn main() {
  var fs = FileSystem.format(Device.new(30), max_files: 8)
  fs.sign_in("bo")
  fs.save("sums", "7 x 8 = 56, 9 x 6 = 54")
  fs.sign_out()
  fs.sign_in("ann")
  fs.save("letter", "Dear Maya, I miss you.")
  fs.remove("letter")

  var stored = fs.device().sealed()
  for at in 0..stored.size {
    for bit in 0..8 {
      stored[at] ^= u8(1) << bit
      if loads(stored) { fail Accepted { at, bit } }
      stored[at] ^= u8(1) << bit
    }
  }

  _ = Device.from_sealed(stored)  // It's as it was again, so it has to load.
}
