// Ann takes her turn at the classroom's computer, and Bo looks for what she deleted.

import leftovers { FileSystem }
import leftovers/audit
import leftovers/device { Device }

// Prints what the file system has tracked, and what someone who searched the raw device would find.
fn show(fs: FileSystem, event: Str) {
  left = fs.remnants()
  found =
    ["Dear Maya", "letter home", "I miss you"].filter(text => fs.device().bytes.contains(text))
  Console.print(event)
  Console.print(
    "  remnants: freed blocks {left.freed_blocks}, block ends {left.block_ends}, "
      + "slots {left.directory_slots}, records {left.file_records}, links {left.block_links}"
  )
  Console.print(
    "  on the raw device: {if found.is_empty() { "nothing" } else { found.join(", ") }}"
  )
}

fn main() {
  var fs = FileSystem.format(Device.new(1024), max_files: 64)

  fs.sign_in("ann")
  fs.save("letter home", "Dear Maya, ".repeat(900))
  fs.save("sums", "7 x 8 = 56. I miss you.")
  fs.resize("sums", 11)
  fs.remove("letter home")
  show(fs, "Ann deletes the end of her sums, and a letter.")

  essay = "Rivers carve valleys. ".repeat(300)
  fs.plan_write("essay", essay.size)
  writes = fs.idle(100)
  show(fs, "Idle time makes {writes} writes, and skips the blocks that her essay will overwrite.")

  fs.save("essay", essay)
  fs.resize("essay", 5000)
  show(fs, "She saves the essay, and then cuts it short.")

  last_writes = fs.sign_out()
  show(fs, "Sign-out makes {last_writes} writes.")

  fs.sign_in("bo")
  fs.save("probe", "")
  fs.resize("probe", 50_000)
  nonzero = fs.read("probe").count(byte => byte != 0)
  Console.print("Bo extends a file by 50,000 bytes, and {nonzero} of them aren't zeros.")
  fs.sign_out()

  Console.print(
    "{fs.scrub_writes()} of the device's {fs.device().writes} writes were for scrubbing.\n"
  )
  Console.print("{audit.run(edit fs)}")
}
