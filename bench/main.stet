// Times the file system on a device of 1 GiB, and counts the scrubbing in a term of lessons.

import leftovers { FileSystem }
import random
import leftovers/audit
import leftovers/device { Device, block_size }

const block_count = 1 << 20
const large_size = 900 << 20

fn timed<E>(title: Str, work: fn() fails E) fails E {
  start = Clock.monotonic()
  work()
  Console.print("{title.pad_end(48)}{(Clock.monotonic() - start).ms()} ms")
}

fn one_large_file(edit fs: FileSystem) {
  text = List.filled(large_size, u8('x'))
  fs.sign_in("ann")
  timed("save 900 MiB", () => fs.save("large", text))
  timed("save it again", () => fs.save("large", text))
  timed("read it", () => if fs.read("large") != text { panic("it should read back") })
  timed("remove it", () => fs.remove("large"))
  timed("sign out", () => { fs.sign_out() })
}

// Thirty learners take 3,000 turns. Returns how many blocks their deletions freed.
fn lessons(edit fs: FileSystem) -> Int {
  // Each edit starts at another letter, so that a save seldom has a block that it can skip.
  letters = List.filled_by(64 * block_size + 255, at => u8(1 + at % 255))
  var rng = random.new(1), freed = 0
  for turn in 0..3000 {
    fs.sign_in("learner {turn % 30}")
    for step in 0..300 {
      name = "file {rng.below(200)}"
      text = letters[(turn + step) % 255..].first_items(64 * block_size)
      free_before = fs.free_blocks()
      size = fs.size(name) catch :not_found { 0 }
      match if size == 0 { 0 } else { rng.below(8) } {
        0..=2 => fs.save(name, text[..rng.below(text.size)])
        3..=5 => fs.append(name, text[..rng.below(2000)])
        6 => fs.resize(name, rng.below(size))
        else => fs.remove(name)
      }

      freed += max(fs.free_blocks() - free_before, 0)
      if step % 20 == 19 { fs.idle(8) }
    }

    fs.sign_out()
  }

  freed
}

fn main() {
  var fs = FileSystem.format(Device.new(block_count), max_files: 10_000)
  one_large_file(edit fs)

  writes = fs.device().writes
  scrub_writes = fs.scrub_writes()
  var freed = 0
  timed("900,000 edits in 3,000 turns", () => { freed = lessons(edit fs) })
  Console.print("  {freed} blocks were freed")
  Console.print(
    "  {fs.scrub_writes() - scrub_writes} of {fs.device().writes - writes} writes were scrubs"
  )

  timed("audit", () => if not audit.run(edit fs).passed() { panic("the audit should pass") })
  timed("copy the device, and mount it", () => { _ = FileSystem.mount(fs.device()) })

  var stored = List<u8>()
  timed("make a sealed copy", () => { stored = fs.device().sealed() })
  timed("load it", () => { _ = Device.from_sealed(stored) })
}
