// Divides a device of 128 MiB into shares, and has every learner fill theirs. Then it audits the
// full device, and erases them all.

import leftovers { FileSystem, Room }
import leftovers/audit
import leftovers/device { Device, block_size }
import ./checking { check }

const learner_count = 2000
const share = Room { blocks: 60, files: 4 }

fn formatted() -> FileSystem { FileSystem.format(Device.new(1 << 17), max_files: 12_000) }

// Takes a turn, and uses all the room that the learner is offered.
fn fill(edit fs: FileSystem, learner: Str) {
  fs.sign_in(learner)
  fs.save("large", "x".repeat(fs.free_blocks() * block_size))
  for n in 0..fs.free_files() { fs.save("empty {n}", "") }
  fs.sign_out()
}

fn main() {
  var fs = formatted()
  learners = List.filled_by(learner_count, n => "learner {n}")
  for learner in learners { fs.give_share(learner, share.blocks, share.files) }
  fill(edit fs, "visitor")
  for learner in learners { fill(edit fs, learner) }

  fs = FileSystem.mount(Device.from_sealed(fs.device().sealed()))
  roll = fs.roll()
  check(roll.map(entry => entry.learner) == learners.sorted() + ["visitor"], "the roll is in order")
  check(roll[..learner_count].all(it => it.share == share and it.used == share), "shares are full")
  check(audit.run(edit fs).passed() and fs.roll() == roll, "the audit passes, and keeps the roll")

  for entry in roll { fs.erase(entry.learner) }
  check(fs.device().bytes == formatted().device().bytes, "erasing everyone leaves nothing")
}
