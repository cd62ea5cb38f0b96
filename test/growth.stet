// Checks that the time for each job grows about as fast as the number of files, and not its square.

import leftovers { FileSystem }
import leftovers/audit
import leftovers/device { Device, block_size }

const few = 2000
const many = 32 * few

// The square would take 1,024 times as long. These leave room for caches, and for a busy machine.
const most_growth = 200
const slack = 50ms
const tries = 3

data TooSlow { job: Text, with_few: Duration, with_many: Duration }

// Keeps the job's best time so far.
fn time<E>(edit best: Map<Text, Duration>, job: Str, work: fn() fails E) fails E {
  start = Clock.monotonic()
  work()
  took = Clock.monotonic() - start
  best[job] = min(best.get(job) else took, took)
}

fn do_jobs(edit best: Map<Text, Duration>, count: u32) {
  names = List.filled_by(count, n => "{n}")
  var fs = FileSystem.format(Device.new(2 * count), max_files: count)
  fs.sign_in("ann")
  time(edit best, "save", () => for name in names { fs.save(name, "dear") })
  time(edit best, "append", () => for name in names { fs.append(name, " diary") })
  time(edit best, "write", () => for name in names { fs.write(name, 0, "Dear") })
  time(
    edit best,
    "rename",
    () => for name in names {
      fs.rename(name, "moved")
      fs.rename("moved", name)
    },
  )

  time(edit best, "list and read", () => for name in fs.list() { _ = fs.read(name) })
  time(edit best, "resize", () => for name in names { fs.resize(name, 2) })
  time(edit best, "mount", () => { fs = FileSystem.mount(fs.device()) })
  time(edit best, "sweep", () => { _ = audit.sweep(fs.device()) })
  time(edit best, "sign in", () => fs.sign_in("ann"))
  time(edit best, "plan", () => for name in names { fs.plan_write(name, 5) })
  time(edit best, "skip the planned ends of blocks", () => { fs.idle(1) })
  time(edit best, "remove", () => for name in names { fs.remove(name) })
  time(edit best, "plan new files", () => for name in names { fs.plan_write(name, 5) })
  time(edit best, "skip the planned slots and records", () => { fs.idle(1) })
  time(edit best, "count the remnants", () => { _ = fs.remnants() })
  time(edit best, "cancel the plans", () => for name in names { fs.plan_write(name, 0) })
  time(edit best, "scrub a block at a time", () => for _ in names { fs.idle(1) })
  time(edit best, "sign out", () => { fs.sign_out() })

  fs.sign_in("ann")
  fs.save("draft", "x".repeat(Int(count) * block_size))
  fs.remove("draft")
  fs.plan_write("final", Int(count) / 2 * block_size)
  time(
    edit best,
    "scrub a block at a time beside a large plan",
    () => for _ in names { fs.idle(1) },
  )
  fs.sign_out()

  time(edit best, "give a share", () => fs.give_share("ann", count, count - 2))
  fs.sign_in("ann")
  time(edit best, "fill it", () => for name in names[2..] { fs.save(name, "dear") })
  fs.sign_out()
  time(edit best, "mount with a share", () => { fs = FileSystem.mount(fs.device()) })
  time(edit best, "read the roll", () => { _ = fs.roll() })
  time(edit best, "erase", () => fs.erase("ann"))
}

fn best_times(count: u32) -> Map<Text, Duration> {
  var best = Map<Text, Duration>()
  for _ in 0..tries { do_jobs(edit best, count) }
  best
}

fn main() {
  small = best_times(few)
  for job, with_many in best_times(many) {
    with_few = small.get(job) else panic("both sizes do the same jobs")
    if with_many > with_few * most_growth + slack { fail TooSlow { job, with_few, with_many } }
  }
}
