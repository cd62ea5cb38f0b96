// Fills a device of 128 MiB with files, so that every table spans many blocks. Then it deletes from
// them, restarts without a sign-out, and checks that the next one leaves nothing.

import leftovers { FileSystem, Remnants }
import leftovers/audit
import leftovers/device { Device, block_size }
import ./checking { check }

const file_count = 20_000

fn main() {
  var fs = FileSystem.format(Device.new(1 << 17), max_files: file_count + 1)
  text = "kept" + "-SECRET".repeat(400)
  fs.sign_in("ann")
  for n in 0..file_count {
    fs.save(if n % 2 == 0 { "keep {n}" } else { "SECRET {n}" }, text)
  }

  var large = "SECRET..".repeat(fs.free_blocks() * block_size / 8).into_bytes()
  fs.save("SECRET and large", large)
  check(fs.free_blocks() == 0, "the device is full")

  writes = fs.device().writes
  fs.save("SECRET and large", large)
  check(fs.device().writes == writes, "saving a file as it is takes no write")
  large[large.size - 1] = '!'
  fs.save("SECRET and large", large)
  check(fs.device().writes == writes + 1, "replacing a byte takes one")

  for name in fs.list() {
    if name.starts_with("keep") { fs.resize(name, 4) } else { fs.remove(name) }
  }

  tracked = fs.remnants()
  fs = FileSystem.mount(Device.from_sealed(fs.device().sealed()))
  check(fs.remnants() == tracked, "a restart finds the same remnants")
  swept = audit.sweep(fs.device())
  var audited = copy fs
  report = audit.run(edit audited)
  check(not report.passed() and report.remnants_before == swept, "an audit reports them")

  dirty_blocks = Set.of(swept.map(found => found.start / block_size)).size
  check(fs.sign_out() == dirty_blocks, "each block with remnants takes one write")
  check(not fs.device().bytes.contains("SECRET"), "nothing deleted remains")
  check(not fs.device().sealed().contains("SECRET"), "nor is it in a sealed copy")
  check(fs.remnants() == Remnants {} and audit.run(edit fs).passed(), "the audit passes")

  fs.sign_in("ann")
  check(fs.list().size == file_count / 2, "the other files are still there")
  for name in fs.list() { check(fs.read(name) == "kept".bytes, "they read back") }

  blank = List.filled(fs.free_blocks() * block_size, u8(0))
  writes_before = fs.device().writes
  fs.save("blank", blank)
  tables = 3 + fs.device().block_count() * 4 / block_size
  check(fs.device().writes - writes_before <= tables, "zeros only take writes to the tables")
  check(fs.free_blocks() == 0 and fs.read("blank") == blank, "zeros fill the device")
}
