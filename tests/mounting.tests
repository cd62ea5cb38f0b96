import ../audit
import ../device { Device, block_size }
import ../leftovers { FileSystem, Remnants, max_learner_size, max_name_size }
import ./helpers { anns_turn_on_small_device, formatted, letter, restarted, writing, zeros }

// Where the small device's tables start. Its data starts at block 6.
const in_use = 1 * block_size
const slots = 2 * block_size
const records = 4 * block_size
const links = 5 * block_size

// Returns a device where "a" has blocks 6 and 7, and "b" has block 8.
fn image() -> List<u8> {
  var fs = anns_turn_on_small_device()
  fs.save("a", writing("first ", 2000))
  fs.save("b", "second")
  fs.device().bytes
}

fn mount_image(bytes: [u8]) -> FileSystem { FileSystem.mount(Device.from_image(copy bytes)) }

test "files are still there after a restart" {
  var fs = mount_image(image())
  expect fs.device().writes == 0 and fs.remnants() == Remnants {} and fs.free_blocks() == 17
  fs.sign_in("ann")
  expect fs.list() == ["a", "b"] and fs.read("a") == writing("first ", 2000)
}

fn check_restart(learner: Str, name: Str, bytes: [u8]) {
  var fs = formatted(blocks: 100, max_files: 8)
  fs.sign_in(learner)
  fs.save(name, bytes)
  fs = FileSystem.mount(fs.device())
  expect fs.remnants() == Remnants {}
  fs.sign_in(learner)
  expect fs.list() == [name] and fs.read(name) == bytes
}

test "names of every length are the same after a restart" {
  for size in 1..=max_name_size {
    check_restart("L".repeat(min(size, max_learner_size)), "n".repeat(size), "kept")
  }
}

type LearnerName = Text where 1 <= it.size <= max_learner_size
type FileName = Text where 1 <= it.size <= max_name_size

test "any names are the same after a restart" (learner: LearnerName, name: FileName) {
  check_restart(learner, name, "kept")
}

test "names with spaces, zeros or accents are the same after a restart" {
  name = each(" a ", "\0", "a\0", "\0a", "Zoë/..\n")
  check_restart(name, name, "kept")
}

test "a file whose size takes more than two bytes is the same after a restart" {
  check_restart("ann", "novel", writing("chapter ", 70_001))
}

test "a turn that ended without a sign-out leaves nothing for the next learner" {
  var before = anns_turn_on_small_device()
  before.save("diary", writing("secret ", 20 * block_size))
  before.resize("diary", 3)

  var fs = FileSystem.mount(before.device())
  expect fs.remnants() == before.remnants() and fs.remnants().freed_blocks == 19
  fs.sign_in("bo")
  fs.save("probe", "x")
  fs.resize("probe", 19 * block_size)
  expect fs.read("probe") == concat(["x", zeros(19 * block_size - 1)])
  expect fs.remnants().freed_blocks == 0
  fs.sign_out()
  expect not fs.device().bytes.contains("secret")
}

test "signing in after a restart doesn't scrub, and the next sign-out does" {
  var fs = formatted()
  fs.sign_in("annabel")
  fs.save("letter", letter)
  fs.remove("letter")
  fs = restarted(fs)
  fs.sign_in("bo")
  expect fs.device().writes == 0 and fs.list().is_empty()
  expect fs.device().bytes.contains(letter)
  expect fs.sign_out() == 3 and not fs.device().bytes.contains("Maya")
}

test "a second-hand device that an earlier version formatted is scrubbed at sign-out" {
  // It only wrote the header and the bits.
  var bytes = writing("old owner ", 26 * block_size)
  bytes[..slots].copy_from(anns_turn_on_small_device().device().bytes[..slots])
  var fs = mount_image(bytes)
  expect fs.device().writes == 0
  check_remnants(fs)
  expect fs.sign_out() == 24
  expect fs.device().bytes == anns_turn_on_small_device().device().bytes
}

test "a device that was never formatted is refused" {
  expect FileSystem.mount(Device.new(each(0, 26))) fails :not_formatted
}

test "damaged tables are refused" {
  var bytes = image()
  (at, byte) = each(
    (8, 25),             // The header gives another size of device.
    (15, 255),           // The tables don't fit.
    (100, 1),            // There's something after the header.
    (in_use, 7),         // A file has no name.
    (in_use + 1, 1),     // A file's number is too high.
    (slots + 1, 255),    // A name isn't text.
    (slots + 1, 98),     // Both files are named "b".
    (records + 7, 255),  // A size is absurd.
    (records + 1, 20),   // A chain is shorter than its file.
    (records + 8, 5),    // A file starts in a table.
    (records + 8, 26),   // A file starts past the device's end.
    (records + 12, 52),  // An owner's name overflows its record.
    (links + 6 * 4, 6),  // A chain loops.
    (links + 6 * 4, 8),  // Two files share a block.
  )

  bytes[at] = u8(byte)
  expect mount_image(bytes) fails :damaged
}

test "whatever a damaged device mounts as, it can be read and scrubbed" (
  table: u8,
  at: u8,
  byte: u8,
) {
  var bytes = image()
  bytes[Int(table) % 6 * block_size + at] = byte
  var fs = FileSystem.mount(Device.from_image(bytes)) catch _ { return }
  fs.sign_in("ann")
  for name in fs.list() { expect fs.read(name).size == fs.size(name) }
  fs.sign_out()
  expect FileSystem.mount(fs.device()).remnants() == Remnants {}
}

test "an entry with stray bytes is still one remnant when its file is removed" {
  var bytes = image()
  bytes[slots + 100] = 7
  bytes[records + 50] = 7
  var fs = mount_image(bytes)
  fs.sign_in("ann")
  fs.remove("a")
  expect fs.remnants().directory_slots == 1 and fs.remnants().file_records == 1
}

// Returns how many entries of this size have any of the findings of one kind.
fn count_places(found: [audit.Finding], place: audit.Place, size: Size) -> Int {
  Set.of(found.filter(it => it.place == place).map(it => it.start / size)).size
}

// A sweep shows just the bytes that a sign-out wipes, and each place that has some is counted once.
fn check_remnants(take fs: FileSystem) {
  found = audit.sweep(fs.device())
  expect fs.remnants() == Remnants {
    freed_blocks: count_places(found, :freed_block, block_size),
    block_ends: count_places(found, :block_end, block_size),
    directory_slots: count_places(found, :directory_slot, 256),
    file_records: count_places(found, :file_record, 64),
    block_links: count_places(found, :block_link, 4),
  }

  var wiped = copy fs.device().bytes
  for it in found { wiped[it.start..it.end].fill(0) }
  fs.sign_out()
  expect fs.device().bytes == wiped
}

test "wherever a device has a stray byte, the sweep, the counts and sign-out agree" {
  set_time_limit(120s)
  var original = mount_image(image())
  original.sign_in("ann")
  original.save("empty", "")

  // This takes in the entries of every file, and some that aren't in use.
  (start, size) = each((slots, block_size), (records, 256), (links, 64))
  for at in start..start + size {
    var bytes = copy original.device().bytes
    bytes[at] ^= 1
    var fs = FileSystem.mount(Device.from_image(bytes)) catch _ { continue }
    check_remnants(fs)
    fs.sign_in("ann")
    for name in fs.list() { fs.remove(name) }
    check_remnants(fs)
  }
}
