// Rules about several calls, in a learner's terms. Nothing runs these functions, but `stet prove`
// shows that each returns true, whatever the file system held before.

import ./device { Device }
import ./internal/volume
import ./leftovers { FileSystem }

pub fn resizing_reveals_zeros(edit fs: FileSystem, name: Str, size: Size) -> Bool {
  claim if succeeds { result }

  old_size = fs.size(name)
  fs.resize(name, size)
  is_zeros(fs.read(name, old_size), max(size - old_size, 0))
}

pub fn a_gap_reads_as_zeros(edit fs: FileSystem, name: Str, gap: Size, byte: u8) -> Bool {
  claim if succeeds { result }

  old_size = fs.size(name)
  fs.write(name, old_size + gap, [byte])
  is_zeros(fs.read(name, old_size, gap), gap)
}

pub fn saving_a_file_as_it_is_writes_nothing(edit fs: FileSystem, name: Str) -> Bool {
  claim if succeeds { result }

  text = fs.read(name)
  writes = fs.device().writes
  fs.save(name, text)
  proof volume.none_changed(text)
  fs.device().writes == writes
}

pub fn replacing_a_byte_writes_one_block(
  edit fs: FileSystem,
  name: Str,
  at: Size,
  byte: u8,
) -> Bool {
  claim if succeeds and (old fs).file(name) is some(was) and at < was.size and was[at] != byte {
    result
  }

  var text = fs.read(name)
  if at >= text.size or text[at] == byte { return false }
  proof volume.one_changed(text, at, byte)
  text[at] = byte
  writes = fs.device().writes
  fs.save(name, text)
  fs.device().writes == writes + 1
}

pub fn writing_outlasts_scrubbing(
  edit fs: FileSystem,
  learner: Str,
  name: Str,
  bytes: [u8],
  idle_writes: Size,
) -> Bool {
  claim if succeeds { result }

  fs.sign_in(learner)
  fs.save(name, bytes)
  fs.idle(idle_writes)
  fs.sign_out()
  fs.sign_in(learner)
  (fs.read(name) catch _ { return false }) == bytes
}

// What one learner saves makes no difference to what another reads, even by the same name.
pub fn saving_is_private(
  edit fs: FileSystem,
  writer: Str,
  reader: Str,
  name: Str,
  secret: [u8],
  asked: Str,
) -> Bool {
  require writer != reader
  claim if succeeds { result }

  before = read_as(edit fs, reader, asked)
  fs.sign_in(writer)
  fs.save(name, secret)
  fs.sign_out()
  read_as(edit fs, reader, asked) == before
}

// What one learner saves makes no difference to the room that's left in another's share.
pub fn a_share_hides_what_others_use(
  edit fs: FileSystem,
  writer: Str,
  holder: Str,
  name: Str,
  bytes: [u8],
) -> Bool {
  require writer != holder
  claim if succeeds and (old fs).share_of(holder) is not none { result }

  before = room_of(edit fs, holder)
  fs.sign_in(writer)
  fs.save(name, bytes)
  fs.sign_out()
  room_of(edit fs, holder) == before
}

pub fn a_sealed_copy_loads_as_it_was(device: Device) -> Bool {
  claim succeeds and result

  Device.from_sealed(device.sealed()).bytes == device.bytes
}

pub fn a_copy_depends_only_on_the_bytes(device: Device, other: Device) -> Bool {
  claim result

  (device.sealed() == other.sealed()) == (device.bytes == other.bytes)
}

pub fn a_copy_that_was_cut_short_is_refused(device: Device, size: Size) -> Bool {
  claim result

  stored = device.sealed()
  size >= stored.size or is_refused(stored[..size])
}

pub fn a_copy_that_was_added_to_is_refused(device: Device, extra: [u8]) -> Bool {
  claim result

  extra.is_empty() or is_refused(concat([device.sealed(), extra]))
}

pub fn a_raw_image_is_refused(device: Device) -> Bool {
  claim result

  is_refused(device.bytes)
}

fn is_refused(stored: [u8]) -> Bool {
  _ = Device.from_sealed(stored) catch _ { return true }
  false
}

fn read_as(edit fs: FileSystem, learner: Str, name: Str) -> List<u8>? {
  fs.sign_in(learner)
  found: List<u8>? = fs.read(name) catch :not_found { none }
  fs.sign_out()
  found
}

fn room_of(edit fs: FileSystem, learner: Str) -> (Int, Int) {
  fs.sign_in(learner)
  room = (fs.free_blocks(), fs.free_files())
  fs.sign_out()
  room
}

fn is_zeros(bytes: [u8], size: Size) -> Bool { bytes.size == size and bytes.all(byte => byte == 0) }
