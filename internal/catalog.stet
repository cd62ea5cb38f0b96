// Reads which files exist from a raw device, trusting none of its bytes.

import ../device { Device, block_size }
import ./layout { Layout, Record, blocks_for }
import ./store { Offset, nonzero_size }

pub data File { owner: Text, name: Text, size: Size = 0, blocks: List<u32> = [] }

pub fn File.record(self) -> [u8; layout.record_size] {
  claim @has_record(result)

  first_block = @blocks.first() else 0
  layout.encode_record(Record { size: u64(@size), first_block, owner: @owner })
}

pub spec fn File.has_record(self, bytes: [u8]) -> Bool {
  layout.is_record(bytes, @size, @blocks.first() else 0, @owner)
}

pub data Catalog {
  layout: Layout,
  // The file that has each number.
  files: List<File?>,
  // How many bytes at the start of each block are a file's contents.
  used: List<Offset>,
}

pub type MountError = not_formatted | damaged

MountError is Shown {
  fn text(self) -> Text {
    match self {
      :not_formatted => "the device doesn't hold this kind of file system"
      :damaged => "the device's tables are damaged"
    }
  }
}

pub fn Catalog.empty(plan: Layout) -> Catalog {
  Catalog {
    layout: plan,
    files: List.filled_by(plan.max_files, _ => none),
    used: List.filled(plan.block_count, Offset(0)),
  }
}

pub fn Catalog.read(device: Device) -> Catalog fails MountError {
  if not device.bytes.starts_with(layout.magic) { fail :not_formatted }
  plan = Layout.decode(device.read(0)) else fail :damaged
  if plan.block_count != device.block_count() { fail :damaged }

  // Nothing scrubs the header or the bits, so whatever else was in their blocks would stay.
  if nonzero_size(device.read(0)) > plan.header().size { fail :damaged }
  in_use = device.bytes[plan.in_use * block_size..plan.slots * block_size]

  var catalog = Catalog.empty(plan), names = Set<(Text, Text)>()
  for number in 0..nonzero_size(in_use) * 8 {
    if ((in_use[number / 8] >> (number % 8)) & 1) == 0 { continue }
    if number >= plan.max_files { fail :damaged }
    file = read_file(device, plan, number, edit catalog.used) else fail :damaged
    if not names.add((file.owner, file.name)) { fail :damaged }
    catalog.files[number] = file
  }

  catalog
}

// Reads a file's entries, and notes its blocks in `used`. Returns none if they make no sense.
fn read_file(device: Device, plan: Layout, number: Size, edit used: [Offset]) -> File? {
  slots = device.bytes[plan.slots * block_size..]
  records = device.bytes[plan.records * block_size..]
  links = device.bytes[plan.links * block_size..]
  name = try layout.decode_slot(slots.chunk(number, layout.slot_size))
  record = try layout.decode_record(records.chunk(number, layout.record_size))
  size = try Size.of(record.size)

  // The size says where the chain ends. Any link after that is a remnant.
  var blocks = List<u32>(), block = record.first_block
  for index in 0..blocks_for(size) {
    // A block that's in two files could show one learner another's writing.
    if not plan.data <= block < plan.block_count or used[block] != 0 { return none }
    used[block] = min(size - index * block_size, block_size)
    blocks.push(block)
    block = links.load_le32(Int(block) * layout.link_size)
  }

  File { owner: record.owner, name, size, blocks }
}
