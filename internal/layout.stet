// The format of a device. Its parts each start on a block, and numbers are little-endian.
//
//     header    the magic text, the device's block count (4 bytes) and its most files (4 bytes)
//     in_use    a bit for each file number, which is set while a file or a share has it
//     slots     the directory: for each file number, the size of its name (1 byte) and the name
//     records   for each file number, its size (8 bytes), its first block (4 bytes), the size of
//               its owner's name (1 byte) and that name
//     links     for each block, the block that comes after it in its file (4 bytes)
//     data      the files' contents
//
// A share has a record and no slot. In place of a size, the record has the share's blocks (4 bytes)
// and `share_mark` (4 bytes). In place of a first block, it has the share's files.

import ../device { Device, block_size }
import ./room { Room }

pub const magic = "LEFTOVR1"
pub const slot_size = 256
pub const record_size = 64
pub const link_size = 4

// Where a record's fields start.
pub const first_block_offset = 8
pub const owner_offset = 12

// No file is large enough to have this in its size, and no name has these bytes.
const share_mark: u64 = 0xfefe_fefe

pub const max_name_size = slot_size - 1
pub const max_learner_size = record_size - owner_offset - 1

// Each field from `in_use` on is the first block of that part.
pub data Layout {
  block_count: u32,
  max_files: u32,
  in_use: Size,
  slots: Size,
  records: Size,
  links: Size,
  data: Size,
}

// Returns none if the tables would leave no block for data.
pub fn Layout.plan(block_count: u32, max_files: u32) -> Layout? {
  claim if result is some(plan) {
    plan.is_in_order() and plan.block_count == block_count and plan.max_files == max_files
  }

  in_use = 1
  slots = in_use + blocks_for(Int(max_files).ceil_div(8))
  records = slots + blocks_for(Int(max_files) * slot_size)
  links = records + blocks_for(Int(max_files) * record_size)
  data = links + blocks_for(Int(block_count) * link_size)
  if data >= block_count { return none }
  Layout { block_count, max_files, in_use, slots, records, links, data }
}

// Returns how many blocks it takes to hold this many bytes.
pub fn blocks_for(size: Int) -> Int { size.ceil_div(block_size) }

pub fn Layout.header(self) -> List<u8> {
  claim result.size == 16
    and every at in 0..block_size { (result.get(at) else 0) == @header_byte(at) }

  concat([magic, @block_count.le_bytes(), @max_files.le_bytes()])
}

// Returns the layout that a header gives, without checking its magic text.
pub fn Layout.decode(header: [u8]) -> Layout? {
  Layout.plan(try header.le32(magic.size), try header.le32(magic.size + 4))
}

pub fn encode_slot(name: Str) -> [u8; slot_size] {
  require name.size <= max_name_size
  claim spells(result, name)

  var slot = [u8(0); slot_size]
  store_name(edit slot, name)
  slot
}

pub fn decode_slot(slot: [u8]) -> Str? { load_name(slot) }

// Returns how many bytes at the start of a slot this name takes.
pub fn slot_used(name: Str) -> Int { 1 + name.size }

// The first block of an empty file is 0.
pub data Record { size: u64, first_block: u32, owner: Str }

pub fn encode_record(record: Record) -> [u8; record_size] {
  require record.owner.size <= max_learner_size
  claim is_record(result, record.size, record.first_block, record.owner)

  var bytes = [u8(0); record_size]
  bytes.store_le64(0, record.size)
  bytes.store_le32(first_block_offset, record.first_block)
  store_name(edit bytes[owner_offset..], record.owner)
  bytes
}

pub fn decode_record(bytes: [u8]) -> Record? {
  require bytes.size == record_size

  owner = try load_name(bytes[owner_offset..])
  Record { size: bytes.load_le64(0), first_block: bytes.load_le32(first_block_offset), owner }
}

pub fn encode_share(owner: Str, size: Room) -> [u8; record_size] {
  require owner.size <= max_learner_size
  require size.blocks <= u32.max_value(), size.files <= u32.max_value()
  claim is_share_record(result, owner, size)

  marked = (share_mark << 32) + u32(size.blocks)
  encode_record(Record { size: marked, first_block: u32(size.files), owner })
}

// Returns the size of the share that has this record, or none if it's a file's.
pub fn Record.share(self) -> Room? {
  if @size >> 32 != share_mark { return none }
  Room { blocks: u32.wrap(@size), files: @first_block }
}

// Returns how many bytes at the start of a record are in use, if it has this owner.
pub fn record_used(owner: Str) -> Int { owner_offset + 1 + owner.size }

fn store_name(edit field: [u8], name: Str) {
  field[0] = u8(name.size)
  field[1..1 + name.size].copy_from(name)
}

fn load_name(field: [u8]) -> Str? {
  size = Int(try field.first())
  if size == 0 { none } else { (try field.slice(1, 1 + size)).utf8() }
}

// Claims about the format are written in these terms, which account for each byte of an entry.

// Whether the parts follow the header, with no block between them.
pub spec fn Layout.is_in_order(self) -> Bool {
  1 == @in_use <= @slots <= @records <= @links <= @data < @block_count
}

// Whether the first block has the magic text, this layout's two numbers, and then only zeros.
pub spec fn Layout.heads(self, device: Device) -> Bool {
  every at in 0..block_size { device.byte(0, at) == @header_byte(at) }
}

spec fn Layout.header_byte(self, at: Int) -> u8 {
  opaque
  (magic.bytes + @block_count.le_bytes() + @max_files.le_bytes()).get(at) else 0
}

pub spec fn has_bit(bytes: [u8], number: Int) -> Bool {
  opaque
  0 <= number < bytes.size * 8 and ((bytes[number / 8] >> (number % 8)) & 1) == 1
}

// Whether a field holds the size of this name, the name, and then only zeros.
pub spec fn spells(field: [u8], name: [u8]) -> Bool {
  opaque
  name.size < field.size
    and field[0] == name.size
    and every at in 1..field.size { field[at] == (name.get(at - 1) else 0) }
}

pub spec fn is_record(bytes: [u8], size: Int, first_block: Int, owner: [u8]) -> Bool {
  opaque
  bytes.size == record_size
    and little_endian(bytes[..8]) == size
    and little_endian(bytes[8..12]) == first_block
    and spells(bytes[12..], owner)
}

pub spec fn is_share_record(bytes: [u8], owner: [u8], size: Room) -> Bool {
  is_record(bytes, (share_mark << 32) + size.blocks, size.files, owner)
}

// A record's fields account for all of its bytes.
pub proof fn same_record(a: [u8], b: [u8], size: Int, first_block: Int, owner: [u8]) {
  require is_record(a, size, first_block, owner), is_record(b, size, first_block, owner)
  claim a == b
}

pub proof fn same_bits(a: [u8], b: [u8]) {
  require a.size == b.size, every number: Int { has_bit(a, number) == has_bit(b, number) }
  require a.size <= 1 << 56
  claim a == b

  prove every at in 0..a.size { a[at] == b[at] } by {
    prove every bit in 0..8 { ((a[at] >> bit) & 1) == ((b[at] >> bit) & 1) } by {
      prove has_bit(a, at * 8 + bit) == has_bit(b, at * 8 + bit)
    }
  }
}
