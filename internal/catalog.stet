// Reads which files and shares exist from a raw device, trusting none of its bytes.

import ../device { Device, block_size }
import ./layout { Layout, Record, blocks_for }
import ./room { Room }
import ./shares { Share, Shares }
import ./store { Offset }
import ./zeros { nonzero_size }

pub data File { owner: Text, name: Text, size: Size = 0, blocks: List<u32> = [] }

pub fn File.record(self) -> [u8; layout.record_size] {
  claim @has_record(result)

  first_block = @blocks.first() else 0
  layout.encode_record(Record { size: u64(@size), first_block, owner: @owner })
}

pub fn File.room(self) -> Room { Room { blocks: @blocks.size, files: 1 } }

pub fn is_owned_by(entry: File?, owner: Str) -> Bool { entry is some(file) and file.owner == owner }

// Returns how much room each learner's files take, for those who have any, or for `only` one.
pub inline fn usage(files: [File?], only: Str? = none) -> Map<Text, Room> {
  claim every owner: Text {
    if only is none or only == owner { is_usage_of(result.get(owner) else Room {}, files, owner) }
  }

  var totals = Map<Text, Room>()
  if only is some(owner) { totals[owner] = Room {} }
  for number, entry in files {
    invariant if only is some(owner) { totals.position(owner) == 0 }
    invariant every owner: Text {
      if only is none or only == owner {
        is_usage_of(totals.get(owner) else Room {}, files[..number], owner)
      }
    }

    file = entry else continue
    if only is some(owner) and file.owner != owner { continue }

    // A single total needn't be looked up for each file, which would double the time.
    edit total = if only is none {
      totals.get_or_insert(file.owner, Room {})
    } else {
      totals.value_at(0)
    }

    total = total.plus(file.room())
  }

  totals
}

pub data Catalog {
  layout: Layout,
  // The file that has each number.
  files: List<File?>,
  // How many bytes at the start of each block are a file's contents.
  used: List<Offset>,
  shares: Shares = Shares.new(),
}

pub type MountError = not_formatted | damaged

MountError is Shown {
  fn text(self) -> Text {
    match self {
      :not_formatted => "the device doesn't hold this kind of file system"
      :damaged => "the device's tables are damaged"
    }
  }
}

pub fn Catalog.empty(plan: Layout) -> Catalog {
  claim result.layout == plan
    and result.is_sound()
    and result.shares.is_empty()
    and every entry in result.files { entry is none }

  Catalog {
    layout: plan,
    files: List.filled_by(plan.max_files, _ => none),
    used: List.filled(plan.block_count, Offset(0)),
  }
}

pub fn Catalog.read(device: Device) -> Catalog fails MountError {
  claim if succeeds { result.is_sound() and has_unique_names(result.files) }
  claim if succeeds {
    result.is_on(device) and are_charged(result.files, result.shares)
  }

  if not device.bytes.starts_with(layout.magic) { fail :not_formatted }
  plan = Layout.decode(device.read(0)) else fail :damaged
  if plan.block_count != device.block_count() { fail :damaged }

  // Nothing scrubs the header or the bits, so whatever else was in their blocks would stay.
  if nonzero_size(device.read(0)) > plan.header().size { fail :damaged }
  in_use = device.bytes[plan.in_use * block_size..plan.slots * block_size]

  var catalog = Catalog.empty(plan), names = Set<(Text, Text)>()
  for number in 0..nonzero_size(in_use) * 8 {
    invariant catalog.is_sound() and catalog.layout == plan
    invariant has_unique_names(catalog.files)
    invariant every entry in catalog.files {
      if entry is some(file) { names.has((file.owner, file.name)) }
    }

    invariant every n in 0..number {
      layout.has_bit(in_use, n)
        == (catalog.files.get(n) is some(some(_)) or catalog.shares.at(n) is not none)
    }

    invariant every later in number..catalog.files.size { catalog.files[later] is none }
    invariant are_charged([], catalog.shares)
    invariant every later: Int { later < number or catalog.shares.at(later) is none }

    if ((in_use[number / 8] >> (number % 8)) & 1) == 0 { continue }
    if number >= plan.max_files { fail :damaged }
    record = read_record(device, plan, number) else fail :damaged
    if record.share() is some(size) {
      if catalog.shares.get(record.owner) is not none { fail :damaged }
      catalog.shares.put(record.owner, Share { number, size, left: size })
      continue
    }

    spec before = catalog
    file = read_file(device, plan, number, record, edit catalog.used) else fail :damaged
    proof change_one_file(before.files, before.used, number, file, catalog.used, plan.data)
    if not names.add((file.owner, file.name)) { fail :damaged }
    catalog.files[number] = file
  }

  charge_files(edit catalog.shares, catalog.files)
  catalog
}

// Counts each file toward its owner's share, and fails if it doesn't fit.
fn charge_files(edit shares: Shares, files: [File?]) fails MountError {
  proved require are_charged([], shares)
  claim every number: Int { shares.at(number) == (old shares).at(number) }
  claim if succeeds { are_charged(files, shares) }

  for number, entry in files {
    invariant are_charged(files[..number], shares)

    file = entry else continue
    share = shares.get(file.owner) else continue
    if not file.room().fits_in(share.left) { fail :damaged }
    shares.charge(file.owner, file.room())
  }
}

fn read_record(device: Device, plan: Layout, number: Size) -> Record? {
  layout.decode_record(device.bytes[plan.records * block_size..].chunk(number, layout.record_size))
}

// Reads the rest of a file, and notes its blocks in `used`. Returns none if it makes no sense.
fn read_file(
  device: Device,
  plan: Layout,
  number: Size,
  record: Record,
  edit used: [Offset],
) -> File? {
  claim if result is some(file) {
    file.fills(used, plan.data) and moves_blocks([], old used, file.blocks, used)
  }

  slots = device.bytes[plan.slots * block_size..]
  links = device.bytes[plan.links * block_size..]
  name = try layout.decode_slot(slots.chunk(number, layout.slot_size))
  size = try Size.of(record.size)

  // The size says where the chain ends. Any link after that is a remnant.
  var blocks = List<u32>(), block = record.first_block
  for index in 0..blocks_for(size) {
    invariant blocks.size == index and moves_blocks([], old used, blocks, used)

    // A block that's in two files could show one learner another's writing.
    if not plan.data <= block < plan.block_count or used[block] != 0 { return none }
    used[block] = min(size - index * block_size, block_size)
    blocks.push(block)
    block = links.load_le32(Int(block) * layout.link_size)
  }

  File { owner: record.owner, name, size, blocks }
}

// Claims about files are written in these terms. `sizes` gives how many bytes of each block are in
// use, and `data` is the first block that can hold a file's contents.

pub spec fn File.has_record(self, bytes: [u8]) -> Bool {
  layout.is_record(bytes, @size, @blocks.first() else 0, @owner)
}

// What the device holds for the file.
pub spec fn File.contents(self, device: Device) -> [u8] {
  opaque

  claim result.size == @size
  claim every at in 0..@size {
    result[at] == device.byte(@blocks.get(at / block_size) else 0, at % block_size)
  }

  range_list(0, @size).map(at => device.byte(@blocks.get(at / block_size) else 0, at % block_size))
}

pub spec fn blocks_of(entry: File?) -> [u32] {
  if entry is some(file) { file.blocks } else { [] }
}

pub spec fn is_named(entry: File?, owner: Str, name: Str) -> Bool {
  entry is some(file) and file.owner == owner and file.name == name
}

// The number of a learner's file with this name.
pub spec fn number_of(files: [File?], owner: Str, name: Str) -> Int? {
  opaque

  claim if result is some(number) {
    0 <= number < files.size and is_named(files[number], owner, name)
  } else {
    every entry in files { not is_named(entry, owner, name) }
  }

  files.find_where(entry => is_named(entry, owner, name))
}

// Whether no learner has two files with the same name.
pub spec fn has_unique_names(files: [File?]) -> Bool {
  every number, entry in files {
    if entry is some(file) { number_of(files, file.owner, file.name) == number }
  }
}

pub spec fn has_no_repeats(blocks: [u32]) -> Bool {
  every j in 0..blocks.size {
    every i in 0..j { blocks[i] != blocks[j] }
  }
}

// Whether the file has just enough blocks, and what's in use of each is just the file's bytes.
pub spec fn File.fills(self, sizes: [Int], data: Int) -> Bool {
  (@blocks.size - 1) * block_size < @size <= @blocks.size * block_size
    and has_no_repeats(@blocks)
    and every index, block in @blocks {
      data <= block < sizes.size and sizes[block] == min(@size - index * block_size, block_size)
    }
}

// Whether no file has any of these blocks, apart from the one with this number.
pub spec fn are_only_in(files: [File?], number: Int, blocks: [u32]) -> Bool {
  every other, entry in files {
    every block in blocks_of(entry) { other == number or not blocks.has(block) }
  }
}

// Whether the bytes in use are exactly the files' bytes, and no two files share a block.
pub spec fn accounts_for(files: [File?], sizes: [Int], data: Int) -> Bool {
  opaque
  (every entry in files {
    if entry is some(file) { file.fills(sizes, data) }
  })
    and (every number, entry in files { are_only_in(files, number, blocks_of(entry)) })
    and every block in 0..sizes.size {
      sizes[block] == 0 or any entry in files { blocks_of(entry).has(block) }
    }
}

pub spec data Usage { blocks: Int, files: Int }

// How many blocks and files a learner has.
pub spec fn usage_in(files: [File?], owner: Str) -> Usage {
  opaque
  Usage {
    blocks: files.sum(entry => if entry is some(file) and file.owner == owner {
      file.blocks.size
    } else {
      0
    }),
    files: files.count(entry => entry is some(file) and file.owner == owner),
  }
}

pub spec fn is_usage_of(room: Room, files: [File?], owner: Str) -> Bool {
  room.blocks == usage_in(files, owner).blocks and room.files == usage_in(files, owner).files
}

// Whether what's left of each share is its size, less what its learner's files use.
pub spec fn are_charged(files: [File?], shares: Shares) -> Bool {
  opaque
  every owner: Text {
    if shares.get(owner) is some(share) {
      used = usage_in(files, owner)
      share.left.is_down_from(share.size, used.blocks, used.files)
    }
  }
}

// Whether each share has one of the file numbers, and no file has that one.
pub spec fn are_apart(files: [File?], shares: Shares) -> Bool {
  every number: Int { shares.at(number) is none or files.get(number) is some(none) }
}

pub spec fn Catalog.is_sound(self) -> Bool {
  @files.size == @layout.max_files
    and accounts_for(@files, @used, @layout.data)
    and are_apart(@files, @shares)
}

// Whether the device has this catalog's header, and the bits of just its files and shares.
pub spec fn Catalog.is_on(self, device: Device) -> Bool {
  @layout.is_in_order()
    and @layout.block_count == device.block_count()
    and @layout.heads(device)
    and are_bits_of(device.blocks(@layout.in_use, @layout.slots), @files, @shares)
}

pub spec fn are_bits_of(bits: [u8], files: [File?], shares: Shares) -> Bool {
  every number: Int {
    layout.has_bit(bits, number)
      == (files.get(number) is some(some(_)) or shares.at(number) is not none)
  }
}

// Whether a file that went from the blocks `had` to the blocks `has` only took free ones, freed
// those that it gave up, and left the rest alone.
pub spec fn moves_blocks(had: [u32], before: [Int], has: [u32], after: [Int]) -> Bool {
  after.size == before.size and every block in 0..after.size {
    if has.has(block) {
      had.has(block) or before[block] == 0
    } else {
      after[block] == if had.has(block) { 0 } else { before[block] }
    }
  }
}

pub proof fn change_one_file(
  files: [File?],
  before: [Int],
  number: Size,
  entry: File?,
  after: [Int],
  data: Int,
) {
  require number < files.size, accounts_for(files, before, data)
  require if entry is some(file) { file.fills(after, data) }
  require moves_blocks(blocks_of(files[number]), before, blocks_of(entry), after)
  claim accounts_for(files.with_item_at(number, entry), after, data)
  claim are_only_in(files, number, blocks_of(files[number]))
    and are_only_in(files, number, blocks_of(entry))
}

pub proof fn has_a_name(files: [File?], owner: Str) {
  claim usage_in(files, owner).files == 0
    or any name: Text { number_of(files, owner, name) is not none }

  found = files.find_where(entry => entry is some(file) and file.owner == owner)
  if found is some(n) and files[n] is some(file) {
    prove number_of(files, owner, file.name) is not none
  }
}
