// A simulated disk. Like a real one, it's written a whole block at a time, and it keeps a block's
// bytes until they're written over.

pub module

import xxh

pub const block_size = 1024

// A sealed copy is a seal, and then the device's bytes. The seal is the magic text, how many bytes
// follow it (8 bytes) and their XXH64 hash (8 bytes), with both numbers little-endian. It's shorter
// than a block, so neither a sealed copy nor a raw image can be taken for the other.
pub const seal_size = 24
const seal_magic = "LEFTSEAL"

// Blocks are numbered with 32 bits on the device.
pub type BlockCount = Int where 0 <= it <= 0xffff_ffff

pub type Device {
  // Every byte on the device, whether or not it belongs to a file.
  pub readonly bytes: List<u8>,
  // How many blocks have been written.
  pub readonly writes: Size = 0,
}
  claim is_image_size(@bytes.size)

// An image isn't a whole number of blocks, or has more of them than can be numbered.
pub data BadImageSize { size: Size }

BadImageSize is Shown {
  fn text(self) -> Text {
    "{@size} bytes don't make a device with blocks of {block_size} bytes"
  }
}

// What was stored isn't a sealed copy, just as it was made.
pub data DamagedCopy {}

DamagedCopy is Shown {
  fn text(self) -> Text { "the stored copy is damaged" }
}

// Returns a device that holds only zeros.
pub fn Device.new(block_count: BlockCount) -> Device {
  Device { bytes: List.filled(block_count * block_size, u8(0)) }
}

// Returns a device that holds these bytes, such as those of another device. Nothing shows whether
// they're the bytes that were meant, so store a device as a sealed copy instead.
pub fn Device.from_image(take bytes: List<u8>) -> Device fails BadImageSize {
  if not is_image_size(bytes.size) { fail BadImageSize { size: bytes.size } }
  Device { bytes }
}

fn is_image_size(size: Size) -> Bool {
  size % block_size == 0 and BlockCount.of(size / block_size) is not none
}

// Returns a copy to store, which has all of the device's bytes, remnants included.
pub fn Device.sealed(self) -> List<u8> {
  claim result.size == seal_size + @bytes.size and result[seal_size..] == @bytes
  claim gives_its_size(result)

  concat([seal_of(@bytes), @bytes])
}

// Returns the device that a sealed copy was made from, unless an accident has changed the copy.
// It doesn't stop a forger, who can make a new seal.
pub fn Device.from_sealed(stored: [u8]) -> Device fails DamagedCopy {
  claim if succeeds { result.sealed() == stored and gives_its_size(stored) }

  image = stored.slice(seal_size, stored.size) else fail DamagedCopy {}
  if not is_image_size(image.size) or stored[..seal_size] != seal_of(image) { fail DamagedCopy {} }
  Device { bytes: image }
}

// A CRC wouldn't do here, since it can't tell apart two files that each end with their own CRC.
fn seal_of(image: [u8]) -> List<u8> {
  concat([seal_magic, u64(image.size).le_bytes(), xxh.xxh64(image).le_bytes()])
}

pub fn Device.block_count(self) -> Size { @bytes.size / block_size }

pub fn Device.read(self, block: Size) -> [u8] {
  require block < @block_count()
  claim result.size == block_size
  claim every offset in 0..block_size { result[offset] == @byte(block, offset) }

  @bytes[block * block_size..(block + 1) * block_size]
}

// Replaces the whole block, with `bytes` and then as many zeros as it takes to fill it.
pub fn Device.write(edit self, block: Size, bytes: [u8]) {
  require block < @block_count(), bytes.size <= block_size
  claim @bytes.size == old @bytes.size and @writes == old @writes + 1
  claim every offset in 0..block_size { @byte(block, offset) == (bytes.get(offset) else 0) }
  claim every other: Int { other == block or @has_same_block(old self, other) }

  start = block * block_size
  @bytes[start..start + bytes.size].copy_from(bytes)
  @bytes[start + bytes.size..start + block_size].fill(0)
  @writes += 1
}

// Claims about a device are written in these terms.

pub spec fn Device.byte(self, block: Int, offset: Int) -> u8 {
  opaque
  @bytes.get(block * block_size + offset) else 0
}

pub spec fn Device.has_same_block(self, other: Device, block: Int) -> Bool {
  every offset in 0..block_size { @byte(block, offset) == other.byte(block, offset) }
}

// The bytes of the blocks from `first` up to `end`.
pub spec fn Device.blocks(self, first: Int, end: Int) -> [u8] {
  if 0 <= first <= end <= @block_count() {
    @bytes[first * block_size..end * block_size]
  } else {
    []
  }
}

// Whether a copy has just as many bytes as its seal says.
pub spec fn gives_its_size(stored: [u8]) -> Bool {
  stored.size >= seal_size and little_endian(stored[8..16]) == stored.size - seal_size
}
