// A simulated disk. Like a real one, it's written a whole block at a time, and it keeps a block's
// bytes until they're written over.

pub module

pub const block_size = 1024

// Blocks are numbered with 32 bits on the device.
pub type BlockCount = Int where 0 <= it <= 0xffff_ffff

pub type Device {
  // Every byte on the device, whether or not it belongs to a file.
  pub readonly bytes: List<u8>,
  // How many blocks have been written.
  pub readonly writes: Size = 0,
}

// An image isn't a whole number of blocks, or has more of them than can be numbered.
pub data BadImageSize { size: Size }

BadImageSize is Shown {
  fn text(self) -> Text {
    "{@size} bytes don't make a device with blocks of {block_size} bytes"
  }
}

// Returns a device that holds only zeros.
pub fn Device.new(block_count: BlockCount) -> Device {
  Device { bytes: List.filled(block_count * block_size, u8(0)) }
}

// Returns a device that holds these bytes, such as those of another device.
pub fn Device.from_image(take bytes: List<u8>) -> Device fails BadImageSize {
  if bytes.size % block_size != 0 or BlockCount.of(bytes.size / block_size) is none {
    fail BadImageSize { size: bytes.size }
  }

  Device { bytes }
}

pub fn Device.block_count(self) -> Size { @bytes.size / block_size }

pub fn Device.read(self, block: Size) -> [u8] {
  require block < @block_count()
  claim result.size == block_size
  claim every offset in 0..block_size { result[offset] == @byte(block, offset) }

  @bytes[block * block_size..(block + 1) * block_size]
}

// Replaces the whole block, with `bytes` and then as many zeros as it takes to fill it.
pub fn Device.write(edit self, block: Size, bytes: [u8]) {
  require block < @block_count(), bytes.size <= block_size
  claim @bytes.size == old @bytes.size and @writes == old @writes + 1
  claim every offset in 0..block_size { @byte(block, offset) == (bytes.get(offset) else 0) }
  claim every other: Int { other == block or @has_same_block(old self, other) }

  start = block * block_size
  @bytes[start..start + bytes.size].copy_from(bytes)
  @bytes[start + bytes.size..start + block_size].fill(0)
  @writes += 1
}

// Claims about a device are written in these terms.

pub spec fn Device.byte(self, block: Int, offset: Int) -> u8 {
  opaque
  @bytes.get(block * block_size + offset) else 0
}

pub spec fn Device.has_same_block(self, other: Device, block: Int) -> Bool {
  every offset in 0..block_size { @byte(block, offset) == other.byte(block, offset) }
}

// The bytes of the blocks from `first` up to `end`.
pub spec fn Device.blocks(self, first: Int, end: Int) -> [u8] {
  if 0 <= first <= end <= @block_count() {
    @bytes[first * block_size..end * block_size]
  } else {
    []
  }
}
