// An amount of a device's space: some blocks, and some file numbers.

pub data Room { blocks: Size = 0, files: Size = 0 }

pub fn Room.plus(self, other: Room) -> Room {
  Room { blocks: @blocks + other.blocks, files: @files + other.files }
}

pub fn Room.minus(self, other: Room) -> Room {
  Room { blocks: @blocks - other.blocks, files: @files - other.files }
}

pub fn Room.fits_in(self, other: Room) -> Bool { @blocks <= other.blocks and @files <= other.files }

pub spec fn Room.is_down_from(self, before: Room, blocks: Int, files: Int) -> Bool {
  @blocks == before.blocks - blocks and @files == before.files - files
}
