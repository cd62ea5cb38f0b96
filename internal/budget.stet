// How a volume's free room is divided. Some is held for the shares, some is kept for the audit
// while anyone has a share, and the rest is the common room. Every answer comes from `spare_room`.

import ./problem { Problem }
import ./room { Room }
import ./volume { Volume }

// The most that one of the audit's trials takes.
pub const audit_room = Room { blocks: 2, files: 1 }

// A share is stored on the device, so it takes a file number for its own record.
const record_room = Room { files: 1 }

// Returns what would still be free if every share were filled and `wanted` were taken too, or none
// if that wouldn't fit. `released` is room that a share is giving up.
fn spare_room(volume: Volume, wanted: Room, released: Room = Room {}) -> Room? {
  spec blocks = volume.unshared_blocks() + released.blocks - wanted.blocks
  spec files = volume.unshared_files() + released.files - wanted.files

  claim if result is some(spare) {
    spare.blocks == blocks and spare.files == files
  } else {
    blocks < 0 or files < 0
  }

  free = volume.free_room()
  held = volume.shares.left.minus(released).plus(wanted)
  if held.fits_in(free) { free.minus(held) } else { none }
}

// Whether this much could be taken, and still leave room to fill every share.
pub fn can_take(volume: Volume, wanted: Room) -> Bool { spare_room(volume, wanted) is not none }

// Returns the room that learners without a share use together, or none if it's below zero. It
// includes the audit's room while the audit is taking its turns.
pub fn common_room(volume: Volume, is_auditing: Bool) -> Room? {
  spare_room(volume, if volume.shares.is_empty() or is_auditing { Room {} } else { audit_room })
}

// Whether this much could be held for a learner's share, in place of what's held for them now.
pub fn can_hold(volume: Volume, learner: Str, wanted: Room) -> Bool {
  spare = if volume.shares.get(learner) is some(had) {
    spare_room(volume, audit_room, released: had.left)
  } else {
    spare_room(volume, audit_room.plus(record_room))
  }

  spare is some(most) and wanted.fits_in(most)
}

// The room that a learner can still take, which is what's left of their share or the common room.
pub data Allowance { left: Room, is_share: Bool }

pub fn Allowance.check_blocks(self, count: Int) fails Problem {
  claim succeeds == (count <= @left.blocks)

  if count <= @left.blocks { return }
  if @is_share { fail :no_space_in_share } else { fail :no_space }
}

pub fn Allowance.check_new_file(self) fails Problem {
  claim succeeds == (@left.files > 0)

  if @left.files > 0 { return }
  if @is_share { fail :too_many_files_in_share } else { fail :too_many_files }
}
