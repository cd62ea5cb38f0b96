// The shares that learners have been given, and how much is left of each.

import ./room { Room }

pub data Share {
  // The file number that the share takes, for its record.
  number: Size,
  size: Room,
  // The part that the learner's files don't use.
  left: Room,
}

pub type Shares {
  pub readonly by_learner: Map<Text, Share> = Map(),
  // What's left of all the shares together.
  pub readonly left: Room = Room {},
}
  claim @left.blocks == @by_learner.values().sum(share => share.left.blocks)
  claim @left.files == @by_learner.values().sum(share => share.left.files)

  // No two shares have the same number.
  claim every learner, share in @by_learner {
    every other, others in @by_learner { learner == other or share.number != others.number }
  }

pub fn Shares.new() -> Shares {
  claim result.is_empty() and every number: Int { result.at(number) is none }

  Shares {}
}

pub fn Shares.is_empty(self) -> Bool { @by_learner.is_empty() }

pub fn Shares.get(self, learner: Str) -> Share? {
  claim if result is some(share) { share.left.fits_in(@left) }

  @by_learner.get(learner)
}

// Gives a learner a share, in place of any that they had.
pub fn Shares.put(edit self, learner: Str, share: Share) {
  proved require if @get(learner) is some(had) {
    had.number == share.number
  } else {
    @at(share.number) is none
  }

  spec had = (old self).get(learner)?.left else Room {}

  claim @get(learner) == share and @only_changed(old self, learner)
  claim @left.is_down_from(old @left, had.blocks - share.left.blocks, had.files - share.left.files)
  claim every number: Int {
    @at(number)
      == if number == share.number {
        some((copy learner, share.size))
      } else {
        (old self).at(number)
      }
  }

  @remove(learner)
  @by_learner[learner] = share
  @left = @left.plus(share.left)
}

pub fn Shares.remove(edit self, learner: Str) {
  claim @get(learner) is none and @only_changed(old self, learner)
  claim every number: Int {
    @at(number)
      == if (old self).get(learner)?.number == number { none } else { (old self).at(number) }
  }

  if @by_learner.swap_remove(learner) is some(share) { @left = @left.minus(share.left) }
}

// Takes room out of a learner's share, if they have one.
pub fn Shares.charge(edit self, learner: Str, room: Room) {
  claim @only_changed(old self, learner) and @keeps_sizes(old self)
  claim @charged(old self, learner, room.blocks, room.files)
  claim every number: Int { @at(number) == (old self).at(number) }

  edit share = @by_learner.get(learner) else return
  share.left = share.left.minus(room)
  @left = @left.minus(room)
}

// Gives room back to a learner's share, if they have one.
pub fn Shares.refund(edit self, learner: Str, room: Room) {
  claim @only_changed(old self, learner) and @keeps_sizes(old self)
  claim @charged(old self, learner, -room.blocks, -room.files)
  claim every number: Int { @at(number) == (old self).at(number) }

  edit share = @by_learner.get(learner) else return
  share.left = share.left.plus(room)
  @left = @left.plus(room)
}

// The claims above are written in these terms.

// The learner whose share has this number, and its size.
pub spec fn Shares.at(self, number: Int) -> (Text, Room)? {
  opaque

  claim if result is some((learner, size)) {
    @by_learner.get(learner) is some(share) and share.number == number and share.size == size
  } else {
    every _, share in @by_learner { share.number != number }
  }

  entries = @by_learner.entry_list()
  found = entries[try entries.find_where(entry => entry.value.number == number)]
  (found.key, found.value.size)
}

// Whether every other learner's share is just as it was.
pub spec fn Shares.only_changed(self, before: Shares, learner: Str) -> Bool {
  every other: Text { other == learner or @get(other) == before.get(other) }
}

pub spec fn Shares.size_of(self, learner: Str) -> Room? { @get(learner)?.size }

// Whether the same learners have shares, of the same sizes.
pub spec fn Shares.keeps_sizes(self, before: Shares) -> Bool {
  @is_empty() == before.is_empty()
    and every learner: Text { @size_of(learner) == before.size_of(learner) }
}

// Whether this much has come out of the learner's share, if they have one.
pub spec fn Shares.charged(self, before: Shares, learner: Str, blocks: Int, files: Int) -> Bool {
  if before.get(learner) is some(had) {
    @get(learner) is some(has)
      and has.left.is_down_from(had.left, blocks, files)
      and @left.is_down_from(before.left, blocks, files)
  } else {
    @get(learner) is none and @left == before.left
  }
}
