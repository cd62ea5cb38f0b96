// The shares that learners have been given, and how much is left of each.

import ./room { Room }

pub data Share {
  // The file number that the share takes, for its record.
  number: Size,
  size: Room,
  // The part that the learner's files don't use.
  left: Room,
}

pub type Shares {
  pub readonly by_learner: Map<Text, Share> = Map(),
  // What's left of all the shares together.
  pub readonly left: Room = Room {},
}

pub fn Shares.new() -> Shares { Shares {} }

pub fn Shares.is_empty(self) -> Bool { @by_learner.is_empty() }

pub fn Shares.get(self, learner: Str) -> Share? { @by_learner.get(learner) }

// Gives a learner a share, in place of any that they had.
pub fn Shares.put(edit self, learner: Str, share: Share) {
  @remove(learner)
  @by_learner[learner] = share
  @left = @left.plus(share.left)
}

pub fn Shares.remove(edit self, learner: Str) {
  if @by_learner.swap_remove(learner) is some(share) { @left = @left.minus(share.left) }
}

// Takes blocks and files out of a learner's share, if they have one. Negative amounts give it back.
pub fn Shares.charge(edit self, learner: Str, blocks: Int, files: Int) {
  edit share = @by_learner.get(learner) else return
  share.left = Room { blocks: share.left.blocks - blocks, files: share.left.files - files }
  @left = Room { blocks: @left.blocks - blocks, files: @left.files - files }
}
