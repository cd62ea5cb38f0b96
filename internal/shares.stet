// The shares that learners have been given.

import ./room { Room }

// `number` is the file number that the share takes, for its record.
pub data Share { number: Size, size: Room }

pub type Shares { pub readonly by_learner: Map<Text, Share> = Map() }

pub fn Shares.new() -> Shares { Shares {} }

pub fn Shares.get(self, learner: Str) -> Share? { @by_learner.get(learner) }

// Gives a learner a share, in place of any that they had.
pub fn Shares.put(edit self, learner: Str, share: Share) { @by_learner[learner] = share }

pub fn Shares.remove(edit self, learner: Str) { @by_learner.swap_remove(learner) }
