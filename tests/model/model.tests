// A plain model of the learners' files, shares and plans, which knows nothing of the device. It
// shares no logic with the file system, so that one slip can't change both.

import ../../device { block_size }
import ../../leftovers { Problem, RollEntry, Room }
import ./steps { Learner, Name, Revision, Step, Task, small_share, writing_of }

// The room that the audit needs, and that's kept for it while anyone has a share.
pub const audit_blocks = 2
pub const audit_files = 1

pub data Model {
  capacity: Int,
  max_files: Int,
  learner: Learner = :annabel,
  files: Map<(Learner, Name), List<u8>> = Map(),
  shares: Map<Learner, Room> = Map(),
  plans: Map<Name, Size> = Map(),
}

pub fn Model.get(self, name: Name) -> List<u8> {
  @files.get((@learner, name)) else fail Problem.not_found
}

pub fn Model.revised(self, name: Name, revision: Revision, number: Int) -> List<u8> {
  var text = @get(name)
  match revision {
    :untouched => {}
    :byte_at(at) | :zero_at(at) => {
      text.grow_to(at.bytes() + 1, 0)
      text[at.bytes()] = if revision is :zero_at(_) {
        0
      } else {
        writing_of(@learner, number, 2)[0]
      }
    }
    :sized(size) => text = List.filled_by(size.bytes(), at => text.get(at) else 0)
    :zeros_added(count) => text.grow_by(count.bytes(), 0)
  }

  text
}

pub fn Model.used_by(self, learner: Learner) -> Room {
  theirs = @files.filter((key, _) => key.0 == learner).values()
  Room { blocks: theirs.sum(bytes => bytes.size.ceil_div(block_size)), files: theirs.size }
}

// Unlike a Room, this can go below zero.
pub data Balance { blocks: Int, files: Int }

fn Balance.less(self, blocks: Int, files: Int) -> Balance {
  Balance { blocks: @blocks - blocks, files: @files - files }
}

pub fn Model.common_room(self) -> Balance {
  var left = Balance { blocks: @capacity, files: @max_files }
  if not @shares.is_empty() { left = left.less(audit_blocks, audit_files) }
  for learner in Learner.all {
    left = if @shares.get(learner) is some(share) {
      left.less(share.blocks, share.files + 1)
    } else {
      left.less(@used_by(learner).blocks, @used_by(learner).files)
    }
  }

  left
}

pub fn Model.room_left(self) -> Balance {
  share = @shares.get(@learner) else return @common_room()
  used = @used_by(@learner)
  Balance { blocks: share.blocks - used.blocks, files: share.files - used.files }
}

pub fn Model.roll(self) -> List<RollEntry> {
  Learner.all
    .map(it => RollEntry { learner: it.name, share: @shares.get(it), used: @used_by(it) })
    .filter(entry => entry.share is not none or entry.used.files > 0)
}

fn Model.check_space(self, name: Name, size: Int) {
  held = @files.get((@learner, name))?.size else 0
  if size.ceil_div(block_size) > @room_left().blocks + held.ceil_div(block_size) {
    fail if @shares.has(@learner) { Problem.no_space_in_share } else { Problem.no_space }
  }
}

fn Model.put(edit self, name: Name, take bytes: List<u8>) {
  if not @files.has((@learner, name)) and @room_left().files == 0 {
    fail if @shares.has(@learner) {
      Problem.too_many_files_in_share
    } else {
      Problem.too_many_files
    }
  }

  @check_space(name, bytes.size)
  @files[(@learner, name)] = bytes
}

pub fn Model.make_call(edit self, step: Step, number: Int) {
  match step {
    :save(name, size) => @put(name, writing_of(@learner, number, size.bytes()))
    :save_again(name, revision) => @put(name, @revised(name, revision, number))
    :append(name, size) => @put(name, @get(name) + writing_of(@learner, number, size.bytes()))
    :write(name, at, size) => {
      var bytes = @get(name)
      for offset, byte in writing_of(@learner, number, size.bytes()) {
        bytes.grow_to(at.bytes() + offset + 1, 0)
        bytes[at.bytes() + offset] = byte
      }

      @put(name, bytes)
    }
    :resize(name, size) => {
      before = @get(name)
      @put(name, List.filled_by(size.bytes(), at => before.get(at) else 0))
    }
    :rename(name, new_name) => {
      bytes = @get(name)
      if new_name != name and @files.has((@learner, new_name)) { fail Problem.already_exists }
      _ = @files.swap_remove((@learner, name))
      @files[(@learner, new_name)] = bytes
    }
    :remove(name) => _ = @files.swap_remove((@learner, name)) else fail Problem.not_found
    :plan(name, size) => @check_space(name, size.bytes())
    :planned_save(name, size) => @put(name, writing_of(@learner, number, size.bytes()))
    :idle(_) => {}
    else => panic("a step that ends the turn isn't a learner's call")
  }
}

pub fn Model.start_turn(edit self, learner: Learner) {
  @learner = learner
  @plans.clear()
}

// Keeps the plans up to date with a call that wasn't refused. `before` is the model before it.
pub fn Model.update_plans(edit self, step: Step, before: Model) {
  match step {
    :plan(name, size) if size.bytes() > 0 => @plans[name] = size.bytes()
    :plan(name, _) | :remove(name) => _ = @plans.swap_remove(name)
    :save(name, _) | :save_again(name, _) | :planned_save(name, _) => _ = @plans.swap_remove(name)
    :write(name, at, size) if size.bytes() > 0 => @reach(name, at.bytes() + size.bytes())
    :append(name, size) if size.bytes() > 0 => @reach(name, @get(name).size)
    :resize(name, size) if size.bytes() >= before.get(name).size => @reach(name, size.bytes())
    else => {}
  }
}

fn Model.reach(edit self, name: Name, end: Int) {
  @plans.retain((planned, size) => planned != name or size > end)
}

pub fn Model.do_task(edit self, task: Task, has_remnants: Bool) {
  match task {
    :give_share(learner, blocks, files) => {
      share = small_share(blocks, files)
      used = @used_by(learner)
      if share.blocks < used.blocks or share.files < used.files { fail Problem.share_too_small }

      var next = copy self
      next.shares[learner] = share
      common = next.common_room()
      if common.blocks < 0 or common.files < 0 { fail Problem.no_room_for_share }
      @shares = next.shares
    }
    :erase(learner) => {
      if not @roll().any(entry => entry.learner == learner.name) {
        fail if has_remnants { Problem.may_have_remnants } else { Problem.not_on_roll }
      }

      @files.retain((key, _) => key.0 != learner)
      @shares.swap_remove(learner)
    }
  }
}
