// What can happen in a lesson, and what each learner writes.

import ../../device { block_size }
import ../../leftovers { Room }

pub type Learner = annabel | bo | cy
pub type Name = diary | letter_to_my_daughter | poem

// A size or a position. It's often at or beside the edge of a block.
pub data Length { blocks: u8, extra: u8 }

pub fn Length.bytes(self) -> Size {
  extras = [0, 1, 2, 300, 700, block_size - 1]
  Int(@blocks) % 6 * block_size + extras[Int(@extra) % extras.size]
}

// What the teacher does between turns. A share is some blocks, and then some files.
pub type Task = give_share(Learner, u8, u8) | erase(Learner)

pub fn small_share(blocks: u8, files: u8) -> Room { Room { blocks: blocks % 12, files: files % 4 } }

// What an editor does to a file's text before it saves it again.
pub type Revision =
  | untouched
  | byte_at(Length)
  | zero_at(Length)
  | sized(Length)
  | zeros_added(Length)

pub type Step =
  | save(Name, Length)
  | save_again(Name, Revision)
  | write(Name, Length, Length)
  | append(Name, Length)
  | resize(Name, Length)
  | rename(Name, Name)
  | remove(Name)
  | plan(Name, Length)
  | planned_save(Name, Length)
  | idle(u8)
  // The rest end the turn. These two say whose turn is next.
  | sign_out(Learner)
  | pull_plug(Learner)
  // The teacher does a task, and then the same learner has another turn.
  | after_sign_out(Task)
  | after_restart(Task)

// The file whose contents a step sets, if there is one.
pub fn Step.edits(self) -> Name? {
  match self {
    :save(name, _) | :save_again(name, _) | :planned_save(name, _) => name
    :write(name, _, _) | :append(name, _) | :resize(name, _) => name
    else => none
  }
}

// Each learner writes bytes that the others never do, and some zeros.
pub fn is_from(learner: Str, byte: u8) -> Bool {
  byte == 0 or Learner.all[(byte - 1) / 85].name == learner
}

pub fn writing_of(learner: Learner, step_number: Int, size: Size) -> List<u8> {
  base = 1 + 85 * Int(learner)
  List.filled_by(size, at => {
    if step_number % 4 == 3 and at >= size / 2 { 0 } else { u8(base + (step_number + at) % 85) }
  })
}
