// Makes long lessons from a seed.

import random
import ./steps { Learner, Length, Name, Revision, Step, Task }

pub fn random_length(edit rng: random.Rng) -> Length {
  Length { blocks: u8(rng.below(6)), extra: u8(rng.below(6)) }
}

// Generated lists are short, so these give a device time to fill up and fragment.
pub fn long_lesson(seed: u32) -> List<Step> {
  var rng = random.new(seed)
  List.filled_by(120, _ => {
    name = Name.all[rng.below(3)]
    learner = Learner.all[rng.below(2)]
    size = random_length(edit rng)
    match rng.below(17) {
      0..=2 => :save(name, size)
      3..=4 => :write(name, random_length(edit rng), size)
      5 => :append(name, size)
      6..=8 => :resize(name, size)
      9 => :rename(name, Name.all[rng.below(3)])
      10 => :remove(name)
      11 => :plan(name, size)
      12 => :idle(u8(rng.below(8)))
      13 => :sign_out(learner)
      14..=15 => :planned_save(name, size)
      else => :pull_plug(learner)
    }
  })
}

// A long lesson where all three learners take turns, and the teacher often steps in.
pub fn lesson_with_shares(seed: u32) -> List<Step> {
  var rng = random.new(~seed), steps = List<Step>()
  for step in long_lesson(seed) {
    if rng.below(6) == 0 {
      learner = Learner.all[rng.below(3)]
      share = Task.give_share(learner, u8(rng.below(12)), u8(rng.below(4)))
      task = if rng.below(5) == 0 { Task.erase(learner) } else { share }
      steps.push(:pull_plug(Learner.all[rng.below(3)]))
      steps.push(if rng.below(2) == 0 { :after_sign_out(task) } else { :after_restart(task) })
    }

    steps.push(step)
  }

  steps
}

// A long lesson where an editor often saves a file again, with little or nothing changed.
pub fn lesson_with_an_editor(seed: u32) -> List<Step> {
  var rng = random.new(~seed), steps = List<Step>()
  for step in long_lesson(seed) {
    steps.push(step)
    name = step.edits() else continue
    length = random_length(edit rng)
    revision: Revision = match rng.below(5) {
      0 => :untouched
      1 => :byte_at(length)
      2 => :zero_at(length)
      3 => :sized(length)
      else => :zeros_added(length)
    }

    steps.push(:save_again(name, revision))
  }

  steps
}
