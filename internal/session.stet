// One learner's turn: which files are theirs, and which writes they've planned.

import ./catalog { File, has_unique_names, number_of }
import ./problem { Problem }
import ./volume { PlannedWrite }

pub type Session {
  pub readonly learner: Text,
  // Files are only ever found through this, which has just this learner's.
  pub readonly numbers: Map<Text, Size>,
  // The files that are about to be written, and how far.
  plans: Map<Text, Size> = Map(),
}

// What can happen to a file's name that affects its plan.
pub type PlanEvent = planned(Size) | saved | written_up_to(Int) | removed

pub fn Session.new(learner: Str, files: [File?]) -> Session {
  proved require has_unique_names(files)
  claim result.learner == learner
  claim every name: Text { result.numbers.get(name) == number_of(files, learner, name) }

  var numbers = Map<Text, Size>()
  for number, entry in files {
    if entry is some(file) and file.owner == learner { numbers[file.name] = number }
  }

  Session { learner, numbers }
}

// Returns the number of the learner's file with this name.
pub fn Session.find(self, name: Str) -> Size fails Problem {
  @numbers.get(name) else fail :not_found
}

// Finds a file as `find` does, and takes its name out in the same lookup.
pub fn Session.find_and_remove(edit self, name: Str) -> Size fails Problem {
  @numbers.swap_remove(name) else fail :not_found
}

pub fn Session.add_name(edit self, name: Str, number: Size) {
  claim every other: Text {
    @numbers.get(other) == if other == name { number } else { (old @numbers).get(other) }
  }

  @numbers[name] = number
}

pub fn Session.rename(edit self, name: Str, new_name: Str) {
  number = @numbers.swap_remove(name) else panic("the caller has found the file")
  @numbers[new_name] = number
}

// Starts, keeps or ends the plan for a name. Nothing else does, except that every plan ends with
// the session. A plan goes with the name, so a rename isn't one of the events.
pub fn Session.update_plan(edit self, name: Str, event: PlanEvent) {
  claim @learner == old @learner and identical(@numbers, old @numbers)

  match event {
    :planned(0) | :saved | :removed => _ = @plans.swap_remove(name)
    :planned(size) => @plans[name] = size
    :written_up_to(end) => if @plans.get(name) is some(size) and end >= size {
      _ = @plans.swap_remove(name)
    }
  }
}

pub fn Session.planned_writes(self) -> List<PlannedWrite> {
  @plans.map((name, size) => PlannedWrite { number: @numbers.get(name), size })
}
