// Runs the file system beside the model, and checks every rule after every step.

import ../../leftovers { FileSystem }
import ../helpers { differing_blocks, formatted, refusal }
import ./file_checks { check_files, check_roll }
import ./lessons { lesson_with_an_editor, lesson_with_shares, long_lesson }
import ./model { Model }
import ./remnant_checks {
  check_audit, check_scrubbed, check_tracking, check_what_idle_time_leaves, idle_and_check,
  restart_and_check, sign_out_and_check, sweep,
}
import ./steps { Learner, Step, Task, small_share, writing_of }
import ./write_checks { check_plan, check_writes }

// Returns a new file system and its model, at the start of the first turn.
pub fn first_turn(block_count: u32, max_files: u32) -> (FileSystem, Model) {
  var fs = formatted(block_count, max_files)
  model = Model { capacity: fs.free_blocks(), max_files }
  fs.sign_in(model.learner.name)
  (fs, model)
}

fn start_turn(edit fs: FileSystem, edit model: Model, learner: Learner) {
  fs.sign_in(learner.name)
  model.start_turn(learner)
}

fn make_call(edit fs: FileSystem, model: Model, step: Step, number: Int) {
  learner = model.learner
  match step {
    :save(name, size) => fs.save(name.name, writing_of(learner, number, size.bytes()))
    :save_again(name, revision) => fs.save(name.name, model.revised(name, revision, number))
    :append(name, size) => fs.append(name.name, writing_of(learner, number, size.bytes()))
    :write(name, at, size) =>
      fs.write(name.name, at.bytes(), writing_of(learner, number, size.bytes()))
    :resize(name, size) => fs.resize(name.name, size.bytes())
    :rename(name, new_name) => fs.rename(name.name, new_name.name)
    :remove(name) => fs.remove(name.name)
    :plan(name, size) => fs.plan_write(name.name, size.bytes())
    :planned_save(name, size) => {
      bytes = writing_of(learner, number, size.bytes())
      if bytes.size > 0 { check_plan(fs, name.name, bytes) }
      fs.save(name.name, bytes)
    }
    :idle(allowed) => idle_and_check(edit fs, allowed % 8)
    else => panic("a step that ends the turn isn't a learner's call")
  }
}

// Makes one of the learner's calls on both.
fn compare_call(edit fs: FileSystem, edit model: Model, step: Step, number: Int) {
  before = copy fs
  model_before = copy model
  refused = refusal(() => make_call(edit fs, model, step, number))
  expect refused == refusal(() => model.make_call(step, number))
  if refused is not none {
    expect fs.device().writes == before.device().writes
  } else {
    model.update_plans(step, model_before)
    if step.edits() is some(name) {
      check_writes(before, fs, model_before.files.get((model.learner, name)), model, name)
    }
  }
}

fn do_task(edit fs: FileSystem, task: Task) {
  match task {
    :give_share(learner, blocks, files) => {
      share = small_share(blocks, files)
      fs.give_share(learner.name, share.blocks, share.files)
    }
    :erase(learner) => fs.erase(learner.name)
  }
}

// Does the teacher's task on both, between turns.
fn compare_task(edit fs: FileSystem, edit model: Model, task: Task) {
  before = copy fs.device()
  has_remnants = not sweep(fs).is_empty()
  refused = refusal(() => do_task(edit fs, task))
  expect refused == refusal(() => model.do_task(task, has_remnants))
  expect fs.device().writes == before.writes + differing_blocks(before, fs.device())
  if refused is not none {
    expect fs.device().writes == before.writes
  } else if task is :erase(_) {
    check_scrubbed(fs, model)
  }

  check_roll(fs, model)
  check_audit(fs, model)
}

pub fn compare_step(edit fs: FileSystem, edit model: Model, step: Step, number: Int) {
  learner = model.learner
  match step {
    :sign_out(next) => {
      sign_out_and_check(edit fs, model)
      start_turn(edit fs, edit model, next)
    }
    :pull_plug(next) => {
      restart_and_check(edit fs)
      check_audit(fs, model)
      start_turn(edit fs, edit model, next)
    }
    :after_sign_out(task) => {
      sign_out_and_check(edit fs, model)
      compare_task(edit fs, edit model, task)
      start_turn(edit fs, edit model, learner)
    }
    :after_restart(task) => {
      restart_and_check(edit fs)
      compare_task(edit fs, edit model, task)
      start_turn(edit fs, edit model, learner)
    }
    else => compare_call(edit fs, edit model, step, number)
  }
}

fn compare(steps: [Step], block_count: u32, max_files: u32) {
  var (fs, model) = first_turn(block_count, max_files)
  for number, step in steps {
    compare_step(edit fs, edit model, step, number)
    check_files(fs, model)
    check_tracking(fs)
    check_what_idle_time_leaves(fs, model)
  }

  sign_out_and_check(edit fs, model)
}

test "any steps keep the rules" (steps: List<Step>) { compare(steps, 22, 5) }

test "a long lesson on a small device keeps the rules" (seed: u32) {
  set_time_limit(120s)
  compare(long_lesson(seed), 22, 5)
}

test "a long lesson with shares keeps the rules" (seed: u32) {
  set_time_limit(120s)
  compare(lesson_with_shares(seed), 22, 8)
}

test "a long lesson with an editor keeps the rules" (seed: u32) {
  set_time_limit(120s)
  compare(lesson_with_an_editor(seed), 22, 5)
}

// With this many files, the data starts at block 248, and a block of links ends at 256.
test "a long lesson keeps the rules where chains cross from one block of links to the next" {
  set_time_limit(120s)
  compare(long_lesson(u32(each(0..4))), 268, 780)
}
