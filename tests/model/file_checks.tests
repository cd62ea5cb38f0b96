// Checks that the file system gives the model's answers about files and room.

import ../../leftovers { FileSystem }
import ./model { Balance, Model }
import ./steps { Name }

pub fn check_files(fs: FileSystem, model: Model) {
  mine = Name.all.filter(name => model.files.has((model.learner, name)))
  expect fs.list() == mine.map(name => copy name.name)
  for name in mine { expect fs.read(name.name) == model.get(name) }
  expect free_balance(fs) == model.room_left()
}

pub fn check_roll(fs: FileSystem, model: Model) {
  expect fs.roll() == model.roll() and free_balance(fs) == model.common_room()
}

fn free_balance(fs: FileSystem) -> Balance {
  Balance { blocks: fs.free_blocks(), files: fs.free_files() }
}
