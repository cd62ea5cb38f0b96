// A file system for learners who take turns on one computer. It tracks every place where deleted
// bytes linger on its device, and scrubs them.
//
// Each call's changes are on the device when it returns, and a call that fails changes nothing.

pub module

part leftovers_terms

import ./device { Device, block_size }
import ./internal/budget { Allowance, audit_room }
import ./internal/catalog { Catalog, has_unique_names, number_of, usage_in }
import ./internal/layout { Layout, blocks_for }
import ./internal/problem { check_learner, check_name }
import ./internal/room
import ./internal/session { Session }
import ./internal/volume { Volume, changed_blocks, overwritten, part_of, resized }

// The longest names that the device's format has room for, in bytes.
pub const max_name_size = layout.max_name_size
pub const max_learner_size = layout.max_learner_size

// Why a call was refused.
pub type Problem = problem.Problem

// Why a device couldn't be mounted.
pub type MountError = catalog.MountError

// A number of blocks, and a number of files.
pub type Room = room.Room

// How many places of each kind still hold something that was deleted.
pub data Remnants {
  freed_blocks: Int = 0,
  block_ends: Int = 0,
  directory_slots: Int = 0,
  file_records: Int = 0,
  // A link has no name or content, but shows how long a deleted file was.
  block_links: Int = 0,
}

// A learner's line on the roll.
pub data RollEntry { learner: Text, share: Room? = none, used: Room }

pub type FileSystem {
  volume: Volume,
  session: Session? = none,
  // While the audit takes its turns, the room that's kept for it is part of the common room.
  is_auditing: Bool = false,
}
  // No call leaves a table's changes waiting for a flush.
  claim @volume.is_flushed()

  // A session finds all of its learner's files, and nobody else's.
  claim has_unique_names(@volume.files)
  claim if @session is some(session) {
    every name: Text {
      session.numbers.get(name) == number_of(@volume.files, session.learner, name)
    }
  }

  // There's free room for everyone to fill their share, and then for the audit.
  claim @can_spare(0, 0)
  claim if @has_shares() and not @is_auditing { @can_spare(audit_blocks, audit_files) }
  claim every pub method except [begin_audit, end_audit] { @is_auditing == old @is_auditing }

  claim every pub method { @volume.layout == old @volume.layout }

  // A call that's refused changes nothing.
  claim every pub method {
    if fails { identical(self, old self) }
  }

  // A block that's given to a file holds nothing from before.
  claim every pub method { @volume.gave_clean_blocks(old @volume) }

  // No call creates, changes or deletes a file of anyone but the learner who's signed in,
  // except that `erase` deletes those of the learner that it names.
  claim every pub method except [erase] {
    every owner: Text {
      every name: Text {
        (old self).learner() == owner or @file_of(owner, name) == (old self).file_of(owner, name)
      }
    }
  }

  // Nor does any change how much room they use.
  claim every pub method except [erase] {
    every owner: Text {
      (old self).learner() == owner or @usage_of(owner) == (old self).usage_of(owner)
    }
  }

  // Only the teacher's calls give, change or end a share.
  claim every pub method except [give_share, erase] {
    every owner: Text { @share_of(owner) == (old self).share_of(owner) }
  }

// Makes an empty file system, with room for `max_files` files among all the learners, and scrubs
// whatever the device held before.
pub fn FileSystem.format(take device: Device, max_files: u32) -> FileSystem fails Problem {
  claim if succeeds {
    result.volume.layout.max_files == max_files and not result.is_auditing
  }

  claim if succeeds {
    result.learner() is none and every owner: Text {
      result.share_of(owner) is none and every name: Text { result.file_of(owner, name) is none }
    }
  }

  // Whatever the device held, it now has only its header and zeros.
  claim if succeeds { result.volume.has_only_its_header() }

  plan = Layout.plan(u32(device.block_count()), max_files) else fail :device_too_small
  var formatted = Volume.format(device, plan)

  // A new volume takes all that the device held to be remnants.
  formatted.scrub_all()
  proof volume.nothing_is_left(formatted)
  FileSystem { volume: formatted }
}

// Opens the file system that's on a device, with nobody signed in. It reads the whole device to
// find the remnants of a turn that never reached its sign-out, and writes nothing.
pub fn FileSystem.mount(take device: Device) -> FileSystem fails MountError {
  claim if succeeds {
    result.learner() is none and identical(result.device(), device) and not result.is_auditing
  }

  found = Catalog.read(device)
  opened = Volume.open(device, found)
  if budget.common_room(opened, is_auditing: false) is none { fail :damaged }
  FileSystem { volume: opened }
}

// The raw device, with every learner's files on it. Don't show it to a learner.
pub fn FileSystem.device(self) -> read Device { @volume.store.device }

// How many more blocks the learner can take. Between turns, it's those in the common room.
pub fn FileSystem.free_blocks(self) -> Int {
  claim result == @blocks_left() and result <= @volume.store.free_blocks()

  @allowance().left.blocks
}

// How many more files the learner can make. Between turns, it's those in the common room.
pub fn FileSystem.free_files(self) -> Int {
  claim result == @files_left() and result <= @volume.unused_numbers.size

  @allowance().left.files
}

pub fn FileSystem.remnants(self) -> Remnants {
  Remnants {
    freed_blocks: @volume.store.freed.size,
    block_ends: @volume.store.ends.size,
    directory_slots: @volume.slots.remnant_count(),
    file_records: @volume.records.remnant_count(),
    block_links: @volume.links.remnant_count(),
  }
}

// How many of the device's writes were made only to wipe remnants.
pub fn FileSystem.scrub_writes(self) -> Size { @volume.store.scrub_writes }

// Lists everyone who has a share or a file, in the order of their names' bytes. It's for between
// turns.
pub fn FileSystem.roll(self) -> List<RollEntry> fails Problem {
  claim succeeds == (@learner() is none)

  if @session is not none { fail :already_signed_in }

  var usage = catalog.usage(@volume.files)
  for learner, _ in @volume.shares.by_learner { _ = usage.get_or_insert(learner, Room {}) }
  var entries = usage.map((learner, used) => {
    RollEntry { learner, share: @volume.shares.get(learner)?.size, used }
  })

  entries.sort_by(entry => entry.learner[..])
  entries
}

// Gives a learner a share, in place of any that they had. It's for between turns.
pub fn FileSystem.give_share(edit self, learner: Str, blocks: Size, files: Size) fails Problem {
  claim if (old self).learner() is not none { fails :already_signed_in }
  claim succeeds
    == ((old self).learner() is none
      and 1 <= learner.size <= max_learner_size
      and (old self).allows_share(learner, blocks, files))
  claim if succeeds { @share_of(learner) == Room { blocks, files } }
  claim @keeps_files(old self) and @keeps_others(old self, learner)

  if @session is not none { fail :already_signed_in }
  check_learner(learner)
  size = Room { blocks, files }
  used = @volume.used_by(learner)
  if not used.fits_in(size) { fail :share_too_small }
  if not budget.can_hold(@volume, learner, size.minus(used)) { fail :no_room_for_share }

  @volume.give_share(learner, size, used)
  @volume.flush()
}

// Removes a learner's files and their share, and then scrubs every remnant. It's for between turns.
pub fn FileSystem.erase(edit self, learner: Str) fails Problem {
  claim if (old self).learner() is not none { fails :already_signed_in }
  claim succeeds == ((old self).learner() is none and (old self).is_on_roll(learner))
  claim if succeeds { not @is_on_roll(learner) and @volume.has_no_leftovers() }
  claim @keeps_others(old self, learner)

  // A teacher who's told that there's no such learner can take it that nothing of theirs is left.
  claim if fails :not_on_roll { not @is_on_roll(learner) and @volume.has_no_leftovers() }

  if @session is not none { fail :already_signed_in }
  if @volume.shares.get(learner) is none and not @volume.has_files_of(learner) {
    // Nothing says whose a remnant is, so any of them could be this learner's.
    if @volume.has_remnants() { fail :may_have_remnants } else { fail :not_on_roll }
  }

  // A learner who uses a file number has a file with some name.
  proof catalog.has_a_name(@volume.files, learner)

  // There's just one flush, so that no block is written twice.
  @volume.remove_all(learner)
  @volume.end_share(learner)
  prove @volume.took_no_room(old @volume)
  @volume.flush()
  @volume.scrub_all()
  prove if @has_shares() { (old self).has_shares() }
}

// Starts a learner's turn. It's up to the caller to check that they are who they say.
pub fn FileSystem.sign_in(edit self, learner: Str) fails Problem {
  claim succeeds == ((old self).learner() is none and 1 <= learner.size <= max_learner_size)
  claim if succeeds { @learner() == learner and @keeps_files(old self) }

  if @session is not none { fail :already_signed_in }
  check_learner(learner)
  @session = Session.new(learner, @volume.files)
}

// Ends the learner's turn, if there is one, and scrubs every remnant that's left. Returns how many
// writes that took.
pub fn FileSystem.sign_out(edit self) -> ignorable Int {
  claim @session is none and @volume.store.is_spotless() and @volume.has_no_leftovers()
  claim @volume.store.keeps_contents(old @volume.store) and @keeps_files(old self)

  @session = none
  @volume.scrub_all()
}

// Call this when the computer has nothing else to do. It scrubs with at most `max_writes` writes,
// and returns how many it made. Fewer than that means that there's no more to do for now.
pub fn FileSystem.idle(edit self, max_writes: Size) -> ignorable Int {
  claim @volume.store.keeps_contents(old @volume.store) and @keeps_files(old self)
  claim result <= max_writes and @learner() == (old self).learner()

  @volume.scrub(max_writes, @session?.planned_writes() else [])
}

// Says that a file, which needn't exist yet, is about to be written up to `size`. Idle time then
// skips the blocks that this will overwrite. The plan ends at any `save` of the file, when a write
// gets that far, when the file is removed or at sign-out, and a size of 0 cancels it. So to write a
// new file in pieces, save it first and then plan the rest. A plan doesn't hold the space against
// other writes.
pub fn FileSystem.plan_write(edit self, name: Str, size: Size) fails Problem {
  claim identical(@volume, old @volume) and @learner() == (old self).learner()

  allowance = @allowance()
  edit session = @session else fail :not_signed_in
  check_name(name)
  allowance.check_blocks(@volume.blocks_to_add(session.numbers.get(name), size))
  session.update_plan(name, :planned(size))
}

// Returns the names of the learner's files, in the order of their bytes.
pub fn FileSystem.list(self) -> List<Text> fails Problem {
  claim succeeds == (@learner() is not none)
  claim if succeeds {
    every name: Text { result.has(name) == (@file(name) is not none) }
  }

  session = @session else fail :not_signed_in
  session.numbers.keys().sorted()
}

pub fn FileSystem.size(self, name: Str) -> Size fails Problem {
  claim if @file(name) is some(text) { succeeds and result == text.size } else { fails }

  session = @session else fail :not_signed_in
  @volume.file(session.find(name)).size
}

// Returns a file's bytes, or up to `count` of them starting at `at`.
pub fn FileSystem.read(self, name: Str, at: Size = 0, count: Size? = none) -> List<u8>
    fails Problem {
  claim if @file(name) is some(text) {
    succeeds and result == part_of(text, at, count else text.size)
  } else {
    fails
  }

  session = @session else fail :not_signed_in
  number = session.find(name)
  @volume.read(number, at, count else @volume.file(number).size)
}

// Creates a file, or replaces its contents. It keeps the blocks that it has, and only writes those
// that change.
pub fn FileSystem.save(edit self, name: Str, bytes: [u8]) fails Problem {
  spec before = old self

  claim succeeds
    == (before.learner() is not none
      and is_valid_name(name)
      and before.has_room(name, bytes.size)
      and (before.file(name) is not none or before.files_left() > 0))
  claim if succeeds { @file(name) == bytes and @only_changed(before, [name]) }

  // If the file keeps its size, the blocks that change are all that's written.
  claim if succeeds and before.file(name) is some(text) and bytes.size == text.size {
    @device().writes == before.device().writes + changed_blocks(text, bytes)
  }

  allowance = @allowance()
  edit session = @session else fail :not_signed_in
  check_name(name)
  existing = session.numbers.get(name)
  if existing is none { allowance.check_new_file() }
  allowance.check_blocks(@volume.blocks_to_add(existing, bytes.size))

  number = existing else @volume.create(session.learner, name)
  if existing is none { session.add_name(name, number) }
  session.update_plan(name, :saved)
  @volume.truncate(number, bytes.size)
  prove @volume.gave_no_blocks(old @volume)
  @volume.write(number, 0, bytes)
  @volume.flush()
}

// Puts `bytes` in a file at `at`. If that's past the file's end, the gap reads as zeros. Writing no
// bytes changes nothing, wherever it's done.
pub fn FileSystem.write(edit self, name: Str, at: Size, bytes: [u8]) fails Problem {
  spec before = old self

  claim succeeds
    == (before.file(name) is not none
      and (bytes.is_empty() or before.has_room(name, at + bytes.size)))
  claim if succeeds and before.file(name) is some(text) {
    @file(name) == if bytes.is_empty() { text } else { overwritten(text, at, bytes) }
  }

  claim @only_changed(before, [name])

  // If the file keeps its size, the blocks that change are all that's written.
  claim if before.file(name) is some(text) and 0 < bytes.size <= text.size - at {
    @device().writes == before.device().writes + changed_blocks(text, overwritten(text, at, bytes))
  }

  allowance = @allowance()
  edit session = @session else fail :not_signed_in
  number = session.find(name)
  if bytes.is_empty() { return }
  allowance.check_blocks(@volume.blocks_to_add(number, at + bytes.size))
  @volume.write(number, at, bytes)
  prove @volume.contents(number).size == max(before.volume.contents(number).size, at + bytes.size)
  prove catalog.blocks_of(@volume.files[number]).size
    == max(catalog.blocks_of(before.volume.files[number]).size, blocks_for(at + bytes.size))
  @volume.flush()
  session.update_plan(name, :written_up_to(at + bytes.size))
}

pub fn FileSystem.append(edit self, name: Str, bytes: [u8]) fails Problem {
  spec before = old self

  claim succeeds
    == (before.file(name) is some(text) and before.has_room(name, text.size + bytes.size))
  claim if succeeds and before.file(name) is some(text) { @file(name) == text + bytes }
  claim @only_changed(before, [name])

  @write(name, @size(name), bytes)
}

// Cuts a file short, or extends it with zeros.
pub fn FileSystem.resize(edit self, name: Str, size: Size) fails Problem {
  spec before = old self

  claim succeeds == (before.file(name) is not none and before.has_room(name, size))
  claim if succeeds and before.file(name) is some(text) { @file(name) == resized(text, size) }
  claim @only_changed(before, [name])

  allowance = @allowance()
  edit session = @session else fail :not_signed_in
  number = session.find(name)
  allowance.check_blocks(@volume.blocks_to_add(number, size))
  if size < @volume.file(number).size {
    @volume.truncate(number, size)
    @volume.flush()
  } else {
    @volume.write(number, size, [])

    // Writing nothing past a file's end just fills the gap.
    prove @volume.contents(number) == resized(before.volume.contents(number), size)
    @volume.flush()
    session.update_plan(name, :written_up_to(size))
  }
}

// Gives a file a new name, which no other file of the learner's may have.
pub fn FileSystem.rename(edit self, name: Str, new_name: Str) fails Problem {
  spec before = old self

  claim succeeds
    == (before.file(name) is not none
      and is_valid_name(new_name)
      and (new_name == name or before.file(new_name) is none))
  claim if succeeds {
    @file(new_name) == before.file(name) and (new_name == name or @file(name) is none)
  }

  claim @only_changed(before, [name, new_name])

  edit session = @session else fail :not_signed_in
  number = session.find(name)
  check_name(new_name)
  if new_name != name and session.numbers.has(new_name) { fail :already_exists }

  session.rename(name, new_name)
  @volume.rename(number, new_name)
  @volume.flush()
}

// Deletes a file, and ends any plan for its name.
pub fn FileSystem.remove(edit self, name: Str) fails Problem {
  claim succeeds == ((old self).file(name) is not none)
  claim @file(name) is none and @only_changed(old self, [name])

  edit session = @session else fail :not_signed_in
  number = session.find_and_remove(name)
  session.update_plan(name, :removed)
  @volume.remove(number)
  @volume.flush()
}

// Lets the turns that follow use the audit's room, and fails if there isn't that much.
internal fn FileSystem.begin_audit(edit self) fails Problem {
  if @session is not none { fail :already_signed_in }
  if not budget.can_take(@volume, Room { files: audit_room.files }) { fail :too_many_files }
  if not budget.can_take(@volume, audit_room) { fail :no_space }
  @is_auditing = true
}

internal fn FileSystem.end_audit(edit self) {
  if budget.common_room(@volume, is_auditing: false) is none {
    panic("each of the audit's trials gives its room back")
  }

  @is_auditing = false
}

// Returns the room that the learner can still take. Between turns, it's the common room.
fn FileSystem.allowance(self) -> Allowance {
  claim result.left.blocks == @blocks_left() and result.left.files == @files_left()

  if @session is some(session) and @volume.shares.get(session.learner) is some(share) {
    return Allowance { left: share.left, is_share: true }
  }

  left = budget.common_room(@volume, @is_auditing) else panic("no call takes more than is left")
  Allowance { left, is_share: false }
}
