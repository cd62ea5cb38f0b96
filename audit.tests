import ./tests/helpers {
  anns_turn, anns_turn_on_small_device, formatted, free_room, letter, room, writing,
}

test "a sweep shows each remnant where it lies" {
  var fs = anns_turn_on_small_device()
  fs.save("homework", "2 + 2 = 4. I miss home.")
  fs.save("my appeal", writing("private ", block_size + 7))
  fs.resize("homework", 11)
  fs.remove("my appeal")

  found = sweep(fs.device()).map(it => (it.place, copy fs.device().bytes[it.start..it.end]))
  expect found == [
    (:directory_slot, concat([[9], "my appeal"])),
    (:file_record, concat([[7, 4, 0, 0, 0, 0, 0, 0, 7, 0, 0, 0, 3], "ann"])),
    (:block_link, [8]),
    (:block_end, concat(["I miss home."])),
    (:freed_block, writing("private ", block_size)),
    (:freed_block, concat(["private"])),
  ]

  fs.sign_out()
  expect sweep(fs.device()).is_empty()
}

test "a sweep finds a single stray byte at the edge of any place" {
  var fs = anns_turn_on_small_device()
  fs.save("a", "hello")
  (at, place) = each(
    (2 * block_size + 2, Place.directory_slot),
    (4 * block_size - 1, Place.directory_slot),
    (4 * block_size + 16, Place.file_record),
    (5 * block_size - 1, Place.file_record),
    (5 * block_size + 6 * 4, Place.block_link),
    (6 * block_size - 1, Place.block_link),
    (6 * block_size + 5, Place.block_end),
    (7 * block_size, Place.freed_block),
    (26 * block_size - 1, Place.freed_block),
  )

  var image = copy fs.device().bytes
  image[at] = 1
  expect sweep(Device.from_image(image)) == [Finding { place, start: at, end: at + 1 }]
}

test "a sweep finds bytes where an empty file's first block would be" {
  var fs = anns_turn_on_small_device()
  fs.save("a", "")
  var image = copy fs.device().bytes
  at = 4 * block_size + 8
  image[at..at + 4].copy_from("Maya")
  expect sweep(Device.from_image(image))
    == [Finding { place: :file_record, start: at, end: at + 4 }]
}

test "a device that can't be read doesn't pass a sweep" {
  expect sweep(Device.new(26)) fails :not_formatted
}

// Ann has a file, and has signed out.
fn between_turns(text: [u8]) -> FileSystem {
  var fs = anns_turn_on_small_device()
  fs.save("essay", text)
  fs.sign_out()
  fs
}

test "the audit passes, and leaves the device as it was" {
  var fs = between_turns(each("my essay", "AUDIT#0-0 AUDIT#1-1 AUDIT#02-0 AUDIT#AUDIT#3-2 AUDIT#"))
  before = copy fs.device().bytes
  report = run(edit fs)
  expect report.passed() and fs.device().bytes == before
  expect "{report}" == """
    place           marks before sign-out  marks after  stray places
    freed block                       227            0             0
    end of a block                    113            0             0
    directory slot                      1            0             0
    file record                         1            0             0
    The audit passed.
    """
}

// Ends the turn as a pulled plug would, after a few scrubbing writes.
fn cut_short(edit fs: FileSystem, writes: Size) {
  fs.idle(writes)
  fs = FileSystem.mount(fs.device()) catch _ { panic("it was a good device") }
}

test "the audit finds each mark if sign-out doesn't scrub" {
  var fs = between_turns("my essay")
  report = run_with(edit fs, (edit audited) => cut_short(edit audited, 0))
  expect not report.passed() and "{report}".ends_with("The audit FAILED.")
  for trial in report.trials {
    expect trial.after_sign_out == trial.before_sign_out and not trial.passed()
    expect trial.strays.any(stray => stray.place == trial.place)
  }
}

test "the audit fails if sign-out stops even one write early" {
  var fs = between_turns("my essay")
  writes = each(1..=5)
  report = run_with(edit fs, (edit audited) => cut_short(edit audited, writes))
  expect report.passed() == (writes == 5)
}

// A sweep can't see this, since a file accounts for the copy.
test "the audit fails if the marked text was copied into a file that's kept" {
  var fs = between_turns("my essay")
  report = run_with(edit fs, (edit audited) => {
    audited.save("backup", "AUDIT#0-0") catch _ { panic("there's room for it") }
    audited.sign_out()
  })

  expect report.trials[0].after_sign_out == 1 and report.trials[0].strays.is_empty()
  expect not report.trials[0].passed() and not report.passed()
}

test "a trial that planted nothing doesn't pass" {
  expect not Trial { place: :block_end, before_sign_out: 0, after_sign_out: 0, strays: [] }.passed()
}

test "the audit doesn't interrupt a turn, and needs room" {
  var busy = anns_turn_on_small_device()
  expect run(edit busy) fails Problem.already_signed_in
  expect busy.list() succeeds

  var full = between_turns(writing("x", 19 * block_size))
  expect run(edit full) fails Problem.no_space
  expect full.sign_in("ann") succeeds
}

test "an audit that's refused leaves the remnants that were there" {
  var fs = anns_turn_on_small_device()
  fs.save("essay", writing("private ", 20 * block_size))
  fs.resize("essay", 19 * block_size)
  cut_short(edit fs, 0)
  before = copy fs.device().bytes
  expect run(edit fs) fails Problem.no_space
  expect fs.remnants().freed_blocks == 1 and fs.device().bytes == before
}

test "the audit fails a device where a deleted letter outlasted a restart" {
  var fs = anns_turn(blocks: 30, max_files: 8)
  fs.save("letter", letter)
  fs.remove("letter")
  fs = FileSystem.mount(fs.device())
  found = sweep(fs.device())
  expect found.map(it => it.place) == [:directory_slot, :file_record, :freed_block]

  report = run(edit fs)
  expect report.remnants_before == found and not report.passed()
  expect report.trials.size == 4 and report.trials.all(trial => trial.passed())
  expect "{report}" == """
    place           marks before sign-out  marks after  stray places
    freed block                       227            0             0
    end of a block                    113            0             0
    directory slot                      1            0             0
    file record                         1            0             0
    Places with remnants before the audit: 3
    The audit FAILED.
    """

  expect sweep(fs.device()).is_empty()
  var never_used = formatted(blocks: 30, max_files: 8)
  second = run(edit fs)
  expect second.passed() and "{second}" == "{run(edit never_used)}"
}

test "the audit lists what was cut from a file before a restart, and keeps the rest" {
  var fs = anns_turn(blocks: 30, max_files: 8)
  fs.save("letter", writing("p", 2500))
  fs.resize("letter", 10)
  fs = FileSystem.mount(fs.device())
  report = run(edit fs)
  expect not report.passed()
  expect report.remnants_before.map(it => it.place)
    == [:block_link, :block_link, :block_end, :freed_block, :freed_block]

  fs.sign_in("ann")
  expect fs.read("letter") == writing("p", 10)
}

test "the audit passes a device that was formatted again, with or without a sign-out" {
  var fs = anns_turn(blocks: 30, max_files: 8)
  fs.save("letter", letter)
  fs.sign_out()
  fs = FileSystem.format(fs.device(), 8)
  if each(false, true) { fs.sign_out() }
  report = run(edit fs)
  expect report.passed() and report.remnants_before.is_empty()
}

test "an old remnant that looks like the audit's marks doesn't count against a trial" {
  var fs = anns_turn(blocks: 30, max_files: 8)
  fs.save("letter", writing("AUDIT#0-0AUDIT#0-1AUDIT#0-2AUDIT#0-3", 5000))
  fs.remove("letter")
  fs = FileSystem.mount(fs.device())
  report = run(edit fs)
  expect not report.passed() and report.trials.all(trial => trial.passed())
  expect report.trials.map(trial => trial.before_sign_out) == [227, 113, 1, 1]
}

test "a learner who has one of the audit's names can't use its room, or lose their own" {
  var fs = formatted()
  learner = each("AUDIT#0-auditor", "AUDIT#0-3")
  fs.give_share(each(learner, "bo"), 0, 0)
  fs.give_share("ann", 30, 13)
  before = copy fs
  expect run(edit fs).passed()
  expect fs.roll() == before.roll() and fs.device().bytes == before.device().bytes
  fs.sign_in(learner)
  expect free_room(fs) == room(0, 0)
}
