import codec
import ../audit
import ../device { Device, block_size }
import ../leftovers { FileSystem, Remnants, RollEntry, max_learner_size }
import ./helpers {
  anns_turn, formatted, formatted_with_shares, free_room, restarted, room, save_as, writing,
}

test "each share comes out of the common room, and so does the audit's room" {
  var fs = formatted()
  fs.give_share("bo", 10, 3)
  expect free_room(fs) == room(20, 11)
  fs.give_share("ann", 12, 4)
  expect free_room(fs) == room(8, 6) and free_room(restarted(fs)) == room(8, 6)
}

test "shares outlast a restart, and are neither files nor remnants" {
  var fs = formatted_with_shares()
  if each(false, true) { fs = restarted(fs) }
  expect fs.roll() == [
    RollEntry { learner: "ann", share: room(12, 4), used: room(0, 0) },
    RollEntry { learner: "bo", share: room(10, 3), used: room(0, 0) },
  ]

  expect audit.sweep(fs.device()).is_empty() and fs.remnants() == Remnants {}
  fs.sign_in("ann")
  expect fs.list().is_empty() and fs.sign_out() == 0
}

test "any name that can sign in can have a share, and no other" {
  var fs = formatted()
  expect fs.give_share(each("", "L".repeat(max_learner_size + 1)), 99, 99) fails :bad_learner
  learner = each("\0", "Zoë ", "L".repeat(max_learner_size))
  fs.give_share(learner, 0, 0)
  expect restarted(fs).roll() == [RollEntry { learner, share: room(0, 0), used: room(0, 0) }]
}

test "a deleted name is still a remnant once a share has taken its number" {
  var fs = anns_turn()
  fs.save("letter", "")
  fs.remove("letter")
  fs = restarted(fs)
  fs.give_share("bo", 10, 3)
  if each(false, true) { fs = restarted(fs) }
  expect fs.remnants() == Remnants { directory_slots: 1 }
  expect audit.sweep(fs.device()).map(found => found.place) == [:directory_slot]

  fs.sign_in("bo")
  expect fs.list().is_empty()
  fs.sign_out()
  expect not fs.device().bytes.contains("letter")
}

test "the teacher's calls are refused during a turn, before any other failure" {
  var fs = formatted_with_shares()
  fs.sign_in("bo")
  expect fs.roll() fails :already_signed_in
  expect fs.erase("nobody") fails :already_signed_in
  expect fs.give_share("", 1, 1) fails :already_signed_in
}

test "a learner can fill their share, and can't pass it" {
  var fs = formatted_with_shares()
  fs.sign_in("ann")
  fs.save("essay", writing("rivers ", 11_265))
  expect free_room(fs) == room(0, 3)
  fs.append("essay", writing("valleys ", 1023))
  expect fs.append("essay", "x") fails :no_space_in_share
  expect fs.plan_write("essay", 12_289) fails :no_space_in_share

  for name in ["a", "b", "c"] { fs.save(name, "") }
  expect fs.save("fifth", "x") fails :too_many_files_in_share
  fs.save("essay", writing("lakes ", 12_288))
  expect fs.read("essay") == writing("lakes ", 12_288)

  fs.sign_out()
  fs.sign_in("bo")
  expect free_room(fs) == room(10, 3)
}

test "a plan holds none of a share, and needs no free file" {
  var fs = formatted()
  fs.give_share("ann", 2, 0)
  fs.sign_in("ann")
  for name in ["a", "b"] { fs.plan_write(name, 2 * block_size) }
  expect free_room(fs) == room(2, 0)
}

// Takes a turn to use just this much room, and checks that there's then none left.
fn fill(edit fs: FileSystem, learner: Str, blocks: Size, files: Size) {
  fs.sign_in(learner)
  fs.save("large", writing("x", blocks * block_size))
  for n in 1..files { fs.save("empty {n}", "") }
  expect free_room(fs) == room(0, 0)
  fs.sign_out()
}

test "a learner with no share can only fill the common room, and the audit still runs" {
  var fs = formatted_with_shares()
  fill(edit fs, "cy", 8, 6)
  fs.sign_in("cy")
  expect fs.append("large", "x") fails :no_space
  expect fs.save("seventh", "") fails :too_many_files
  fs.sign_out()

  fill(edit fs, "ann", 12, 4)
  fill(edit fs, "bo", 10, 3)
  expect audit.run(edit fs).passed() and free_room(fs) == room(0, 0)
  expect fs.roll() == [
    RollEntry { learner: "ann", share: room(12, 4), used: room(12, 4) },
    RollEntry { learner: "bo", share: room(10, 3), used: room(10, 3) },
    RollEntry { learner: "cy", share: none, used: room(8, 6) },
  ]
}

test "a share can be changed, to no less than is used and no more than there's room for" {
  var fs = formatted_with_shares()
  save_as(edit fs, "ann", "essay", writing("rivers ", 2500))
  expect fs.give_share("ann", 2, 4) fails :share_too_small
  expect fs.give_share("ann", 3, 0) fails :share_too_small
  expect fs.give_share("ann", 2, 11) fails :share_too_small
  expect fs.give_share("ann", 21, 4) fails :no_room_for_share
  expect fs.give_share("ann", 12, 11) fails :no_room_for_share

  fs.give_share("ann", 20, 10)
  expect free_room(fs) == room(0, 0)
  expect fs.give_share("cy", 0, 0) fails :no_room_for_share
  fs.give_share("ann", 3, 1)
  expect free_room(fs) == room(17, 9) and free_room(restarted(fs)) == room(17, 9)
}

test "a share that's too large for a record is refused for lack of room" {
  var fs = formatted_with_shares()
  learner = each("ann", "cy")
  huge = each(1 << 32, 1 << 56)
  expect fs.give_share(learner, huge, 1) fails :no_room_for_share
  expect fs.give_share(learner, 1, huge) fails :no_room_for_share
}

// The package made this seal before it had shares, so only the bytes that it wrote then will load.
const old_seal = "4c4546545345414c00a000000000000088381f771fe084c2"

test "a device that was stored before there were shares can be given them" {
  var fs = formatted()
  save_as(edit fs, "ann", "novel", writing("a", 29_696))
  save_as(edit fs, "bo", "sums", writing("b", 2048))
  seal = codec.from_hex(old_seal) else panic("it's hexadecimal")
  fs = FileSystem.mount(Device.from_sealed(concat([seal, fs.device().bytes])))
  expect fs.roll() == [
    RollEntry { learner: "ann", share: none, used: room(29, 1) },
    RollEntry { learner: "bo", share: none, used: room(2, 1) },
  ]

  expect free_room(fs) == room(1, 14)
  expect fs.give_share("ann", 29, 1) fails :no_room_for_share
  fs.erase("bo")
  fs.give_share("ann", 29, 1)
  expect free_room(fs) == room(1, 13)
  fs.sign_in("ann")
  expect fs.read("novel") == writing("a", 29_696)
}

// Where the records start. They're Bo's share, Ann's share, and then her file.
const bos_share = 6 * block_size
const anns_share = bos_share + 64

// Mounts a device with shares after changing some bytes, once Ann has saved a file of three blocks.
fn mount_changed(at: Size, bytes: [u8]) -> FileSystem {
  var fs = formatted_with_shares()
  save_as(edit fs, "ann", "essay", writing("rivers ", 2500))
  var image = copy fs.device().bytes
  image[at..at + bytes.size].copy_from(bytes)
  FileSystem.mount(Device.from_image(image))
}

test "mounting accepts shares up to each limit, and refuses any past it" {
  (at, limit, past_it) = each(
    (anns_share, 3, 2),        // The blocks that she uses
    (anns_share + 8, 1, 0),    // The files that she uses
    (anns_share, 20, 21),      // The common room's blocks
    (anns_share + 8, 10, 11),  // The common room's files
  )

  expect mount_changed(at, [u8(limit)]) succeeds
  expect mount_changed(at, [u8(past_it)]) fails :damaged
  expect mount_changed(at, [255, 255, 255, 255]) fails :damaged
}

test "mounting refuses a learner's second share, and one whose name couldn't sign in" {
  expect mount_changed(bos_share + 12, each("\u{3}ann", "\0", "\u{34}")) fails :damaged
}
