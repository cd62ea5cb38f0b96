# Notes

## Open questions
None.

## Rules that must always hold
1. When I make a file longer, the new part is all zeros.
2. Once I've signed out, no name or content that I deleted is anywhere on the device.
3. I'm never given a block that still holds what someone else wrote.
4. Nobody else can list, read or change my files. Only erasing me deletes them for me, or ends my
   share.
5. What I keep reads back as I wrote it, whatever is scrubbed, and a refused call changes nothing.
6. Scrubbing only writes to a block that holds remnants, writes it once, and skips it if it's about
   to be overwritten anyway.
7. The audit doesn't pass a device that kept the marked text, or that held remnants when it began.
8. A sealed copy loads as exactly the device that was stored, and one that an accident has changed
   is refused.
9. A sealed copy that's made after I sign out holds no trace of what I deleted.
10. If I have a share, I can always fill it and never pass it, and no answer about my files or my
    room depends on other learners.
11. Once I'm erased, nothing of mine is on the device, not even my name, and everyone else's files
    and shares are as they were.
12. While anyone has a share, the audit has room.
13. If I save a file just as it is, nothing is written to the device.
14. If I save a file with one byte replaced by another, just one block is written.
15. Once I've formatted a device, nothing that it held before is on it.
16. If erasing succeeds, or says that there's no learner with that name on the roll, the device
    holds no remnant.
17. If I plan a save of text, make it and sign out, idle time before the save never adds to the
    writes.

## Other rules
- Names of learners and files are compared byte for byte, so "Ann" and "ann" are two learners. A
  name can have any character, and "/" means nothing special.
- `list` gives names in the order of their bytes.
- `rename` never replaces another file.
- A read stops at the file's end, and a write of no bytes changes nothing, even past the end.
- Zeros take space too, in a share or in the common room.
- Rules 1 and 3 outrank skipping a block that hasn't changed. A block is wiped if the zeros that it
  gains lie over remnants, but not if its remnants all come after them. A new block of zeros is
  wiped if every free block has remnants, whoever left them. Each wipe is one scrubbing write.
- Text that's put back after it was cut off or removed is a change, and is written, even if its
  remnants are still in the same place.
- A block that isn't written keeps the remnants at its end, until idle time or sign-out.
- Formatting writes the header, and each other block that isn't all zeros. Those count as scrubbing
  writes, apart from the header and the bits that say which file numbers are in use.
- A share of 0 and 0 is still a share. It takes a file number, and its learner can save nothing.
- Giving a share doesn't scrub the device. Erasing scrubs everyone's remnants.
- Erasing a name that couldn't sign in is refused like any other that isn't on the roll.
- Erasing leaves a learner's name wherever someone else has written it in a file, or a file's name.
- `idle` and `sign_out` also work when nobody is signed in, as after a restart.
- A plan ends at any save of its file, when a write gets that far, when its file is removed or at
  sign-out. It goes with the name, so it doesn't follow a rename.
- A size of 0 cancels a plan, so an empty save can't be planned. A new file that's written in pieces
  has to be planned after its first save, or idle time scrubs blocks that the rest will overwrite.
- A plan doesn't say which blocks will change, so idle time skips all that the write might reach.
- Idle time scrubs freed blocks from the lowest up, or from the highest down while a plan needs any.
- A plan holds no space and no file number, and a new file can be planned with no number free.
- While a plan changes how many blocks a file has, idle time leaves all the old links for later.
- A plan for less than a file's size is taken to be a save that shortens it, so idle time leaves
  its record's block and its last block too.
- `mount` refuses a device whose tables are inconsistent, and doesn't repair it. Stray bytes in a
  file's slot or record, outside what the file uses, are remnants. So is anything in the slot that
  has a share's number.
- Shares are damaged if a learner has two, or uses more than theirs, or if the common room is below
  zero. `audit.sweep` accepts the last, since the audit sweeps while it's using its own room.
- A version of this package from before shares refuses a device that has any, as damaged.
- A sealed copy depends only on the device's present bytes, so a loaded device counts its writes
  from 0. Any device can be sealed, formatted or not. `Device.from_image` refuses a sealed copy.
- The audit needs room for one more file of two blocks. One that's refused reports nothing, so use
  `audit.sweep` to look for remnants on a full device.
- If the audit begins with remnants, it still runs every trial and scrubs the device, so the next
  one passes. The report says where they were, and never their bytes. Just above its verdict, it
  prints "Places with remnants before the audit: N", where N counts a sweep's findings.
