# Reviews

## 2027-01-07, at c7d63d0
I found one small bug, and no lost data, leak, panic or slow call.

### What I tried
All of it was from a separate program that imports the package.
- 750,000 random calls beside a new model and a new reader of the raw device. They had runs of
  zeros, saves with little changed, the longest names, names of NULs, shares, erasing, audits,
  restarts and formatting over a used device. Contents, writes of contents and scrubbing were right.
  The version from before unchanged blocks were skipped gave the same refusals and free counts.
- Sizes and positions of 2^56, the smallest devices, a sealed copy saved as a file, and writing and
  names that look like the audit's marks.
- 300,000 raw images with damaged tables. Those that mounted could be read and saved again, and
  audited and erased if they had room for any files.
- A device of 1 GiB, with a file of 800 MB and then with 5,000 shares. No call took over 2 s.

### Bug: idle time can cost an extra write, though the save that follows was planned
It's minor: a few writes of wear, and nothing is left after sign-out.

**Input.** Format a device of 1,024 blocks for 64 files, and sign in as "ann". Save "draft" (2,048
letters), "book" (300,000), "note 1" (3) and "note 2" (3), in that order. Remove all but "book".
Then call `plan_write("final", 2048)` and `idle(99)`, save 2,048 letters as "final", and sign out.

**The right answer** is 8 writes from the plan on, of which 2 are scrubbing. That's what it takes
without the `idle`, and README.md says that "idle time costs no extra write, if the writes that
follow it were planned".

**The program** takes 9, of which 3 are scrubbing: 2 in idle time, 6 to save and 1 at sign-out.

In 400 random turns on a device of 20,000 blocks, idle time added 1 to 3 writes to a planned save
31 times, and saved 1 to 4 writes 130 times. It also happens in the version from before unchanged
blocks were skipped. The tests of this rule only use a device of 22 blocks.

### For the owner to decide
README.md or NOTES.md names each of these gaps, and I saw each one.
1. **A learner can't always be erased.** Annabel has no share. She removes her only file, and the
   computer restarts before she signs out. `erase("annabel")` says that she isn't on the roll, while
   her name and her letter are still on the device. A teacher could take that to mean that nothing
   of hers is left. Should erasing scrub then too?
2. **The next turn can begin with those remnants.** After that restart, Bo signs in and her letter
   is still on the raw device, though none of his calls can read it. Should signing in scrub first?
3. **Text that a save cuts off now lingers.** Save "Keep this. SECRET", and then "Keep this." under
   the same name. A sealed copy that's made before idle time or sign-out has "SECRET", and keeps it.
   The last ticket asks for this, but it matters to a program that stores a copy after each save.
4. **A damaged raw image can still show one learner another's writing.** With one bit changed, Bo's
   "sums" read as Ann's deleted letter. An earlier ticket accepted that for raw images.

## 2027-01-07, a second review, at 2abfc60
I found no new bug, but one promise says too much (item 5 below). The code hasn't changed since the
review above, so its bug and its four questions are still open.

### What I tried
I looked where that review didn't, from separate programs that import the package.
- 1,200 devices that four earlier versions stored in the middle of a turn. Each mounted, read the
  same, took no write to save again, and signed out to the same bytes as in its own version.
- 125,000 turns with up to four plans, each with and without idle time, on devices of under 240
  blocks. They had zeros, writes in pieces, resizes, shares and restarts. Idle time never cost a
  write, so I found no second way to get the bug above.
- A file of over 4 GiB: writing across that mark, cutting, extending, a sealed copy, a share, the
  audit and erasing. The answers were right, and 100,000 small edits of it took under 10 ms.
- Every Unicode character in learners' and files' names, through a restart, the roll and erasing.
- `stet add`, README.md's first example, and a user's own test and release. Nine ways of reaching
  private state or changing the device from outside were all refused by the compiler.
- Calling `idle(1)` until it's done. That grows with about the square of the number of files if
  they've been cut short or have plans, but is still quick: 0.8 s for 400,000 files that were cut
  short, and 1.2 s for 8,000 plans.

### For the owner to decide
I saw each of these. README.md or NOTES.md names the gaps behind 6 to 10.

5. **"Replacing one letter writes one block" is only true of one byte.** In an essay of 20,000
   bytes that begins "Jose", changing that to "José" takes 21 writes, since "é" has two bytes and
   moves the rest. Changing the Cyrillic "а" at byte 1,023 to "я" takes 2. Both follow the ticket's
   rule for a changed block, but not its "must hold", which is rule 14 in NOTES.md and is called
   proved in README.md. Should they say "byte"?
6. **Formatting doesn't wipe a device.** Annabel saves a letter and signs out, and the device is
   formatted again. The roll is empty, but a sealed copy made then has her name and her letter.
   Setting byte 1,024 of the image to 1 brings the file back. A teacher who formats a computer to
   pass it on has to sign out too. Should formatting scrub?
7. **Names that look the same can be two learners.** Give "José" a share of 1 block, and sign in
   with the accent typed as a separate character. That learner gets the common room's 29 blocks,
   and the roll shows "José" twice. Erasing the first succeeds and leaves the second's writing.
   Should README.md tell programs to put names in one form?
8. **A plan keeps a removed file from idle time.** Save "letter", plan 20 bytes for it, and remove
   it. `idle(99)` makes no write, and its name and text are still on the device. An editor that
   plans each save would leave a deleted file there until sign-out. Should removing end the plan?
9. **One bad bit in the tables can defeat a rescue.** On a device of 40 blocks with three learners'
   files, I changed each of the 65,536 bits before the contents. `mount` refused 16,854 of those
   images, which leaves only searching for the text, though no file's contents were touched. In 258
   others a file was missing or wrong, with no warning.
10. **Learners can keep the audit from running,** if nobody has a share. Once Ann has 31 of the 32
    blocks, the audit is refused, and so is the share of 0 and 0 that would keep room for it.
11. **The size of a deleted file can show after sign-out,** though rule 9 says "no trace". Save a
    letter and then "sums", remove the letter and sign out. The sums are in block 13 if the letter
    had 5,000 bytes, in block 17 if it had 9,000, and in block 8 if there was none. No name or
    content shows.
