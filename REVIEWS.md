# Reviews

## 2027-01-07, at c7d63d0
I found one small bug, and no lost data, leak, panic or slow call.

### What I tried
All of it was from a separate program that imports the package.
- 750,000 random calls beside a new model and a new reader of the raw device. They had runs of
  zeros, saves with little changed, the longest names, names of NULs, shares, erasing, audits,
  restarts and formatting over a used device. Contents, writes of contents and scrubbing were right.
  The version from before unchanged blocks were skipped gave the same refusals and free counts.
- Sizes and positions of 2^56, the smallest devices, a sealed copy saved as a file, and writing and
  names that look like the audit's marks.
- 300,000 raw images with damaged tables. Those that mounted could be read and saved again, and
  audited and erased if they had room for any files.
- A device of 1 GiB, with a file of 800 MB and then with 5,000 shares. No call took over 2 s.

### Bug: idle time can cost an extra write, though the save that follows was planned
It's minor: a few writes of wear, and nothing is left after sign-out.

**Input.** Format a device of 1,024 blocks for 64 files, and sign in as "ann". Save "draft" (2,048
letters), "book" (300,000), "note 1" (3) and "note 2" (3), in that order. Remove all but "book".
Then call `plan_write("final", 2048)` and `idle(99)`, save 2,048 letters as "final", and sign out.

**The right answer** is 8 writes from the plan on, of which 2 are scrubbing. That's what it takes
without the `idle`, and README.md says that "idle time costs no extra write, if the writes that
follow it were planned".

**The program** takes 9, of which 3 are scrubbing: 2 in idle time, 6 to save and 1 at sign-out.

In 400 random turns on a device of 20,000 blocks, idle time added 1 to 3 writes to a planned save
31 times, and saved 1 to 4 writes 130 times. It also happens in the version from before unchanged
blocks were skipped. The tests of this rule only use a device of 22 blocks.

### For the owner to decide
README.md or NOTES.md names each of these gaps, and I saw each one.
1. **A learner can't always be erased.** Annabel has no share. She removes her only file, and the
   computer restarts before she signs out. `erase("annabel")` says that she isn't on the roll, while
   her name and her letter are still on the device. A teacher could take that to mean that nothing
   of hers is left. Should erasing scrub then too?
2. **The next turn can begin with those remnants.** After that restart, Bo signs in and her letter
   is still on the raw device, though none of his calls can read it. Should signing in scrub first?
3. **Text that a save cuts off now lingers.** Save "Keep this. SECRET", and then "Keep this." under
   the same name. A sealed copy that's made before idle time or sign-out has "SECRET", and keeps it.
   The last ticket asks for this, but it matters to a program that stores a copy after each save.
4. **A damaged raw image can still show one learner another's writing.** With one bit changed, Bo's
   "sums" read as Ann's deleted letter. An earlier ticket accepted that for raw images.
