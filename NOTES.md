# Notes

## Rules that must always hold
1. When I make a file longer, the new part is all zeros.
2. Once I've signed out, no name or content that I deleted is anywhere on the device, or in a sealed
   copy that's made after that.
3. I'm never given a block that still holds what someone else wrote.
4. Nobody else can list, read or change my files. Only erasing me deletes them for me, or ends my
   share.
5. What I keep reads back as I wrote it, whatever is scrubbed, and a refused call changes nothing.
6. Scrubbing only writes to a block that holds remnants, writes it once, and skips it if it's about
   to be overwritten anyway.
7. If I plan a save of text, make it and sign out, idle time between the plan and the save never
   adds to the writes.
8. If I save a file just as it is, nothing is written to the device. If I've replaced one byte with
   another, just one block is.
9. If I have a share, I can always fill it and never pass it, and no answer about my files or my
   room depends on other learners.
10. If erasing me succeeds, or says that there's no learner with my name on the roll, the device
    holds no remnant and nothing of mine, not even my name. Everyone else's files and shares are as
    they were.
11. Once I've formatted a device, nothing that it held before is on it.
12. A sealed copy loads as exactly the device that was stored, and one that an accident has changed
    is refused.
13. The audit doesn't pass a device that kept the marked text, or that held remnants when it began.
14. While anyone has a share, the audit has room.

## Other rules

### Names and files
- A name can have any character, and "/" means nothing special.
- `list` and `roll` give names in the order of their bytes.
- `rename` never replaces another file.
- A read stops at the file's end, and a write of no bytes changes nothing, even past the end.

### Writes
- Rules 1 and 3 outrank skipping a block that hasn't changed. But a block that isn't written, and
  whose remnants all come after any zeros that it gains, keeps them until idle time or sign-out.
- Formatting writes the header, and each other block that isn't all zeros. Those count as scrubbing
  writes, apart from the header and the bits that say which file numbers are in use.

### Plans and idle time
- A plan ends at any save of its file, when a write gets that far, when its file is removed or at
  sign-out. It goes with the name, so it doesn't follow a rename.
- A size of 0 cancels a plan, so an empty save can't be planned. A new file that's written in pieces
  has to be planned after its first save, or idle time scrubs blocks that the rest will overwrite.
- A plan holds no space and no file number, and a new file can be planned with no number free.
- Idle time skips every block that a planned write might reach, even one that won't change. While a
  plan changes how many blocks a file has, it leaves all the old links too.
- A plan for less than a file's size is taken to be a save that shortens it, so idle time leaves
  its record's block and its last block.
- Idle time scrubs freed blocks from the lowest up, or from the highest down while a plan needs any.
- `idle` and `sign_out` also work when nobody is signed in.

### Shares and erasing
- A share of 0 and 0 is still a share, and its learner can save nothing.
- Giving a share doesn't scrub the device.
- Erasing leaves a learner's name wherever someone else has written it in a file, or a file's name.

### Mounting and sealed copies
- `mount` doesn't repair a device. Stray bytes in a file's slot or record, outside what the file
  uses, are remnants. So is anything in the slot that has a share's number.
- Shares are damaged if a learner has two, or uses more than theirs, or if the common room is below
  zero. `audit.sweep` accepts the last, since the audit sweeps while it's using its own room.
- A version of this package from before shares refuses a device that has any, as damaged.
- A loaded device counts its writes from 0. Any device can be sealed, formatted or not.
  `Device.from_image` refuses a sealed copy.

### The audit
- The audit needs room for one more file of two blocks. One that's refused reports nothing, so use
  `audit.sweep` to look for remnants on a full device.
- If the audit begins with remnants, it still runs every trial and scrubs the device, so the next
  one passes. The report never has their bytes. Just above its verdict, it prints "Places with
  remnants before the audit: N", where N counts a sweep's findings.
