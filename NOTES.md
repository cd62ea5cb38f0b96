# Notes

## Open questions
None.

## Rules that must always hold
1. When I make a file longer, the new part is all zeros.
2. Once I've signed out, no name or content that I deleted is anywhere on the device.
3. I'm never given a block that still holds what someone else wrote.
4. Nobody else can list, read or change my files.
5. What I keep reads back as I wrote it, whatever is scrubbed, and a refused call changes nothing.
6. Scrubbing only writes to a block that holds remnants, writes it once, and skips it if it's about
   to be overwritten anyway.
7. The audit doesn't pass a device that kept the marked text, or that held remnants when it began.
8. A sealed copy loads as exactly the device that was stored, and one that an accident has changed
   is refused.
9. A sealed copy that's made after I sign out holds no trace of what I deleted.

## Other rules
- Names of learners and files are compared byte for byte, so "Ann" and "ann" are two learners. A
  name can have any character, and "/" means nothing special.
- `list` gives names in the order of their bytes.
- `rename` never replaces another file.
- A read stops at the file's end, and a write of no bytes changes nothing, even past the end.
- Blocks and file numbers are shared by all the learners, with no quotas. Zeros take space too.
- `idle` and `sign_out` also work when nobody is signed in, as after a restart.
- A plan ends at any save of its file, when a write gets that far, or at sign-out. It goes with the
  name, so it outlasts a remove, and doesn't follow a rename.
- A size of 0 cancels a plan, so an empty save can't be planned. A new file that's written in pieces
  has to be planned after its first save, or idle time scrubs blocks that the rest will overwrite.
- A plan holds no space and no file number, and a new file can be planned with no number free.
- While a plan changes how many blocks a file has, idle time leaves all the old links for later.
- A plan for less than a file's size is taken to be a save that shortens it, so idle time leaves
  its record's block and its last block too.
- `mount` refuses a device whose tables are inconsistent, and doesn't repair it. Stray bytes in a
  file's slot or record, outside what the file uses, are remnants.
- A sealed copy depends only on the device's present bytes, so a loaded device counts its writes
  from 0. Any device can be sealed, formatted or not. `Device.from_image` refuses a sealed copy.
- The audit needs room for one more file of two blocks. One that's refused reports nothing, so use
  `audit.sweep` to look for remnants on a full device.
- If the audit begins with remnants, it still runs every trial and scrubs the device, so the next
  one passes. The report says where they were, and never their bytes. Just above its verdict, it
  prints "Places with remnants before the audit: N", where N counts a sweep's findings.
