# Notes

## Open questions
- **Who may sign in?** The spec doesn't say how learners prove who they are. The package believes
  the name that it's given, so passwords are the job of the program that imports it.
- **How does the scrubber know that a block is about to be overwritten?** The spec doesn't say.
  Here the program announces a write before it makes it. New data also goes to blocks that hold
  remnants first, announced or not.
- **Should live files be hidden from someone who has the raw device?** The spec only speaks of
  deleted ones, so nothing is encrypted.

## Rules that must always hold
1. When I make a file longer, the new part is all zeros.
2. Once I've signed out, no name or content that I deleted is anywhere on the device.
3. I'm never given a block that still holds what someone else wrote.
4. Nobody else can list, read or change my files.
5. What I keep reads back as I wrote it, whatever is scrubbed, and a refused call changes nothing.
6. Scrubbing only writes to a block that holds remnants, writes it once, and skips it if it's about
   to be overwritten anyway.
7. The audit doesn't pass a device that kept the marked text.

## Other rules
- Names of learners and files are compared byte for byte, so "Ann" and "ann" are two learners. A
  name can have any character, and "/" means nothing special.
- `list` gives names in the order of their bytes.
- `rename` never replaces another file.
- A read stops at the file's end, and a write of no bytes changes nothing, even past the end.
- Blocks and file numbers are shared by all the learners, with no quotas. Zeros take space too.
- `idle` and `sign_out` also work when nobody is signed in, as after a restart.
- A plan ends when its file is saved or written that far, or at sign-out. It doesn't hold any space,
  or a file number, and a new file can be planned even if no number is free.
  While a plan changes how many blocks a file has, idle time leaves all the old links for later. A
  plan for less than a file's size is taken to be a save that shortens it, so its record's block and
  its last block are left too.
  A save of no bytes can't be planned, since a size of 0 cancels a plan.
- `mount` refuses a device whose tables are damaged, and doesn't repair it.
- The audit needs room for one more file of two blocks. Its sign-outs scrub the whole device, so use
  `audit.sweep` to see what was there before.
