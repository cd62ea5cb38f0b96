// The terms that a file system's claims are written in. They're worked out apart from the code that
// they check, and never run.

part of leftovers

// The room that's promised to the audit. It's stated apart from `budget.audit_room`, so that the
// claims would catch a slip there.
const audit_blocks = 2
const audit_files = 1

// Who is signed in.
pub spec fn FileSystem.learner(self) -> Text? { @session?.learner }

// What the device holds for a learner's file, or none if they have no file with this name.
pub spec fn FileSystem.file_of(self, owner: Str, name: Str) -> [u8]? {
  @volume.contents(try number_of(@volume.files, owner, name))
}

// The same, for the learner who's signed in. It's none if nobody is.
pub spec fn FileSystem.file(self, name: Str) -> [u8]? { @file_of(try @learner(), name) }

// Whether every learner has just the files that they had.
pub spec fn FileSystem.keeps_files(self, before: FileSystem) -> Bool {
  every owner: Text {
    every name: Text { @file_of(owner, name) == before.file_of(owner, name) }
  }
}

// Whether the same learner is signed in, and their files with other names are as they were.
pub spec fn FileSystem.only_changed(self, before: FileSystem, names: [Str]) -> Bool {
  @learner() == before.learner()
    and every name: Text { names.has(name) or @file(name) == before.file(name) }
}

pub spec fn FileSystem.share_of(self, owner: Str) -> Room? { @volume.shares.size_of(owner) }

pub type Usage = catalog.Usage

// How many blocks and files a learner uses.
pub spec fn FileSystem.usage_of(self, owner: Str) -> Usage { usage_in(@volume.files, owner) }

pub spec fn FileSystem.is_on_roll(self, owner: Str) -> Bool {
  @share_of(owner) is not none or any name: Text { @file_of(owner, name) is not none }
}

// Whether everyone but this learner has just the files and the share that they had.
pub spec fn FileSystem.keeps_others(self, before: FileSystem, learner: Str) -> Bool {
  every owner: Text {
    if owner != learner {
      @share_of(owner) == before.share_of(owner)
        and every name: Text { @file_of(owner, name) == before.file_of(owner, name) }
    }
  }
}

pub spec fn is_valid_name(name: Str) -> Bool { 1 <= name.size <= max_name_size }

// This is only true inside `audit.run`.
pub spec fn FileSystem.is_in_audit(self) -> Bool { @is_auditing }

pub spec fn FileSystem.has_shares(self) -> Bool { not @volume.shares.is_empty() }

// Whether this much would still be free, if every learner filled their share.
spec fn FileSystem.can_spare(self, blocks: Int, files: Int) -> Bool {
  @volume.unshared_blocks() >= blocks and @volume.unshared_files() >= files
}

// Whether this share covers the learner's files, and would leave a common room of at least zero.
pub spec fn FileSystem.allows_share(self, learner: Str, blocks: Int, files: Int) -> Bool {
  used = @usage_of(learner)
  used.blocks <= blocks
    and used.files <= files
    and if @share_of(learner) is some(had) {
      @can_spare(blocks - had.blocks + audit_blocks, files - had.files + audit_files)
    } else {
      // A new share takes a file number too.
      @can_spare(blocks - used.blocks + audit_blocks, files - used.files + audit_files + 1)
    }
}

// How many more blocks the learner can take. With a share, that depends on nobody else.
pub spec fn FileSystem.blocks_left(self) -> Int {
  if @learner() is some(learner) and @share_of(learner) is some(share) {
    share.blocks - @usage_of(learner).blocks
  } else {
    @volume.unshared_blocks() - if @has_shares() and not @is_auditing { audit_blocks } else { 0 }
  }
}

// The same, for files.
pub spec fn FileSystem.files_left(self) -> Int {
  if @learner() is some(learner) and @share_of(learner) is some(share) {
    share.files - @usage_of(learner).files
  } else {
    @volume.unshared_files() - if @has_shares() and not @is_auditing { audit_files } else { 0 }
  }
}

// Whether this many bytes would fit in the blocks that are left and those that the file already
// has.
pub spec fn FileSystem.has_room(self, name: Str, size: Int) -> Bool {
  size <= (@blocks_left() + (@file(name)?.size else 0).ceil_div(block_size)) * block_size
}

pub proof fn nobody_passes_their_share(fs: FileSystem, learner: Str) {
  claim if fs.share_of(learner) is some(share) {
    fs.usage_of(learner).blocks <= share.blocks and fs.usage_of(learner).files <= share.files
  }
}
