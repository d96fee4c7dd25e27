// Measures how two snapshots differ, by files and by lines.
import json { Json }
import xxh
import server/store
import ./lines
import ./snapshot { Digest, File }

// What's needed to compare a snapshot, as sorted hashes with their repeats.
pub type Profile {
  paths: List<u64>,
  versions: List<u64>,  // of each path together with its contents
  pub readonly contents: List<u64>,
  pub readonly text_lines: List<lines.Hash>,

  // These aren't measured, but a line is released even if it's inside a release's binary file.
  pub readonly binary_lines: List<lines.Hash>,
}

pub Profile is store.Row, Equal

pub spec fn Profile.has_line(self, hash: lines.Hash) -> Bool {
  @text_lines.has(hash) or @binary_lines.has(hash)
}

pub fn Profile.of(files: [File]) -> Profile {
  claim every hash: lines.Hash {
    result.has_line(hash) == files.any(file => lines.hashes(file.contents).has(hash))
  }

  var text_lines = List<lines.Hash>(), binary_lines = List<lines.Hash>()
  for file in files {
    edit found = if lines.is_binary(file.contents) { binary_lines } else { text_lines }
    found.append(lines.hashes(file.contents))
  }

  Profile {
    paths: files.map(file => xxh.xxh64(file.path)).sorted(),
    versions: files.map(file => xxh.xxh64(snapshot.version_id(file.path, file.sha256))).sorted(),
    contents: files.map(file => contents_hash(file.sha256)).sorted(),
    text_lines: text_lines.sorted(),
    binary_lines: binary_lines.sorted(),
  }
}

pub fn contents_hash(sha256: Digest) -> u64 { xxh.xxh64(sha256) }

// Lines are counted over the whole snapshot, wherever they are in it. So renaming or splitting a
// file changes files but no lines.
pub data Change is Json {
  files_added: Size,
  files_removed: Size,
  files_edited: Size,
  lines_added: Size,
  lines_removed: Size,
}

pub fn change(before: Profile, after: Profile) -> Change {
  same_paths = shared_count(before.paths, after.paths)
  same_lines = shared_count(before.text_lines, after.text_lines)
  Change {
    files_added: after.paths.size - same_paths,
    files_removed: before.paths.size - same_paths,
    files_edited: same_paths - shared_count(before.versions, after.versions),
    lines_added: after.text_lines.size - same_lines,
    lines_removed: before.text_lines.size - same_lines,
  }
}

// What the family tree keeps as small as it can.
pub fn Change.total(self) -> Int {
  @files_added + @files_removed + @files_edited + @lines_added + @lines_removed
}

pub fn Change.reversed(self) -> Change {
  claim result.total() == @total()

  Change {
    files_added: @files_removed,
    files_removed: @files_added,
    files_edited: @files_edited,
    lines_added: @lines_removed,
    lines_removed: @lines_added,
  }
}

// How many items of one sorted list can be paired with an equal item of the other.
fn shared_count(a: [u64], b: [u64]) -> Size {
  var i = 0, j = 0, shared = 0
  while i < a.size and j < b.size {
    (left, right) = (a[i], b[j])
    if left <= right { i += 1 }
    if right <= left { j += 1 }
    if left == right { shared += 1 }
  }

  shared
}
