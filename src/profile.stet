// Measures how two snapshots differ, by files and by lines.
import json { Json }
import xxh
import server/store
import ./lines
import ./snapshot { Digest, File }

// What's needed to compare a snapshot, as sorted hashes with their repeats.
pub type Profile {
  paths: List<u64>,
  versions: List<u64>,  // of each path together with its contents
  pub readonly contents: List<u64>,
  pub readonly text_lines: List<lines.Hash>,

  // These aren't measured, but a line is released even if it's inside a release's binary file.
  pub readonly binary_lines: List<lines.Hash>,
}

pub Profile is store.Row, Equal

pub spec fn Profile.has_line(self, hash: lines.Hash) -> Bool {
  @text_lines.has(hash) or @binary_lines.has(hash)
}

pub spec fn Profile.has_lines_of(self, contents: [u8]) -> Bool {
  every line in lines.of(contents) { @has_line(lines.hash(line)) }
}

pub fn Profile.of(files: [File]) -> Profile {
  claim every file in files { result.has_lines_of(file.contents) }
  claim result.is_well_formed()
  claim every hash: lines.Hash {
    result.has_line(hash) == files.any(file => lines.hashes(file.contents).has(hash))
  }

  var text_lines = List<lines.Hash>(), binary_lines = List<lines.Hash>()
  for done, file in files {
    invariant every hash: lines.Hash {
      (text_lines.has(hash) or binary_lines.has(hash))
        == any at in 0..done { lines.hashes(files[at].contents).has(hash) }
    }

    invariant every at in 0..done {
      every line in lines.of(files[at].contents) {
        text_lines.has(lines.hash(line)) or binary_lines.has(lines.hash(line))
      }
    }

    edit found = if lines.is_binary(file.contents) { binary_lines } else { text_lines }
    found.append(lines.hashes(file.contents))
  }

  Profile {
    paths: files.map(file => xxh.xxh64(file.path)).sorted(),
    versions: files.map(file => xxh.xxh64(snapshot.version_id(file.path, file.sha256))).sorted(),
    contents: files.map(file => contents_hash(file.sha256)).sorted(),
    text_lines: text_lines.sorted(),
    binary_lines: binary_lines.sorted(),
  }
}

pub fn contents_hash(sha256: Digest) -> u64 { xxh.xxh64(sha256) }

// Lines are counted over the whole snapshot, wherever they are in it. So renaming or splitting a
// file changes files but no lines.
pub data Change is Json {
  files_added: Size,
  files_removed: Size,
  files_edited: Size,
  lines_added: Size,
  lines_removed: Size,
}

pub const no_change = Change {
  files_added: 0,
  files_removed: 0,
  files_edited: 0,
  lines_added: 0,
  lines_removed: 0,
}

pub spec fn Profile.is_well_formed(self) -> Bool {
  @versions.size == @paths.size
    and is_ascending(@paths)
    and is_ascending(@versions)
    and is_ascending(@text_lines)
}

spec fn is_ascending(hashes: [u64]) -> Bool {
  every i in 0..hashes.size, j in i..hashes.size { hashes[i] <= hashes[j] }
}

// How many items of `a` are left once each item of `b` has taken an equal one away.
spec fn surplus(a: [u64], b: [u64]) -> Int {
  decreases a.size
  claim 0 <= result <= a.size
  claim if b.size == 0 { result == a.size }

  first = a.first() else return 0
  if b.find(first) is some(at) { surplus(a[1..], b.without(at)) } else { 1 + surplus(a[1..], b) }
}

// Whether this counts just the paths and the lines that one side has and the other lacks. A file is
// edited if its version is gone and its path isn't.
pub spec fn Change.leads(self, before: Profile, after: Profile) -> Bool {
  @files_added == surplus(after.paths, before.paths)
    and @files_removed == surplus(before.paths, after.paths)
    and @files_edited == max(surplus(before.versions, after.versions) - @files_removed, 0)
    and @files_edited == max(surplus(after.versions, before.versions) - @files_added, 0)
    and @lines_added == surplus(after.text_lines, before.text_lines)
    and @lines_removed == surplus(before.text_lines, after.text_lines)
}

pub fn change(before: Profile, after: Profile) -> Change {
  // Volunteers choose a release's hashes, and mustn't be able to make the tree fail.
  claim never panics
  claim if before.is_well_formed() and after.is_well_formed() { result.leads(before, after) }

  same_paths = shared_count(before.paths, after.paths)

  // Versions whose hashes collide can seem shared when their paths aren't.
  same_versions = min(shared_count(before.versions, after.versions), same_paths)
  same_lines = shared_count(before.text_lines, after.text_lines)
  Change {
    files_added: after.paths.size - same_paths,
    files_removed: before.paths.size - same_paths,
    files_edited: same_paths - same_versions,
    lines_added: after.text_lines.size - same_lines,
    lines_removed: before.text_lines.size - same_lines,
  }
}

// The files and the lines that differ.
pub spec fn distance(a: Profile, b: Profile) -> Int {
  claim every change: Change {
    if change.leads(a, b) { change.total() == result }
  }

  surplus(b.paths, a.paths)
    + max(surplus(a.versions, b.versions), surplus(a.paths, b.paths))
    + surplus(a.text_lines, b.text_lines)
    + surplus(b.text_lines, a.text_lines)
}

// What the family tree keeps as small as it can.
pub fn Change.total(self) -> Int {
  @files_added + @files_removed + @files_edited + @lines_added + @lines_removed
}

pub fn Change.reversed(self) -> Change {
  claim result.total() == @total()
  claim every before: Profile, after: Profile {
    result.leads(after, before) == @leads(before, after)
  }

  Change {
    files_added: @files_removed,
    files_removed: @files_added,
    files_edited: @files_edited,
    lines_added: @lines_removed,
    lines_removed: @lines_added,
  }
}

// How many items of one sorted list can be paired with an equal item of the other.
fn shared_count(a: [u64], b: [u64]) -> Size {
  claim if is_ascending(a) and is_ascending(b) {
    result == a.size - surplus(a, b) and result == b.size - surplus(b, a)
  }

  var i = 0, j = 0, shared = 0
  while i < a.size and j < b.size {
    invariant if is_ascending(a) and is_ascending(b) {
      surplus(a, b) == i - shared + surplus(a[i..], b[j..])
        and surplus(b, a) == j - shared + surplus(b[j..], a[i..])
    }

    proof lesser_is_surplus(a[i..], b[j..])
    proof lesser_is_surplus(b[j..], a[i..])
    (left, right) = (a[i], b[j])
    if left <= right { i += 1 }
    if right <= left { j += 1 }
    if left == right { shared += 1 }
  }

  shared
}

proof fn lesser_is_surplus(a: [u64], b: [u64]) {
  require a.size > 0 and b.size > 0
  claim if is_ascending(b) and a[0] < b[0] {
    surplus(a, b) == 1 + surplus(a[1..], b) and surplus(b, a) == surplus(b, a[1..])
  }

  claim if a[0] == b[0] { surplus(a, b) == surplus(a[1..], b[1..]) }
}
