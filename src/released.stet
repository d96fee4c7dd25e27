// Tells the material that some release has from the material that none has.
import ./lines
import ./profile { Profile }
import ./snapshot { Digest }

// All that's in the releases, whichever files they have it in. It's gathered for each request and
// never saved, so it can't be out of date.
pub type Released { lines: Set<lines.Hash>, contents: Set<u64> }

pub spec fn Released.has_line(self, hash: lines.Hash) -> Bool { @lines.has(hash) }

pub fn Released.new() -> Released {
  claim every hash: lines.Hash { not result.has_line(hash) }

  Released { lines: Set(), contents: Set() }
}

pub fn Released.add(edit self, release: Profile) {
  claim every hash: lines.Hash {
    @has_line(hash) == ((old self).has_line(hash) or release.has_line(hash))
  }

  @lines.extend(release.text_lines)
  @lines.extend(release.binary_lines)
  @contents.extend(release.contents)
}

pub fn Released.has_file(self, sha256: Digest) -> Bool {
  @contents.has(profile.contents_hash(sha256))
}

// Returns the positions of the unreleased lines among a file's lines, in order.
pub fn Released.missing_from(self, file_lines: [[u8]]) -> List<Size> {
  claim every at in result { at < file_lines.size }
  claim every i in 0..result.size, j in i + 1..result.size { result[i] < result[j] }
  claim every at, line in file_lines { result.has(at) == not @has_line(lines.hash(line)) }

  var missing = List<Size>()
  for at, line in file_lines {
    if not @lines.has(lines.hash(line)) { missing.push(at) }
  }

  missing
}

pub data Tally { files: Size, lines: Size }

// Counts a snapshot's unreleased files, and the unreleased lines in its text files.
pub fn Released.tally(self, copy_profile: Profile) -> Tally {
  Tally {
    files: copy_profile.contents.count(hash => not @contents.has(hash)),
    lines: copy_profile.text_lines.count(hash => not @lines.has(hash)),
  }
}
