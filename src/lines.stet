// What counts as a line. Two lines are the same if their bytes are, apart from how they end.
import xxh

// Equal lines have equal hashes. So if two different lines ever collide, one may be taken for
// released, but a released line is never taken for unreleased.
pub type Hash = u64

pub spec fn of(contents: [u8]) -> List<[u8]> {
  claim result.size <= contents.size and every line in result { line.size <= contents.size }

  lines_from(contents, 0)
}

// A line ends with LF, with CR LF as on Windows, or with CR as on old Macs. The last needs no
// ending.
spec fn lines_from(contents: [u8], start: Int) -> List<[u8]> {
  decreases contents.size - start
  claim result.size <= max(contents.size - start, 0)
    and every line in result { line.size <= contents.size }

  if not (0 <= start < contents.size) { return [] }
  end = line_end(contents, start)
  ending_size = if appears_at(contents, "\r\n", end) { 2 } else { 1 }
  [contents[start..end]] + lines_from(contents, end + ending_size)
}

spec fn line_end(contents: [u8], at: Int) -> Int {
  require 0 <= at <= contents.size
  decreases contents.size - at
  claim at <= result <= contents.size

  if contents.get(at) is none | some('\n' | '\r') { at } else { line_end(contents, at + 1) }
}

pub fn split(contents: [u8]) -> List<[u8]> {
  claim result == of(contents)

  // No text is passed over, and no ending is taken for text.
  claim result.flat_map(line => line) == contents.filter(byte => byte is not '\n' | '\r')

  var found = List<[u8]>(), start = 0
  for at, byte in contents {
    invariant 0 <= start <= at and line_end(contents, start) == line_end(contents, at)

    // After the CR of a CR LF, the next line starts one byte later than `start` says.
    spec is_inside_ending = at > 0 and appears_at(contents, "\r\n", at - 1)

    invariant found + lines_from(contents, if is_inside_ending { at + 1 } else { start })
      == lines_from(contents, 0)
    invariant found.flat_map(line => line) + contents[start..at]
      == contents[..at].filter(byte => byte is not '\n' | '\r')

    if byte is not '\n' | '\r' { continue }
    if not ends_crlf(contents, at) { found.push(contents[start..at]) }
    start = at + 1
  }

  if start < contents.size { found.push(contents[start..]) }
  found
}

// The size of `split`'s list, without the memory that it would take.
pub fn count(contents: [u8]) -> Size {
  var total = if contents.last() is none | some('\n' | '\r') { 0 } else { 1 }
  for at, byte in contents {
    if byte is '\n' | '\r' and not ends_crlf(contents, at) { total += 1 }
  }

  total
}

fn ends_crlf(contents: [u8], at: Size) -> Bool {
  at > 0 and contents[at] == '\n' and contents[at - 1] == '\r'
}

pub fn hash(line: [u8]) -> Hash { xxh.xxh64(line) }

pub fn hashes(contents: [u8]) -> List<Hash> {
  claim result == of(contents).map(line => hash(line))

  split(contents).map(line => hash(line))
}

pub fn is_binary(contents: [u8]) -> Bool { contents.has(0) }
