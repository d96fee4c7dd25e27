// What counts as a line. Two lines are the same if their bytes are, apart from how they end.
import xxh

// Equal lines have equal hashes. So if two different lines ever collide, one may be taken for
// released, but a released line is never taken for unreleased.
pub type Hash = u64

// A line ends with LF, with CR LF as on Windows, or with CR as on old Macs.
pub fn split(contents: [u8]) -> List<[u8]> {
  var found = List<[u8]>(), start = 0
  for at, byte in contents {
    if byte is not '\n' | '\r' { continue }
    if not ends_crlf(contents, at) { found.push(contents[start..at]) }
    start = at + 1
  }

  if start < contents.size { found.push(contents[start..]) }
  found
}

// The size of `split`'s list, without the memory that it would take.
pub fn count(contents: [u8]) -> Size {
  var total = if contents.last() is none | some('\n' | '\r') { 0 } else { 1 }
  for at, byte in contents {
    if byte is '\n' | '\r' and not ends_crlf(contents, at) { total += 1 }
  }

  total
}

fn ends_crlf(contents: [u8], at: Size) -> Bool {
  at > 0 and contents[at] == '\n' and contents[at - 1] == '\r'
}

pub fn hash(line: [u8]) -> Hash { xxh.xxh64(line) }

pub fn hashes(contents: [u8]) -> List<Hash> { split(contents).map(line => hash(line)) }

pub fn is_binary(contents: [u8]) -> Bool { contents.has(0) }
