// Writes tar archives for the other tests.

fn padded(bytes: [u8], size: Size) -> List<u8> {
  var out = copy bytes
  out.grow_to(size, 0)
  out
}

// One member's header and body. `size` is what the header says, if that isn't the body's size.
pub fn entry(
  name: [u8],
  flag: u8,
  body: [u8] = "",
  target: Str = "",
  prefix: Str = "",
  size: Str? = none,
) -> List<u8> {
  size_field = if size is some(stated) { "{stated}" } else { body.size.to_radix(8, 11) }
  start = concat([padded(name, 124), padded(size_field, 24)])
  end = concat([[flag], padded(target, 100), padded("ustar", 88), padded(prefix, 167)])
  checksum = (start + end).sum(byte => Int(byte)) + 8 * Int(' ')
  concat([start, padded(checksum.to_radix(8, 6), 8), end, padded(body, body.size.round_up(512))])
}

pub fn archive(entries: [List<u8>]) -> List<u8> { entries.flatten() + padded("", 1024) }

// Packs files, given as paths and contents, as `tar -c -C FOLDER .` does.
pub fn packed(files: [(Str, Str)]) -> List<u8> {
  archive([entry("./", '5')] + files.map(((path, text)) => entry("./{path}", '0', text)))
}

// The start of a `._` file, as a Mac writes it.
pub const mac_metadata = "\u{0}\u{5}\u{16}\u{7}\u{0}\u{2}\u{0}\u{0}"
