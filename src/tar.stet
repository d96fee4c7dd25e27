// Reads an uncompressed tar archive, in the formats that GNU tar, bsdtar and git write.

const block_size = 512

pub type Kind = folder | file([u8]) | symbolic_link(target: [u8]) | hard_link(target: [u8])

pub data Member { name: List<u8>, kind: Kind }

pub type Unreadable = not_tar | damaged | cut_short | unsupported_member

// What earlier headers have said about the next member.
type Overrides { name: [u8]? = none, target: [u8]? = none, size: Size? = none }

// Returns the files and folders in the order that they're stored. Devices, pipes and the archive's
// label hold no data, and are left out.
pub fn members(archive: [u8]) -> List<Member> {
  var found = List<Member>(), overrides = Overrides {}, at = 0
  loop {
    // Without the closing block, an archive that was cut between two files would look whole.
    header = archive.slice(at, at + block_size)
      else fail if at == 0 { Unreadable.not_tar } else { Unreadable.cut_short }

    if is_zeros(header) {
      // Anything after this would be dropped unnoticed, as when two archives are joined.
      if not is_zeros(archive[at..]) { fail Unreadable.damaged }
      return found
    }

    if not has_right_checksum(header) {
      fail if at == 0 { Unreadable.not_tar } else { Unreadable.damaged }
    }

    at += block_size
    size = data_size(header, overrides) else fail Unreadable.damaged
    if size > archive.size - at { fail Unreadable.cut_short }
    body = archive[at..at + size]
    at += size.round_up(block_size)

    match header[156] {
      'L' => overrides.name = until_nul(body)
      'K' => overrides.target = until_nul(body)
      'x' => overrides = with_pax_records(overrides, body)
      'g' => {}  // This describes the whole archive.
      else => {
        if member(header, overrides, body) is some(next) { found.push(next) }
        overrides = Overrides {}
      }
    }
  }
}

// Returns how many bytes of data follow a header. A member that has none may still state a size, as
// when a folder gives the room that it took, and skipping that much would lose the files after it.
fn data_size(header: [u8], overrides: Overrides) -> Size? {
  require header.size == block_size

  stated = octal(header[124..136])
  match header[156] {
    '1'..='6' | 'V' => 0
    'L' | 'K' | 'x' | 'g' => stated
    else => if is_folder_name(name_of(header, overrides)) { 0 } else { overrides.size else stated }
  }
}

fn member(header: [u8], overrides: Overrides, body: [u8]) -> Member? {
  require header.size == block_size

  name = name_of(header, overrides)
  target = overrides.target else until_nul(header[157..257])
  kind: Kind = match header[156] {
    '0' | '7' | 0 => if is_folder_name(name) { :folder } else { :file(body) }
    '1' => :hard_link(target)
    '2' => :symbolic_link(target)
    '3' | '4' | '6' | 'V' => return none
    '5' => :folder
    else => fail Unreadable.unsupported_member
  }

  Member { name, kind }
}

// The oldest archives mark a folder only by its name.
fn is_folder_name(name: [u8]) -> Bool { name.ends_with("/") }

fn name_of(header: [u8], overrides: Overrides) -> List<u8> {
  require header.size == block_size

  if overrides.name is some(long_name) { return copy long_name }
  (name, prefix) = (until_nul(header[..100]), until_nul(header[345..500]))

  // GNU's format keeps times where POSIX has the prefix.
  is_posix = until_nul(header[257..263]) == "ustar".bytes
  if is_posix and not prefix.is_empty() { concat([prefix, "/", name]) } else { copy name }
}

// Each record is "SIZE key=value\n", where SIZE counts the whole record.
fn with_pax_records(take overrides: Overrides, records: [u8]) -> Overrides {
  var rest = records
  while not rest.is_empty() {
    digits = rest.cut(' ').0
    size = digits.parse_digits(10) else fail Unreadable.damaged
    record = rest.slice(digits.size + 1, size)?.strip_suffix("\n") else fail Unreadable.damaged
    (key, some(value)) = record.cut('=') else fail Unreadable.damaged
    if key.starts_with("GNU.sparse.") { fail Unreadable.unsupported_member }
    if key == "path".bytes { overrides.name = value }
    if key == "linkpath".bytes { overrides.target = value }
    if key == "size".bytes {
      overrides.size = size_in(value, 10) else fail Unreadable.damaged
    }

    rest = rest[size..]
  }

  overrides
}

// The checksum's own field counts as spaces.
fn has_right_checksum(header: [u8]) -> Bool {
  require header.size == block_size

  sum = header[..148].sum(byte => Int(byte)) + 8 * Int(' ') + header[156..].sum(byte => Int(byte))
  octal(header[148..156]) is some(stated) and stated == sum
}

fn octal(field: [u8]) -> Size? { size_in(until_nul(field).trim(), 8) }

fn size_in(digits: [u8], radix: Int) -> Size? {
  require 2 <= radix <= 36

  Size.of(try digits.parse_digits(radix))
}

fn until_nul(field: [u8]) -> [u8] { field[..field.find_or_end(0)] }

fn is_zeros(bytes: [u8]) -> Bool { bytes.all(byte => byte == 0) }
