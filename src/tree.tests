// Reads captions back by NOTES.md's rule, with none of the code that writes them.

const bare = ascii_set("abcdefghijklmnopqrstuvwxyzABCDEFGHIJKLMNOPQRSTUVWXYZ0123456789.-_")

// Returns the name at the start of the text, and what follows it.
fn read_name(text: Str) -> (Text, Str) {
  if not text.starts_with(`"`) {
    end = text.skip(0, bare)
    return ("{text[..end]}", text[end..])
  }

  var name = "", rest = text[1..]
  while not rest.starts_with(`"`) {
    if rest.starts_with(`\\`) or rest.starts_with(`\"`) {
      name.add(rest[1..2])
      rest = rest[2..]
    } else if rest.strip_prefix(`\u{`)?.cut('}') is some((digits, some(later))) {
      name.push_char(
        Char.of(u32(digits.parse_digits(16) else panic("not hex"))) else panic("no Char")
      )
      rest = later
    } else {
      (char, size) = rest.bytes.decode_char(0) else panic("a quote isn't closed")
      expect char != '\\' and not char.is_unsafe_to_print()
      name.push_char(char)
      rest = rest[size..]
    }
  }

  expect name.skip(0, bare) < name.size
  (name, rest[1..])
}

fn read_names(line: Str) -> List<Text> {
  var names = List<Text>(), rest = line
  loop {
    (name, later) = read_name(rest.strip_prefix("release ") else panic("no kind in {line}"))
    names.push(name)
    if later.is_empty() { return names }
    rest = later.strip_prefix(" = ") else panic("stray text in {line}")
  }
}

const misleading_parts: [Str] = [
  " = release ",
  "  * unreleased",
  "└── ",
  `"`,
  `\`,
  `\u{a}`,
  `\x{fe}`,
  "\n",
  "\u{202e}",
  "1.0-a_Z",
]

type NamePart = misleading(u8) | other(Char)
type NameParts = List<NamePart> where 1 <= it.size <= 6

fn name_of(parts: NameParts) -> Text {
  parts
    .map(part => match part {
      :misleading(at) => "{misleading_parts[at % misleading_parts.size]}"
      :other(char) => "{char}"
    })
    .join("")
}

test "a caption reads back as just its uploads' names" (first: NameParts, more: List<NameParts>) {
  names = [name_of(first)] + more.map(name_of)
  place = PlaceView {
    fingerprint: "",
    uploads: names.map(name => UploadView { id: "", kind: :release, name, uploader: "val" }),
    files: 1,
    lines: 1,
    ignored_files: 0,
    unreleased_files: 0,
    unreleased_lines: 0,
    parent: none,
    change: none,
  }

  expect read_names(caption(place)) == names
}
