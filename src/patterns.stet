// The patterns by which executors ignore clutter. README.md says what they match.
import glob
import server/store

pub const max_patterns = 100
pub const max_pattern_chars = 200

type Pattern {
  text: Text,
  keeps: Bool,
  is_from_top: Bool,
  is_for_folders: Bool,
  names: List<Text>,  // There's just one, unless it's matched from the top.
}

pub Pattern is store.Row, Equal

// `bad_pattern` has the position of the first one.
pub type Refusal = bad_pattern(Size) | too_many

pub type Patterns { list: List<Pattern> }

pub Patterns is store.Row, Equal

pub fn Patterns.new() -> Patterns { Patterns { list: [] } }

pub fn parse(texts: [Text]) -> Patterns {
  var list = List<Pattern>()
  for at, text in texts {
    list.push(parse_pattern(text) else fail Refusal.bad_pattern(at))
  }

  if list.size > max_patterns { fail Refusal.too_many }
  Patterns { list }
}

fn parse_pattern(text: Str) -> Pattern? {
  if text.char_count() > max_pattern_chars { return none }
  if text.contains("**") or text.has('[') or text.has('\\') { return none }

  rest = text.strip_prefix("!") else text
  path = rest.strip_suffix("/") else rest
  names = (path.strip_prefix("/") else path).split('/').map(name => "{name}")
  if names.any(name => name is "" | "." | "..") { return none }
  Pattern {
    text,
    keeps: text.starts_with("!"),
    is_from_top: path.has('/'),
    is_for_folders: rest.ends_with("/"),
    names,
  }
}

pub fn Patterns.is_empty(self) -> Bool { @list.is_empty() }

pub fn Patterns.texts(self) -> List<Text> { @list.map(pattern => pattern.text) }

// Returns the position of the last pattern that matches a file.
pub fn Patterns.decider(self, path: Str) -> Size? {
  if @is_empty() { return none }
  names = path.split('/').list()
  @list.find_last_where(pattern => pattern.matches(path, names))
}

pub fn Patterns.ignores(self, path: Str) -> Bool {
  claim if @is_empty() { not result }

  @decider(path) is some(at) and not @list[at].keeps
}

// With more names than this, one search of the path is quicker than a test of each name.
const few_names = 16

// Whether it matches a file, or a folder that the file is under. `parts` are the path's names.
fn Pattern.matches(self, path: Str, parts: [Str]) -> Bool {
  if parts.size > few_names and not could_be_in(path, @names[0]) { return false }

  names = if @is_for_folders { parts[..parts.size - 1] } else { parts }
  if not @is_from_top { return names.any(name => is_spelled_by(name, @names[0])) }

  if @names.size > names.size { return false }
  for at, wanted in @names {
    if not is_spelled_by(names[at], wanted) { return false }
  }

  true
}

// An upload may have millions of names, and most fail at their first or last byte. A call for each
// would take longer than those tests, so this is inline.
inline fn is_spelled_by(name: Str, wanted: Str) -> Bool {
  if wanted.bytes.last() is some(last) and last is not '*' | '?' and name.bytes.last() != last {
    return false
  }

  if wanted.get(0) is some(first) and first is not '*' | '?' and name.get(0) != first {
    return false
  }

  could_be_in(name, wanted) and glob.matches_wildcard(wanted, name)
}

const wildcards = ascii_set("*?")

// Whether the text has the first run of plain characters in `wanted`, as any match has to.
fn could_be_in(text: Str, wanted: Str) -> Bool {
  rest = wanted.bytes[wanted.bytes.skip(0, wildcards)..]
  text.bytes.contains(rest[..rest.find_in(wildcards) else rest.size])
}
