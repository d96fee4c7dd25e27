// The patterns by which executors ignore clutter. README.md says what they match.
import glob
import server/store

pub const max_patterns = 100
pub const max_pattern_chars = 200

type Pattern {
  text: Text,
  keeps: Bool,
  is_from_top: Bool,
  is_for_folders: Bool,

  // Each may have wildcards, and matches one part of a path. There's just one, unless the pattern
  // is matched from the top.
  names: List<Text>,
}

pub Pattern is store.Row, Equal

// `bad_pattern` has the position of the first one.
pub type Refusal = bad_pattern(Size) | too_many

pub type Patterns { list: List<Pattern> }

pub Patterns is store.Row, Equal

pub fn Patterns.new() -> Patterns { Patterns { list: [] } }

pub fn parse(texts: [Text]) -> Patterns {
  var list = List<Pattern>()
  for at, text in texts {
    list.push(parse_pattern(text) else fail Refusal.bad_pattern(at))
  }

  if list.size > max_patterns { fail Refusal.too_many }
  Patterns { list }
}

fn parse_pattern(text: Str) -> Pattern? {
  if text.char_count() > max_pattern_chars { return none }
  if text.contains("**") or text.has('[') or text.has('\\') { return none }

  rest = text.strip_prefix("!") else text
  path = rest.strip_suffix("/") else rest
  names = (path.strip_prefix("/") else path).split('/').map(name => "{name}")
  if names.any(name => name is "" | "." | "..") { return none }
  Pattern {
    text,
    keeps: text.starts_with("!"),
    is_from_top: path.has('/'),
    is_for_folders: rest.ends_with("/"),
    names,
  }
}

pub fn Patterns.is_empty(self) -> Bool { @list.is_empty() }

pub fn Patterns.texts(self) -> List<Text> { @list.map(pattern => pattern.text) }

// A file's path, which is split at its slashes just once for all of the patterns.
type SplitPath { whole: Str, parts: List<Str> }

fn SplitPath.folders(self) -> [Str] { @parts[..@parts.size - 1] }

// Returns the position of the last pattern that matches a file.
pub fn Patterns.decider(self, path: Str) -> Size? {
  if @is_empty() { return none }
  split = SplitPath { whole: path, parts: path.split('/').list() }
  @list.find_last_where(pattern => pattern.matches(split))
}

pub fn Patterns.ignores(self, path: Str) -> Bool {
  claim if @is_empty() { not result }

  @decider(path) is some(at) and not @list[at].keeps
}

// With more parts than this, one search of the whole path is quicker than a test of each part.
const few_parts = 16

// Whether it matches a file, or a folder that the file is under.
fn Pattern.matches(self, path: SplitPath) -> Bool {
  if path.parts.size > few_parts and not could_be_in(path.whole, @names[0]) { return false }

  parts = if @is_for_folders { path.folders() } else { path.parts[..] }
  if not @is_from_top { return parts.any(part => is_spelled_by(part, @names[0])) }

  if @names.size > parts.size { return false }
  for at, name in @names {
    if not is_spelled_by(parts[at], name) { return false }
  }

  true
}

// An upload's paths may have millions of parts, and most fail at their first or last byte. A call
// for each would take longer than those tests, so this is inline.
inline fn is_spelled_by(part: Str, name: Str) -> Bool {
  if name.bytes.last() is some(last) and last is not '*' | '?' and part.bytes.last() != last {
    return false
  }

  if name.get(0) is some(first) and first is not '*' | '?' and part.get(0) != first { return false }

  could_be_in(part, name) and glob.matches_wildcard(name, part)
}

const wildcards = ascii_set("*?")

// Whether the text has the first run of plain characters in `name`, as any match has to.
fn could_be_in(text: Str, name: Str) -> Bool {
  rest = name.bytes[name.bytes.skip(0, wildcards)..]
  text.bytes.contains(rest[..rest.find_in(wildcards) else rest.size])
}
