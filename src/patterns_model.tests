// A slow, plain way to match patterns, written from README.md. It shares no code with the server.

// Tries every length for each star.
fn spells(pattern: [Char], text: [Char]) -> Bool {
  first = pattern.first() else return text.is_empty()
  if first == '*' and spells(pattern[1..], text) { return true }
  char = text.first() else return false
  match first {
    '*' => char != '/' and spells(pattern, text[1..])
    '?' => char != '/' and spells(pattern[1..], text[1..])
    else => char == first and spells(pattern[1..], text[1..])
  }
}

fn matches(pattern: Str, path: Str) -> Bool {
  var wanted = pattern.char_list()
  if wanted.first() == '!' { _ = wanted.remove(0) }
  only_folders = wanted.last() == '/'
  if only_folders { _ = wanted.pop() }
  from_top = wanted.has('/')
  if wanted.first() == '/' { _ = wanted.remove(0) }

  // Tries each run of whole names in the path.
  chars = path.char_list()
  for start in 0..chars.size {
    if start > 0 and (from_top or chars[start - 1] != '/') { continue }
    for end in start..=chars.size {
      is_end = if end == chars.size { not only_folders } else { chars[end] == '/' }
      if is_end and spells(wanted, chars[start..end]) { return true }
    }
  }

  false
}

// The position of the pattern that decides a file.
pub fn decider(patterns: [Text], path: Str) -> Int? {
  var found: Int? = none
  for at, pattern in patterns {
    if matches(pattern, path) { found = at }
  }

  found
}

pub fn is_ignored(patterns: [Text], path: Str) -> Bool {
  decider(patterns, path) is some(at) and not patterns[at].starts_with("!")
}
