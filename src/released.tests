import ./profile { profile_of }

fn released_in(releases: [[(Str, Str)]]) -> Released {
  var released = Released()
  for files in releases { released.add(profile_of(files)) }
  released
}

test "a line is released in any file of any release, with any ending" {
  released = released_in([[("a", "one\r\n"), ("b", "two")], [("c", "\u{0}\nthree\n")]])
  expect released.missing_from(lines.split("three\rnew\none\ntwo\n one\nnew")) == [1, 4, 5]
}

test "with no release, everything is unreleased" {
  expect Released().missing_from(lines.split("a\n\nb\n")) == [0, 1, 2]
}

test "a file is released only if a release has all of it, under any name" {
  released = released_in([[("a", "check\nsave\n"), ("logo", "\u{0}1")]])
  folder = [
    ("moved", "check\nsave\n"),
    ("shorter", "save\n"),
    ("logo", "\u{0}2"),
    ("new", "x\nx\n"),
  ]
  expect released.tally(profile_of(folder)) == Tally { files: 3, lines: 2 }
}
