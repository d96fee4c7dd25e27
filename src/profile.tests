import ./packing { packed }

pub fn profile_of(files: [(Str, Str)]) -> Profile {
  Profile.of(snapshot.unpack(packed(files)).files)
}

// Files added, removed and edited, and then lines added and removed.
fn counts(before: [(Str, Str)], after: [(Str, Str)]) -> List<Int> {
  found = change(profile_of(before), profile_of(after))
  [
    found.files_added,
    found.files_removed,
    found.files_edited,
    found.lines_added,
    found.lines_removed,
  ]
}

test "files and lines are counted" {
  before = [("a", "1\n2\n"), ("b", "3\n"), ("c", "4\n")]
  expect counts(before, before) == [0, 0, 0, 0, 0]
  expect counts(before, [("a", "1\n1\n5\n"), ("c", "4\n"), ("d", "6\n"), ("e", "")])
    == [2, 1, 1, 3, 2]
}

test "a rename, a new order or new line endings change files but no lines" {
  expect counts([("a", "1\n2\n")], [("b", "1\n2\n")]) == [1, 1, 0, 0, 0]
  expect counts([("a", "1\n2\n")], [("a", each("2\n1\n", "1\r\n2\r\n"))]) == [0, 0, 1, 0, 0]
}

test "a binary file counts as a file only" {
  expect counts([("a", "\u{0}1\n2\n")], [("a", "\u{0}3\n")]) == [0, 0, 1, 0, 0]
}

type Word = red | green | blue
type Folder { a: List<Word>, b: List<Word>?, c: List<Word>? }

fn Folder.versions(self) -> List<List<Word>?> { [some(@a), @b, @c] }

fn Folder.profile(self) -> Profile {
  var files = List<(Text, Text)>()
  for at, version in @versions() {
    if version is some(words) { files.push(("{at}", words.map(word => "{word}\n").join(""))) }
  }

  profile_of(files.map(file => (file.0[..], file.1[..])))
}

fn Folder.count(self, word: Word) -> Int {
  @versions().filter_map(version => version).flatten().count(other => other == word)
}

test "the total is the files that differ plus the lines that differ" (x: Folder, y: Folder) {
  files = [0, 1, 2].count(at => x.versions()[at] != y.versions()[at])
  words = Word.all.sum(word => (x.count(word) - y.count(word)).abs())
  expect change(x.profile(), y.profile()).total() == files + words
  expect change(x.profile(), y.profile()).reversed() == change(y.profile(), x.profile())
}
