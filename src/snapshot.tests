import ./packing { archive, entry, mac_metadata, packed }

fn paths_of(names: [Str]) -> List<Text> {
  unpack(archive(names.map(name => entry(name, '0')))).files.map(file => file.path)
}

fn fingerprint_of(files: [(Str, Str)]) -> Digest { unpack(packed(files)).fingerprint() }

test "the folder's own name is left out, however it was packed" {
  expected: List<Text> = ["README", "src/a.c"]
  expect paths_of(["./", "./src/", "./src/a.c", "./README"]) == expected
  expect paths_of(["README", "src/", "src/a.c"]) == expected
  expect paths_of(["kite-1.0/", "kite-1.0/README", "kite-1.0/src/a.c"]) == expected
  expect paths_of(["kite-1.0/README", "kite-1.0/src/a.c"]) == expected
  expect paths_of(["/home/jo/kite/", "/home/jo/kite/README", "/home/jo/kite/src//a.c"]) == expected

  // As from `tar -c laptop/kite/*`, which doesn't list the folder itself.
  expect paths_of(["laptop/kite/README", "laptop/kite/src/", "laptop/kite/src/a.c"]) == expected
}

type Name = kite | kite2 | src

// Short enough for a header's name field.
type Folders = List<Name> where it.size <= 6

fn folder_path(names: [Name]) -> Text { names.map(name => "{name}/").join("") }

// The project has a README, and a file in each of these folders, which the archive may list.
type Inside = List<(Folders, Bool)>

test "where a project was kept makes no difference" (
  place: Folders,
  is_listed: Bool,
  inside: Inside,
) {
  top = folder_path(place)
  var names: List<Text> = ["{top}README"], expected = Set<Text>()
  if is_listed { names.push("./{top}") }
  for (folder, is_folder_listed) in inside {
    path = "{folder_path(folder)}src/"
    if is_folder_listed { names.push("{top}{path}") }
    names.push("{top}{path}a.c")
    expected.add("{path}a.c")
  }

  expected.add("README")
  expect paths_of(names.map(name => name[..])) == expected.keys().sorted()
}

test "a folder inside the project is kept" {
  expect paths_of(["./", "./src/", "./src/a.c"]) == ["src/a.c"]
  expect paths_of(["kite/", "kite/src/", "kite/src/a.c"]) == ["src/a.c"]
  expect paths_of(["src/", "src/a.c", "src2/a.c"]) == ["src/a.c", "src2/a.c"]
  expect paths_of(["é/a", "è/a"]) == ["è/a", "é/a"]
  expect paths_of(["a.c"]) == ["a.c"]
}

test "a folder that has every file is taken for the project's, if none is listed around it" {
  expect paths_of(["kite/src/a.c", "kite/src/b.c"]) == ["a.c", "b.c"]
}

test "a name that isn't UTF-8 is read as Latin-1" {
  expect unpack(archive([entry(['c', 'a', 'f', 0xe9], '0')])).files[0].path == "café"
}

test "a hard link is another copy of its file" {
  linked = archive([entry("./a", '0', "same"), entry("./b", '1', target: "./a")])
  expect unpack(linked).fingerprint() == fingerprint_of([("a", "same"), ("b", "same")])
}

test "a fingerprint ignores the order of files, and nothing about their paths or contents" {
  original = fingerprint_of([("a", "1"), ("b", "2")])
  expect fingerprint_of([("b", "2"), ("a", "1")]) == original
  expect fingerprint_of([("a", "2"), ("b", "1")]) != original
  expect fingerprint_of([("a", "1"), ("B", "2")]) != original
  expect fingerprint_of([("a", "1"), ("b", "2\n")]) != original
  expect fingerprint_of([("a", "1"), ("b", "2"), ("c", "")]) != original
}

test "an archive that isn't one folder's files is refused" {
  expect paths_of(["./"]) fails :no_files
  expect paths_of(["a/../../b"]) fails :bad_path
  expect paths_of(["."]) fails :bad_path
  expect unpack(archive([entry("name", 'L', "n".repeat(4_097)), entry("n", '0')])) fails :bad_path
  expect unpack(packed([("a", "1"), ("./a", "2")])) fails :repeated_path
  expect unpack(archive([entry("a", '1', target: "b")])) fails :broken_link
}

test "hard links can't get around the limit on size" {
  links = List.filled_by(64, i => entry("link{i}", '1', target: "a"))
  expect unpack(archive([entry("a", '0', "x".repeat(1 << 20))] + links)) fails :too_large
}

test "a small archive with too many lines is refused" {
  expect unpack(packed([("a", "\n".repeat(max_lines)), ("b", "x")])) fails :too_many_lines
}

// None of these is metadata, however much it looks it.
const ordinary_files: [(Str, Str)] = [
  ("a.c", "one\n"),
  ("._notes", "idea\n"),
  ("._empty", ""),
  ("._short", "\u{0}\u{5}\u{16}"),
  ("._single", "\u{0}\u{5}\u{16}\u{0}"),
  ("._late", " \u{0}\u{5}\u{16}\u{7}"),
  ("logo", mac_metadata),
  (".logo", mac_metadata),
  ("a._b", mac_metadata),
  ("._old/b.c", mac_metadata),
]

// Metadata may be anywhere, even at the path of other metadata or of an ordinary file.
type Described = notes | kite
type Stored = shortest | usual | with_resource_fork | as_hard_link
data Metadata { is_inside: Bool, folder: Folders, of: Described, stored: Stored, position: u8 }

fn Metadata.entries(self, top: Str) -> List<u8> {
  path = "{if @is_inside { top } else { "" }}{folder_path(@folder)}._{@of}"
  match @stored {
    :shortest => entry(path, '0', "\u{0}\u{5}\u{16}\u{7}")
    :usual => entry(path, '0', mac_metadata)
    :with_resource_fork => entry(path, '0', "{mac_metadata}icon\n")
    :as_hard_link => entry("./._.", '0', mac_metadata) + entry(path, '1', target: "./._.")
  }
}

test "a copy has its own files and no others, whatever metadata a Mac adds" (
  place: Folders,
  is_listed: Bool,
  added: List<Metadata>,
) {
  top = folder_path(place)
  var entries = ordinary_files.map(((path, text)) => entry("{top}{path}", '0', text))
  entries.push(entry("{top}link", '1', target: "{top}._notes"))
  if is_listed { entries.push(entry("./{top}", '5')) }
  for metadata in added {
    entries.insert(metadata.position % (entries.size + 1), metadata.entries(top))
  }

  expected = ordinary_files + [("link", "idea\n")]
  expect unpack(archive(entries)).files.map(file => (file.path, decode(file.contents)))
    == expected.map(((path, text)) => ("{path}", "{text}")).sorted()
}

test "a hard link is metadata or not by its own name" {
  linked = archive([
    entry("._a", '0', mac_metadata),
    entry("logo", '1', target: "._a"),
    entry("._b", '1', target: "logo"),
  ])

  expect unpack(linked).fingerprint() == fingerprint_of([("logo", mac_metadata)])
}

test "metadata doesn't take a copy over the limit on lines, bytes or a path's length" {
  long_name = "n".repeat(max_path_bytes)
  added = match each(0..3) {
    0 => entry("._a", '0', "{mac_metadata}{"\n".repeat(max_lines)}")
    1 => entry("._a", '0', "{mac_metadata}{"x".repeat(1 << 20)}")
      + List.filled_by(64, i => entry("._{i}", '1', target: "._a")).flatten()
    else => entry("name", 'L', "._{long_name}") + entry("n", '0', mac_metadata)
  }

  sent = archive([added, entry("name", 'L', long_name), entry("n", '0', "x")])
  expect unpack(sent).files.map(file => file.path) == [long_name]
}

// The number picks one of the files before it, if there are any.
type Item = ordinary | symbolic_link | hard_link(u8) | metadata | folder | pipe

test "an archive is taken just if some file in it is more than a link" (items: List<Item>) {
  var entries: List<List<u8>> = [entry("./", '5')], files = List<(Text, Bool)>()
  for at, item in items {
    name = "{at}"
    match item {
      :ordinary => entries.push(entry(name, '0', "real"))
      :symbolic_link => entries.push(entry(name, '2', target: "real"))
      :hard_link(pick) => if not files.is_empty() {
        (target, is_link) = copy files[pick % files.size]
        entries.push(entry(name, '1', target: target))
        files.push((name, is_link))
      }
      :metadata => entries.push(entry("._{name}", '0', mac_metadata))
      :folder => entries.push(entry(name, '5'))
      :pipe => entries.push(entry(name, '6'))
    }

    if item is :ordinary | :symbolic_link { files.push((name, item is :symbolic_link)) }
  }

  if files.is_empty() {
    expect unpack(archive(entries)) fails :no_files
  } else if files.all(((_, is_link)) => is_link) {
    expect unpack(archive(entries)) fails :only_links
  } else {
    expect unpack(archive(entries)).files.map(file => (file.path, decode(file.contents)))
      == files.map(((path, _)) => (path, decode("real"))).sorted()
  }
}

test "an archive of links that has another fault is refused for that" {
  link = entry("a", '2', target: "x")
  expect unpack(archive([link, entry("../b", '2', target: "x")])) fails :bad_path
  expect unpack(archive([link, entry("a", '2', target: "y")])) fails :repeated_path
  expect unpack(archive([link, entry("b", '1', target: "c")])) fails :broken_link

  long_link = entry("target", 'K', "x".repeat(1 << 20)) + entry("a", '2')
  copies = List.filled_by(64, i => entry("{i}", '1', target: "a"))
  expect unpack(archive([long_link] + copies)) fails :too_large
}

test "an ordinary file counts, even if a link to what it holds has the same path" {
  (file, link) = (entry("a", '0', "x"), entry("a", '2', target: "x"))
  expect unpack(archive([each(file + link, link + file)])).files.size == 1
}

// Each row has spellings that Unicode counts as the same. The first is the composed one.
table Letter | spellings: List<Text> {
  plain      | ["e"]
  acute      | ["\u{e9}", "e\u{301}"]
  ring       | ["\u{c5}", "A\u{30a}", "\u{212b}"]
  two_marks  | ["\u{1ec7}", "e\u{323}\u{302}", "e\u{302}\u{323}", "\u{ea}\u{323}"]
  korean     | ["\u{d55c}", "\u{1112}\u{1161}\u{11ab}"]
  ligature   | ["\u{fb01}"]
}

type Word = List<Letter> where 1 <= it.size <= 3

fn spelled(word: Word, way: u8) -> Text {
  word.map(letter => letter.spellings[way % letter.spellings.size]).join("")
}

test "how accents are spelled changes no path, wherever the archive has them" (
  top: Word,
  folder: Word,
  name: Word,
  ways: [u8; 8],
) {
  sent = archive([
    entry("{spelled(top, ways[0])}/", '5'),
    entry("{spelled(top, ways[1])}/{spelled(folder, ways[2])}/{spelled(name, ways[3])}", '0', "x"),
    entry(
      "{spelled(top, ways[4])}/{spelled(folder, ways[5])}/link",
      '1',
      target: "{spelled(top, ways[6])}/{spelled(folder, ways[7])}/{spelled(name, 0)}",
    ),
  ])

  expected = ["link", spelled(name, 0)].map(own => "{spelled(folder, 0)}/{own}")
  expect unpack(sent).files.map(file => file.path) == expected.sorted()
}

test "the limit on a path counts the archive's bytes, and not the composed ones" {
  (shrinking, growing) = ("e\u{301}".repeat(1_366), "\u{1d160}".repeat(1_024))
  expect unpack(archive([entry("name", 'L', shrinking), entry("n", '0')])) fails :bad_path
  expect unpack(archive([entry("name", 'L', growing), entry("n", '0')])).files[0].path.size
    == 3 * max_path_bytes
}
