import ./packing { archive, entry }

fn listing(bytes: [u8]) -> List<Text> {
  members(bytes).map(found => match found.kind {
    :folder => "folder {found.name.utf8_lossy()}"
    :file(contents) => "{found.name.utf8_lossy()}: {contents.utf8_lossy()}"
    :symbolic_link(target) => "{found.name.utf8_lossy()} -> {target.utf8_lossy()}"
    :hard_link(target) => "{found.name.utf8_lossy()} is {target.utf8_lossy()}"
  })
}

test "each kind of member is read" {
  entries = [
    entry("pax_global_header", 'g', "12 comment=\n"),
    entry("src/", '5'),
    entry("old/", 0),
    entry("a.c", '0', "int a;", prefix: "src"),
    entry("b.c", '1', target: "src/a.c"),
    entry("passwords", '2', target: "/etc/passwd"),
    entry("pipe", '6'),
  ]

  expect listing(archive(entries)) == [
    "folder src/",
    "folder old/",
    "src/a.c: int a;",
    "b.c is src/a.c",
    "passwords -> /etc/passwd",
  ]
}

test "a long name or target applies to the next member only" {
  entries = [
    entry("@LongLink", 'L', "gnu name"),
    entry("@LongLink", 'K', "gnu target"),
    entry("short", '1'),
    entry("PaxHeader", 'x', "17 path=pax name\n11 mtime=1\n16 linkpath=a=b\n"),
    entry("short", '2'),
    entry("plain", '0'),
  ]

  expect listing(archive(entries)) == ["gnu name is gnu target", "pax name -> a=b", "plain: "]
}

test "the size in a folder's header doesn't swallow the files after it" {
  entries = [entry("src/", '5', size: "2000"), entry("src/a.c", '0', "int a;"), entry("z", '0')]
  expect listing(archive(entries)) == ["folder src/", "src/a.c: int a;", "z: "]
}

test "an archive may start with a label, whose size GNU tar leaves blank" {
  expect listing(archive([entry("backup", 'V', size: ""), entry("a", '0', "1")])) == ["a: 1"]
}

test "contents are read back exactly" (contents: List<List<u8>>) {
  bytes = archive(contents.map(body => entry("f", '0', body)))
  found = members(bytes)
  expect found.size == contents.size
  for at, each_member in found {
    expect each_member.kind is :file(body) and body == contents[at]
  }
}

// The members that have no data, whatever size is stated for them.
table Dataless | flag: u8 | path: Str {
  hard_link    | '1'      | "other"
  soft_link    | '2'      | "other"
  terminal     | '3'      | "other"
  disk         | '4'      | "other"
  folder       | '5'      | "other"
  pipe         | '6'      | "other"
  old_folder   | 0        | "other/"
  label        | 'V'      | "other"
}

type StatedSize = blank | in_header(u8) | in_pax_record(u8)
type Part = dataless(Dataless, StatedSize) | file(contents: List<u8>, has_pax_size: Bool)

fn pax_size(size: Int) -> List<u8> { entry("PaxHeader", 'x', "17 size={size.zero_pad(8)}\n") }

fn Part.bytes(self) -> List<u8> {
  match self {
    :dataless(kind, :blank) => entry(kind.path, kind.flag, size: "")
    :dataless(kind, :in_header(blocks)) =>
      entry(kind.path, kind.flag, size: (Int(blocks) * block_size).to_radix(8, 11))
    :dataless(kind, :in_pax_record(blocks)) =>
      pax_size(Int(blocks) * block_size) + entry(kind.path, kind.flag)
    :file(contents, false) => entry("file", '0', contents)
    :file(contents, true) => pax_size(contents.size)
      + entry("@LongLink", 'L', "file")
      + entry("f", '0', contents, size: "0")
  }
}

test "every file is read, whatever the headers around it say" (parts: List<Part>) {
  files =
    members(archive(parts.map(part => part.bytes()))).filter(found => found.name == "file".bytes)
  expect files.filter_map(found => if found.kind is :file(body) { copy body } else { none })
    == parts.filter_map(part => if part is :file(contents, _) { copy contents } else { none })
}

test "an archive that's cut anywhere before its end is refused" {
  bytes = archive([entry("a", '0', "one"), entry("b", '0', "two")])
  for size in 512..bytes.size - 512 { expect members(bytes[..size]) fails :cut_short }
}

test "what can't be read in full is refused" {
  whole = archive([entry("a", '0', "one"), entry("b", '0', "two")])
  var damaged = copy whole
  damaged[1024] = 'c'
  expect members(damaged) fails :damaged
  expect members(whole + whole) fails :damaged
  expect members("") fails :not_tar
  expect members("PK".repeat(600)) fails :not_tar
  expect members(archive([entry("holes", 'S')])) fails :unsupported_member
  expect members(archive([entry("h", 'x', "22 GNU.sparse.major=1\n")])) fails :unsupported_member
  expect members(archive([
    entry("h", 'x', each("0 a=b\n", "99 a=b\n", "4 a\n", "x")),
  ])) fails :damaged
}

test "no header causes a panic" (flag: u8, body: List<u8>, junk: List<u8>) {
  _ = members(archive([entry("h", 'x', body), entry("a", flag, body), junk])) catch _ { return }
}
