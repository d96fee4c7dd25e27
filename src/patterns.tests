import ./patterns_model

const paths: [Str] = [
  "build", "src/build/x.c", "src/a.c", "lib/src/c.c", ".o", "A.O", "é.h", "ab.h",
]

fn ignored_by(texts: List<Text>) -> List<Str> {
  patterns = parse(texts)
  paths.filter(path => patterns.ignores(path))
}

test "a pattern ignores just the files that it matches" {
  expect ignored_by([]).is_empty()
  expect ignored_by(["build"]) == ["build", "src/build/x.c"]
  expect ignored_by(["build/"]) == ["src/build/x.c"]
  expect ignored_by(["/build"]) == ["build"]
  expect ignored_by(["src/*.c"]) == ["src/a.c"]
  expect ignored_by(["src/*"]) == ["src/build/x.c", "src/a.c"]
  expect ignored_by(["src/*/"]) == ["src/build/x.c"]
  expect ignored_by(["src"]) == ["src/build/x.c", "src/a.c", "lib/src/c.c"]
  expect ignored_by(["*.o"]) == [".o"]
  expect ignored_by(["?.h"]) == ["é.h"]
  expect ignored_by(["src?a.c", "src*c", "*.\{c,h}", "ab.h "]).is_empty()
}

test "the last pattern that matches decides, even inside an ignored folder" {
  expect ignored_by(["src/", "!x.c"]) == ["src/a.c", "lib/src/c.c"]
  expect ignored_by(["!x.c", "/src/"]) == ["src/build/x.c", "src/a.c"]
  expect ignored_by(["*.c", "!/src/"]) == ["lib/src/c.c"]
  expect not parse(["*", "!!a"]).ignores("!a") and parse(["*", "!!a"]).ignores("a")
}

test "a star doesn't split a character" {
  expect not parse(["*??", "??*", "*??*", "*?*?*"]).ignores(each("é", "€", "🪁"))
}

test "a list is refused for its first bad pattern" {
  bad = each(
    "",
    "!",
    "/",
    "//",
    "!/",
    "a//b",
    "//a",
    "a//",
    ".",
    "./build",
    "a/..",
    "!../",
    "**/a",
    "a**",
    "*.[oa]",
    `a\b`,
  )

  expect parse(["a.c", bad, bad]) fails Refusal.bad_pattern(1)
}

test "a list may have 100 patterns of 200 characters" {
  letter = each("a", "🪁")
  longest = List.filled(100, letter.repeat(200))
  expect parse(longest).texts() == longest
  expect parse(longest + ["a"]) fails Refusal.too_many
  expect parse(longest + ["a", ""]) fails Refusal.bad_pattern(101)
  expect parse([letter.repeat(201)]) fails Refusal.bad_pattern(0)
  expect parse(["!{letter.repeat(200)}"]) fails Refusal.bad_pattern(0)
}

// With so few characters, patterns often match. A file's name can have a star or a question mark.
table Symbol | text: Str {
  letter     | "a"
  wide       | "€"
  star       | "*"
  question   | "?"
}

type Name = List<Symbol> where 1 <= it.size <= 5
type Names = List<Name> where 1 <= it.size <= 3
type Sketch { keeps: Bool, starts_with_slash: Bool, names: Names, ends_with_slash: Bool }

fn spelled(names: Names) -> Text {
  names.map(name => name.map(symbol => symbol.text).join("")).join("/")
}

fn Sketch.text(self) -> Text {
  var text = spelled(@names).replace("**", "*a")
  if @starts_with_slash { text = "/{text}" }
  if @ends_with_slash { text = "{text}/" }
  if @keeps { "!{text}" } else { text }
}

test "a list agrees with a plain model" (sketches: [Sketch; 4], files: [Names; 16]) {
  texts = sketches.map(sketch => sketch.text())
  patterns = parse(texts)
  for path in files.map(spelled) {
    expect patterns.decider(path) == patterns_model.decider(texts, path)
    expect patterns.ignores(path) == patterns_model.is_ignored(texts, path)
  }
}

test "a list agrees with the plain model on deep paths too" (
  sketches: [Sketch; 4],
  outer: Names,
  inner: Names,
) {
  texts = sketches.map(sketch => sketch.text())
  path = "{spelled(outer)}/{"b/".repeat(few_parts)}{spelled(inner)}"
  expect parse(texts).decider(path) == patterns_model.decider(texts, path)
}

test "every short pattern matches the names that a plain model says" {
  var words: List<Text> = [""]
  for _ in 0..5 {
    words = [""] + words.flat_map(word => Symbol.all.map(it => word + it.text))
  }

  names = words.filter(word => not word.is_empty() and not word.has('*') and not word.has('?'))
  for text in words.filter(word => not word.is_empty() and not word.contains("**")) {
    patterns = parse([text])
    for name in names {
      expect patterns.ignores(name) == patterns_model.is_ignored([text], name)
    }
  }
}
