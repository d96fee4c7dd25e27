fn texts(contents: Str) -> List<Text> { split(contents).map(line => line.utf8_lossy()) }

expect texts("").is_empty()
expect texts("a") == ["a"]
expect texts("a\n") == ["a"]
expect texts("a\r\n\r\n b\rc\n\r") == ["a", "", " b", "c", ""]

type Piece = letter | cr | lf

test "lines are split and counted as if every ending were LF" (pieces: List<Piece>) {
  contents = pieces
    .map(piece => match piece {
      :letter => "x"
      :cr => "\r"
      :lf => "\n"
    })
    .join("")
  expected = contents.replace("\r\n", "\n").replace("\r", "\n")
  expect texts(contents).map(line => "{line}\n").join("").trim_suffix("\n")
    == expected.trim_suffix("\n")
  expect count(contents) == split(contents).size
}
