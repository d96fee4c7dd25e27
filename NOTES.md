# Notes

## Open questions
None.

## Rules that must always hold
1. Only people whom an executor invited get in. Nobody but the lead can remove, demote or take over an
   executor who has joined, even one who joins at that moment.
2. Volunteers see no name or content from a file that the executors haven't cleared, and learn nothing
   of the patterns. Their requests do no work on either.
3. Only executors decide what is cleared, and nothing is cleared that none of them chose. A file stays
   cleared just as long as nobody withdraws it and some stored folder has it.
4. An accepted upload is kept whole and unchanged until an executor removes it. None is accepted that
   holds nothing but symbolic links.
5. Neither a Mac's `._` metadata nor the way that accents are spelled changes a new upload's paths or
   its place in the tree.
6. The tree links every copy, and no other tree has less total change between their kept files. Copies
   whose kept files are identical occupy one place. The tree depends only on the stored uploads and the
   current patterns, whatever order they came in, even at the same moment.
7. `same_as` never lists an upload whose kept files differ from the new one's, and what it lists doesn't
   depend on whether anyone has asked for the tree.
8. A line is called unreleased only if no uploaded release contains it, and no unreleased line is
   passed over.
9. Ignoring loses nothing. Each unreleased version is in exactly one of the two lists, and emptying the
   patterns brings back every answer.
10. Uploads that come in meanwhile don't make `GET /ignored` or `GET /unreleased` fail, and each answer
    is right for the estate as it was at one moment.

## Other rules

### People
- Any executor can act alone. Nobody can remove the lead.
- An invitation works once, within a week. Someone who forgets their password is removed and invited
  again.
- Any executor may withdraw a volunteer's invitation or renew it. For an executor's, all but its latest
  sender and the lead get 403. A renewal may be in either role.
- A removed person's uploads stay, and their open invitations end. If the removal is cut short, those
  past the first 1,000 may stay listed, but their codes don't work.

### Archives
- An archive is refused whole if it's damaged or cut short, or has no files, a sparse file, two
  different files at one path, or a path that has `..` or is too long.
- Devices and pipes are left out. Every other file is stored, apart from a Mac's metadata.
- For `only_links`, a hard link to a symbolic link counts as one, and what's left out isn't a file. Any
  other fault of the archive is reported before it, and a full quota after it.
- A Mac's metadata may share a path with another file, and its path may be two bytes over the limit,
  for its `._`. A hard link to it under an ordinary name is an ordinary file.
- A name or a line that isn't UTF-8 is shown as Latin-1. Downloads are the exact bytes.
- A path is the same in Latin-1, in UTF-8 and with its accents apart, so two spellings with the same
  contents are one file. The limit on a path counts the archive's bytes, so a stored path can be up to
  three times as long.

### The tree
- Two uploads are identical if they have the same paths with the same bytes. Dates, modes, empty
  folders and the name of the project's own folder don't count. A release can share a folder's place.
- The change between two copies is the number of kept files added, removed or edited, plus the number
  of their lines added or removed. Lines are counted over the whole copy, so moving one costs nothing.
- Ties between links are settled by the fingerprints of the copies' kept files.
- The root is the release whose kept files are smallest, even if it has none, or the smallest folder if
  there's no release. That's the one with the fewest lines, and then the fewest files. Naming another
  root changes no link.
- In the drawing, a name of only ASCII letters, digits, `.`, `-` and `_` is bare. Any other is in double
  quotes, with `\` before each `"` or `\` of its own. An unprintable character is written like `\u{a}`.

### Unreleased work
- Lines are the same if their bytes are, apart from their ending (LF, CR LF or CR). So indentation
  counts. A line is released if any file of any release has it.
- A file with a NUL byte is binary. It's compared whole, and none of its lines are reported.
- A file is unreleased if no release has exactly its contents, under any name. It may have no unreleased
  lines, as when lines were only deleted or their endings changed.

### Clearing
- Clearing covers one path with one exact contents. Any file of a folder may be cleared, and it makes no
  difference whether a release has it, then or later.
- A release's files can't be cleared, so volunteers see only its name and who uploaded it.

### Patterns
- A pattern's characters are Unicode code points, and its `!` and slashes count toward its 200. Only
  the first `!` means keep. A list that's too long and has a bad pattern is refused for the bad one.
- Kept files stay under their stored paths, even if all that's left is in one folder. An upload with no
  kept file is an empty copy.
