# Notes

## Open questions
None.

## Rules that must always hold
1. Volunteers see no name or content from a file that the executors haven't cleared, and their
   requests do no work on one.
2. Only executors decide what is cleared, and only people whom they invited get in.
3. A line is called unreleased only if no uploaded release contains it, and no unreleased line is
   passed over.
4. Copies whose kept files are identical occupy one place in the tree. It depends only on the stored
   uploads and the current patterns, whatever order they came in, even at the same moment.
5. The tree links every copy, and no other tree has less total change between their kept files.
6. An accepted upload is kept whole and unchanged until an executor removes it.
7. Adding a Mac's `._` metadata to an archive changes neither its paths nor its place in the tree.
8. Nobody but the lead can remove, demote or take over an executor who has joined, even one who joins
   at that moment.
9. Ignoring loses nothing. Each unreleased version is in exactly one of the two lists, and emptying the
   patterns brings back every answer.
10. Volunteers learn nothing of the patterns, and their requests do no work on them.
11. `same_as` never lists an upload whose kept files differ from the new one's.
12. Asking for the tree, or not asking, never changes what `same_as` says.
13. No upload is accepted that holds nothing but symbolic links.
14. A file stays cleared just as long as nobody withdraws it and some stored folder has it. Nothing is
    cleared that no executor chose.
15. How a name's accents are spelled changes neither a new upload's paths nor its place in the tree.
16. Uploads that come in meanwhile don't make `GET /ignored` or `GET /unreleased` fail, and each answer
    is right for the estate as it was at one moment.

## Other rules
- Two uploads are identical if they have the same paths with the same bytes. Dates, modes, empty
  folders and the name of the project's own folder don't count. A release can share a folder's place.
- Every file in an archive is stored, and counts toward the limits even if it's ignored. Devices, pipes
  and a Mac's metadata are left out.
- For `only_links`, a hard link to a symbolic link counts as one, and what's left out isn't a file. Any
  other fault of the archive is reported before it, and a full quota after it.
- A Mac's metadata may share a path with another file, and its path may be two bytes over the limit,
  for its `._`. A hard link to it under an ordinary name is an ordinary file.
- An archive is refused whole if it's damaged or cut short, or has no files, a sparse file, two
  different files at one path, or a path that has `..` or is over 4,096 bytes.
- A name or a line that isn't UTF-8 is shown as Latin-1. Downloads are the exact bytes.
- A path is the same in Latin-1, in UTF-8 and with its accents apart. An archive that has two spellings
  is refused if their contents differ, and otherwise they count as one file. The limit on a path counts
  the archive's bytes, so a stored path can be up to three times as long. An upload whose stored
  paths come to about 64 MiB in all gets 413.
- A pattern's characters are Unicode code points, and its `!` and slashes count toward its 200. Only
  the first `!` means keep. A list that's too long and has a bad pattern is refused for the bad one.
- Kept files stay under their stored paths, even if all that's left is in one folder. An upload with no
  kept file is an empty copy.
- The change between two copies is the number of kept files added, removed or edited, plus the number
  of their lines added or removed. Lines are counted over the whole copy, so moving one costs nothing.
- Ties between links are settled by the fingerprints of the copies' kept files.
- The root is the release whose kept files are smallest, even if it has none, or the smallest folder if
  there's no release. Executors can name another root, which changes no link.
- Volunteers don't see the tree, since its distances could confirm a guess at an uncleared file.
- So a volunteer's `same_as` is always `[]`, even if their release matches another release, one of
  their own or a folder whose files are all cleared. A match would confirm a guess, or show a pattern.
- In the drawing, a name of only ASCII letters, digits, `.`, `-` and `_` is bare. Any other is in double
  quotes, with `\` before each `"` or `\` of its own. An unprintable character is written like `\u{a}`.
- Lines are the same if their bytes are, apart from their ending (LF, CR LF or CR). So indentation
  counts. A line is released if any file of any release has it, even an ignored one.
- A file with a NUL byte is binary. It's compared whole, and none of its lines are reported.
- A file is unreleased if no release has exactly its contents, under any name, ignored or not. It may
  have no unreleased lines, as when lines were only deleted or their endings changed.
- Any file of a folder may be cleared, whether or not it's ignored or has unreleased work.
- Clearing covers one path with one exact contents, and lasts even if a release later has the file.
- Nobody checks a release, and all releases share one quota. Executors can remove a false one.
- A release's files can't be cleared, so volunteers see only its name and who uploaded it.
- Any executor can act alone. Nobody can remove the lead.
- A lead who is replaced keeps their password, sessions and open invitations, as an executor.
- Until an executor's invitation is accepted, its latest sender or the lead may withdraw it, or renew
  it in either role. Other executors get 403. Any executor may do so for a volunteer's.
- An invitation works once, within a week. It ends if it's withdrawn or renewed, or its sender is
  removed. Someone who forgets their password is removed and invited again.
- If a removal is cut short, someone's invitations past the first 1,000 may stay listed. Their codes
  don't work.
- A removed person's uploads and clearances stay.
