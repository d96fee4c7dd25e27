# Reviews

## 2027-01-09, at 8486a26 (after `same_as`)

**No bug found.** All of this went through the built server.

- 6,000 random uploads, removals, lists of patterns and kills, against a model written from README.md
  and NOTES.md. `same_as`, the places, the total change, both unreleased lists and the counts all agreed.
- Twenty matching uploads at once, each sent twice with its key, while patterns and trees changed. A key
  reused for another name, body or person. A sender removed in mid-upload. Strangers and volunteers on
  the executors' routes.
- GNU tar's formats and options, and archives that were cut short or joined. Odd names and the longest
  paths, through listing, paging, clearing and downloading. Releases made to flood a hash table.
- 200 folders of 1 million lines with 31 such releases, 196 of 3.75 million lines, and about 400 uploads
  of 20,000 files. The last two had reports running as they came. The slowest first tree after new
  patterns that I timed there took 125 s. I couldn't make a read fail as the store merged its files,
  which the last session saw.

### For the owner to decide

I saw each of these. They follow the written rules, or need unusual input, but could hurt a user.

1. **`same_as` can match folders whose work never arrived,** and an executor may then put the disk away.
   - On two laptops, `kite` is a symbolic link to `real/`, and the two `real/a.c` differ. Packed as
     README.md says, by `tar -c -C laptop kite`, each gets 201 and holds only the link. The second is the
     same as the first. Should an archive of nothing but a link be refused?
   - Two Mac folders differ only in the resource fork in `._Kite.rsrc`. They match, and neither fork is
     stored. README.md says that forks are dropped, but the reply doesn't say that any were.
2. **Removing a repeat can withdraw cleared files.** Clear `n.c` from `desk`, and again from its twin
   `attic`. Remove attic, and `GET /cleared` is empty, though desk still has the file. NOTES.md says so,
   but README.md's warning about removing a match names only ignored files.
3. **A volunteer can hold up the executors.** One sent 200 releases, each with `a.c` and 13,000 empty
   files about 2,000 folders deep under `build/`. With `build/` and 99 more patterns, `GET /ignored` got
   504 after five minutes, both times, so the list couldn't be read. A folder with just `a.c` failed
   after five minutes too, and wasn't stored. It went in once the tree had been asked for twice, which
   took 7.5 minutes. README.md names only the upload and the tree. With its 12 patterns and releases like
   those, `GET /ignored` took about 80 s each time.
4. **A small server can't report on the releases that it accepts.** With `STET_MEMORY=1G`, a volunteer's
   32 million different lines were accepted. `/unreleased` then got 507, and `/tree` 500. With 2G both
   work. README.md doesn't say how much memory is needed.
5. **Each page of `/unreleased` can be slow.** With 100 patterns, no release and up to 200 folders of
   20,000 ordinary files, the first page took up to 33 s, while uploads were coming in.
6. **UTF-16 source shows no unreleased lines,** since it has NUL bytes. The file itself is listed.
7. **A name's accents count by their bytes.** `café` as an old Mac spells it (`e` and U+0301) doesn't
   match `café` from Linux, so the same folder from both gets two places.
