# Reviews

## 2027-01-09, at 8486a26 (after `same_as`)

**No bug found.** All of this went through the built server.

- 6,000 random uploads, removals, lists of patterns and kills, against a model written from README.md
  and NOTES.md. `same_as`, the places, the total change, both unreleased lists and the counts all agreed.
- Twenty matching uploads at once, each sent twice with its key, while patterns and trees changed. A key
  reused for another name, body or person. A sender removed in mid-upload. Strangers and volunteers on
  the executors' routes.
- GNU tar's formats and options, and archives that were cut short or joined. Odd names and the longest
  paths, through listing, paging, clearing and downloading. Releases made to flood a hash table.
- 200 folders of 1 million lines with 31 such releases, 196 of 3.75 million lines, and about 400 uploads
  of 20,000 files. The last two had reports running as they came. The slowest first tree after new
  patterns that I timed there took 125 s. I couldn't make a read fail as the store merged its files,
  which the last session saw.

### For the owner to decide

I saw each of these. They follow the written rules, or need unusual input, but could hurt a user.

1. **`same_as` can match folders whose work never arrived,** and an executor may then put the disk away.
   - On two laptops, `kite` is a symbolic link to `real/`, and the two `real/a.c` differ. Packed as
     README.md says, by `tar -c -C laptop kite`, each gets 201 and holds only the link. The second is the
     same as the first. Should an archive of nothing but a link be refused?
   - Two Mac folders differ only in the resource fork in `._Kite.rsrc`. They match, and neither fork is
     stored. README.md says that forks are dropped, but the reply doesn't say that any were.
2. **Removing a repeat can withdraw cleared files.** Clear `n.c` from `desk`, and again from its twin
   `attic`. Remove attic, and `GET /cleared` is empty, though desk still has the file. NOTES.md says so,
   but README.md's warning about removing a match names only ignored files.
3. **A volunteer can hold up the executors.** One sent 200 releases, each with `a.c` and 13,000 empty
   files about 2,000 folders deep under `build/`. With `build/` and 99 more patterns, `GET /ignored` got
   504 after five minutes, both times, so the list couldn't be read. A folder with just `a.c` failed
   after five minutes too, and wasn't stored. It went in once the tree had been asked for twice, which
   took 7.5 minutes. README.md names only the upload and the tree. With its 12 patterns and releases like
   those, `GET /ignored` took about 80 s each time.
4. **A small server can't report on the releases that it accepts.** With `STET_MEMORY=1G`, a volunteer's
   32 million different lines were accepted. `/unreleased` then got 507, and `/tree` 500. With 2G both
   work. README.md doesn't say how much memory is needed.
5. **Each page of `/unreleased` can be slow.** With 100 patterns, no release and up to 200 folders of
   20,000 ordinary files, the first page took up to 33 s, while uploads were coming in.
6. **UTF-16 source shows no unreleased lines,** since it has NUL bytes. The file itself is listed.
7. **A name's accents count by their bytes.** `café` as an old Mac spells it (`e` and U+0301) doesn't
   match `café` from Linux, so the same folder from both gets two places.

## 2027-01-09, at 68697be (where the review above didn't look)

**No bug found.** All of this went through the built server, but for the waits of a day or more, which
were simulated.

- Data saved by four earlier builds, and by all four in turn. Files, reports, clearances, sessions and
  keys were the same after the upgrade, and the oldest build refused the upgraded data.
- Each data file cut short, with a bit flipped, or removed. The server gave right answers, gave 500 or
  refused to start. Also a second server on the same data, data behind a link, and 14 kills or SIGTERMs
  amid large uploads, which lost none that was accepted.
- 200 folders of 58 MiB, with reports running as they came and went. Every large file came back whole.
- A volunteer's 100 uploads at once, 30 large downloads at once and 110 stalled uploads. An upload that
  took 330 s to arrive, and a chunked one. A line of 64 MiB, and the longest Latin-1 paths.
- Refused removals with reused keys, names that differ by case or accents, bad settings for the lead, and
  removing an executor whose invitations had run out. Paging `/cleared` while withdrawing its files.
- Archives from Go, Python, `find`, `tar --delete` and `tar -A`, and a project inside itself.

### For the owner to decide

I saw each of these, and none is in the list above.

1. **What a thief cleared stays cleared.** As the lead, clear `private.txt`. Then follow README.md's three
   steps for a stolen password. Every volunteer can still download it. NOTES.md says that a removed
   person's clearances stay, but the steps don't say to look through `GET /cleared`.
2. **An `Idempotency-Key` lasts only a day,** and README.md gives no limit. A folder that was sent again
   after 26 hours was stored twice, with its first copy in `same_as`. And within the day, if the upload
   has been removed, its repeat gets the first 201 and stores nothing, so an executor may think it's back.
3. **One volunteer can shut out every release.** After eight archives of 4 million empty lines (4 MB
   each), the lead's one-line release got 409 `releases_full`. A full count of tiny releases gives
   `too_many_uploads`. Executors have to remove them one at a time.
4. **A long report can fail while uploads come in.** This looks like the failed read that the review above
   couldn't repeat. With 200 folders of about 20,000 files, and the 100 patterns `*tmp?0*` to `*tmp?99*`,
   `GET /ignored` took 224 s. While a volunteer sent releases of 48 MiB, it and `/unreleased` both got 503
   after 127 s, and the log said that the store had ended a read. With 100 ordinary .gitignore patterns
   they took 7 to 12 s, and none failed.
5. **A release can hide a line that it doesn't have,** by the collision that README.md names. A release with
   `harmless` and then hex `fa 8e 3e 33 f9 49 5c f8` hides the line `new_secret_work;`. The file stays
   listed, with 0 unreleased lines. It takes a few lines of arithmetic, but the sender has to know the line.
6. **Two kinds of sound archive are refused.** One has leftover bytes after its two closing blocks, which
   POSIX allows and GNU tar reads. It gets 400 `damaged`. The other is within every stated limit, with
   13,000 paths of 4,000 Latin-1 `é`. It gets 413, with a message about the store's rows.
