// The routes that show executors the work that's in no release.
import codec
import error
import json { Json }
import server/http { Request, Staff }
import server/store
import server/verbs { Verbs }
import ./lines
import ./patterns { Patterns }
import ./reading
import ./released { Released }
import ./routing { PageSize }
import ./snapshot
import ./state { as_executor, Entry, Executor, State, released_line_seems_so }

pub fn add_routes(edit router: http.Router<Text>) {
  router.with(routing.heavy, group => {
    group.read("GET /unreleased", list_files)
    group.read("GET /uploads/:id/unreleased", list_lines)
  })
}

// `ignored` chooses the versions that the patterns ignore, in place of those that they keep.
data WhichFiles is http.Query {
  folder: Text?,
  ignored: Bool = false,
  from: Text = "",
  limit: PageSize = 1_000,
}

data FileView {
  id: Text,
  path: Text,
  size: Int,
  is_binary: Bool,
  unreleased_lines: Int,
  folders: List<Text>,
  is_cleared: Bool,
}

data FilesPage { files: List<FileView>, next: Text? }
FilesPage is Json { writes_null = true }

fn list_files(caller: Staff<Text>, request: Request, which: WhichFiles) -> FilesPage {
  claim never uses store.DiskReads except [
    reading.Report.profile,
    reading.Report.entries,
    reading.Report.contents,
  ]

  executor = as_executor(caller)
  reading.report(executor, report => {
    var folders = executor.uploads_of(report.start, :folder).map(folder => folder.0)
    if which.folder is some(id) {
      folders = [error.found(folders.first_where(other => other == id))]
    }

    released = report.released()
    patterns = executor.patterns(report.start)
    var found = Map<Text, Version>()
    for at, folder in folders {
      entries = report.entries(folder)
      found = request.compute(() => with_folder(found, at, entries, released, patterns, which))
    }

    cursors = found.keys().sorted()
    files = cursors.first_items(which.limit).map(key => {
      version = found[key]
      (entry, id) = (version.entry, version.entry.id())
      contents = report.contents(folders[version.folders[0]], entry)
      FileView {
        id,
        path: entry.path,
        size: entry.size,
        is_binary: lines.is_binary(contents),
        unreleased_lines: released.missing_from(text_lines(contents)).size,
        folders: version.folders.map(at => folders[at]),
        is_cleared: report.start.cleared.has(id),
      }
    })

    FilesPage { files, next: cursors.get(which.limit) }
  })
}

// One version of a file, and the positions of the folders that have it.
type Version { entry: Entry, folders: List<Size> }

// Adds a folder's unreleased versions to those found so far, which are by their cursors. It keeps
// just a page of them and the one after it, so that memory doesn't grow with the number of folders.
fn with_folder(
  take found: Map<Text, Version>,
  folder: Size,
  entries: [Entry],
  released: Released,
  patterns: Patterns,
  which: WhichFiles,
) -> Map<Text, Version> {
  var added = 0
  for entry in entries {
    key = cursor(entry)
    if key < which.from or released.has_file(entry.sha256) { continue }
    if patterns.ignores(entry.path) != which.ignored { continue }
    found.get_or_insert(key, Version { entry, folders: [] }).folders.push(folder)

    // The entries are in order, so the rest are past the page.
    added += 1
    if added > which.limit { break }
  }

  if found.keys().sorted().get(which.limit) is some(last) { found.retain((key, _) => key <= last) }
  found
}

// Cursors sort as their paths do, and can go in a URL as they are.
fn cursor(entry: Entry) -> Text { "{codec.hex(entry.path)}.{entry.sha256}" }

fn text_lines(contents: [u8]) -> List<[u8]> {
  if lines.is_binary(contents) { [] } else { lines.split(contents) }
}

data WhichLines is http.Query { path: Text, from: Size = 1, limit: PageSize = 1_000 }

data LineView { number: Int, text: Text }
data LinesPage { lines: List<LineView>, next: Int? }
LinesPage is Json { writes_null = true }

fn list_lines(caller: Staff<Text>, request: Request, id: Str, which: WhichLines) -> LinesPage {
  reading.many_rows(request, state => unreleased_lines(state, as_executor(caller), id, which))
}

fn unreleased_lines(state: State, executor: Executor, id: Str, which: WhichLines) -> LinesPage {
  claim if succeeds and state.is_valid() {
    any contents: List<u8> {
      state.has_file(id, which.path, contents) and is_right_page(result, contents, state, which)
    }
  }

  contents = executor.file(state, id, which.path)
  file_lines = text_lines(contents)
  released = executor.released(state)
  prove every line in file_lines {
    released.has_line(lines.hash(line)) == state.seems_released(line)
  }

  prove every line in file_lines {
    if state.is_valid() and state.is_in_a_release(line) { state.seems_released(line) }
  } by {
    released_line_seems_so(state, line)
  }

  page_of(file_lines, released, which)
}

// No line that it shows is in a release. Of a text file's lines from `which.from` up to the next
// page, it shows each one whose hash isn't in a release's profile.
spec fn is_right_page(page: LinesPage, contents: [u8], state: State, which: WhichLines) -> Bool {
  all = lines.of(contents)
  (every shown in page.lines {
    all.get(shown.number - 1) is some(line)
      and shows(shown, line)
      and not state.is_in_a_release(line)
  })
    and (page.next is not some(next) or next > which.from)
    and every at, line in all {
      if not contents.has(0) and is_on(page, which, at + 1) and not state.seems_released(line) {
        any shown in page.lines { shown.number == at + 1 }
      }
    }
}

spec fn is_on(page: LinesPage, which: WhichLines, number: Int) -> Bool {
  which.from <= number and (page.next is not some(next) or number < next)
}

spec fn shows(shown: LineView, line: [u8]) -> Bool {
  if snapshot.decode(line) returns text { shown.text == text }
}

fn page_of(file_lines: [[u8]], released: Released, which: WhichLines) -> LinesPage {
  claim every shown in result.lines {
    file_lines.get(shown.number - 1) is some(line)
      and shows(shown, line)
      and not released.has_line(lines.hash(line))
  }

  claim result.next is not some(next) or next > which.from
  claim every at, line in file_lines {
    if is_on(result, which, at + 1) and not released.has_line(lines.hash(line)) {
      any shown in result.lines { shown.number == at + 1 }
    }
  }

  numbers =
    released.missing_from(file_lines).map(at => at + 1).filter(number => number >= which.from)
  prove every i in 0..numbers.size, j in i + 1..numbers.size { numbers[i] < numbers[j] }
  prove every at, line in file_lines {
    numbers.has(at + 1) == (at + 1 >= which.from and not released.has_line(lines.hash(line)))
  }

  shown = numbers.first_items(which.limit).map(number => {
    LineView { number, text: snapshot.decode(file_lines[number - 1]) }
  })

  LinesPage { lines: shown, next: numbers.get(which.limit) }
}
