// The only ways to the names and contents of stored files. main.stet's claim keeps it so.
import error
import server/http
import server/private_rows { Reader }
import ./state { estate, Clearance, Entry, Role, State }

// The right to see every file.
pub check Executor { reader: Reader }

pub fn as_executor(caller: http.Staff<Text>) -> Executor {
  claim succeeds == (caller.role >= Role.executor.rank)

  if caller.role < Role.executor.rank { fail error.forbidden() }
  Executor { reader: private_rows.read_as(estate) }
}

// Returns an upload's files in the order of their paths, or fails with 404.
pub fn Executor.entries(self, state: State, upload: Str) -> List<Entry> {
  stored = error.found(state.manifests.get(upload))
  manifest = stored.read(@reader) else panic("a manifest isn't the estate's")
  manifest.entries
}

pub fn Executor.entry(self, state: State, upload: Str, path: Str) -> Entry {
  error.found(@entries(state, upload).first_where(entry => entry.path == path))
}

pub fn Executor.contents(self, state: State, upload: Str, entry: Entry) -> List<u8> {
  read_contents(state, @reader, upload, entry)
}

pub data Download { path: Text, contents: List<u8> }

// Returns a cleared file, for anyone. A file that isn't cleared can't be told from one that doesn't
// exist.
pub fn cleared_file(state: State, id: Str) -> Download? {
  claim (result is not none) == (state.cleared.row(id) is not none)
  claim if result is some(download) {
    state.cleared.row(id) is some(clearance)
      and download.path == clearance.entry.path
      and state.contents.row((clearance.folder, clearance.entry.sha256)) is some(stored)
      and stored.read(private_rows.read_as(estate))?.bytes == download.contents
  }

  Clearance { folder, entry } = try state.cleared.get(id)
  Download {
    path: entry.path,
    contents: read_contents(state, private_rows.read_as(estate), folder, entry),
  }
}

fn read_contents(state: State, reader: Reader, upload: Str, entry: Entry) -> List<u8> {
  stored = state.contents.get((upload, entry.sha256)) else panic("a listed file has no contents")
  contents = stored.read(reader) else panic("a file isn't the estate's")
  contents.bytes
}
