// The files that executors have cleared, which are the only ones that a volunteer can read.
part of state

// The executors' permission for volunteers to have one version of one file. `folder` is any one
// that has it, and is where it's downloaded from.
pub data Clearance { folder: Text, entry: Entry }

pub data ClearanceIndexes { path: store.Index<Text>, folder: store.Index<Text> }

pub ClearanceIndexes is store.Indexes<Text, Clearance> {
  fn add_keys(edit self, _id: Text, clearance: Clearance) {
    // This only orders the list, and a whole path may be too long for a key.
    @path.add(clearance.entry.path.first_bytes(2_048))
    @folder.add(clearance.folder)
  }
}

pub type Clearances = store.Table<Text, Clearance, store.InMemory, ClearanceIndexes>

// Clears all of the paths, or none of them if any isn't in the folder. Returns their entries.
pub fn Executor.clear(self, edit state: State, folder: Str, paths: [Text]) -> List<Entry> {
  claim if (old state).is_valid() { state.is_valid() }

  // Each chosen file is cleared, and no other is.
  claim if succeeds {
    result.map(entry => entry.path) == paths
      and every entry in result { state.cleared.row(entry.id()) is not none }
  }

  claim every id: Text {
    state.cleared.row(id) == (old state).cleared.row(id)
      or (state.cleared.row(id) is some(new) and new.folder == folder and paths.has(new.entry.path))
  }

  if state.uploads.get(folder)?.kind is not some(:folder) { fail error.not_found() }
  entry_at = Map.of(@entries(state, folder), entry => (entry.path, entry))
  var chosen = List<Entry>()
  for at, path in paths {
    invariant chosen.map(entry => entry.path) == paths[..at]
    invariant every entry in chosen {
      state.manifests.row(folder) is some(manifest) and lists(manifest, entry)
    }

    chosen.push(entry_at.get(path) else fail error.not_found("paths[{at}] isn't in the folder"))
  }

  for done, entry in chosen {
    invariant every at in 0..done { state.cleared.row(chosen[at].id()) is not none }

    state.cleared.put(entry.id(), Clearance { folder, entry })
  }

  chosen
}

pub fn Executor.withdraw(self, edit state: State, id: Str) {
  claim state.cleared.row(id) is none and state.cleared.differs_only_at((old state).cleared, id)

  if not state.cleared.has(id) { fail error.not_found() }
  state.cleared.remove(id)
}

pub data Download { path: Text, contents: List<u8> }

// Returns a cleared file, for anyone. A file that isn't cleared can't be told from one that doesn't
// exist.
pub fn cleared_file(state: State, id: Str) -> Download? {
  claim (result is not none) == (state.cleared.row(id) is not none)
  claim if result is some(download) {
    state.cleared.row(id) is some(clearance)
      and download.path == clearance.entry.path
      and state.contents.row((clearance.folder, clearance.entry.sha256)) is some(stored)
      and stored.read(private_rows.read_as(estate))?.bytes == download.contents
  }

  // No other file is read.
  claim before read_contents(_, _, upload, wanted) {
    state.cleared.row(id) == Clearance { folder: upload, entry: wanted }
  }

  Clearance { folder, entry } = try state.cleared.get(id)
  Download {
    path: entry.path,
    contents: read_contents(state.contents, private_rows.read_as(estate), folder, entry),
  }
}
