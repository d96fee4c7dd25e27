// Finds the other folders that have a folder's files, so that its clearances can outlast it.
// Comparing it with them all is too much for one change, so each pair has its own, before the
// removal.
part of state

// For each file of one folder, in order, whether another has that path with those contents.
data Overlap { is_shared: List<Bool> }

type Overlaps = store.Table<(Text, Text), Overlap, store.Unsaved>

fn State.other_folders(self, id: Str) -> List<Text> {
  claim every other: Text { result.has(other) == (other != id and @is_folder(other)) }

  @uploads_of(:folder).map(folder => folder.0).filter(other => other != id)
}

fn State.has_clearances(self, id: Str) -> Bool {
  claim result == @is_cleared_from(id)

  @cleared.count_by(it => it.folder, id) > 0
}

spec fn State.is_cleared_from(self, id: Text) -> Bool {
  any file: Text { @cleared.row(file)?.folder == id }
}

// Returns a folder that this upload has to be compared with before it's removed, if there is one.
pub fn Executor.next_to_compare(self, state: State, id: Str) -> Text? {
  claim (result is none) == state.is_ready_to_remove(id)

  if not state.has_clearances(id) { return none }
  state.other_folders(id).first_where(other => not state.overlaps.has((id, other)))
}

spec fn State.is_ready_to_remove(self, id: Text) -> Bool {
  not @is_cleared_from(id) or every other: Text {
    if other != id and @is_folder(other) { @overlaps.row((id, other)) is not none }
  }
}

// Does nothing if either has been removed.
pub fn Executor.compare_folders(self, edit state: State, id: Str, other: Str) {
  claim state.has_same_files(old state)
  claim if (old state).is_valid() { state.is_valid() }

  if not state.uploads.has(id) or not state.uploads.has(other) { return }
  theirs = Set.of(@entries(state, other))
  is_shared = @entries(state, id).map(entry => theirs.has(entry))
  state.overlaps.put((id, other), Overlap { is_shared })
}

// Returns another folder that has the file, for each of this one's files that has one.
fn Executor.heirs(self, state: State, id: Str) -> Map<Entry, Text> {
  proved require state.is_ready_to_remove(id)
  claim every entry, heir in result {
    heir != id and state.is_folder(heir) and if state.is_valid() { state.folder_has(heir, entry) }
  }

  claim every entry: Entry, other: Text {
    if state.is_valid()
        and state.is_cleared_from(id)
        and other != id
        and state.folder_has(id, entry)
        and state.folder_has(other, entry) {
      result.has(entry)
    }
  }

  if not state.has_clearances(id) { return Map() }

  overlaps = state.other_folders(id).map(other => {
    (other, state.overlaps.get((id, other)) else panic("two folders weren't compared"))
  })

  var heirs = Map<Entry, Text>()
  entries = @entries(state, id) catch _ { panic("an upload has no manifest") }
  for at, entry in entries {
    invariant every i in 0..at, (_, overlap) in overlaps {
      if overlap.is_shared.get(i) == true { heirs.has(entries[i]) }
    }

    if overlaps.first_where(((_, overlap)) => overlap.is_shared[at]) is some((heir, _)) {
      heirs[entry] = heir
    }
  }

  heirs
}

// Moves each of a folder's clearances to its file's heir, or ends it if there's none.
fn pass_on(edit cleared: Clearances, id: Str, heirs: Map<Entry, Text>) {
  proved require every _, heir in heirs { heir != id }
  claim every file: Text {
    cleared.row(file) == passed_on((old cleared).row(file), id, heirs)
  }

  claim cleared.count_by(it => it.folder, id) == 0

  own = cleared.all_with_key(it => it.folder, id).to_list()
  for done, (file, Clearance { entry, .. }) in own {
    invariant every other: Text {
      cleared.row(other)
        == if own[..done].any(row => row.0 == other) {
          passed_on((old cleared).row(other), id, heirs)
        } else {
          (old cleared).row(other)
        }
    }

    match heirs.get(entry) {
      some(folder) => cleared.put(file, Clearance { folder, entry })
      none => cleared.remove(file)
    }
  }

  prove every file: Text { cleared.row(file)?.folder != id }
  prove cleared.rows_with(it => it.folder, id).size() == 0
}

spec fn passed_on(row: Clearance?, id: Text, heirs: Map<Entry, Text>) -> Clearance? {
  Clearance { folder, entry } = try row
  if folder == id { Clearance { folder: try heirs.get(entry), entry } } else { row }
}

fn forget_overlaps(edit overlaps: Overlaps, id: Str) {
  claim every a: Text, b: Text {
    overlaps.row((a, b)) == if a == id or b == id { none } else { (old overlaps).row((a, b)) }
  }

  for pair in overlaps.all().keys() {
    if pair.0 == id or pair.1 == id { overlaps.remove(pair) }
  }
}
