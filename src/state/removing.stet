// Removes an upload. A folder's clearances outlast it if other folders have those files. Comparing
// it with them all is too much for one change, so each pair has its own, before the removal.
part of state

// Removes an upload and all that came from it, but for the clearances of files that another folder
// has.
pub fn Executor.remove_upload(self, edit state: State, id: Str) {
  proved require state.is_ready_to_remove(id)
  claim if (old state).is_valid() { state.is_valid() }
  claim if (old state).has_true_siftings() { state.has_true_siftings() }
  claim if (old state).has_true_changes() { state.has_true_changes() }
  claim if succeeds { state.cleared.count_by(it => it.folder, id) == 0 }
  claim succeeds == ((old state).uploads.row(id) is not none)
  claim every other: Text {
    state.uploads.row(other) == if other == id { none } else { (old state).uploads.row(other) }
  }

  // A file stays cleared just if some folder still has it, and no other becomes cleared.
  claim if succeeds and (old state).is_valid() {
    every file: Text {
      was = (old state).cleared.row(file)?.entry
      state.cleared.row(file)?.entry
        == if was is some(entry) and state.is_in_a_folder(entry) { was } else { none }
    }
  }

  // A new table won't compile until it's listed here.
  State {
    inviters: _,
    uploads: _,
    manifests: _,
    contents: _,
    profiles: _,
    pattern_list: _,
    siftings: _,
    kept_profiles: _,
    changes: _,
    counts: _,
    overlaps: _,
    staleness: _,
    cleared: _,
  } = state

  if not state.uploads.has(id) { fail error.not_found() }
  heirs = @heirs(state, id)
  state.uploads.remove(id)
  state.manifests.remove(id)
  _ = state.contents.remove_range(:under(id))
  state.profiles.remove(id)
  state.siftings.remove(id)
  state.counts.remove(id)
  state.kept_profiles.remove(id)
  _ = state.changes.remove_range(:under(id))
  for other in state.uploads.all().keys() { state.changes.remove((other, id)) }
  forget_overlaps(edit state.overlaps, id)
  pass_on(edit state.cleared, id, heirs)
}

// For each file of one folder, in order, whether another has that path with those contents.
data Overlap { is_shared: List<Bool> }

type Overlaps = store.Table<(Text, Text), Overlap, store.Unsaved>

fn State.other_folders(self, id: Str) -> List<Text> {
  claim every other: Text { result.has(other) == (other != id and @is_folder(other)) }

  @uploads_of(:folder).map(folder => folder.0).filter(other => other != id)
}

fn State.has_clearances(self, id: Str) -> Bool {
  claim result == @is_cleared_from(id)

  @cleared.count_by(it => it.folder, id) > 0
}

spec fn State.is_cleared_from(self, id: Text) -> Bool {
  any file: Text { @cleared.row(file)?.folder == id }
}

// Returns a folder that this upload has to be compared with before it's removed, if there is one.
pub fn Executor.next_to_compare(self, state: State, id: Str) -> Text? {
  claim (result is none) == state.is_ready_to_remove(id)

  if not state.has_clearances(id) { return none }
  state.other_folders(id).first_where(other => not state.overlaps.has((id, other)))
}

spec fn State.is_ready_to_remove(self, id: Text) -> Bool {
  not @is_cleared_from(id) or every other: Text {
    if other != id and @is_folder(other) { @overlaps.row((id, other)) is not none }
  }
}

// Does nothing if either has been removed.
pub fn Executor.compare_folders(self, edit state: State, id: Str, other: Str) {
  claim state.has_same_files(old state)
  claim if (old state).is_valid() { state.is_valid() }

  if not state.uploads.has(id) or not state.uploads.has(other) { return }
  theirs = Set.of(@entries(state, other))
  is_shared = @entries(state, id).map(entry => theirs.has(entry))
  state.overlaps.put((id, other), Overlap { is_shared })
}

// Returns another folder that has the file, for each of this one's files that has one.
fn Executor.heirs(self, state: State, id: Str) -> Map<Entry, Text> {
  proved require state.is_ready_to_remove(id)
  claim every entry, heir in result {
    heir != id and state.is_folder(heir) and if state.is_valid() { state.folder_has(heir, entry) }
  }

  claim every entry: Entry, other: Text {
    if state.is_valid()
        and state.is_cleared_from(id)
        and other != id
        and state.folder_has(id, entry)
        and state.folder_has(other, entry) {
      result.has(entry)
    }
  }

  if not state.has_clearances(id) { return Map() }

  overlaps = state.other_folders(id).map(other => {
    (other, state.overlaps.get((id, other)) else panic("two folders weren't compared"))
  })

  var heirs = Map<Entry, Text>()
  entries = @entries(state, id) catch _ { panic("an upload has no manifest") }
  for at, entry in entries {
    invariant every i in 0..at, (_, overlap) in overlaps {
      if overlap.is_shared.get(i) == true { heirs.has(entries[i]) }
    }

    if overlaps.first_where(((_, overlap)) => overlap.is_shared[at]) is some((heir, _)) {
      heirs[entry] = heir
    }
  }

  heirs
}

// Moves each of a folder's clearances to its file's heir, or ends it if there's none.
fn pass_on(edit cleared: Clearances, id: Str, heirs: Map<Entry, Text>) {
  proved require every _, heir in heirs { heir != id }
  claim every file: Text {
    cleared.row(file) == passed_on((old cleared).row(file), id, heirs)
  }

  claim cleared.count_by(it => it.folder, id) == 0

  own = cleared.all_with_key(it => it.folder, id).to_list()
  for done, (file, Clearance { entry, .. }) in own {
    invariant every other: Text {
      cleared.row(other)
        == if own[..done].any(row => row.0 == other) {
          passed_on((old cleared).row(other), id, heirs)
        } else {
          (old cleared).row(other)
        }
    }

    match heirs.get(entry) {
      some(folder) => cleared.put(file, Clearance { folder, entry })
      none => cleared.remove(file)
    }
  }

  prove every file: Text { cleared.row(file)?.folder != id }
  prove cleared.rows_with(it => it.folder, id).size() == 0
}

spec fn passed_on(row: Clearance?, id: Text, heirs: Map<Entry, Text>) -> Clearance? {
  Clearance { folder, entry } = try row
  if folder == id { Clearance { folder: try heirs.get(entry), entry } } else { row }
}

fn forget_overlaps(edit overlaps: Overlaps, id: Str) {
  claim every a: Text, b: Text {
    overlaps.row((a, b)) == if a == id or b == id { none } else { (old overlaps).row((a, b)) }
  }

  for pair in overlaps.all().keys() {
    if pair.0 == id or pair.1 == id { overlaps.remove(pair) }
  }
}
