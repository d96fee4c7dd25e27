// Counts the files that each pattern decides. That can take minutes, so it's done a little at a
// time, and saved until the patterns change.
part of state

// Of an upload's first `files` files, how many each pattern decides.
pub data Count { files: Size, decided: List<Size> }

// Returns as much of an upload's count as has been saved.
pub fn Executor.count(self, state: State, id: Str, current: Patterns) -> Count {
  state.counts.get(id) else Count { files: 0, decided: current.texts().map(_ => 0) }
}

// Ordinary uploads have less than this in all. The slowest patterns take about a minute over it.
const path_bytes_per_step = 1 << 20

// Counts some more of the upload's files, and at least one if any is left.
pub fn Count.advanced(self, entries: [Entry], current: Patterns) -> Count {
  var further = copy self, path_bytes = 0
  for entry in entries[@files..] {
    if current.decider(entry.path) is some(at) { further.decided[at] += 1 }
    further.files += 1
    path_bytes += entry.path.size
    if path_bytes >= path_bytes_per_step { break }
  }

  further
}

// The counts are by the uploads' ids, and were made under `counted`.
pub fn Executor.save_counts(self, edit state: State, counted: Patterns, counts: Map<Text, Count>) {
  if counted != @patterns(state) { return }
  for id, count in counts {
    // Another request may have got further.
    if state.uploads.has(id) and count.files > @count(state, id, counted).files {
      state.counts.put(id, count)
    }
  }
}
