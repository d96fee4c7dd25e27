// The executors' one list of patterns. Replacing it drops all the work that was saved under it.
part of state

// The key of the table's only row. It's in saved data, so it can't change.
const list_key = 0

fn State.has_pattern_list(self) -> Bool { @pattern_list.has(list_key) }

pub fn Executor.patterns(self, state: State) -> Patterns {
  claim state.has_patterns(result)

  stored = state.pattern_list.get(list_key) else return Patterns()
  stored.read(@reader) else panic("the patterns aren't the estate's")
}

pub fn Executor.set_patterns(self, edit state: State, new: Patterns) {
  claim state.has_patterns(new)
  claim if (old state).has_true_siftings() { state.has_true_siftings() }
  claim if (old state).has_true_changes() { state.has_true_changes() }

  // Ignoring loses nothing.
  claim state.has_same_files(old state)

  if new == @patterns(state) { return }

  // The kept profiles may take gigabytes, so each stays until its upload is sifted or removed.
  state.siftings.clear()
  state.changes.clear()
  state.counts.clear()
  if new.is_empty() {
    state.pattern_list.remove(list_key)
  } else {
    state.pattern_list.put(list_key, Private(estate, new))
  }
}
