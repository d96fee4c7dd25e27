// The executors' one list of patterns. Replacing it drops all the work that was saved under it.
part of state

pub fn Executor.patterns(self, state: State) -> Patterns {
  claim state.has_patterns(result)

  stored = state.pattern_list.get(0) else return Patterns()
  stored.read(@reader) else panic("the patterns aren't the estate's")
}

pub fn Executor.set_patterns(self, edit state: State, new: Patterns) {
  claim state.has_patterns(new)
  claim if (old state).has_true_siftings() { state.has_true_siftings() }
  claim if (old state).has_true_changes() { state.has_true_changes() }

  // Ignoring loses nothing.
  claim state.has_same_files(old state)

  if new == @patterns(state) { return }

  // The kept profiles may take gigabytes, so each stays until its upload is sifted or removed.
  state.siftings.clear()
  state.changes.clear()
  state.counts.clear()
  if new.is_empty() {
    state.pattern_list.remove(0)
  } else {
    state.pattern_list.put(0, Private(estate, new))
  }
}
