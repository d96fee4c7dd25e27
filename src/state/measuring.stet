// To measure two uploads is to work out the change between their kept files. The tree needs that of
// every pair, so it's saved until the patterns change.
part of state

// A pair whose change isn't saved yet is measured here.
fn State.change(self, from: Str, to: Str) -> Change {
  // The answer is the same whether it was saved or not.
  claim if @is_sound() and @sifted(from) is not none and @sifted(to) is not none {
    @is_change(result, from, to)
  }

  @changes.get((from, to))
    else @changes.get((to, from))?.reversed()
    else profile.change(@kept_profile(from), @kept_profile(to))
}

// Returns the change from each of the uploads to each other one. A pair is only measured once.
pub fn Executor.changes_among(self, state: State, ids: [Text]) -> List<List<Change>> {
  spec is_sound = state.is_sound() and ids.all(id => state.sifted(id) is not none)
  claim result.size == ids.size and result.all(row => row.size == ids.size)
  claim every a in 0..ids.size, b in 0..ids.size { result[a][b].total() == result[b][a].total() }
  claim every a in 0..ids.size, b in 0..ids.size {
    if is_sound and a != b { state.is_change(result[a][b], ids[a], ids[b]) }
  }

  var to_earlier = List<List<Change>>()
  for a, from in ids {
    invariant to_earlier.size == a and every i in 0..a { to_earlier[i].size == i }
    invariant every i in 0..a, j in 0..i {
      if is_sound { state.is_change(to_earlier[i][j], ids[i], ids[j]) }
    }

    to_earlier.push(ids[..a].map(to => state.change(from, to)))
  }

  List.filled_by(ids.size, a => List.filled_by(ids.size, b => {
    if b < a {
      to_earlier[a][b]
    } else if a < b {
      to_earlier[b][a].reversed()
    } else {
      profile.no_change
    }
  }))
}

// The changes from one upload to some others, measured outside the write that saves them.
pub type Measures { patterns: Patterns, from: Text, changes: List<(Text, Change)> }

// Sifts a new upload and measures it against the sifted ones, so that the tree won't have to.
pub fn Executor.measure_arrival(self, state: State, arrival: Arrival) -> (Sifting, Measures) {
  spec manifest = Private(estate, arrival.specimen.manifest)
  spec whole = arrival.specimen.profile
  claim result.0.id == arrival.id and state.has_patterns(result.0.patterns)
  claim result.1.from == arrival.id and state.has_patterns(result.1.patterns)
  claim every upload: Upload {
    if are_of_one_copy(upload, manifest, whole) { result.0.is_of(upload, manifest, whole) }
  }

  claim if state.is_valid() and state.has_true_siftings() {
    result.1.lead_from(result.0.part?.profile else whole, state)
  }

  (id, current) = (arrival.id, @patterns(state))
  part = arrival.specimen.kept_part(current)
  prove every upload: Upload {
    if part is none and are_of_one_copy(upload, manifest, whole) {
      is_kept_of(upload.whole(), whole, manifest, current)
    }
  } by {
    whole_is_kept(upload, manifest, whole, current)
  }

  own = if part is some(kept) { kept.profile } else { arrival.specimen.profile }
  others = state.uploads.all().keys().filter(to => state.is_sifted(to))
  changes = others.map(to => (to, profile.change(own, state.kept_profile(to))))
  (Sifting { id, patterns: current, part }, Measures { patterns: current, from: id, changes })
}

// Measures an upload against those of the others for which no change is saved, if there are any.
pub fn Executor.measure(self, state: State, from: Str, others: [Text]) -> Measures? {
  claim if state.is_valid() and state.has_true_siftings() and result is some(measures) {
    state.has_patterns(measures.patterns) and measures.are_current(state)
  }

  unmeasured = others.filter(to => {
    not state.changes.has((from, to)) and not state.changes.has((to, from)) and state.is_sifted(to)
  })

  if unmeasured.is_empty() or not state.is_sifted(from) { return none }
  own = state.kept_profile(from)
  changes = unmeasured.map(to => (to, profile.change(own, state.kept_profile(to))))
  Measures { patterns: @patterns(state), from, changes }
}

pub fn Executor.save_measures(self, edit state: State, measures: Measures) {
  claim state.saved_stale_measures() == not measures.are_current(old state)
  claim if (old state).is_valid() { state.is_valid() }
  claim if (old state).has_true_siftings() { state.has_true_siftings() }
  claim if (old state).has_true_changes() and measures.are_current(old state) {
    state.has_true_changes()
  }

  state.staleness.put(latest_measures, proof_only(not measures.are_current(state)))
  if measures.patterns != @patterns(state) or not state.is_sifted(measures.from) { return }
  for (other, change) in measures.changes {
    if state.is_sifted(other) { state.changes.put((measures.from, other), change) }
  }
}
