// Finds the stored uploads that have the same kept files as a new one. It reads no contents, so it
// takes far less time than sifting them would.
part of state

// The slow part of that search, which is done outside the write that saves the new upload. A
// verdict lasts as long as the patterns do, since an upload doesn't change while it's stored.
pub type Comparison {
  arrival: Frozen<Arrival>,
  patterns: Patterns,

  // These two are of the new upload's kept files.
  kept: Frozen<List<Entry>>,
  fingerprint: Digest,

  // Whether an upload keeps just those, by its id. One that's sifted needs no verdict.
  verdicts: Map<Text, Bool> = Map(),
}
  claim @kept.value == kept_entries(@arrival.specimen.manifest.entries, @patterns)
  claim has_fingerprint(@kept.value, @fingerprint)

pub fn Executor.start_comparison(self, state: State, arrival: Frozen<Arrival>) -> Comparison {
  claim identical(result.arrival, arrival) and result.verdicts.is_empty()

  specimen = arrival.specimen
  current = @patterns(state)
  kept = specimen.manifest.entries.filter(entry => not current.ignores(entry.path))
  is_whole = kept.size == specimen.manifest.entries.size
  fingerprint = if is_whole { specimen.fingerprint } else { fingerprint_of(kept) }
  Comparison { arrival, patterns: current, kept: Frozen.of(kept), fingerprint }
}

fn fingerprint_of(entries: [Entry]) -> Digest {
  snapshot.fingerprint_of_versions(entries.map(entry => entry.id()))
}

// Adds one verdict, or starts again if the patterns have changed. Returns none if it's up to date.
// A step fetches just one row from the disk, so that each can have a short read of its own.
pub fn Executor.advance(self, state: State, comparison: Comparison) -> Comparison? {
  claim if succeeds and result is some(further) {
    identical(further.arrival, comparison.arrival)
      and if comparison.is_current(state) { further.is_current(state) }
  }

  claim if succeeds and result is none { comparison.covers(state) }

  if comparison.patterns != @patterns(state) { return @start_comparison(state, comparison.arrival) }
  unsifted = @unsifted_ids(state)
  id = try unsifted.first_where(id => not comparison.verdicts.has(id))
  var further = copy comparison
  further.verdicts[id] = keeps_just(@entries(state, id), comparison.kept, comparison.patterns)
  further
}

// Matching paths is the slow part, so it's only done for an upload that has all the wanted files.
fn keeps_just(entries: [Entry], wanted: [Entry], current: Patterns) -> Bool {
  claim if wanted.all(entry => is_kept(entry.path, current)) {
    result == (kept_entries(entries, current) == wanted)
  }

  spec are_kept = wanted.all(entry => is_kept(entry.path, current))
  var found = 0, others = List<Str>()
  for done, entry in entries {
    invariant if are_kept and others.all(path => not is_kept(path, current)) {
      kept_entries(entries[..done], current) == wanted[..found]
    }

    invariant if kept_entries(entries, current) == wanted {
      others.all(path => not is_kept(path, current))
    }

    if wanted.get(found) == entry { found += 1 } else { others.push(entry.path) }
  }

  found == wanted.size and others.all(path => current.ignores(path))
}

// Returns the uploads at the place that the new one will have, in the tree's order. Call it in the
// write that saves that one, just before it's added. Returns none if the comparison is out of date.
pub fn Executor.same_as(self, state: State, comparison: Comparison) -> List<UploadView>? {
  spec is_sound = state.is_sound() and comparison.is_current(state)
  claim (result is not none) == comparison.covers(state)
  claim if is_sound and result is some(same) { comparison.is_answered_by(same, state) }

  if comparison.patterns != @patterns(state) { return none }
  var same = List<UploadView>()
  stored = state.uploads_in_order()
  for done, (id, upload) in stored {
    invariant every view in same {
      state.upload(view.id)?.view(view.id) == view
        and if is_sound { comparison.is_verdict(true, view.id, state) }
    }

    invariant every at in 0..done {
      state.sifted(stored[at].0) is not none or comparison.verdicts.has(stored[at].0)
    }

    invariant every at in 0..done {
      same.has(stored[at].1.view(stored[at].0))
        or if is_sound { comparison.is_verdict(false, stored[at].0, state) }
    }

    is_same = match state.kept(id, upload) {
      some(kept) => kept.fingerprint == comparison.fingerprint
      none => try comparison.verdicts.get(id)
    }

    prove if is_sound { comparison.is_verdict(is_same, id, state) } by {
      sifting_gives_verdict(comparison, id, state)
    }

    if is_same { same.push(upload.view(id)) }
  }

  same
}
