// Finds the stored uploads that have the same kept files as a new one. It reads no contents, so it
// takes far less time than sifting them would.
part of state

// The slow part of that search, which is done outside the write that saves the new upload. A
// verdict lasts as long as the patterns do, since an upload doesn't change while it's stored.
pub type Comparison {
  arrival: Frozen<Arrival>,
  patterns: Patterns,

  // These two are of the new upload's kept files.
  kept: Frozen<List<Entry>>,
  fingerprint: Digest,

  // Whether an upload keeps just those, by its id. One that's sifted needs no verdict.
  verdicts: Map<Text, Bool> = Map(),
}

pub fn Executor.start_comparison(self, state: State, arrival: Frozen<Arrival>) -> Comparison {
  specimen = arrival.specimen
  current = @patterns(state)
  kept = specimen.manifest.entries.filter(entry => not current.ignores(entry.path))
  is_whole = kept.size == specimen.manifest.entries.size
  fingerprint = if is_whole { specimen.fingerprint } else { fingerprint_of(kept) }
  Comparison { arrival, patterns: current, kept: Frozen.of(kept), fingerprint }
}

fn fingerprint_of(entries: [Entry]) -> Digest {
  snapshot.fingerprint_of_versions(entries.map(entry => entry.id()))
}

// Adds one verdict, or starts again if the patterns have changed. Returns none if it's up to date.
// Give each step its own read, since a long one fails if the store merges its files meanwhile.
pub fn Executor.advance(self, state: State, comparison: Comparison) -> Comparison? {
  if comparison.patterns != @patterns(state) { return @start_comparison(state, comparison.arrival) }
  unsifted = @unsifted_ids(state)
  id = try unsifted.first_where(id => not comparison.verdicts.has(id))
  var further = copy comparison
  further.verdicts[id] = keeps_just(@entries(state, id), comparison.kept, comparison.patterns)
  further
}

// Matching paths is the slow part, so it's only done for an upload that has all the wanted files.
fn keeps_just(entries: [Entry], wanted: [Entry], current: Patterns) -> Bool {
  var found = 0, others = List<Str>()
  for entry in entries {
    if wanted.get(found) == entry { found += 1 } else { others.push(entry.path) }
  }

  found == wanted.size and others.all(path => current.ignores(path))
}

// Returns the uploads at the place that the new one will have, in the tree's order. Call it in the
// write that saves that one, just before it's added. Returns none if the comparison is out of date.
pub fn Executor.same_as(self, state: State, comparison: Comparison) -> List<UploadView>? {
  if comparison.patterns != @patterns(state) { return none }
  var same = List<UploadView>()
  for (id, upload) in state.uploads_in_order() {
    is_same = match state.kept(id, upload) {
      some(kept) => kept.fingerprint == comparison.fingerprint
      none => try comparison.verdicts.get(id)
    }

    if is_same { same.push(upload.view(id)) }
  }

  same
}
