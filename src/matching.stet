// Finds the stored uploads that have the same kept files as a new one. It reads no contents, so it
// takes far less time than sifting them would.
part of state

// The slow part of that search, which is done outside the write that saves the new upload. A
// verdict lasts as long as the patterns do, since an upload doesn't change while it's stored.
pub type Comparison {
  patterns: Patterns,

  // These two are of the new upload's kept files.
  kept: List<Entry>,
  fingerprint: Digest,

  // Whether an upload keeps just those, by its id. One that's sifted needs no verdict.
  verdicts: Map<Text, Bool> = Map(),
}

fn Comparison.of(specimen: Specimen, current: Patterns) -> Comparison {
  kept = specimen.manifest.entries.filter(entry => not current.ignores(entry.path))
  is_whole = kept.size == specimen.manifest.entries.size
  fingerprint = if is_whole { specimen.fingerprint } else { fingerprint_of(kept) }
  Comparison { patterns: current, kept, fingerprint }
}

fn fingerprint_of(entries: [Entry]) -> Digest {
  snapshot.fingerprint_of_versions(entries.map(entry => entry.id()))
}

// Compares a new upload with the stored ones. It keeps what's still right of an earlier comparison
// of the same upload, so that it can catch up with others that keep coming.
pub fn Executor.compare(self, state: State, arrival: Arrival, earlier: Comparison?) -> Comparison {
  current = @patterns(state)
  var comparison = match earlier {
    some(known) if known.patterns == current => copy known
    else => Comparison.of(arrival.specimen, current)
  }

  for id in @unsifted_ids(state) {
    if comparison.verdicts.has(id) { continue }
    comparison.verdicts[id] = keeps_just(@entries(state, id), comparison.kept, current)
  }

  comparison
}

// Matching paths is the slow part, so it's only done for an upload that has all the wanted files.
fn keeps_just(entries: [Entry], wanted: [Entry], current: Patterns) -> Bool {
  var found = 0, others = List<Str>()
  for entry in entries {
    if wanted.get(found) == entry { found += 1 } else { others.push(entry.path) }
  }

  found == wanted.size and others.all(path => current.ignores(path))
}

// Returns the uploads at the place that the new one will have, in the tree's order. Call it in the
// write that saves that one, just before it's added. Returns none if the comparison is out of date.
pub fn Executor.same_as(self, state: State, comparison: Comparison) -> List<UploadView>? {
  if comparison.patterns != @patterns(state) { return none }
  var same = List<UploadView>()
  for (id, upload) in state.uploads_in_order() {
    is_same = match state.kept(id, upload) {
      some(kept) => kept.fingerprint == comparison.fingerprint
      none => try comparison.verdicts.get(id)
    }

    if is_same { same.push(upload.view(id)) }
  }

  same
}
