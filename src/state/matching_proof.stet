// What it means for `same_as` to be right. That's said of the lists of files and the patterns
// alone, and not of anything that's saved for the tree.
part of state

// Each listed upload is stored, and has the new one's fingerprint. Each upload that keeps the same
// files is listed.
spec fn Comparison.is_answered_by(self, same: [UploadView], state: State) -> Bool {
  (every view in same { state.upload(view.id)?.view(view.id) == view }) and every id: Text {
    if state.upload(id) is some(upload) { @is_verdict(same.has(upload.view(id)), id, state) }
  }
}

// Either verdict would do only for different files whose SHA-256 fingerprints collide.
spec fn Comparison.is_verdict(self, is_same: Bool, id: Text, state: State) -> Bool {
  known = state.manifests.row(id)?.read(private_rows.read_as(estate)) else return false
  theirs = kept_entries(known.entries, @patterns)
  if can_match(known.entries, @patterns) and fingerprint_of(theirs) returns fingerprint {
    if is_same { fingerprint == @fingerprint } else { theirs != @kept.value }
  }
}

spec fn Comparison.covers(self, state: State) -> Bool {
  state.has_patterns(@patterns) and every id: Text {
    if state.upload(id) is not none { state.sifted(id) is not none or @verdicts.has(id) }
  }
}

// Whether its verdicts are right. Like `Measures.are_current`, that lasts until the write.
spec fn Comparison.is_current(self, state: State) -> Bool {
  every id: Text {
    if state.upload(id) is not none and @verdicts.get(id) is some(is_same) {
      @is_verdict(is_same, id, state)
    }
  }
}

spec fn kept_entries(entries: [Entry], current: Patterns) -> List<Entry> {
  entries.filter(entry => is_kept(entry.path, current))
}

spec fn is_kept(path: Str, current: Patterns) -> Bool {
  if current.ignores(path) returns is_ignored { not is_ignored }
}

// Matching isn't proved not to panic.
spec fn can_match(entries: [Entry], current: Patterns) -> Bool {
  every entry in entries { current.ignores(entry.path) returns _ }
}

spec fn has_fingerprint(entries: List<Entry>, fingerprint: Digest) -> Bool {
  if fingerprint_of(entries) returns own { own == fingerprint }
}

proof fn sifting_gives_verdict(comparison: Comparison, id: Text, state: State) {
  require state.is_sound(), state.has_patterns(comparison.patterns)
  claim if state.sifted(id) is some(sifted) {
    comparison.is_verdict(sifted.kept.fingerprint == comparison.fingerprint, id, state)
  }

  if state.sifted(id) is some(sifted) {
    sifted_shows_kept_files(state, id, comparison.patterns)
    if state.kept_profile_row(id) is some(own) and state.manifests.row(id) is some(manifest) {
      sifted_has_fingerprint(sifted.kept, own, manifest, comparison.patterns)
    }
  }
}

// A sifting has the fingerprint that can be worked out from the list of files.
proof fn sifted_has_fingerprint(
  kept: Kept,
  own: Profile,
  manifest: Private<Manifest>,
  current: Patterns,
) {
  require is_kept_of(kept, own, manifest, current)
  claim if manifest.read(private_rows.read_as(estate)) is some(known)
      and can_match(known.entries, current) {
    has_fingerprint(kept_entries(known.entries, current), kept.fingerprint)
  }

  if manifest.read(private_rows.read_as(estate)) is some(known)
      and can_match(known.entries, current) {
    prove every files: List<File> {
      if are_kept_files(files, known.entries, current) and describe_files(kept, own, files) {
        has_fingerprint(kept_entries(known.entries, current), kept.fingerprint)
      }
    } by {
      kept_files_are_listed(files, known.entries, current)
      fingerprints_agree(files, kept_entries(known.entries, current))
    }
  }
}

spec fn are_listed_as(files: [File], entries: [Entry]) -> Bool {
  files.size == entries.size and every at, file in files { is_listed_as(file, entries[at]) }
}

proof fn fingerprints_agree(files: List<File>, entries: List<Entry>) {
  require are_listed_as(files, entries)
  claim if snapshot.fingerprint(files) returns fingerprint { has_fingerprint(entries, fingerprint) }
}

proof fn kept_files_are_listed(files: List<File>, entries: List<Entry>, current: Patterns) {
  require can_match(entries, current), are_kept_files(files, entries, current)
  claim are_listed_as(files, kept_entries(entries, current))

  prove every kept: List<Size> {
    if are_kept_positions(kept, entries, current) {
      are_at(kept_entries(entries, current), kept, entries)
    }
  } by {
    kept_are_at_positions(kept, entries, current)
  }
}

spec fn are_at(chosen: [Entry], positions: [Size], entries: [Entry]) -> Bool {
  chosen.size == positions.size and every i, at in positions { entries.get(at) == chosen[i] }
}

proof fn kept_are_at_positions(kept: [Size], entries: [Entry], current: Patterns) {
  require can_match(entries, current), are_kept_positions(kept, entries, current)
  decreases entries.size
  claim are_at(kept_entries(entries, current), kept, entries)

  if entries.size > 0 {
    last = entries.size - 1
    if kept.has(last) {
      kept_are_at_positions(kept[..kept.size - 1], entries[..last], current)
    } else {
      kept_are_at_positions(kept, entries[..last], current)
    }
  }
}
