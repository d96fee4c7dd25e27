// To sift an upload is to work out what the patterns keep of it. The tree needs that of every
// upload, and it takes a read of each kept file, so it's saved until the patterns change.
part of state

// All but `ignored_files` are of the kept files alone.
pub data Kept { fingerprint: Digest, file_count: Size, line_count: Size, ignored_files: Size }

pub data Sifted { upload: Upload, kept: Kept }

fn Upload.whole(self) -> Kept {
  Kept {
    fingerprint: @fingerprint,
    file_count: @file_count,
    line_count: @line_count,
    ignored_files: 0,
  }
}

// With no patterns, an upload needs no sifting.
fn State.is_sifted(self, id: Str) -> Bool {
  claim result == (@sifted(id) is not none)

  @uploads.has(id) and (not @has_pattern_list() or @siftings.has(id))
}

fn State.kept_profile(self, upload: Str) -> Profile {
  claim if @sifted(upload) is not none { @kept_profile_row(upload) == result }

  is_part = @has_pattern_list() and @siftings.get(upload) is some(kept) and kept.ignored_files > 0
  if not is_part { return @profile(upload) }
  @kept_profiles.get(upload) else panic("a sifted upload has no profile")
}

pub fn Executor.kept_profile(self, state: State, upload: Str) -> Profile {
  state.kept_profile(upload)
}

// Returns the uploads that are sifted, with their ids. The releases come first.
pub fn Executor.sifted_uploads(self, state: State) -> List<(Text, Sifted)> {
  claim every (id, sifted) in result { state.sifted(id) == sifted }
  claim every id: Text {
    if state.sifted(id) is some(sifted) { result.has((id, sifted)) }
  }

  state.uploads_in_order()
    .filter_map(((id, upload)) => { (id, Sifted { upload, kept: try state.kept(id, upload) }) })
}

// Returns none if the upload isn't sifted.
fn State.kept(self, id: Str, upload: Upload) -> Kept? {
  if @has_pattern_list() { @siftings.get(id) } else { upload.whole() }
}

pub fn Executor.unsifted_ids(self, state: State) -> List<Text> {
  state.uploads.all().keys().filter(id => not state.is_sifted(id))
}

// What's kept of an upload that has ignored files.
type Part { kept: Kept, profile: Profile }

fn Part.of(files: List<File>, ignored_files: Size) -> Part {
  claim describe_files(result.kept, result.profile, files)
  claim result.kept.ignored_files == ignored_files

  own = Profile.of(files)
  kept = Kept {
    fingerprint: snapshot.fingerprint(files),
    file_count: files.size,
    line_count: own.text_lines.size,
    ignored_files,
  }

  Part { kept, profile: own }
}

fn Specimen.kept_part(self, current: Patterns) -> Part? {
  claim match result {
    some(part) => part.kept.ignored_files > 0
      and is_kept_of(part.kept, part.profile, Private(estate, @manifest), current)
    none => every entry in @manifest.entries { not current.ignores(entry.path) }
  }

  kept = kept_positions(@manifest.entries, current)
  if kept.size == @manifest.entries.size { return none }
  files = kept.map(at => @unpacked.files[at])
  Part.of(files, @manifest.entries.size - kept.size)
}

// Returns the positions of the files that aren't ignored, in order.
fn kept_positions(entries: [Entry], current: Patterns) -> List<Size> {
  claim are_kept_positions(result, entries, current)
  claim result.size <= entries.size
  claim if result.size == entries.size {
    every entry in entries { not current.ignores(entry.path) }
  }

  var kept = List<Size>()
  for at, entry in entries {
    if not current.ignores(entry.path) { kept.push(at) }
  }

  kept
}

// One upload's sifting, done outside the write that saves it. It has no part if all is kept.
pub type Sifting { id: Text, patterns: Patterns, part: Part? }

// Fetches each kept file from the disk, unless all are kept. Returns none if the upload has been
// sifted, or removed.
pub fn Executor.sift(self, state: State, id: Str) -> Sifting? {
  claim if succeeds {
    (result is none) == (state.upload(id) is none or state.sifted(id) is not none)
  }

  claim if succeeds and result is some(sifting) {
    sifting.id == id
      and state.has_patterns(sifting.patterns)
      and if state.is_valid() { sifting.is_current(state) }
  }

  if not state.uploads.has(id) or state.is_sifted(id) { return none }
  (current, entries) = (@patterns(state), @entries(state, id))
  kept = kept_positions(entries, current)
  if kept.size == entries.size {
    proof stored_whole_is_kept(state, id, current)
    return Sifting { id, patterns: current, part: none }
  }

  var files = List<File>()
  for done, at in kept {
    invariant files.size == done and every i in 0..done {
      if state.is_valid() { is_listed_as(files[i], entries[kept[i]]) }
    }

    entry = entries[at]
    files.push(File {
      path: entry.path,
      sha256: entry.sha256,
      contents: @contents(state, id, entry),
    })
  }

  Sifting { id, patterns: current, part: Part.of(files, entries.size - kept.size) }
}

pub fn Executor.save_sifting(self, edit state: State, sifting: Sifting) {
  claim state.saved_stale_sifting() == not sifting.is_current(old state)
  claim if (old state).is_valid() { state.is_valid() }
  claim if (old state).has_true_changes() { state.has_true_changes() }
  claim if (old state).has_true_siftings() and sifting.is_current(old state) {
    state.has_true_siftings()
  }

  claim state.has_same_files(old state) and identical(state.pattern_list, (old state).pattern_list)
  claim every id: Text {
    if (old state).sifted(id) is not none { state.sifted(id) is not none }
  }

  claim if (old state).has_patterns(sifting.patterns) and state.upload(sifting.id) is not none {
    state.sifted(sifting.id) is not none
  }

  state.staleness.put(latest_sifting, proof_only(not sifting.is_current(state)))
  Sifting { id, part, .. } = sifting
  if sifting.patterns != @patterns(state) or state.is_sifted(id) { return }
  upload = state.uploads.get(id) else return
  if part is some(Part { kept, profile: own }) {
    state.siftings.put(id, kept)
    state.kept_profiles.put(id, own)
  } else {
    state.siftings.put(id, upload.whole())
    state.kept_profiles.remove(id)
  }
}

// Returns a copy of the state in which every upload is sifted. That's for the siftings which aren't
// saved, as when the disk is full or a release has only just come.
pub fn Executor.all_sifted(self, state: State) -> State {
  claim if succeeds { result.is_all_sifted() and result.has_same_files(state) }
  claim if succeeds and state.is_sound() {
    result.is_sound() and every id: Text, current: Patterns {
      if state.upload(id) is not none and state.has_patterns(current) {
        result.shows_kept_files(id, current)
      }
    }
  }

  var sifted = copy state
  ids = @unsifted_ids(state)
  for done, id in ids {
    invariant if state.is_sound() { sifted.is_sound() }
    invariant every other: Text {
      if state.sifted(other) is not none { sifted.sifted(other) is not none }
    }

    invariant every at in 0..done {
      state.upload(ids[at]) is none or sifted.sifted(ids[at]) is not none
    }

    if @sift(sifted, id) is some(sifting) { @save_sifting(edit sifted, sifting) }
  }

  prove every id: Text, current: Patterns {
    if state.is_sound() and state.upload(id) is not none and state.has_patterns(current) {
      sifted.shows_kept_files(id, current)
    }
  } by {
    sifted_shows_kept_files(sifted, id, current)
  }

  sifted
}
