// To sift an upload is to work out what the patterns keep of it. The tree needs that of every
// upload, and it takes a read of each kept file, so it's saved until the patterns change.
part of state

// All but `ignored_files` are of the kept files alone.
pub data Kept { fingerprint: Digest, file_count: Size, line_count: Size, ignored_files: Size }

pub data Sifted { upload: Upload, kept: Kept }

fn Upload.whole(self) -> Kept {
  Kept {
    fingerprint: @fingerprint,
    file_count: @file_count,
    line_count: @line_count,
    ignored_files: 0,
  }
}

// With no patterns, an upload needs no sifting.
fn State.is_sifted(self, id: Str) -> Bool {
  @uploads.has(id) and (not @pattern_list.has(0) or @siftings.has(id))
}

fn State.kept_profile(self, upload: Str) -> Profile {
  is_part = @pattern_list.has(0) and @siftings.get(upload) is some(kept) and kept.ignored_files > 0
  if not is_part { return @profile(upload) }
  @kept_profiles.get(upload) else panic("a sifted upload has no profile")
}

pub fn Executor.kept_profile(self, state: State, upload: Str) -> Profile {
  state.kept_profile(upload)
}

// Returns the uploads that are sifted, with their ids. The releases come first.
pub fn Executor.sifted_uploads(self, state: State) -> List<(Text, Sifted)> {
  (state.uploads_of(:release) + state.uploads_of(:folder)).filter_map(((id, upload)) => {
    kept = if state.pattern_list.has(0) { try state.siftings.get(id) } else { upload.whole() }
    (id, Sifted { upload, kept })
  })
}

pub fn Executor.unsifted_ids(self, state: State) -> List<Text> {
  state.uploads.all().keys().filter(id => not state.is_sifted(id))
}

// What's kept of an upload that has ignored files.
type Part { kept: Kept, profile: Profile }

fn Part.of(files: [File], ignored_files: Size) -> Part {
  own = Profile.of(files)
  kept = Kept {
    fingerprint: snapshot.fingerprint(files),
    file_count: files.size,
    line_count: own.text_lines.size,
    ignored_files,
  }

  Part { kept, profile: own }
}

fn Specimen.kept_part(self, current: Patterns) -> Part? {
  files = @unpacked.files
  if not files.any(file => current.ignores(file.path)) { return none }
  kept = files.filter(file => not current.ignores(file.path))
  Part.of(kept, files.size - kept.size)
}

// One upload's sifting, done outside the write that saves it. It has no part if all is kept.
pub type Sifting { id: Text, patterns: Patterns, part: Part? }

// Returns none if the upload has been sifted, or removed.
pub fn Executor.sift(self, state: State, id: Str) -> Sifting? {
  if not state.uploads.has(id) or state.is_sifted(id) { return none }
  (current, entries) = (@patterns(state), @entries(state, id))
  kept = entries.filter(entry => not current.ignores(entry.path))
  if kept.size == entries.size { return Sifting { id, patterns: current, part: none } }

  files = kept.map(entry => {
    File { path: entry.path, sha256: entry.sha256, contents: @contents(state, id, entry) }
  })

  Sifting { id, patterns: current, part: Part.of(files, entries.size - kept.size) }
}

// Returns a copy of the state in which every upload is sifted. That's for the siftings which aren't
// saved, as when the disk is full or a release has only just come.
pub fn Executor.all_sifted(self, state: State) -> State {
  var sifted = copy state
  for id in @unsifted_ids(state) {
    if @sift(sifted, id) is some(sifting) { @save_sifting(edit sifted, sifting) }
  }

  sifted
}
