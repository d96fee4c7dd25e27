// What it means for a sifting to be true: it describes just the files that the patterns keep.
part of state

pub spec fn State.has_patterns(self, wanted: Patterns) -> Bool {
  stored = @pattern_list.row(list_key) else return wanted.is_empty()
  stored.read(private_rows.read_as(estate)) == wanted
}

pub spec fn State.sifted(self, id: Text) -> Sifted? {
  upload = try @uploads.row(id)
  kept = if @pattern_list.row(list_key) is none { upload.whole() } else { try @siftings.row(id) }
  Sifted { upload, kept }
}

pub spec fn State.is_all_sifted(self) -> Bool {
  every id: Text {
    if @upload(id) is not none { @sifted(id) is not none }
  }
}

spec fn State.kept_profile_row(self, id: Text) -> Profile? {
  if @uploads.row(id) is none { return none }
  if @pattern_list.row(list_key) is none { return @profiles.row(id) }
  @profile_for(id, try @siftings.row(id))
}

spec fn State.profile_for(self, id: Text, kept: Kept) -> Profile? {
  if kept.ignored_files > 0 { @kept_profiles.row(id) } else { @profiles.row(id) }
}

// This isn't part of `is_valid`, for the same reason as `has_true_changes`.
pub spec fn State.has_true_siftings(self) -> Bool {
  every id: Text {
    if @siftings.row(id) is some(kept) {
      @uploads.row(id) is not none
        and @manifests.row(id) is some(manifest)
        and @pattern_list.row(list_key) is some(list)
        and @profile_for(id, kept) is some(own)
        and is_kept_under(kept, own, manifest, list)
    }
  }
}

spec fn is_kept_under(
  kept: Kept,
  own: Profile,
  manifest: Private<Manifest>,
  list: Private<Patterns>,
) -> Bool {
  opaque

  claim if result { own.is_well_formed() }

  list.read(private_rows.read_as(estate)) is some(current)
    and is_kept_of(kept, own, manifest, current)
}

// Whether all that the tree reads about an upload is of the files that these patterns keep.
pub spec fn State.shows_kept_files(self, id: Text, current: Patterns) -> Bool {
  @sifted(id) is some(sifted)
    and @kept_profile_row(id) is some(own)
    and @manifests.row(id) is some(manifest)
    and is_kept_of(sifted.kept, own, manifest, current)
}

// Whether it's right for the upload that's stored. Like `Measures.are_current`, that lasts until
// it's saved.
spec fn Sifting.is_current(self, state: State) -> Bool {
  upload = state.uploads.row(@id) else return true
  state.manifests.row(@id) is some(manifest)
    and state.profiles.row(@id) is some(stored)
    and @is_of(upload, manifest, stored)
}

spec fn State.saved_stale_sifting(self) -> Bool {
  @staleness.row(latest_sifting) is some(is_stale) and is_stale
}

spec fn Sifting.is_of(self, upload: Upload, manifest: Private<Manifest>, stored: Profile) -> Bool {
  match @part {
    some(part) =>
      part.kept.ignored_files > 0 and is_kept_of(part.kept, part.profile, manifest, @patterns)
    none => is_kept_of(upload.whole(), stored, manifest, @patterns)
  }
}

spec fn is_kept_of(
  kept: Kept,
  own: Profile,
  manifest: Private<Manifest>,
  current: Patterns,
) -> Bool {
  opaque

  claim if result { own.is_well_formed() }

  manifest.read(private_rows.read_as(estate)) is some(known)
    and kept.file_count + kept.ignored_files == known.entries.size
    and any files: List<File> {
      are_kept_files(files, known.entries, current) and describe_files(kept, own, files)
    }
}

// They're the listed files that aren't ignored, in order, each with bytes that have its SHA-256.
spec fn are_kept_files(files: [File], entries: [Entry], current: Patterns) -> Bool {
  any kept: List<Size> {
    are_kept_positions(kept, entries, current) and files.size == kept.size and every i, at in kept {
      entries.get(at) is some(entry) and is_listed_as(files[i], entry)
    }
  }
}

spec fn are_kept_positions(kept: [Size], entries: [Entry], current: Patterns) -> Bool {
  (every at in kept { at < entries.size })
    and (every i in 0..kept.size, j in i + 1..kept.size { kept[i] < kept[j] })
    and every at, entry in entries {
      if current.ignores(entry.path) returns is_ignored { kept.has(at) == not is_ignored }
    }
}

spec fn is_listed_as(file: File, entry: Entry) -> Bool {
  file.path == entry.path
    and file.sha256 == entry.sha256
    and file.sha256 == snapshot.digest(file.contents)
}

spec fn describe_files(kept: Kept, own: Profile, files: List<File>) -> Bool {
  opaque

  claim if result { own.is_well_formed() and kept.file_count == files.size }

  snapshot.fingerprint(files) returns _
    and (if snapshot.fingerprint(files) returns fingerprint { kept.fingerprint == fingerprint })
    and (if Profile.of(files) returns made { own == made })
    and own.is_well_formed()
    and kept.file_count == files.size
    and kept.line_count == own.text_lines.size
}

// An upload with no ignored file stands for itself.
proof fn whole_is_kept(
  upload: Upload,
  manifest: Private<Manifest>,
  stored: Profile,
  current: Patterns,
) {
  require are_of_one_copy(upload, manifest, stored)
  require manifest.read(private_rows.read_as(estate)) is some(known)
    and every entry in known.entries { not current.ignores(entry.path) }
  claim is_kept_of(upload.whole(), stored, manifest, current)

  prove every specimen: Specimen {
    if describe(upload, manifest, stored, specimen) {
      is_kept_of(upload.whole(), stored, manifest, current)
    }
  } by {
    prove are_kept_positions(
      List.filled_by(specimen.manifest.entries.size, at => at),
      specimen.manifest.entries,
      current,
    )
  }
}

proof fn stored_whole_is_kept(state: State, id: Text, current: Patterns) {
  claim if state.is_valid() and state.ignores_nothing_of(id, current) {
    Sifting { id, patterns: current, part: none }.is_current(state)
  }

  if state.is_valid()
      and state.ignores_nothing_of(id, current)
      and state.uploads.row(id) is some(upload)
      and state.manifests.row(id) is some(manifest)
      and state.profiles.row(id) is some(stored) {
    whole_is_kept(upload, manifest, stored, current)
  }
}

spec fn State.ignores_nothing_of(self, id: Text, current: Patterns) -> Bool {
  @manifests.row(id)?.read(private_rows.read_as(estate)) is some(known)
    and every entry in known.entries { not current.ignores(entry.path) }
}

// So a sound state shows the kept files of each upload that's sifted.
proof fn sifted_shows_kept_files(state: State, id: Text, current: Patterns) {
  require state.is_sound(), state.sifted(id) is not none, state.has_patterns(current)
  claim state.shows_kept_files(id, current)

  if state.pattern_list.row(list_key) is none { stored_whole_is_kept(state, id, current) }
}
