// What's true of the stored data after every change. `State.rules` has that proved for every route.
part of state

pub spec fn State.is_valid(self) -> Bool {
  @has_whole_uploads()
    and @has_listed_contents()
    and @has_true_contents()
    and @has_true_clearances()
    and @has_true_overlaps()
}

// The saved work that the tree relies on is true as well.
pub spec fn State.is_sound(self) -> Bool {
  @is_valid() and @has_true_siftings() and @has_true_changes()
}

pub proof fn new_state_is_valid() {
  claim State {}.is_sound()
  claim not State {}.saved_stale_measures() and not State {}.saved_stale_sifting()
}

// Each upload has a manifest and a profile, and all three are those of one copy.
spec fn State.has_whole_uploads(self) -> Bool {
  every id: Text {
    if @uploads.row(id) is some(upload) {
      @manifests.row(id) is some(manifest)
        and @profiles.row(id) is some(stored)
        and are_of_one_copy(upload, manifest, stored)
    }
  }
}

spec fn State.has_listed_contents(self) -> Bool {
  every id: Text, entry: Entry {
    if @manifests.row(id) is some(manifest) and lists(manifest, entry) {
      @contents.row((id, entry.sha256)) is not none
    }
  }
}

spec fn State.has_true_contents(self) -> Bool {
  every id: Text, sha256: Digest {
    if @contents.row((id, sha256)) is some(contents) {
      @profiles.row(id) is some(stored) and is_file_of(contents, sha256, stored)
    }
  }
}

// Each clearance is of a file in a stored folder's manifest, and is under that file's id.
spec fn State.has_true_clearances(self) -> Bool {
  every id: Text {
    if @cleared.row(id) is some(clearance) {
      is_id_of(id, clearance.entry)
        and @uploads.row(clearance.folder)?.kind is some(:folder)
        and @manifests.row(clearance.folder) is some(manifest)
        and lists(manifest, clearance.entry)
    }
  }
}

spec fn State.is_folder(self, id: Text) -> Bool { @uploads.row(id)?.kind is some(:folder) }

spec fn State.folder_has(self, id: Text, entry: Entry) -> Bool {
  @is_folder(id) and @manifests.row(id) is some(manifest) and lists(manifest, entry)
}

spec fn State.is_in_a_folder(self, entry: Entry) -> Bool {
  any id: Text { @folder_has(id, entry) }
}

spec fn State.has_true_overlaps(self) -> Bool {
  every id: Text, other: Text {
    if @overlaps.row((id, other)) is some(overlap) {
      @manifests.row(id) is some(own)
        and @manifests.row(other) is some(theirs)
        and is_overlap(overlap, own, theirs)
    }
  }
}

spec fn is_overlap(overlap: Overlap, own: Private<Manifest>, theirs: Private<Manifest>) -> Bool {
  opaque
  own.read(private_rows.read_as(estate)) is some(known)
    and overlap.is_shared.size == known.entries.size
    and every at, entry in known.entries { overlap.is_shared[at] == lists(theirs, entry) }
}

pub spec fn State.upload(self, id: Text) -> Upload? { @uploads.row(id) }

// Whether the two have the same uploads, files and clearances.
pub spec fn State.has_same_files(self, other: State) -> Bool {
  identical(@uploads, other.uploads)
    and identical(@manifests, other.manifests)
    and identical(@contents, other.contents)
    and identical(@profiles, other.profiles)
    and identical(@cleared, other.cleared)
}

spec fn State.bytes(self, id: Text, sha256: Digest) -> List<u8>? {
  @contents.row((id, sha256))?.read(private_rows.read_as(estate))?.bytes
}

// Whether these are the bytes that are stored for that path of that upload.
pub spec fn State.has_file(self, id: Text, path: Text, contents: List<u8>) -> Bool {
  @manifests.row(id) is some(manifest) and any entry: Entry {
    lists(manifest, entry) and entry.path == path and @bytes(id, entry.sha256) == contents
  }
}

// Whether any stored file of any release has this line. No index or hash comes into it.
pub spec fn State.is_in_a_release(self, line: [u8]) -> Bool {
  any id: Text, sha256: Digest {
    @uploads.row(id)?.kind is some(:release)
      and @bytes(id, sha256) is some(contents)
      and lines.of(contents).has(line)
  }
}

// Whether any release's profile has this line's hash.
pub spec fn State.seems_released(self, line: [u8]) -> Bool {
  any id: Text { @release_has(id, lines.hash(line)) }
}

pub proof fn released_line_seems_so(state: State, line: [u8]) {
  require state.is_valid()
  claim if state.is_in_a_release(line) { state.seems_released(line) }
}

spec fn is_id_of(id: Text, entry: Entry) -> Bool {
  if entry.id() returns own { id == own }
}

spec fn lists(manifest: Private<Manifest>, entry: Entry) -> Bool {
  opaque
  manifest.read(private_rows.read_as(estate)) is some(known) and known.entries.has(entry)
}

spec fn are_of_one_copy(upload: Upload, manifest: Private<Manifest>, stored: Profile) -> Bool {
  opaque

  claim if result { stored.is_well_formed() }

  any specimen: Specimen { describe(upload, manifest, stored, specimen) }
}

spec fn describe(
  upload: Upload,
  manifest: Private<Manifest>,
  stored: Profile,
  specimen: Specimen,
) -> Bool {
  upload.fingerprint == specimen.fingerprint
    and upload.file_count == specimen.unpacked.files.size
    and upload.line_count == stored.text_lines.size
    and upload.binary_line_count == stored.binary_lines.size
    and stored == specimen.profile
    and manifest.read(private_rows.read_as(estate)) == specimen.manifest
}

// The stored bytes have the digest that they're listed under, and the profile has all of their
// lines.
spec fn is_file_of(contents: Private<Contents>, sha256: Digest, stored: Profile) -> Bool {
  opaque

  claim if result {
    contents.read(private_rows.read_as(estate)) is some(file)
      and snapshot.digest(file.bytes) == sha256
  }

  contents.read(private_rows.read_as(estate)) is some(file)
    and snapshot.digest(file.bytes) == sha256
    and stored.has_lines_of(file.bytes)
}
