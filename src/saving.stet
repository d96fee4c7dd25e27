// The only ways to change what's stored about uploads.
part of state

// An upload that's ready to be saved. Its changes are worked out from uncleared files, so only this
// module can look inside it.
pub type Arrival {
  id: Text,
  kind: Kind,
  name: UploadName,
  unpacked: Snapshot,
  fingerprint: Digest,
  profile: Profile,
  changes: List<(Text, Change)>,
}

// Does the slow work before the change, which other writers have to wait for.
pub fn State.examine(
  self,
  id: Str,
  kind: Kind,
  name: UploadName,
  take unpacked: Snapshot,
) -> Arrival {
  (fingerprint, own) = (unpacked.fingerprint(), Profile.of(unpacked.files))
  changes = @uploads.all().keys().map(other => (other, profile.change(own, @profile(other))))
  Arrival { id, kind, name, unpacked, fingerprint, profile: own, changes }
}

pub fn State.add_upload(edit self, arrival: Arrival, uploader: Str) -> UploadView {
  Arrival { id, kind, name, fingerprint, .. } = arrival
  files = arrival.unpacked.files
  upload = Upload {
    kind,
    name,
    uploader,
    fingerprint,
    file_count: files.size,
    line_count: arrival.profile.text_lines.size,
    binary_line_count: arrival.profile.binary_lines.size,
  }

  check_quotas(@uploads_of(kind), upload)
  @uploads.insert(id, upload)
  @profiles.insert(id, arrival.profile)
  for (other, change) in arrival.changes {
    if @uploads.has(other) { @changes.put((id, other), change) }
  }

  @manifests.insert(id, Private(estate, Manifest { entries: files.map(entry_of) }))
  for file in files {
    @contents.put((id, file.sha256), Private(estate, Contents { bytes: file.contents }))
  }

  upload.view(id)
}

fn entry_of(file: File) -> Entry {
  Entry { path: file.path, size: file.contents.size, sha256: file.sha256 }
}

// Each kind has its own quotas, so that a refusal tells a volunteer nothing about the folders.
fn check_quotas(of_its_kind: [(Text, Upload)], new: Upload) {
  same_kind = of_its_kind.map(upload => upload.1) + [new]
  if same_kind.size > max_uploads_of_a_kind {
    fail error.conflict(
      "there are {max_uploads_of_a_kind} {new.kind}s already",
      code: "too_many_uploads",
    )
  }

  line_count = same_kind.sum(upload => upload.line_count + upload.binary_line_count)
  if new.kind is :release and line_count > max_release_lines {
    fail error.conflict(
      "the releases would have over {max_release_lines} lines",
      code: "releases_full",
    )
  }
}

// Removes an upload and all that came from it, including the clearances that were given from it.
pub fn Executor.remove_upload(self, edit state: State, id: Str) {
  // A new table won't compile until it's listed here.
  State {
    inviters: _,
    uploads: _,
    manifests: _,
    contents: _,
    profiles: _,
    changes: _,
    cleared: _,
  } = state

  if not state.uploads.has(id) { fail error.not_found() }
  state.uploads.remove(id)
  state.manifests.remove(id)
  _ = state.contents.remove_range(:under(id))
  state.profiles.remove(id)
  _ = state.changes.remove_range(:under(id))
  for other in state.uploads.all().keys() { state.changes.remove((other, id)) }
  for file in state.cleared.all_with_key(it => it.folder, id).keys() { state.cleared.remove(file) }
}

// Clears all of the paths, or none of them if any isn't in the folder. Returns their entries.
pub fn Executor.clear(self, edit state: State, folder: Str, paths: [Text]) -> List<Entry> {
  if state.uploads.get(folder)?.kind is not some(:folder) { fail error.not_found() }
  entry_at = Map.of(@entries(state, folder), entry => (entry.path, entry))
  var chosen = List<Entry>()
  for at, path in paths {
    chosen.push(entry_at.get(path) else fail error.not_found("paths[{at}] isn't in the folder"))
  }

  for entry in chosen { state.cleared.put(entry.id(), Clearance { folder, entry }) }
  chosen
}

pub fn Executor.withdraw(self, edit state: State, id: Str) {
  if not state.cleared.has(id) { fail error.not_found() }
  state.cleared.remove(id)
}
