// Adds an upload, if the quotas have room for it.
part of state

// A snapshot, with what's worked out from it.
type Specimen { unpacked: Snapshot, fingerprint: Digest, profile: Profile, manifest: Manifest }
  claim snapshot.fingerprint(@unpacked.files) returns _
  claim if @unpacked.fingerprint() returns fingerprint { @fingerprint == fingerprint }
  claim if Profile.of(@unpacked.files) returns own { @profile == own }
  claim @profile.is_well_formed()
  claim every file in @unpacked.files { @profile.has_lines_of(file.contents) }
  claim @manifest.entries.size == @unpacked.files.size
  claim every at, file in @unpacked.files {
    @manifest.entries[at]
      == Entry { path: file.path, size: file.contents.size, sha256: file.sha256 }
  }

fn Specimen.of(take unpacked: Snapshot) -> Specimen {
  entries = unpacked.files.map(file => Entry {
    path: file.path,
    size: file.contents.size,
    sha256: file.sha256,
  })

  Specimen {
    fingerprint: unpacked.fingerprint(),
    profile: Profile.of(unpacked.files),
    manifest: Manifest { entries },
    unpacked,
  }
}

fn Specimen.contents_at(self, at: Size) -> Private<Contents> {
  require at < @unpacked.files.size
  claim is_file_of(result, @unpacked.files[at].sha256, @profile)

  Private(estate, Contents { bytes: @unpacked.files[at].contents })
}

// An upload that's ready to be saved. It's made from nothing that's stored, since a volunteer can
// time that work.
pub type Arrival { id: Text, specimen: Specimen }

// Does the slow work before the change, which other writers have to wait for.
pub fn Arrival.of(id: Str, take unpacked: Snapshot) -> Arrival {
  claim result.id == id and result.specimen.unpacked.files == unpacked.files
  claim result.specimen.profile == Profile.of(unpacked.files)

  Arrival { id, specimen: Specimen.of(unpacked) }
}

fn Arrival.quota_lines(self) -> Int {
  @specimen.profile.text_lines.size + @specimen.profile.binary_lines.size
}

pub fn State.add_upload(
  edit self,
  arrival: Arrival,
  kind: Kind,
  name: UploadName,
  uploader: Str,
) -> UploadView {
  claim if succeeds and (old self).is_valid() { @is_valid() }
  claim if succeeds and (old self).has_true_siftings() { @has_true_siftings() }
  claim if succeeds and (old self).has_true_changes() { @has_true_changes() }

  // Only the quotas of its own kind can refuse it, and the reply has only what the caller sent.
  spec verdict = check_quotas((old self).summaries(kind), kind, arrival.quota_lines())
  claim if verdict fails refusal { fails refusal }
  claim if verdict succeeds {
    succeeds and result == UploadView { id: arrival.id, kind, name, uploader }
  }

  // Nothing else that a volunteer can see changes.
  claim identical(@cleared, (old self).cleared)
  claim if succeeds {
    (old self).uploads.row(arrival.id) is none
      and @summary(arrival.id, kind) == Summary { view: result, quota_lines: arrival.quota_lines() }
      and every other: Text, sha256: Digest {
        other == arrival.id
          or (@uploads.row(other) == (old self).uploads.row(other)
            and @bytes(other, sha256) == (old self).bytes(other, sha256))
      }
  }

  // The copy that's stored is the one that arrived.
  claim if succeeds {
    @uploads.row(arrival.id) is some(upload)
      and upload.kind == kind
      and @manifests.row(arrival.id) is some(manifest)
      and @profiles.row(arrival.id) is some(stored)
      and describe(upload, manifest, stored, arrival.specimen)
  }

  Arrival { id, specimen } = arrival
  files = specimen.unpacked.files
  upload = Upload {
    kind,
    name,
    uploader,
    fingerprint: specimen.fingerprint,
    file_count: files.size,
    line_count: specimen.profile.text_lines.size,
    binary_line_count: specimen.profile.binary_lines.size,
  }

  check_quotas(@summaries(kind), kind, arrival.quota_lines())
  @uploads.insert(id, upload)
  @profiles.insert(id, specimen.profile)
  @manifests.insert(id, Private(estate, specimen.manifest))
  spec before = @contents
  for done, file in files {
    invariant every at in 0..done { @contents.row((id, files[at].sha256)) is not none }
    invariant every key: (Text, Digest) {
      identical(@contents.row(key), before.row(key))
        or (key.0 == id
          and @contents.row(key) is some(contents)
          and is_file_of(contents, key.1, specimen.profile))
    }

    @contents.put((id, file.sha256), specimen.contents_at(done))
  }

  prove describe(upload, Private(estate, specimen.manifest), specimen.profile, specimen)
  prove are_of_one_copy(upload, Private(estate, specimen.manifest), specimen.profile)
  prove if (old self).is_valid() { @has_whole_uploads() }
  prove if (old self).is_valid() { @has_listed_contents() }
  prove if (old self).is_valid() { @has_true_contents() }
  upload.view(id)
}

pub const max_uploads_of_a_kind = 200

// Reports hold the releases' lines in memory, and volunteers mustn't be able to make them fail.
pub const max_release_lines = 32_000_000

// Each kind has its own quotas, so that a refusal tells a volunteer nothing about the folders.
fn check_quotas(same_kind: [Summary], kind: Kind, new_lines: Int) {
  if same_kind.size >= max_uploads_of_a_kind {
    fail error.conflict(
      "there are {max_uploads_of_a_kind} {kind}s already",
      code: "too_many_uploads",
    )
  }

  total_lines = same_kind.sum(summary => summary.quota_lines) + new_lines
  if kind is :release and total_lines > max_release_lines {
    fail error.conflict(
      "the releases would have over {max_release_lines} lines",
      code: "releases_full",
    )
  }
}
