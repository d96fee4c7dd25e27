// Who may read a stored upload, and the ways to read it. Other modules need an Executor for more
// than a release's name, since even a fingerprint or a count could confirm a guess at an uncleared
// file.
part of state

// The right to see every file.
pub check Executor { reader: Reader } where reader.owner == estate

pub fn as_executor(caller: http.Staff<Text>) -> Executor {
  claim succeeds == (caller.role >= Role.executor.rank)

  if caller.role < Role.executor.rank { fail error.forbidden() }
  Executor { reader: private_rows.read_as(estate) }
}

// Returns the uploads of one kind with their ids, in the order of their names.
fn State.uploads_of(self, kind: Kind) -> List<(Text, Upload)> {
  claim every (id, upload) in result { @upload(id) == upload and upload.kind == kind }
  claim every id: Text {
    if @upload(id) is some(upload) and upload.kind == kind { result.has((id, upload)) }
  }

  @uploads.all()
    .to_list()
    .filter(((_, upload)) => upload.kind == kind)
    .sorted_by(((_, upload)) => upload.name[..])
}

pub fn Executor.uploads_of(self, state: State, kind: Kind) -> List<(Text, Upload)> {
  state.uploads_of(kind)
}

// This is the order that they have at a place in the tree.
fn State.uploads_in_order(self) -> List<(Text, Upload)> {
  @uploads_of(:release) + @uploads_of(:folder)
}

pub fn Executor.uploads_in_order(self, state: State) -> List<(Text, Upload)> {
  state.uploads_in_order()
}

pub fn Executor.has_upload(self, state: State, id: Str) -> Bool { state.uploads.has(id) }

fn State.profile(self, upload: Str) -> Profile {
  claim @profiles.row(upload) == result

  @profiles.get(upload) else panic("an upload has no profile")
}

pub fn Executor.profile(self, state: State, upload: Str) -> Profile { state.profile(upload) }

// Gathers the lines of every release, and of nothing else.
pub fn Executor.released(self, state: State) -> Released {
  claim every id: Text, hash: lines.Hash {
    if state.release_has(id, hash) { result.has_line(hash) }
  }

  claim every hash: lines.Hash {
    if result.has_line(hash) {
      any id: Text { state.release_has(id, hash) }
    }
  }

  ids = state.uploads.all().keys()
  var all = Released()
  for done, id in ids {
    invariant every hash: lines.Hash {
      all.has_line(hash) == any at in 0..done { state.release_has(ids[at], hash) }
    }

    if state.uploads.get(id)?.kind is some(:release) { all.add(state.profile(id)) }
  }

  all
}

spec fn State.release_has(self, id: Text, hash: lines.Hash) -> Bool {
  @uploads.row(id)?.kind is some(:release)
    and @profiles.row(id) is some(stored)
    and stored.has_line(hash)
}

// Returns an upload's files in the order of their paths, or fails with 404.
pub fn Executor.entries(self, state: State, upload: Str) -> List<Entry> {
  claim if succeeds {
    state.manifests.row(upload)?.read(private_rows.read_as(estate))?.entries == result
  }

  stored = error.found(state.manifests.get(upload))
  manifest = stored.read(@reader) else panic("a manifest isn't the estate's")
  manifest.entries
}

// Returns the contents of the file at a path, or fails with 404.
pub fn Executor.file(self, state: State, upload: Str, path: Str) -> List<u8> {
  claim if succeeds { state.has_file(upload, path, result) }

  entry = error.found(@entries(state, upload).first_where(entry => entry.path == path))
  @contents(state, upload, entry)
}

pub fn Executor.contents(self, state: State, upload: Str, entry: Entry) -> List<u8> {
  claim state.bytes(upload, entry.sha256) == result

  read_contents(state.contents, @reader, upload, entry)
}

fn read_contents(
  all: store.Table<(Text, Digest), Private<Contents>, store.OnDisk>,
  reader: Reader,
  upload: Str,
  entry: Entry,
) -> List<u8> {
  claim never uses store.DiskReads except [store.OnDisk.get]
  claim store.Table.get.calls.size <= 1

  stored = all.get((upload, entry.sha256)) else panic("a listed file has no contents")
  contents = stored.read(reader) else panic("a file isn't the estate's")
  contents.bytes
}

// Lists the releases in the order of their names, for anyone.
pub fn State.releases(self) -> List<UploadView> {
  @summaries(:release).map(summary => summary.view).sorted_by(view => view.name[..])
}

// All that lists and quotas know of an upload. A quota counts the lines in binary files too.
data Summary { view: UploadView, quota_lines: Int }

fn Upload.summary(self, id: Str) -> Summary {
  Summary { view: @view(id), quota_lines: @line_count + @binary_line_count }
}

fn State.summaries(self, kind: Kind) -> List<Summary> {
  claim every i in 0..result.size, j in i + 1..result.size { result[i].view.id < result[j].view.id }
  claim every summary in result { @summary(summary.view.id, kind) == summary }
  claim every id: Text {
    if @summary(id, kind) is some(summary) { result.has(summary) }
  }

  @uploads.all()
    .to_list()
    .filter(((_, upload)) => upload.kind == kind)
    .map(((id, upload)) => upload.summary(id))
}

spec fn State.summary(self, id: Text, kind: Kind) -> Summary? {
  upload = try @uploads.row(id)
  if upload.kind == kind { upload.summary(id) } else { none }
}

// Whether the two agree on all that a volunteer may know: each release's name, uploader and number
// of lines, and the cleared files. Their folders, and all their other files, may differ in any way.
pub spec fn State.looks_like(self, other: State) -> Bool {
  (every id: Text { @summary(id, :release) == other.summary(id, :release) })
    and identical(@cleared, other.cleared)
    and every id: Text {
      if @cleared.row(id) is some(clearance) {
        @bytes(clearance.folder, clearance.entry.sha256)
          == other.bytes(clearance.folder, clearance.entry.sha256)
      }
    }
}

pub proof fn releases_agree(a: State, b: State) {
  require a.looks_like(b)
  claim a.summaries(:release) == b.summaries(:release)

  same_members_sorted(a.summaries(:release), b.summaries(:release), (x, y) => x.view.id < y.view.id)
}
