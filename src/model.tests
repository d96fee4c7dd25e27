// A slow, plain model of the service, written from SPEC.md and NOTES.md. It shares no code with the
// server, and uses no hashes. scenes/actions.tests compares the two.

import ./patterns_model

// With so few contents and paths, copies often share a line, a file or everything.
pub table Body | text: Str  | is_binary: Bool | lines: List<Text> {
  empty        | ""         | false           | []
  short        | "x\n"      | false           | ["x"]
  windows      | "x\r\ny"   | false           | ["x", "y"]
  repeating    | "z\ry\nz"  | false           | ["z", "y", "z"]
  picture      | "\u{0}\nz" | true            | ["\u{0}", "z"]
}

pub data Project { readme: Body, source: Body? }
pub data ModelFile { path: Text, body: Body }

pub fn Project.files(self) -> List<ModelFile> {
  var files: List<ModelFile> = [ModelFile { path: "README", body: @readme }]
  if @source is some(body) { files.push(ModelFile { path: "src/a.c", body }) }
  files
}

pub fn ModelFile.text_lines(self) -> List<Text> {
  if @body.is_binary { [] } else { @body.lines }
}

// The files that differ, plus the lines that differ.
pub fn distance(a: [ModelFile], b: [ModelFile]) -> Int {
  files = ["README", "src/a.c"].count(path => body_at(a, path) != body_at(b, path))
  files + ["x", "y", "z"].sum(line => (count_line(a, line) - count_line(b, line)).abs())
}

fn body_at(files: [ModelFile], path: Str) -> Body? {
  files.first_where(file => file.path == path)?.body
}

fn count_line(files: [ModelFile], line: Str) -> Int {
  files.flat_map(file => file.text_lines()).count(other => other == line)
}

pub table ModelPattern | text: Str {
  everything           | "*"
  readme               | "/READ??"
  sources              | "src/"
  nothing              | "a.c/"
  keep_c               | "!*.c"
}

pub data ModelUpload { id: Text, is_release: Bool, project: Project }
pub data ModelClearance { id: Text, file: ModelFile }

pub data Model {
  uploads: List<ModelUpload> = [],
  cleared: List<ModelClearance> = [],
  patterns: List<Text> = [],
}

fn Model.is_ignored(self, file: ModelFile) -> Bool {
  patterns_model.is_ignored(@patterns, file.path)
}

pub fn Model.kept(self, project: Project) -> List<ModelFile> {
  project.files().filter(file => not @is_ignored(file))
}

// The ids that a new upload's sender is told of. The model's uploads all have one name.
pub fn Model.same_as(self, project: Project, sees_tree: Bool) -> List<Text> {
  @uploads
    .filter(upload => sees_tree and @kept(upload.project) == @kept(project))
    .sorted_by(upload => (not upload.is_release, upload.id[..]))
    .map(upload => upload.id)
}

// Each pattern, with the number of files that it decides.
pub fn Model.decided(self) -> List<(Text, Int)> {
  all = @files(is_release: true) + @files(is_release: false)
  List.filled_by(@patterns.size, at => {
    (@patterns[at], all.count(file => patterns_model.decider(@patterns, file.path) == at))
  })
}

pub fn Model.remove(edit self, id: Str) {
  @uploads.retain(upload => upload.id != id)
  in_folders = @files(is_release: false)
  @cleared.retain(clearance => in_folders.has(clearance.file))
}

pub fn Model.clear(edit self, clearance: ModelClearance) {
  @cleared.retain(other => other.file != clearance.file)
  @cleared.push(clearance)
}

fn Model.files(self, is_release: Bool) -> List<ModelFile> {
  @uploads
    .filter(upload => upload.is_release == is_release)
    .flat_map(upload => upload.project.files())
}

pub fn Model.is_released(self, file: ModelFile) -> Bool {
  @files(is_release: true).any(other => other.body == file.body)
}

// Each is "number: text".
pub fn Model.unreleased_lines(self, file: ModelFile) -> List<Text> {
  released = @files(is_release: true).flat_map(other => other.body.lines)
  var found = List<Text>()
  for at, line in file.text_lines() {
    if not released.has(line) { found.push("{at + 1}: {line}") }
  }

  found
}

// Each is "path: unreleased lines in so many folders".
pub fn Model.unreleased_files(self, ignored: Bool) -> List<Text> {
  all = @files(is_release: false).filter(file => @is_ignored(file) == ignored)
  Set.of(all).keys().filter(file => not @is_released(file)).map(file => {
    "{file.path}: {@unreleased_lines(file).size} in {all.count(other => other == file)}"
  })
}

// The kept files of each place.
pub fn Model.places(self) -> List<List<ModelFile>> {
  Set.of(@uploads.map(upload => @kept(upload.project))).keys()
}

// Joins the nearest two groups until there's only one.
pub fn Model.least_total_change(self) -> Int {
  var groups = Map.of(@places(), place => (place, place)), total = 0
  pairs = @places().flat_map(a => @places().map(b => (a, b)))
  for (a, b) in pairs.sorted_by(((a, b)) => distance(a, b)) {
    (kept, merged) = (copy groups[a], copy groups[b])
    if kept == merged { continue }
    total += distance(a, b)
    for place in @places() {
      if groups[place] == merged { groups[place] = kept }
    }
  }

  total
}
