// The routes that show executors the family tree.
import error
import json { Json }
import system
import server/http { Request, Response, Staff }
import server/verbs { Verbs }
import ./family { Branch }
import ./profile { Change }
import ./reading
import ./released { Tally }
import ./routing
import ./state { as_executor, Executor, State, UploadView }
import ./writing

// Volunteers mustn't see the tree. By uploading a guess as a release, one could tell from the
// distances whether an uncleared file has that name or line.
pub fn add_routes(edit router: http.Router<Text>) {
  router.with(routing.heavy, group => {
    // These save what they measure, which is safe to repeat.
    group.write("GET /tree", show)
    group.write("GET /tree/drawing", draw)
  })
}

// `root` is the id of an upload.
data Rooting is http.Query { root: Text? }

data PlaceView {
  fingerprint: Text,
  uploads: List<UploadView>,
  files: Int,
  lines: Int,
  ignored_files: Int,
  unreleased_files: Int,
  unreleased_lines: Int,
  parent: Text?,
  change: Change?,
}

data TreeView { total_change: Int, places: List<PlaceView> }
TreeView is Json
PlaceView is Json { writes_null = true }

fn show(caller: Staff<Text>, request: Request, rooting: Rooting) -> TreeView {
  save_missing_work(caller, request)
  reading.many_rows(request, state => tree_view(state, as_executor(caller), rooting))
}

// Sifts and measures what no earlier request did. It saves as it goes, so a request that runs out
// of time still helps the next one. New patterns undo that work, so it then starts again.
fn save_missing_work(caller: Staff<Text>, request: Request) {
  executor = as_executor(caller)
  loop {
    at_start = reading.few_rows(request, state => executor.patterns(state))
    save_missing_siftings(caller, request, executor)
    save_missing_changes(caller, request, executor)
    if reading.few_rows(request, state => executor.patterns(state)) == at_start { return }
  }
}

fn save_missing_siftings(caller: Staff<Text>, request: Request, executor: Executor) {
  for id in reading.few_rows(request, state => executor.unsifted_ids(state)) {
    sifting = reading.many_rows(request, state => executor.sift(state, id)) else continue
    is_saved = writing.save_if_possible(caller, state => executor.save_sifting(edit state, sifting))
    if not is_saved { return }
  }
}

// Each upload is compared with the smaller ones, so that the larger profile of a pair is read only
// once.
fn save_missing_changes(caller: Staff<Text>, request: Request, executor: Executor) {
  ids = reading.few_rows(request, state => family.sample_ids(state, executor))
  for at, id in ids {
    measures =
      reading.many_rows(request, state => executor.measure(state, id, ids[..at])) else continue
    is_saved =
      writing.save_if_possible(caller, state => executor.save_measures(edit state, measures))
    if not is_saved { return }
  }
}

fn tree_view(stored: State, executor: Executor, rooting: Rooting) -> TreeView {
  state = executor.all_sifted(stored)
  (branches, released) = (family.of(state, executor, rooting.root), executor.released(state))
  TreeView {
    total_change: branches.filter_map(branch => branch.descent?.change.total()).sum(),
    places: branches.map(branch => {
      view(branch, branches, released.tally(executor.kept_profile(state, branch.place.sample_id())))
    }),
  }
}

fn view(branch: Branch, branches: [Branch], unreleased: Tally) -> PlaceView {
  place = branch.place
  PlaceView {
    fingerprint: place.fingerprint,
    uploads: place.uploads.map(((id, sifted)) => sifted.upload.view(id)),
    files: place.sample().file_count,
    lines: place.sample().line_count,
    ignored_files: place.uploads.sum(((_, sifted)) => sifted.kept.ignored_files),
    unreleased_files: unreleased.files,
    unreleased_lines: unreleased.lines,
    parent: branch.descent.map(descent => branches[descent.parent].place.fingerprint),
    change: branch.descent?.change,
  }
}

fn draw(caller: Staff<Text>, request: Request, rooting: Rooting) -> Response {
  places = show(caller, request, rooting).places
  root = places.first() else return http.text(200, "Nothing has been uploaded.\n")
  http.text(200, "{caption(root)}\n{draw_descendants(places, root, "")}")
}

// allow(may-not-terminate): each child comes later in `places` than its parent.
fn draw_descendants(places: [PlaceView], parent: PlaceView, indent: Str) -> Text {
  children = places
    .filter(place => place.parent == parent.fingerprint)
    .sorted_by(place => place.uploads[0].name[..])
  var drawing = ""
  for at, child in children {
    (fork, trunk) = if at == children.size - 1 { ("└── ", "    ") } else { ("├── ", "│   ") }
    drawing.add("{indent}{fork}{caption(child)}\n")
    drawing.add(draw_descendants(places, child, "{indent}{trunk}"))
  }

  drawing
}

fn caption(place: PlaceView) -> Text {
  names = place.uploads.map(upload => "{upload.kind} {drawn_name(upload.name)}")
  var text = names.join(" = ")
  if place.change is some(change) {
    files = change.files_added + change.files_removed + change.files_edited
    text.add(
      "  ({files.with_noun("file", "files")}, lines +{change.lines_added} -{change.lines_removed})"
    )
  }

  if place.unreleased_files > 0 {
    files = place.unreleased_files.with_noun("file", "files")
    text.add("  * unreleased: {files}, {place.unreleased_lines.with_noun("line", "lines")}")
  }

  if place.ignored_files > 0 { text.add("  [{place.ignored_files} ignored]") }
  text
}

// Volunteers name releases, so a name mustn't pass for part of the drawing, or command a terminal.
fn drawn_name(name: Str) -> Text {
  is_plain = name.bytes.all(byte => byte.is_letter() or byte.is_digit() or byte is '.' | '-' | '_')
  if is_plain { name } else { "\"{name.char_list().map(escaped).join("")}\"" }
}

// Given a whole name, `printable` would escape some backslashes a second time.
fn escaped(char: Char) -> Text {
  if char is '"' | '\\' { "\\{char}" } else { error.printable("{char}", system.no_limit) }
}
