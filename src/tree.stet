// The routes that show executors the family tree.
import error
import json { Json }
import system
import server/http { Request, Response, Staff }
import server/verbs { Verbs }
import ./family { Branch }
import ./profile { Change }
import ./released { Tally }
import ./state { as_executor, database, Executor, State, UploadView }
import ./uploads

// Volunteers mustn't see the tree. By uploading a guess as a release, one could tell from the
// distances whether an uncleared file has that name or line.
pub fn add_routes(edit router: http.Router<Text>) {
  router.with(uploads.heavy, group => {
    group.read("GET /tree", show)
    group.read("GET /tree/drawing", draw)
  })
}

// `root` is the id of an upload.
data Rooting is http.Query { root: Text? }

data PlaceView {
  fingerprint: Text,
  uploads: List<UploadView>,
  files: Int,
  lines: Int,
  unreleased_files: Int,
  unreleased_lines: Int,
  parent: Text?,
  change: Change?,
}

data TreeView { total_change: Int, places: List<PlaceView> }
TreeView is Json
PlaceView is Json { writes_null = true }

fn show(caller: Staff<Text>, request: Request, rooting: Rooting) -> TreeView {
  database.read(request, state => tree_view(state, as_executor(caller), rooting))
}

fn tree_view(state: State, executor: Executor, rooting: Rooting) -> TreeView {
  (branches, released) = (family.of(state, executor, rooting.root), executor.released(state))
  TreeView {
    total_change: branches.filter_map(branch => branch.descent?.change.total()).sum(),
    places: branches.map(branch => {
      view(branch, branches, released.tally(executor.profile(state, branch.place.sample_id())))
    }),
  }
}

fn view(branch: Branch, branches: [Branch], unreleased: Tally) -> PlaceView {
  place = branch.place
  PlaceView {
    fingerprint: place.fingerprint,
    uploads: place.uploads.map(((id, upload)) => upload.view(id)),
    files: place.sample().file_count,
    lines: place.sample().line_count,
    unreleased_files: unreleased.files,
    unreleased_lines: unreleased.lines,
    parent: branch.descent.map(descent => branches[descent.parent].place.fingerprint),
    change: branch.descent?.change,
  }
}

fn draw(caller: Staff<Text>, request: Request, rooting: Rooting) -> Response {
  drawing = database.read(request, state => {
    places = tree_view(state, as_executor(caller), rooting).places
    root = places.first() else return "Nothing has been uploaded.\n"
    "{caption(root)}\n{draw_descendants(places, root, "")}"
  })

  http.text(200, drawing)
}

// allow(may-not-terminate): each child comes later in `places` than its parent.
fn draw_descendants(places: [PlaceView], parent: PlaceView, indent: Str) -> Text {
  children = places
    .filter(place => place.parent == parent.fingerprint)
    .sorted_by(place => place.uploads[0].name[..])
  var drawing = ""
  for at, child in children {
    (fork, trunk) = if at == children.size - 1 { ("└── ", "    ") } else { ("├── ", "│   ") }
    drawing.add("{indent}{fork}{caption(child)}\n")
    drawing.add(draw_descendants(places, child, "{indent}{trunk}"))
  }

  drawing
}

fn caption(place: PlaceView) -> Text {
  // Volunteers name releases, and this goes to an executor's terminal.
  names =
    place.uploads.map(upload => "{upload.kind} {error.printable(upload.name, system.no_limit)}")
  var text = names.join(" = ")
  if place.change is some(change) {
    files = change.files_added + change.files_removed + change.files_edited
    text.add(
      "  ({files.with_noun("file", "files")}, lines +{change.lines_added} -{change.lines_removed})"
    )
  }

  if place.unreleased_files > 0 {
    files = place.unreleased_files.with_noun("file", "files")
    text.add("  * unreleased: {files}, {place.unreleased_lines.with_noun("line", "lines")}")
  }

  text
}
