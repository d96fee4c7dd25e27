// The routes by which executors clear files, and volunteers download them.
import error
import json { Json }
import server/http { Request, Response, SignedIn, Staff }
import server/verbs { Verbs }
import ./access
import ./findings { PageSize }
import ./snapshot
import ./state { database, Clearance, Entry }
import ./uploads

pub fn add_routes(edit router: http.Router<Text>) {
  router.read("GET /cleared", list)
  router.write("DELETE /cleared/:id", withdraw)
  router.with(uploads.heavy, group => {
    group.write("POST /cleared", clear)
    group.read("GET /cleared/:id", download)
  })
}

// This leaves out the folder that the file came from, which isn't cleared with it.
data FileView { id: Text, path: Text, size: Int }
data Files { files: List<FileView>, next: Text? }
Files is Json { writes_null = true }

fn view(id: Str, entry: Entry) -> FileView { FileView { id, path: entry.path, size: entry.size } }

data Choice is Json { folder: Text, paths: List<Text> }

// Clears all of the paths, or none of them if any isn't in the folder.
fn clear(caller: Staff<Text>, request: Request, choice: Choice) -> Response {
  database.write(request, caller, (state, _) => {
    if state.uploads.get(choice.folder)?.kind is not some(:folder) { fail error.not_found() }
    entries = access.as_executor(caller).entries(state, choice.folder)
    entry_at = Map.of(entries, entry => (entry.path, entry))
    var files = List<FileView>()
    for at, path in choice.paths {
      entry = entry_at.get(path) else fail error.not_found("paths[{at}] isn't in the folder")
      id = snapshot.version_id(entry.path, entry.sha256)
      state.cleared.put(id, Clearance { folder: choice.folder, entry })
      files.push(view(id, entry))
    }

    http.json_of(200, Files { files, next: none })
  })
}

fn withdraw(caller: Staff<Text>, request: Request, id: Str) -> Response {
  database.write(request, caller, (state, _) => {
    if not state.cleared.has(id) { fail error.not_found() }
    state.cleared.remove(id)
    http.empty(204)
  })
}

data WhichPage is http.Query { from: Text = "", limit: PageSize = 1_000 }

fn list(_: SignedIn<Text>, request: Request, which: WhichPage) -> Files {
  database.read(request, state => {
    by_path = state.cleared.all_by(it => it.path)
    page = by_path.page(which.from, which.limit, (id, clearance) => view(id, clearance.entry))
    Files { files: page.items, next: page.next }
  })
}

fn download(_: SignedIn<Text>, request: Request, id: Str) -> Response {
  file = database.read(request, state => error.found(access.cleared_file(state, id)))
  uploads.as_download(file.path, file.contents)
}
