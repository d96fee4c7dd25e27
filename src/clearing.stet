// The routes by which executors clear files, and volunteers download them.
import error
import json { Json }
import server/http { Request, Response, SignedIn, Staff }
import server/store
import server/verbs { Verbs }
import ./reading
import ./routing { PageSize }
import ./state { as_executor, cleared_file, database, Download, Entry, State }

pub fn add_routes(edit router: http.Router<Text>) {
  router.read("GET /cleared", list)
  router.write("DELETE /cleared/:id", withdraw)
  router.with(routing.heavy, group => {
    group.write("POST /cleared", clear)
    group.read("GET /cleared/:id", download)
  })
}

// This leaves out the folder that the file came from, which isn't cleared with it.
pub data FileView { id: Text, path: Text, size: Int }
pub data Files { files: List<FileView>, next: Text? }
Files is Json { writes_null = true }

fn view(id: Str, entry: Entry) -> FileView { FileView { id, path: entry.path, size: entry.size } }

data Choice is Json { folder: Text, paths: List<Text> }

fn clear(caller: Staff<Text>, request: Request, choice: Choice) -> Response {
  database.write(request, caller, (state, _) => {
    chosen = as_executor(caller).clear(edit state, choice.folder, choice.paths)
    files = chosen.map(entry => view(entry.id(), entry))
    http.json_of(200, Files { files, next: none })
  })
}

fn withdraw(caller: Staff<Text>, request: Request, id: Str) -> Response {
  database.write(request, caller, (state, _) => {
    as_executor(caller).withdraw(edit state, id)
    http.empty(204)
  })
}

pub data WhichPage is http.Query { from: Text = "", limit: PageSize = 1_000 }

fn list(_: SignedIn<Text>, request: Request, which: WhichPage) -> Files {
  claim never uses store.DiskReads

  reading.few_rows(request, state => cleared_list(state, which))
}

pub fn cleared_list(state: State, which: WhichPage) -> Files {
  by_path = state.cleared.all_by(it => it.path)
  page = by_path.page(which.from, which.limit, (id, clearance) => view(id, clearance.entry))
  Files { files: page.items, next: page.next }
}

fn download(_: SignedIn<Text>, request: Request, id: Str) -> Response {
  claim never uses store.DiskReads except [state.read_contents]

  file = reading.few_rows(request, state => cleared_download(state, id))
  routing.as_download(file.path, file.contents)
}

pub fn cleared_download(state: State, id: Str) -> Download { error.found(cleared_file(state, id)) }
