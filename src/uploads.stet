// The routes that take in and remove folders and releases, and give executors their files back.
import codec
import error
import format
import json { Json }
import server/http { Created, MaybeStaff, Reply, Request, Response, SignedIn, Staff }
import server/saved_state { Tx }
import server/store
import server/verbs { Verbs }
import ./reading
import ./routing
import ./snapshot { max_bytes, max_files, max_lines, max_path_bytes }
import ./state { as_executor, database, Arrival, Kind, State, UploadName, UploadView }
import ./tar
import ./writing

pub fn add_routes(edit router: http.Router<Text>) {
  router.read("GET /folders", list_folders)
  router.read("GET /releases", list_releases)
  router.with(routing.heavy, group => {
    group.read("GET /uploads/:id/files", list_files)
    group.read("GET /uploads/:id/file", download)
    group.write("DELETE /uploads/:id", remove)
    group.with(http.Options { max_body: max_bytes }, large => {
      large.write("POST /folders", add_folder)
      large.write("POST /releases", add_release)
    })
  })
}

data Naming is http.Query { name: UploadName }

fn add_folder(caller: Staff<Text>, request: Request, naming: Naming, body: http.Body) -> Response {
  add_for_executor(caller, request, examine(request, body.bytes), :folder, naming.name)
}

fn add_release(
  sender: MaybeStaff<Text>,
  request: Request,
  naming: Naming,
  body: http.Body,
) -> Response {
  // For a volunteer it adds its own rows, and reads no other upload's names, contents or hashes.
  claim never uses store.DiskReads except [
    saved_state.Database.write,
    store.OnDisk.has,
    store.OnDisk.put,
    state.keeps_stored_files,
    add_for_executor,
  ]

  arrival = examine(request, body.bytes)
  if sender.staff is some(caller) {
    return add_for_executor(caller, request, arrival, :release, naming.name)
  }

  database.write(
    request,
    sender.caller,
    (state, tx) => save_for_volunteer(edit state, tx, arrival, naming.name),
  )
}

// `same_as` has to be right at the moment of the write. So if the patterns change or an unsifted
// upload comes after the comparison, the write is given up and the comparison catches up.
fn add_for_executor(
  caller: Staff<Text>,
  request: Request,
  arrival: Frozen<Arrival>,
  kind: Kind,
  name: UploadName,
) -> Response {
  executor = as_executor(caller)
  measured = match kind {
    :folder => some(reading.many_rows(request, state => executor.measure_arrival(state, arrival)))
    :release => none  // It isn't sifted or measured until an executor asks for the tree.
  }

  writing.when_caught_up(
    request,
    caller,
    reading.few_rows(request, state => executor.start_comparison(state, arrival)),
    catch_up: comparison => {
      while reading.few_rows(request, state => executor.advance(state, comparison))
          is some(further) {
        comparison = further
      }
    },
    write: (state, tx, comparison) => {
      same_as = try executor.same_as(state, comparison)
      reply = save(edit state, tx, arrival, kind, name, same_as)
      if measured is some((sifting, measures)) {
        executor.save_sifting(edit state, sifting)
        executor.save_measures(edit state, measures)
      }

      reply
    },
  )
}

fn examine(request: Request, archive: [u8]) -> Frozen<Arrival> {
  // Ids from the store count up, and would tell volunteers how much the executors have done.
  id = codec.hex(Random.bytes(16))
  request.compute(() => {
    unpacked = snapshot.unpack(archive) catch e {
      fail match e {
        tar.Unreadable(why) => unreadable_error(why)
        snapshot.Refusal(why) => refusal_error(why)
      }
    }

    Frozen.of(Arrival.of(id, unpacked))
  })
}

fn unreadable_error(why: tar.Unreadable) -> error.Error {
  match why {
    :not_tar => error.bad_request("send a tar archive that isn't compressed", code: "{why}")
    :damaged => error.bad_request("the archive is damaged", code: "{why}")
    :cut_short => error.bad_request("the end of the archive is missing", code: "{why}")
    :unsupported_member =>
      error.bad_request("the archive has a sparse or unknown kind of file", code: "{why}")
  }
}

fn refusal_error(why: snapshot.Refusal) -> error.Error {
  match why {
    :no_files => error.bad_request("the archive has no files", code: "{why}")
    :too_many_files => error.new(413, "the archive has over {max_files} files", code: "{why}")
    :too_large => error.new(413, "the files have over {max_bytes} bytes", code: "{why}")
    :too_many_lines => error.new(413, "the files have over {max_lines} lines", code: "{why}")
    :bad_path => error.bad_request(
      "a path is empty, has .. or NUL, or is over {max_path_bytes} bytes",
      code: "{why}",
    )
    :repeated_path => error.bad_request("two different files have the same path", code: "{why}")
    :broken_link => error.bad_request("a hard link's file isn't in the archive", code: "{why}")
    :only_links => error.bad_request(
      "the archive has only symbolic links, so pack from inside the folder, as in tar -c -C FOLDER .",
      code: "{why}",
    )
  }
}

// Volunteers see nothing of the tree. A match would confirm a guess at uncleared files, even a
// release's, or show what the patterns ignore.
pub fn save_for_volunteer(
  edit state: State,
  tx: Tx,
  arrival: Arrival,
  name: UploadName,
) -> Response {
  save(edit state, tx, arrival, :release, name, same_as: [])
}

data Receipt is Json { upload: format.Flat<UploadView>, same_as: List<UploadView> }

pub fn save(
  edit state: State,
  tx: Tx,
  arrival: Arrival,
  kind: Kind,
  name: UploadName,
  same_as: List<UploadView>,
) -> Response {
  member = tx.members.get(tx.user_id) else panic("a signed-in caller isn't a member")
  view = state.add_upload(arrival, kind, name, member.name)
  Created(Receipt { upload: format.Flat { value: view }, same_as }).respond()
}

// This is also how executors undo a false release, which would hide unreleased work.
fn remove(caller: Staff<Text>, request: Request, id: Str) -> Response {
  executor = as_executor(caller)
  writing.when_caught_up(
    request,
    caller,
    (),  // The work is kept in the state.
    catch_up: _ => {
      while reading.few_rows(request, state => executor.next_to_compare(state, id)) is some(other) {
        database.change(caller, (state, tx) => {
          tx.allow_when_full()
          executor.compare_folders(edit state, id, other)
        })
      }
    },
    write: (state, tx, _) => {
      // A folder or a clearance may have come since then.
      if executor.next_to_compare(state, id) is not none { return none }
      tx.allow_when_full()
      executor.remove_upload(edit state, id)
      http.empty(204)
    },
  )
}

pub data Uploads is Json { uploads: List<UploadView> }

fn list_folders(caller: Staff<Text>, request: Request) -> Uploads {
  reading.few_rows(request, state => {
    folders = as_executor(caller).uploads_of(state, :folder)
    Uploads { uploads: folders.map(((id, upload)) => upload.view(id)) }
  })
}

fn list_releases(_: SignedIn<Text>, request: Request) -> Uploads {
  claim never uses store.DiskReads

  reading.few_rows(request, release_list)
}

pub fn release_list(state: State) -> Uploads { Uploads { uploads: state.releases() } }

data FileView is Json { path: Text, size: Int, sha256: Text }
data Files is Json { files: List<FileView> }

fn list_files(caller: Staff<Text>, request: Request, id: Str) -> Files {
  reading.few_rows(request, state => {
    entries = as_executor(caller).entries(state, id)
    Files {
      files: entries.map(entry => FileView {
        path: entry.path,
        size: entry.size,
        sha256: entry.sha256,
      }),
    }
  })
}

data WhichFile is http.Query { path: Text }

fn download(caller: Staff<Text>, request: Request, id: Str, which: WhichFile) -> Response {
  contents = reading.few_rows(request, state => as_executor(caller).file(state, id, which.path))
  routing.as_download(which.path, contents)
}
