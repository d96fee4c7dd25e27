// These tests run the real server on a simulated network, disk and clock.
import json
import tasks
import server/scenarios { kill, start, TestClient, wait }
import server/verbs { Verbs }
import ./reading
import ./model { Model, ModelClearance, ModelFile, ModelPattern, ModelUpload, Project }
import ./scenes/steps {
  clear, decided, ignore, joined, log_in, pick, remove_upload, unreleased_files, upload,
}

const first_lead: [Str] = ["LEAD_NAME=lead", "LEAD_PASSWORD=lead password"]

pub fn with_server(scene: fn()) { scenarios.run(main, settings: first_lead, scene) }

// Each start also adds the lead whom EXTRA_LEAD names.
pub fn with_extra_lead(scene: fn()) {
  scenarios.run(main_with_extra_lead, settings: first_lead, scene)
}

// Earlier versions added a lead like this, beside any others.
fn add_extra_lead() {
  with saved_state.Store = saved_state_disk.open(database) {
    members.add_admin_from_env("EXTRA_LEAD", "LEAD_PASSWORD", database, role: Role.lead.rank)
  }
}

fn main_with_extra_lead() -> u8 {
  add_extra_lead() catch e { panic("the extra lead wasn't added: {e}") }
  main()
}

// The list of patterns and both lists of unreleased files, as they're sent.
fn reports(client: TestClient) -> List<Text> {
  ["/ignored", "/unreleased", "/unreleased?ignored=true"].map(route => client.get(route).body)
}

test "each report is right for one moment, whatever changes as it's made" (
  first: [Project; 3],
  actions: [Action; 4],
) with scenarios {
  set_time_limit(5m)
  with_server(() => {
    lead = log_in("lead")
    val = joined(lead, "val", "volunteer")
    var plain = Model {}
    act(edit plain, :ignore([:sources, :readme]), lead, val)
    for project in first { act(edit plain, :add_folder(project), lead, val) }
    (moments, raced) = simulate(
      only: [],
      () => tasks.all(
        () => {
          var changed = copy plain, seen: List<List<Text>> = [reports(lead)]
          for action in actions.filter(action => action is not :crash) {
            act(edit changed, action, lead, val)
            seen.push(reports(lead))
          }

          seen
        },
        () => List.filled_by(6, _ => reports(lead)),
      ),
    )

    for replies in raced {
      for at, reply in replies { expect moments.any(moment => moment[at] == reply) }
    }
  })
}

// A number picks one of the uploads, files or clearances that there are by then.
type Action =
  | add_folder(Project)
  | add_release(Project)
  | add_own_release(Project)
  | remove(upload: u8)
  | clear(upload: u8, file: u8)
  | withdraw(clearance: u8)
  | ignore(ModelPatterns)
  | crash

type ModelPatterns = List<ModelPattern> where it.size <= 3
type Actions = List<Action> where it.size <= 10

test "the server agrees with a plain model" (
  first: [Project; 3],
  actions: Actions,
  last: ModelPatterns,
) with scenarios {
  set_time_limit(5m)
  opening: List<Action> = [:add_folder(first[0]), :add_release(first[1]), :add_folder(first[2])]
  with_server(() => {
    lead = log_in("lead")
    val = joined(lead, "val", "volunteer")
    var plain = Model {}
    for action in opening + actions + [Action.ignore(last)] {
      act(edit plain, action, lead, val)
      expect_same_tree(plain, lead)
      for ignored in [false, true] {
        expect unreleased_files(lead, "limit=2&ignored={ignored}").sorted()
          == plain.unreleased_files(ignored).sorted()
      }

      expect decided(lead) == plain.decided()
      expect_same_cleared(plain, val)
    }

    for stored in plain.uploads { expect_same_files(plain, stored, lead) }
  })
}

test "matches agree with the plain model when nobody asks for the tree" (
  first: ModelPatterns,
  actions: [Action; 16],
) with scenarios {
  set_time_limit(5m)
  with_server(() => {
    lead = log_in("lead")
    val = joined(lead, "val", "volunteer")
    var plain = Model {}
    act(edit plain, :ignore(first), lead, val)
    for action in actions { act(edit plain, action, lead, val) }
  })
}

// The uploads overlap, all their files are cleared, and then they come and go.
test "clearances agree with the plain model" (folders: [Project; 4], actions: [(u8, Action); 4])
    with scenarios {
  set_time_limit(5m)
  with_server(() => {
    lead = log_in("lead")
    val = joined(lead, "val", "volunteer")
    var plain = Model {}
    for project in folders { act(edit plain, :add_folder(project), lead, val) }
    for at in 0..8 { act(edit plain, :clear(u8(at / 2), u8(at)), lead, val) }
    for (removed, other) in actions {
      for action in [other, Action.remove(removed)] {
        act(edit plain, action, lead, val)
        expect_same_cleared(plain, val)
      }
    }
  })
}

fn act(edit plain: Model, action: Action, lead: TestClient, val: TestClient) {
  match action {
    :add_folder(project) | :add_release(project) | :add_own_release(project) => {
      (is_release, is_volunteer) = (action is not :add_folder(_), action is :add_release(_))
      client = if is_volunteer { val } else { lead }
      kind = if is_release { "release" } else { "folder" }
      files = project.files()
      reply = upload(client, kind, "copy", files.map(file => (file.path[..], file.body.text)))
      same_ids = json.parse(reply.body).at("same_as").items().map(other => other.at("id").text())
      expect same_ids == plain.same_as(project, sees_tree: not is_volunteer)
      plain.uploads.push(ModelUpload { id: reply.text_at("id"), is_release, project })
    }
    :remove(at) => if pick(plain.uploads, at) is some(stored) {
      expect lead.delete("/uploads/{stored.id}").status() == 204
      plain.remove(stored.id)
    }
    :clear(at, file_at) => if pick(plain.uploads, at) is some(stored) {
      file = pick(stored.project.files(), file_at) else panic("a project has no files")
      reply = clear(lead, stored.id, [file.path])
      expect reply.status() == if stored.is_release { 404 } else { 200 }
      if stored.is_release { return }
      plain.clear(ModelClearance { id: reply.text_at("files.0.id"), file })
    }
    :withdraw(at) => if pick(plain.cleared, at) is some(clearance) {
      expect lead.delete("/cleared/{clearance.id}").status() == 204
      expect val.get("/cleared/{clearance.id}").status() == 404
      plain.cleared.retain(other => other != clearance)
    }
    :ignore(chosen) => {
      plain.patterns = chosen.map(pattern => "{pattern.text}")
      expect ignore(lead, plain.patterns).status() == 204
    }
    :crash => {
      kill()
      start([])
    }
  }
}

fn expect_same_tree(plain: Model, lead: TestClient) {
  tree = json.parse(lead.get("/tree").body)
  var files_at = Map<Text, List<ModelFile>>(), total = 0
  for place in tree.at("places").items() {
    ids = place.at("uploads").items().map(item => item.at("id").text())
    project = plain.uploads.first_where(stored => stored.id == ids[0])?.project
      else panic("the tree has an upload that was removed")
    files = plain.kept(project)
    identical_ones = plain.uploads.filter(stored => plain.kept(stored.project) == files)
    expect ids.sorted() == identical_ones.map(stored => stored.id).sorted()

    expect place.at("files").int() == files.size
    expect place.at("ignored_files").int()
      == identical_ones.sum(stored => stored.project.files().size - files.size)
    expect place.at("lines").int() == files.sum(file => file.text_lines().size)
    expect place.at("unreleased_files").int() == files.count(file => not plain.is_released(file))
    expect place.at("unreleased_lines").int()
      == files.sum(file => plain.unreleased_lines(file).size)

    expect (place.at("parent").opt_text() is none) == files_at.is_empty()
    if place.at("parent").opt_text() is some(parent) {
      total += model.distance(files_at[parent], files)
      growth =
        place.at("change").at("lines_added").int() - place.at("change").at("lines_removed").int()
      expect growth
        == place.at("lines").int() - files_at[parent].sum(file => file.text_lines().size)
    }

    files_at[place.at("fingerprint").text()] = files
  }

  expect files_at.size == plain.places().size
  expect total == plain.least_total_change() and tree.at("total_change").int() == total
}

fn expect_same_cleared(plain: Model, val: TestClient) {
  page = json.parse(val.get("/cleared").body)
  listed = page.at("files").items().map(file => (file.at("id").text(), file.at("path").text()))
  expect listed.sorted() == plain.cleared.map(it => (it.id, it.file.path)).sorted()
  for clearance in plain.cleared {
    expect val.get("/cleared/{clearance.id}").body == clearance.file.body.text
  }
}

fn expect_same_files(plain: Model, stored: ModelUpload, lead: TestClient) {
  files = stored.project.files()
  expect lead.get("/uploads/{stored.id}/files").int_at("files.size") == files.size
  for file in files {
    expect lead.get("/uploads/{stored.id}/file?path={file.path}").body == file.body.text
    page = json.parse(lead.get("/uploads/{stored.id}/unreleased?path={file.path}").body)
    shown =
      page.at("lines").items().map(line => "{line.at("number").int()}: {line.at("text").text()}")
    expect shown == plain.unreleased_lines(file)
  }
}

// A scene's work takes no time, so this report sleeps, for long enough that the store ends its
// state. It lists each folder's first path.
fn slow_report(caller: http.Staff<Text>) -> List<Text> {
  executor = state.as_executor(caller)
  reading.report(executor, report => {
    folders = executor.uploads_of(report.start, :folder)
    folders.map(((id, _)) => {
      entries = report.entries(id)
      _ = Timer.sleep(70s)
      entries[0].path
    })
  })
}

fn add_slow_routes(edit router: http.Router<Text>) {
  add_routes(edit router)
  router.with(uploads.heavy, group => {
    group.read("GET /slow", slow_report)
    group.write("POST /compact", (_: http.Staff<Text>) => database.erase_removed_data())
  })
}

fn serve_slow_report() {
  with saved_state.Store = saved_state_disk.open(database) {
    accounts.appoint_lead()
    http_config = http.Config { staff_role: Role.executor.rank }
    http.serve(
      "127.0.0.1",
      scenarios.port,
      http_config,
      sign_in,
      http.coded_errors,
      add_slow_routes,
      store: database.upkeep(),
    )
  }
}

fn main_with_slow_report() -> u8 {
  serve_slow_report() catch e { panic("the server failed: {e}") }
  0
}

test "a report outlasts the state that it started from" with scenarios {
  // If the folder that it hasn't reached is gone by then, it has to be for a later moment.
  (removed, expected) = each((0, `["a","b"]`), (1, `["a","c"]`))
  given: [Str] = ["LEAD_NAME=lead", "LEAD_PASSWORD=lead password"]
  scenarios.run(main_with_slow_report, settings: given, () => {
    lead = log_in("lead").with_timeout(5m)
    ids = ["a", "b"].map(name => upload(lead, "folder", name, [(name, "")]).text_at("id"))
    expect lead.post("/compact", "").status() == 204
    kill()
    start([])

    since = scenarios.checkpoint()
    (reply, _) = tasks.all(
      () => lead.get("/slow"),
      () => {
        wait(1s)
        _ = upload(lead, "folder", "c", [("c", "")])
        remove_upload(lead, ids[removed])
        expect lead.post("/compact", "").status() == 204
      },
    )

    expect since.was_logged("a read failed with a 503") and reply.body == expected
  })
}
