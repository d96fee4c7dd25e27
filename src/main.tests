// These tests run the real server on a simulated network, disk and clock.
import json
import tasks
import server/scenarios { kill, start, TestClient, wait }
import server/verbs { Verbs }
import ./reading
import ./model { Model, ModelClearance, ModelFile, ModelPattern, ModelUpload, Project }
import ./packing { archive, entry }
import ./scenes/steps {
  clear, decided, ignore, joined, links, log_in, one_file, pick, remove_person, remove_upload,
  same_names, unreleased_files, upload, upload_build,
}

const first_lead: [Str] = ["LEAD_NAME=lead", "LEAD_PASSWORD=lead password"]

pub fn with_server(scene: fn()) { scenarios.run(main, settings: first_lead, scene) }

// Each start also adds the lead whom EXTRA_LEAD names.
pub fn with_extra_lead(scene: fn()) {
  scenarios.run(main_with_extra_lead, settings: first_lead, scene)
}

// Earlier versions added a lead like this, beside any others.
fn add_extra_lead() {
  with saved_state.Store = saved_state_disk.open(database) {
    members.add_admin_from_env("EXTRA_LEAD", "LEAD_PASSWORD", database, role: Role.lead.rank)
  }
}

fn main_with_extra_lead() -> u8 {
  add_extra_lead() catch e { panic("the extra lead wasn't added: {e}") }
  main()
}

// The list of patterns and both lists of unreleased files, as they're sent.
fn reports(client: TestClient) -> List<Text> {
  ["/ignored", "/unreleased", "/unreleased?ignored=true"].map(route => client.get(route).body)
}

test "each report is right for one moment, whatever changes as it's made" (
  first: [Project; 3],
  actions: [Action; 4],
) with scenarios {
  set_time_limit(5m)
  with_server(() => {
    lead = log_in("lead")
    val = joined(lead, "val", "volunteer")
    var plain = Model {}
    act(edit plain, :ignore([:sources, :readme]), lead, val)
    for project in first { act(edit plain, :add_folder(project), lead, val) }
    (moments, raced) = simulate(
      only: [],
      () => tasks.all(
        () => {
          var changed = copy plain, seen: List<List<Text>> = [reports(lead)]
          for action in actions.filter(action => action is not :crash) {
            act(edit changed, action, lead, val)
            seen.push(reports(lead))
          }

          seen
        },
        () => List.filled_by(6, _ => reports(lead)),
      ),
    )

    for replies in raced {
      for at, reply in replies { expect moments.any(moment => moment[at] == reply) }
    }
  })
}

// A number picks one of the uploads, files or clearances that there are by then.
type Action =
  | add_folder(Project)
  | add_release(Project)
  | add_own_release(Project)
  | remove(upload: u8)
  | clear(upload: u8, file: u8)
  | withdraw(clearance: u8)
  | ignore(ModelPatterns)
  | crash

type ModelPatterns = List<ModelPattern> where it.size <= 3
type Actions = List<Action> where it.size <= 10

test "the server agrees with a plain model" (
  first: [Project; 3],
  actions: Actions,
  last: ModelPatterns,
) with scenarios {
  set_time_limit(5m)
  opening: List<Action> = [:add_folder(first[0]), :add_release(first[1]), :add_folder(first[2])]
  with_server(() => {
    lead = log_in("lead")
    val = joined(lead, "val", "volunteer")
    var plain = Model {}
    for action in opening + actions + [Action.ignore(last)] {
      act(edit plain, action, lead, val)
      expect_same_tree(plain, lead)
      for ignored in [false, true] {
        expect unreleased_files(lead, "limit=2&ignored={ignored}").sorted()
          == plain.unreleased_files(ignored).sorted()
      }

      expect decided(lead) == plain.decided()
      expect_same_cleared(plain, val)
    }

    for stored in plain.uploads { expect_same_files(plain, stored, lead) }
  })
}

test "matches agree with the plain model when nobody asks for the tree" (
  first: ModelPatterns,
  actions: [Action; 16],
) with scenarios {
  set_time_limit(5m)
  with_server(() => {
    lead = log_in("lead")
    val = joined(lead, "val", "volunteer")
    var plain = Model {}
    act(edit plain, :ignore(first), lead, val)
    for action in actions { act(edit plain, action, lead, val) }
  })
}

// The uploads overlap, all their files are cleared, and then they come and go.
test "clearances agree with the plain model" (folders: [Project; 4], actions: [(u8, Action); 4])
    with scenarios {
  set_time_limit(5m)
  with_server(() => {
    lead = log_in("lead")
    val = joined(lead, "val", "volunteer")
    var plain = Model {}
    for project in folders { act(edit plain, :add_folder(project), lead, val) }
    for at in 0..8 { act(edit plain, :clear(u8(at / 2), u8(at)), lead, val) }
    for (removed, other) in actions {
      for action in [other, Action.remove(removed)] {
        act(edit plain, action, lead, val)
        expect_same_cleared(plain, val)
      }
    }
  })
}

fn act(edit plain: Model, action: Action, lead: TestClient, val: TestClient) {
  match action {
    :add_folder(project) | :add_release(project) | :add_own_release(project) => {
      (is_release, is_volunteer) = (action is not :add_folder(_), action is :add_release(_))
      client = if is_volunteer { val } else { lead }
      kind = if is_release { "release" } else { "folder" }
      files = project.files()
      reply = upload(client, kind, "copy", files.map(file => (file.path[..], file.body.text)))
      same_ids = json.parse(reply.body).at("same_as").items().map(other => other.at("id").text())
      expect same_ids == plain.same_as(project, sees_tree: not is_volunteer)
      plain.uploads.push(ModelUpload { id: reply.text_at("id"), is_release, project })
    }
    :remove(at) => if pick(plain.uploads, at) is some(stored) {
      expect lead.delete("/uploads/{stored.id}").status() == 204
      plain.remove(stored.id)
    }
    :clear(at, file_at) => if pick(plain.uploads, at) is some(stored) {
      file = pick(stored.project.files(), file_at) else panic("a project has no files")
      reply = clear(lead, stored.id, [file.path])
      expect reply.status() == if stored.is_release { 404 } else { 200 }
      if stored.is_release { return }
      plain.clear(ModelClearance { id: reply.text_at("files.0.id"), file })
    }
    :withdraw(at) => if pick(plain.cleared, at) is some(clearance) {
      expect lead.delete("/cleared/{clearance.id}").status() == 204
      expect val.get("/cleared/{clearance.id}").status() == 404
      plain.cleared.retain(other => other != clearance)
    }
    :ignore(chosen) => {
      plain.patterns = chosen.map(pattern => "{pattern.text}")
      expect ignore(lead, plain.patterns).status() == 204
    }
    :crash => {
      kill()
      start([])
    }
  }
}

fn expect_same_tree(plain: Model, lead: TestClient) {
  tree = json.parse(lead.get("/tree").body)
  var files_at = Map<Text, List<ModelFile>>(), total = 0
  for place in tree.at("places").items() {
    ids = place.at("uploads").items().map(item => item.at("id").text())
    project = plain.uploads.first_where(stored => stored.id == ids[0])?.project
      else panic("the tree has an upload that was removed")
    files = plain.kept(project)
    identical_ones = plain.uploads.filter(stored => plain.kept(stored.project) == files)
    expect ids.sorted() == identical_ones.map(stored => stored.id).sorted()

    expect place.at("files").int() == files.size
    expect place.at("ignored_files").int()
      == identical_ones.sum(stored => stored.project.files().size - files.size)
    expect place.at("lines").int() == files.sum(file => file.text_lines().size)
    expect place.at("unreleased_files").int() == files.count(file => not plain.is_released(file))
    expect place.at("unreleased_lines").int()
      == files.sum(file => plain.unreleased_lines(file).size)

    expect (place.at("parent").opt_text() is none) == files_at.is_empty()
    if place.at("parent").opt_text() is some(parent) {
      total += model.distance(files_at[parent], files)
      growth =
        place.at("change").at("lines_added").int() - place.at("change").at("lines_removed").int()
      expect growth
        == place.at("lines").int() - files_at[parent].sum(file => file.text_lines().size)
    }

    files_at[place.at("fingerprint").text()] = files
  }

  expect files_at.size == plain.places().size
  expect total == plain.least_total_change() and tree.at("total_change").int() == total
}

fn expect_same_cleared(plain: Model, val: TestClient) {
  page = json.parse(val.get("/cleared").body)
  listed = page.at("files").items().map(file => (file.at("id").text(), file.at("path").text()))
  expect listed.sorted() == plain.cleared.map(it => (it.id, it.file.path)).sorted()
  for clearance in plain.cleared {
    expect val.get("/cleared/{clearance.id}").body == clearance.file.body.text
  }
}

fn expect_same_files(plain: Model, stored: ModelUpload, lead: TestClient) {
  files = stored.project.files()
  expect lead.get("/uploads/{stored.id}/files").int_at("files.size") == files.size
  for file in files {
    expect lead.get("/uploads/{stored.id}/file?path={file.path}").body == file.body.text
    page = json.parse(lead.get("/uploads/{stored.id}/unreleased?path={file.path}").body)
    shown =
      page.at("lines").items().map(line => "{line.at("number").int()}: {line.at("text").text()}")
    expect shown == plain.unreleased_lines(file)
  }
}

test "an upload's reply lists the others at its place, and no other reply does" with scenarios {
  with_server(() => {
    lead = log_in("lead")
    release = upload(lead, "release", "1.0", one_file)
    fields =
      "\"id\":\"{release.text_at("id")}\"," + `"kind":"release","name":"1.0","uploader":"lead"`
    expect release.body == "\{{fields},\"same_as\":[]}"

    wrapped = archive([entry("kite/", '5'), entry("kite/a.c", '0', "one\n")])
    expect lead.call_with_bytes("POST", "/folders?name=desk", wrapped).json_at("same_as")
      == "[\{{fields}}]"
    expect same_names(upload(lead, "folder", "attic", one_file)) == ["1.0", "desk"]
    expect same_names(upload(lead, "release", "1.0b", one_file)) == ["1.0", "attic", "desk"]
    for route in ["/folders", "/releases", "/tree"] {
      expect not lead.get(route).contains("same_as")
    }
  })
}

test "another line ending, another name or an extra empty file is no match" with scenarios {
  with_server(() => {
    lead = log_in("lead")
    _ = ignore(lead, each([], ["*.o"]))
    _ = upload(lead, "release", "1.0", one_file)
    kind = each("folder", "release")
    expect same_names(upload(lead, kind, "dos", [("a.c", "one\r\n")])).is_empty()
    expect same_names(upload(lead, kind, "renamed", [("b.c", "one\n")])).is_empty()
    expect same_names(upload(lead, kind, "more", one_file + [("b.c", "")])).is_empty()
    expect same_names(upload(lead, kind, "less", [("b.c", "")])).is_empty()
  })
}

test "matches go by the current patterns, whether or not the tree was asked for" with scenarios {
  with_server(() => {
    lead = log_in("lead")
    built = one_file + [("a.o", "\u{0}")]
    _ = upload(lead, "release", "1.0", one_file)
    expect same_names(upload(lead, "folder", "desk", built)).is_empty()

    _ = ignore(lead, ["*.o"])
    if each(false, true) { _ = lead.get("/tree") }
    expect same_names(upload(lead, "folder", "attic", one_file + [("b.o", "x")])) == ["1.0", "desk"]

    _ = ignore(lead, each([], ["other"]))
    if each(false, true) { _ = lead.get("/tree") }
    expect same_names(upload(lead, "folder", "shed", built)) == ["desk"]
  })
}

test "empty copies match each other" with scenarios {
  with_server(() => {
    lead = log_in("lead")
    _ = ignore(lead, ["*.o"])
    expect same_names(upload(lead, "folder", "desk", [("a.o", "\u{0}")])).is_empty()
    expect same_names(upload(lead, "release", "1.0", one_file + [("c.o", "y")])).is_empty()
    expect same_names(upload(lead, "folder", "attic", [("b.o", "x")])) == ["desk"]
    expect same_names(upload(lead, "folder", "shed", one_file)) == ["1.0"]
  })
}

test "a removed upload is no match, and a stored one still is after a restart" with scenarios {
  with_server(() => {
    lead = log_in("lead")
    desk = upload(lead, "folder", "desk", one_file).text_at("id")
    _ = upload(lead, "folder", "attic", one_file)
    _ = lead.delete("/uploads/{desk}")
    kill()
    start([])
    expect same_names(upload(lead, "folder", "shed", one_file)) == ["attic"]
  })
}

test "a repeated upload gets the matches that it had at first" with scenarios {
  with_server(() => {
    lead = log_in("lead")
    kind = each("folder", "release")
    keyed = lead.with_header("idempotency-key", "desk-key")
    first = upload(keyed, kind, "desk", one_file)
    _ = upload(lead, kind, "attic", one_file)
    _ = ignore(lead, each([], ["*.o"]))

    again = upload(keyed, kind, "desk", one_file)
    expect again.body == first.body and same_names(again).is_empty()
    expect lead.get("/{kind}s").int_at("uploads.size") == 2
  })
}

test "of two folders that come at the same moment, one lists the other" with scenarios {
  names: [Str] = ["desk", "attic"]
  with_server(() => {
    lead = log_in("lead")
    listed = simulate(only: [], () => tasks.map_index(2, at => {
      same_names(upload(lead, "folder", names[at], one_file)).join(" ")
    }))

    expect listed == ["", "desk"] or listed == ["attic", ""]
  })
}

test "a volunteer is told of no match, even with their own release" with scenarios {
  with_server(() => {
    lead = log_in("lead")
    (val, eve) = (joined(lead, "val", "volunteer"), joined(lead, "eve", "executor"))
    _ = ignore(lead, each([], ["*"]))
    _ = upload(lead, "folder", "desk", one_file)
    _ = upload(lead, "release", "1.0", one_file)
    for name in ["guess", "again"] {
      expect same_names(upload(val, "release", name, one_file)).is_empty()
    }

    expect same_names(upload(eve, "release", "1.0b", one_file)) == ["1.0", "again", "guess", "desk"]
  })
}

test "an executor who comes back as a volunteer can't have their matches repeated" with scenarios {
  with_server(() => {
    lead = log_in("lead")
    _ = upload(lead, "folder", "desk", one_file)
    eve = joined(lead, "eve", "executor").with_header("idempotency-key", "release-key")
    expect same_names(upload(eve, "release", "1.0", one_file)) == ["desk"]

    expect remove_person(lead, "eve") == 204
    expect upload(eve, "release", "1.0", one_file).status() == 401
    demoted = joined(lead, "eve", "volunteer").with_header("idempotency-key", "release-key")
    expect same_names(upload(demoted, "release", "1.0", one_file)).is_empty()
  })
}

test "matches that share a name come in the tree's order" with scenarios {
  with_server(() => {
    lead = log_in("lead")
    for at in 0..6 {
      _ = upload(lead, if at % 2 == 0 { "folder" } else { "release" }, "copy", one_file)
    }

    place = lead.get("/tree").json_at("places.0.uploads")
    expect upload(lead, "folder", "copy", one_file).json_at("same_as") == place
  })
}

// Expects that there's an order in which each build lists just those before it. Any number at the
// start may list none, as they would before the patterns were put. Returns that number.
fn expect_in_turn(listed: [List<Text>]) -> Int {
  var earlier = List<Text>()
  for at in List.filled_by(listed.size, at => at).sorted_by(at => listed[at].size) {
    expect listed[at].is_empty() or listed[at].sorted() == earlier.sorted()
    earlier.push("{at}")
  }

  listed.count(names => names.is_empty())
}

test "under patterns, uploads that come at once each list all that were stored first"
    with scenarios {
  with_server(() => {
    lead = log_in("lead")
    _ = ignore(lead, ["*.o"])
    listed = simulate(only: [], () => tasks.map_index(5, at => same_names(upload_build(lead, at))))
    expect expect_in_turn(listed) == 1
    expect List.filled_by(5, at => same_names(upload_build(lead, at))) == listed
    expect links(lead.get("/tree")) == ["0 2 4 1 3 < nothing"]
  })
}

test "matches are right when uploads, patterns and trees all come at once" with scenarios {
  with_server(() => {
    lead = log_in("lead")
    _ = ignore(lead, each([], ["other"]))
    first = upload_build(lead, 0)
    replies = simulate(only: [], () => tasks.map_index(6, turn => match turn {
      0 => ignore(lead, ["*.o"])
      5 => lead.get("/tree")
      else => upload_build(lead, turn)
    }))

    _ = expect_in_turn([same_names(first)] + replies[1..5].map(same_names))
    expect links(lead.get("/tree")) == ["0 2 4 1 3 < nothing"]
  })
}

test "whatever fails, an upload lists just the ones that were stored before it" with scenarios {
  set_time_limit(5m)
  with_server(() => {
    lead = log_in("lead")
    _ = ignore(lead, ["*.o"])
    replies = simulate(() => tasks.map_index(2, at => upload_build(lead, at)))
    retries = List.filled_by(2, at => upload_build(lead, at))
    for at, reply in replies {
      if reply.end is :status(201) { expect retries[at].body == reply.body }
    }

    expect expect_in_turn(retries.map(same_names)) == 1
    expect links(lead.get("/tree")) == ["0 1 < nothing"]
  })
}

// A scene's work takes no time, so this report sleeps, for long enough that the store ends its
// state. It lists each folder's first path.
fn slow_report(caller: http.Staff<Text>) -> List<Text> {
  executor = state.as_executor(caller)
  reading.report(executor, report => {
    folders = executor.uploads_of(report.start, :folder)
    folders.map(((id, _)) => {
      entries = report.entries(id)
      _ = Timer.sleep(70s)
      entries[0].path
    })
  })
}

fn add_slow_routes(edit router: http.Router<Text>) {
  add_routes(edit router)
  router.with(uploads.heavy, group => {
    group.read("GET /slow", slow_report)
    group.write("POST /compact", (_: http.Staff<Text>) => database.erase_removed_data())
  })
}

fn serve_slow_report() {
  with saved_state.Store = saved_state_disk.open(database) {
    accounts.appoint_lead()
    http_config = http.Config { staff_role: Role.executor.rank }
    http.serve(
      "127.0.0.1",
      scenarios.port,
      http_config,
      sign_in,
      http.coded_errors,
      add_slow_routes,
      store: database.upkeep(),
    )
  }
}

fn main_with_slow_report() -> u8 {
  serve_slow_report() catch e { panic("the server failed: {e}") }
  0
}

test "a report outlasts the state that it started from" with scenarios {
  // If the folder that it hasn't reached is gone by then, it has to be for a later moment.
  (removed, expected) = each((0, `["a","b"]`), (1, `["a","c"]`))
  given: [Str] = ["LEAD_NAME=lead", "LEAD_PASSWORD=lead password"]
  scenarios.run(main_with_slow_report, settings: given, () => {
    lead = log_in("lead").with_timeout(5m)
    ids = ["a", "b"].map(name => upload(lead, "folder", name, [(name, "")]).text_at("id"))
    expect lead.post("/compact", "").status() == 204
    kill()
    start([])

    since = scenarios.checkpoint()
    (reply, _) = tasks.all(
      () => lead.get("/slow"),
      () => {
        wait(1s)
        _ = upload(lead, "folder", "c", [("c", "")])
        remove_upload(lead, ids[removed])
        expect lead.post("/compact", "").status() == 204
      },
    )

    expect since.was_logged("a read failed with a 503") and reply.body == expected
  })
}
