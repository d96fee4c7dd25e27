// Takes generated actions on both the server and the plain model in model.tests, and compares them.
import json
import server/scenarios { kill, start, TestClient }
import ../main { with_server }
import ../model { Model, ModelClearance, ModelFile, ModelPattern, ModelUpload, Project }
import ./steps { clear, decided, ignore, joined, log_in, pick, unreleased_files, upload }

pub type ModelPatterns = List<ModelPattern> where it.size <= 3

// A number picks one of the uploads, files or clearances that there are by then.
pub type Action =
  | add_folder(Project)
  | add_release(Project)
  | add_own_release(Project)
  | remove(upload: u8)
  | clear(upload: u8, file: u8)
  | withdraw(clearance: u8)
  | ignore(ModelPatterns)
  | crash

pub fn act(edit plain: Model, action: Action, lead: TestClient, val: TestClient) {
  match action {
    :add_folder(project) | :add_release(project) | :add_own_release(project) => {
      (is_release, is_volunteer) = (action is not :add_folder(_), action is :add_release(_))
      client = if is_volunteer { val } else { lead }
      kind = if is_release { "release" } else { "folder" }
      files = project.files()
      reply = upload(client, kind, "copy", files.map(file => (file.path[..], file.body.text)))
      same_ids = json.parse(reply.body).at("same_as").items().map(other => other.at("id").text())
      expect same_ids == plain.same_as(project, sees_tree: not is_volunteer)
      plain.uploads.push(ModelUpload { id: reply.text_at("id"), is_release, project })
    }
    :remove(at) => if pick(plain.uploads, at) is some(stored) {
      expect lead.delete("/uploads/{stored.id}").status() == 204
      plain.remove(stored.id)
    }
    :clear(at, file_at) => if pick(plain.uploads, at) is some(stored) {
      file = pick(stored.project.files(), file_at) else panic("a project has no files")
      reply = clear(lead, stored.id, [file.path])
      expect reply.status() == if stored.is_release { 404 } else { 200 }
      if stored.is_release { return }
      plain.clear(ModelClearance { id: reply.text_at("files.0.id"), file })
    }
    :withdraw(at) => if pick(plain.cleared, at) is some(clearance) {
      expect lead.delete("/cleared/{clearance.id}").status() == 204
      expect val.get("/cleared/{clearance.id}").status() == 404
      plain.cleared.retain(other => other != clearance)
    }
    :ignore(chosen) => {
      plain.patterns = chosen.map(pattern => "{pattern.text}")
      expect ignore(lead, plain.patterns).status() == 204
    }
    :crash => {
      kill()
      start([])
    }
  }
}

fn expect_same_tree(plain: Model, lead: TestClient) {
  tree = json.parse(lead.get("/tree").body)
  var files_at = Map<Text, List<ModelFile>>(), total = 0
  for place in tree.at("places").items() {
    ids = place.at("uploads").items().map(item => item.at("id").text())
    project = plain.uploads.first_where(stored => stored.id == ids[0])?.project
      else panic("the tree has an upload that was removed")
    files = plain.kept(project)
    identical_ones = plain.uploads.filter(stored => plain.kept(stored.project) == files)
    expect ids.sorted() == identical_ones.map(stored => stored.id).sorted()

    expect place.at("files").int() == files.size
    expect place.at("ignored_files").int()
      == identical_ones.sum(stored => stored.project.files().size - files.size)
    expect place.at("lines").int() == files.sum(file => file.text_lines().size)
    expect place.at("unreleased_files").int() == files.count(file => not plain.is_released(file))
    expect place.at("unreleased_lines").int()
      == files.sum(file => plain.unreleased_lines(file).size)

    expect (place.at("parent").opt_text() is none) == files_at.is_empty()
    if place.at("parent").opt_text() is some(parent) {
      total += model.distance(files_at[parent], files)
      growth =
        place.at("change").at("lines_added").int() - place.at("change").at("lines_removed").int()
      expect growth
        == place.at("lines").int() - files_at[parent].sum(file => file.text_lines().size)
    }

    files_at[place.at("fingerprint").text()] = files
  }

  expect files_at.size == plain.places().size
  expect total == plain.least_total_change() and tree.at("total_change").int() == total
}

fn expect_same_cleared(plain: Model, val: TestClient) {
  page = json.parse(val.get("/cleared").body)
  listed = page.at("files").items().map(file => (file.at("id").text(), file.at("path").text()))
  expect listed.sorted() == plain.cleared.map(it => (it.id, it.file.path)).sorted()
  for clearance in plain.cleared {
    expect val.get("/cleared/{clearance.id}").body == clearance.file.body.text
  }
}

fn expect_same_files(plain: Model, stored: ModelUpload, lead: TestClient) {
  files = stored.project.files()
  expect lead.get("/uploads/{stored.id}/files").int_at("files.size") == files.size
  for file in files {
    expect lead.get("/uploads/{stored.id}/file?path={file.path}").body == file.body.text
    page = json.parse(lead.get("/uploads/{stored.id}/unreleased?path={file.path}").body)
    shown =
      page.at("lines").items().map(line => "{line.at("number").int()}: {line.at("text").text()}")
    expect shown == plain.unreleased_lines(file)
  }
}

type Actions = List<Action> where it.size <= 10

test "the server agrees with a plain model" (
  first: [Project; 3],
  actions: Actions,
  last: ModelPatterns,
) with scenarios {
  set_time_limit(5m)
  opening: List<Action> = [:add_folder(first[0]), :add_release(first[1]), :add_folder(first[2])]
  with_server(() => {
    lead = log_in("lead")
    val = joined(lead, "val", "volunteer")
    var plain = Model {}
    for action in opening + actions + [Action.ignore(last)] {
      act(edit plain, action, lead, val)
      expect_same_tree(plain, lead)
      for ignored in [false, true] {
        expect unreleased_files(lead, "limit=2&ignored={ignored}").sorted()
          == plain.unreleased_files(ignored).sorted()
      }

      expect decided(lead) == plain.decided()
      expect_same_cleared(plain, val)
    }

    for stored in plain.uploads { expect_same_files(plain, stored, lead) }
  })
}

test "matches agree with the plain model when nobody asks for the tree" (
  first: ModelPatterns,
  actions: [Action; 16],
) with scenarios {
  set_time_limit(5m)
  with_server(() => {
    lead = log_in("lead")
    val = joined(lead, "val", "volunteer")
    var plain = Model {}
    act(edit plain, :ignore(first), lead, val)
    for action in actions { act(edit plain, action, lead, val) }
  })
}

// The uploads overlap, all their files are cleared, and then they come and go.
test "clearances agree with the plain model" (folders: [Project; 4], actions: [(u8, Action); 4])
    with scenarios {
  set_time_limit(5m)
  with_server(() => {
    lead = log_in("lead")
    val = joined(lead, "val", "volunteer")
    var plain = Model {}
    for project in folders { act(edit plain, :add_folder(project), lead, val) }
    for at in 0..8 { act(edit plain, :clear(u8(at / 2), u8(at)), lead, val) }
    for (removed, other) in actions {
      for action in [other, Action.remove(removed)] {
        act(edit plain, action, lead, val)
        expect_same_cleared(plain, val)
      }
    }
  })
}
