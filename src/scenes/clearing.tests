// Clearing files for the volunteers, and what ends a clearance.
import json
import tasks
import server/scenarios { anonymous, kill, start, TestClient }
import ../main { with_server }
import ../snapshot
import ./steps { clear, ignore, joined, links, log_in, remove_person, remove_upload, upload }

test "a volunteer can download a file only while it's cleared" with scenarios {
  with_server(() => {
    lead = log_in("lead")
    val = joined(lead, "val", "volunteer")
    attic = upload(lead, "folder", "attic", [("src/tail.c", "new"), ("will.txt", "private")])
      .text_at("id")
    id = lead.get("/unreleased").text_at("files.0.id")
    expect val.get("/cleared/{id}").status() == 404
    expect clear(val, attic, ["src/tail.c"]).status() == 403

    expect clear(lead, attic, ["src/tail.c"]).text_at("files.0.id") == id
    expect lead.get("/unreleased").json_at("files.0.is_cleared") == "true"
    expect lead.get("/unreleased").json_at("files.1.is_cleared") == "false"
    expect val.get("/cleared").json_at("files")
      == "[\{\"id\":\"{id}\",\"path\":\"src/tail.c\",\"size\":3}]"
    download = val.get("/cleared/{id}")
    expect download.body == "new" and download.header("cache-control").contains("no-store")
    expect anonymous().get("/cleared/{id}").status() == 401

    expect val.delete("/cleared/{id}").status() == 403
    expect lead.delete("/cleared/{id}").status() == 204
    expect lead.delete("/cleared/{id}").status() == 404
    expect val.get("/cleared/{id}").status() == 404
    expect val.get("/cleared").int_at("files.size") == 0
  })
}

test "a choice with a wrong path clears nothing" with scenarios {
  with_server(() => {
    lead = log_in("lead")
    attic = upload(lead, "folder", "attic", [("a", "1")]).text_at("id")
    release = upload(lead, "release", "1.0", [("a", "1")]).text_at("id")
    expect clear(lead, attic, ["a", "b"]).status() == 404
    expect clear(lead, release, ["a"]).status() == 404
    expect lead.get("/cleared").int_at("files.size") == 0
  })
}

test "clearing covers neither other contents at that path nor another name for them"
    with scenarios {
  with_server(() => {
    lead = log_in("lead")
    attic =
      upload(lead, "folder", "attic", [("notes", "public"), ("other name", "public")]).text_at("id")
    id = clear(lead, attic, ["notes"]).text_at("files.0.id")
    _ = upload(lead, "folder", "desk", [("notes", "private")])

    val = joined(lead, "val", "volunteer")
    expect val.get("/cleared").int_at("files.size") == 1
    for at in 0..3 {
      other = lead.get("/unreleased").text_at("files.{at}.id")
      reply = val.get("/cleared/{other}")
      if other == id { expect reply.body == "public" } else { expect reply.status() == 404 }
    }
  })
}

test "clearing a file and withdrawing it leave the tree as it was" with scenarios {
  with_server(() => {
    lead = log_in("lead")
    _ = upload(lead, "release", "1.0", [("a.c", "one\n")])
    desk = upload(lead, "folder", "desk", [("a.c", "one\ntwo\n")]).text_at("id")
    before = lead.get("/tree")
    expect before.int_at("total_change") == 2

    id = clear(lead, desk, ["a.c"]).text_at("files.0.id")
    expect lead.delete("/cleared/{id}").status() == 204
    expect lead.get("/tree").body == before.body
  })
}

test "removing a folder withdraws its files, even as they're cleared and downloaded"
    with scenarios {
  with_server(() => {
    lead = log_in("lead")
    val = joined(lead, "val", "volunteer")
    attic = upload(lead, "folder", "attic", [("a", "1"), ("b", "2")]).text_at("id")
    id = clear(lead, attic, ["a"]).text_at("files.0.id")
    replies = simulate(only: [], () => tasks.map_index(4, turn => match turn {
      0 => clear(lead, attic, ["b"])
      1 => val.get("/cleared/{id}")
      2 => upload(val, "release", "1.0", [("a", "1")])
      else => lead.delete("/uploads/{attic}")
    }))

    // The first two come either before the removal or after it.
    expect replies[0].status() is 200 | 404
    expect replies[1].body == "1" or replies[1].status() == 404
    expect replies[2].status() == 201 and replies[3].status() == 204
    expect val.get("/cleared").int_at("files.size") == 0
    expect val.get("/cleared/{id}").status() == 404
    expect links(lead.get("/tree")) == ["1.0 < nothing"]
  })
}

const new_file: [(Str, Str)] = [("n.c", "new\n")]

// Each file that a volunteer can download, as "path: contents".
fn downloads(volunteer: TestClient) -> List<Text> {
  listed = json.parse(volunteer.get("/cleared").body)
  listed.at("files").items().map(file => {
    "{file.at("path").text()}: {volunteer.get("/cleared/{file.at("id").text()}").body}"
  })
}

test "a removed executor's folder and clearance stay" with scenarios {
  with_server(() => {
    lead = log_in("lead")
    (eve, val) = (joined(lead, "eve", "executor"), joined(lead, "val", "volunteer"))
    desk = upload(eve, "folder", "desk", [("src/n.c", "new\n")]).text_at("id")
    expect eve.get("/uploads/{desk}/files").json_at("files")
      == `[{"path":"src/n.c","size":4,"sha256":"7aa7a5359173d05b63cfd682e3c38487f3cb4f7f1d60659fe59fab1505977d4c"}]`
    id = clear(eve, desk, ["src/n.c"]).text_at("files.0.id")
    expect remove_person(lead, "eve") == 204

    folders = lead.get("/folders")
    expect folders.text_at("uploads.0.name") == "desk"
    expect folders.text_at("uploads.0.uploader") == "eve"
    download = val.get("/cleared/{id}")
    expect download.body == "new\n"
      and download.header("content-type") == "application/octet-stream"
    expect download.header("content-disposition")
      == `attachment; filename="n.c"; filename*=UTF-8''n.c`
  })
}

test "a file stays cleared until the last folder that has it is removed" with scenarios {
  with_server(() => {
    lead = log_in("lead")
    val = joined(lead, "val", "volunteer")
    desk = upload(lead, "folder", "desk", new_file).text_at("id")
    attic = upload(lead, "folder", "attic", new_file).text_at("id")
    id = clear(lead, desk, ["n.c"]).text_at("files.0.id")
    _ = clear(lead, attic, ["n.c"])
    remove_upload(lead, attic)
    kill()
    start([])
    expect downloads(val) == ["n.c: new\n"] and val.get("/cleared").text_at("files.0.id") == id

    remove_upload(lead, desk)
    expect downloads(val).is_empty() and val.get("/cleared/{id}").status() == 404
    _ = upload(lead, "folder", "desk", new_file)
    expect downloads(val).is_empty()
  })
}

test "only a folder with that path and those contents keeps a file cleared" with scenarios {
  is_at_once = each(false, true)
  with_server(() => {
    lead = log_in("lead")
    val = joined(lead, "val", "volunteer")
    desk = upload(lead, "folder", "desk", new_file).text_at("id")
    _ = clear(lead, desk, ["n.c"])
    _ = upload(lead, "release", "1.0", new_file)
    _ = upload(lead, "folder", "shed", [("m.c", "new\n"), ("n.c", "newer\n")])
    attic = upload(lead, "folder", "attic", new_file + [("x.c", "x\n")]).text_at("id")
    _ = ignore(lead, ["n.c"])
    if is_at_once {
      simulate(only: [], () => { _ = tasks.map([desk, attic], id => remove_upload(lead, id)) })
    } else {
      remove_upload(lead, desk)
      expect downloads(val) == ["n.c: new\n"]
      remove_upload(lead, attic)
    }

    expect downloads(val).is_empty()
  })
}

// Some folder has the file all along, so it's cleared at the end just if clearing it succeeded.
test "a clearance outlasts removals, uploads and downloads that come at once" with scenarios {
  is_cleared_first = each(false, true)
  with_server(() => {
    lead = log_in("lead")
    val = joined(lead, "val", "volunteer")
    ids = ["desk", "attic"].map(name => upload(lead, "folder", name, new_file).text_at("id"))
    id = snapshot.version_id("n.c", snapshot.digest("new\n"))
    if is_cleared_first { _ = clear(lead, ids[0], ["n.c"]) }
    statuses = simulate(only: [], () => tasks.map_index(4, turn => match turn {
      0 => lead.delete("/uploads/{ids[0]}").status()
      1 => {
        _ = upload(lead, "folder", "shed", new_file)
        lead.delete("/uploads/{ids[1]}").status()
      }
      2 => clear(lead, ids[0], ["n.c"]).status()
      else => val.get("/cleared/{id}").status()
    }))

    expect statuses[0] == 204 and statuses[1] == 204 and statuses[2] is 200 | 404
    if is_cleared_first { expect statuses[3] == 200 }
    expect downloads(val)
      == if is_cleared_first or statuses[2] == 200 { ["n.c: new\n"] } else { [] }
  })
}

test "a file that's withdrawn as its folder is removed stays withdrawn" with scenarios {
  with_server(() => {
    lead = log_in("lead")
    ids = ["desk", "attic"].map(name => upload(lead, "folder", name, new_file).text_at("id"))
    id = clear(lead, ids[0], ["n.c"]).text_at("files.0.id")
    routes = ["/uploads/{ids[0]}", "/cleared/{id}"]
    statuses = simulate(only: [], () => tasks.map_index(2, at => lead.delete(routes[at]).status()))
    expect statuses == [204, 204] and downloads(lead).is_empty()
  })
}

test "whatever fails as a repeat is removed, its file stays cleared" with scenarios {
  set_time_limit(5m)
  with_server(() => {
    lead = log_in("lead")
    ids = ["desk", "attic"].map(name => upload(lead, "folder", name, new_file).text_at("id"))
    _ = clear(lead, ids[0], ["n.c"])
    keyed = lead.with_header("idempotency-key", "removal-key")
    _ = simulate(() => keyed.delete("/uploads/{ids[0]}"))
    expect downloads(lead) == ["n.c: new\n"]
    remove_upload(keyed, ids[0])
    expect downloads(lead) == ["n.c: new\n"] and lead.get("/folders").int_at("uploads.size") == 1
  })
}
