// The lists of unreleased files and lines.
import server/scenarios
import ../main { with_server }
import ./steps { joined, links, log_in, unreleased_files, upload }

test "each unreleased version of a file is listed once, until a release has it" with scenarios {
  with_server(() => {
    lead = log_in("lead")
    val = joined(lead, "val", "volunteer")
    _ = upload(val, "release", "1.0", [("kite.c", "a\nb\n")])
    _ = upload(lead, "folder", "attic", [
      ("old.c", "a\nb\n"),
      ("tail.c", "b\nc\nd\n"),
      ("z.png", "\u{0}"),
    ])
    desk =
      upload(lead, "folder", "desk", [("kite.c", "a\n"), ("tail.c", "b\nc\nd\n")]).text_at("id")

    for query in ["", "limit=1", "limit=2"] {
      expect unreleased_files(lead, query) == ["kite.c: 0 in 1", "tail.c: 2 in 2", "z.png: 0 in 1"]
    }

    expect unreleased_files(lead, "folder={desk}") == ["kite.c: 0 in 1", "tail.c: 2 in 1"]
    expect lead.get("/unreleased?folder=other").status() == 404
    tree = lead.get("/tree?root={desk}")
    expect tree.int_at("places.0.unreleased_files") == 2
    expect tree.int_at("places.0.unreleased_lines") == 2
    expect val.get("/unreleased").status() == 403

    _ = upload(val, "release", "2.0", [("kite.c", "a\n"), ("NEWS", "d\r\n")])
    expect unreleased_files(lead) == ["tail.c: 1 in 2", "z.png: 0 in 1"]
  })
}

test "unreleased lines are shown with their numbers, a page at a time" with scenarios {
  with_server(() => {
    lead = log_in("lead")
    _ = upload(lead, "release", "1.0", [("kite.c", "a\nb\n")])
    id = upload(lead, "folder", "attic", [("tail.c", "new\r\nb\r\ncafé\r\na")]).text_at("id")
    route = "/uploads/{id}/unreleased?path=tail.c"
    expect lead.get("{route}&limit=1").body == `{"lines":[{"number":1,"text":"new"}],"next":3}`
    expect lead.get("{route}&from=3").body == `{"lines":[{"number":3,"text":"café"}],"next":null}`
    expect joined(lead, "val", "volunteer").get(route).status() == 403
  })
}

test "removing a false release brings back the work that it hid" with scenarios {
  with_server(() => {
    lead = log_in("lead")
    val = joined(lead, "val", "volunteer")
    _ = upload(lead, "folder", "attic", [("tail.c", "new")])
    release = upload(val, "release", "false", [("tail.c", "new")]).text_at("id")
    expect unreleased_files(lead).is_empty()

    expect val.delete("/uploads/{release}").status() == 403
    expect lead.delete("/uploads/{release}").status() == 204
    expect lead.delete("/uploads/{release}").status() == 404
    expect unreleased_files(lead) == ["tail.c: 1 in 1"]
    expect links(lead.get("/tree")) == ["attic < nothing"]
  })
}
