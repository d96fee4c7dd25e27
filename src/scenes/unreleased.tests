// The lists of unreleased files and lines.
import json
import server/scenarios { TestClient }
import ../main { with_server }
import ../packing { archive, entry }
import ./steps { joined, links, log_in, unreleased_files, upload }

test "each unreleased version of a file is listed once, until a release has it" with scenarios {
  with_server(() => {
    lead = log_in("lead")
    val = joined(lead, "val", "volunteer")
    _ = upload(val, "release", "1.0", [("kite.c", "a\nb\n")])
    _ = upload(lead, "folder", "attic", [
      ("old.c", "a\nb\n"),
      ("tail.c", "b\nc\nd\n"),
      ("z.png", "\u{0}"),
    ])
    desk =
      upload(lead, "folder", "desk", [("kite.c", "a\n"), ("tail.c", "b\nc\nd\n")]).text_at("id")

    for query in ["", "limit=1", "limit=2"] {
      expect unreleased_files(lead, query) == ["kite.c: 0 in 1", "tail.c: 2 in 2", "z.png: 0 in 1"]
    }

    expect unreleased_files(lead, "folder={desk}") == ["kite.c: 0 in 1", "tail.c: 2 in 1"]
    expect lead.get("/unreleased?folder=other").status() == 404
    tree = lead.get("/tree?root={desk}")
    expect tree.int_at("places.0.unreleased_files") == 2
    expect tree.int_at("places.0.unreleased_lines") == 2
    expect val.get("/unreleased").status() == 403

    _ = upload(val, "release", "2.0", [("kite.c", "a\n"), ("NEWS", "d\r\n")])
    expect unreleased_files(lead) == ["tail.c: 1 in 2", "z.png: 0 in 1"]
  })
}

test "unreleased lines are shown with their numbers, a page at a time" with scenarios {
  with_server(() => {
    lead = log_in("lead")
    _ = upload(lead, "release", "1.0", [("kite.c", "a\nb\n")])
    id = upload(lead, "folder", "attic", [("tail.c", "new\r\nb\r\ncafé\r\na")]).text_at("id")
    route = "/uploads/{id}/unreleased?path=tail.c"
    expect lead.get("{route}&limit=1").body == `{"lines":[{"number":1,"text":"new"}],"next":3}`
    expect lead.get("{route}&from=3").body == `{"lines":[{"number":3,"text":"café"}],"next":null}`
    expect joined(lead, "val", "volunteer").get(route).status() == 403
  })
}

test "removing a false release brings back the work that it hid" with scenarios {
  with_server(() => {
    lead = log_in("lead")
    val = joined(lead, "val", "volunteer")
    _ = upload(lead, "folder", "attic", [("tail.c", "new")])
    release = upload(val, "release", "false", [("tail.c", "new")]).text_at("id")
    expect unreleased_files(lead).is_empty()

    expect val.delete("/uploads/{release}").status() == 403
    expect lead.delete("/uploads/{release}").status() == 204
    expect lead.delete("/uploads/{release}").status() == 404
    expect unreleased_files(lead) == ["tail.c: 1 in 1"]
    expect links(lead.get("/tree")) == ["attic < nothing"]
  })
}

// The release has "café" in UTF-8. Desk has it in Latin-1, and a binary file. Returns desk's id.
fn upload_old_encodings(client: TestClient) -> Text {
  _ = upload(client, "release", "1.0", [("a.c", "café\n")])
  desk = archive([
    entry("a.c", '0', [0x63, 0x61, 0x66, 0xe9, 0x0a]),
    entry("k.rc", '0', [0x61, 0x00, 0x0a, 0x00]),
  ])

  client.call_with_bytes("POST", "/folders?name=desk", desk).text_at("id")
}

test "a line in another encoding is unreleased, and a binary file shows no lines" with scenarios {
  with_server(() => {
    lead = log_in("lead")
    desk = upload_old_encodings(lead)
    page = json.parse(lead.get("/unreleased").body)
    listed = page.at("files")
      .items()
      .map(
        file => (
          file.at("path").text(),
          file.at("size").int(),
          file.at("is_binary").bool(),
          file.at("unreleased_lines").int(),
        )
      )

    expect listed == [("a.c", 5, false, 1), ("k.rc", 4, true, 0)]
    route = "/uploads/{desk}/unreleased"
    expect lead.get("{route}?path=a.c").body == `{"lines":[{"number":1,"text":"café"}],"next":null}`
    expect lead.get("{route}?path=k.rc").body == `{"lines":[],"next":null}`
  })
}

test "a page's limit is from 1 to 10,000" with scenarios {
  with_server(() => {
    lead = log_in("lead")
    desk = upload_old_encodings(lead)
    routes: List<Text> = ["/unreleased?", "/cleared?", "/uploads/{desk}/unreleased?path=a.c&"]
    for route in routes {
      expect [0, 1, 10_000, 10_001].map(limit => lead.get("{route}limit={limit}").status())
        == [400, 200, 200, 400]
    }
  })
}
