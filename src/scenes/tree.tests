// The family tree and its drawing. ignoring.tests has what the patterns do to them.
import tasks
import server/scenarios { Reply, set_disk_fault, TestClient }
import ../main { with_server }
import ./steps { joined, links, log_in, upload }

// The kind, name and one file of each copy of a project.
const history: [(Str, Str, Str)] = [
  ("release", "1.0", "a\nb\n"),
  ("release", "2.0", "a\nb\nc\nd\n"),
  ("folder", "desk", "a\nb\nc\nd\n"),
  ("folder", "attic", "a\nb\nc\nd\ne\n"),
  ("folder", "backup", "a\nb\nc\nd\ne\n"),
  ("folder", "fork", "a\nb\nx\n"),
  ("folder", "longest", "a\nb\ny\nx\nc\nd\n"),
  ("folder", "scrap", "a\n"),
]

fn upload_history(client: TestClient, at: Int) -> Text {
  (kind, name, text) = history[at]
  upload(client, kind, name, [("kite.c", text)]).text_at("id")
}

fn expect_family_tree(tree: Reply) {
  expect tree.int_at("total_change") == 12
  expect links(tree) == [
    "1.0 < nothing", "2.0 desk < 1.0", "attic backup < 2.0", "fork < 1.0", "longest < 2.0",
    "scrap < 1.0",
  ]
}

test "copies are linked by least change, and identical ones share a place" with scenarios {
  with_server(() => {
    lead = log_in("lead")
    expect lead.get("/tree").int_at("places.size") == 0
    ids = List.filled_by(history.size, at => upload_history(lead, at))
    expect_family_tree(lead.get("/tree"))
    expect joined(lead, "val", "volunteer").get("/tree").status() == 403

    from_attic = lead.get("/tree?root={ids[3]}")
    expect from_attic.int_at("total_change") == 12
    expect from_attic.text_at("places.1.uploads.0.name") == "2.0"
    expect from_attic.json_at("places.1.change")
      == `{"files_added":0,"files_removed":0,"files_edited":1,"lines_added":0,"lines_removed":1}`
    expect lead.get("/tree?root=other").status() == 404
  })
}

// Wide has more files, and long has more lines. Returns long's id.
fn upload_wide_and_long(client: TestClient) -> Text {
  _ = upload(client, "folder", "wide", [("a", "x\n"), ("b", ""), ("c", "")])
  upload(client, "folder", "long", [("a", "x\ny\n")]).text_at("id")
}

test "the root has the fewest lines, and then the fewest files" with scenarios {
  with_server(() => {
    lead = log_in("lead")
    _ = upload_wide_and_long(lead)
    expect lead.get("/tree/drawing").body.lines() == [
      "folder wide  * unreleased: 3 files, 1 line",
      "└── folder long  (3 files, lines +1 -0)  * unreleased: 1 file, 2 lines",
    ]

    _ = upload(lead, "folder", "thin", [("a", "z\n")])
    expect lead.get("/tree/drawing").body.lines()[0] == "folder thin  * unreleased: 1 file, 1 line"
  })
}

test "the tree is drawn from the root that's asked for" with scenarios {
  with_server(() => {
    lead = log_in("lead")
    long = upload_wide_and_long(lead)
    expect lead.get("/tree/drawing?root={long}").body.lines() == [
      "folder long  * unreleased: 1 file, 2 lines",
      "└── folder wide  (3 files, lines +0 -1)  * unreleased: 3 files, 1 line",
    ]
  })
}

test "the tree is the same if uploads arrive at the same time, in any order" with scenarios {
  with_server(() => {
    lead = log_in("lead")
    _ = simulate(only: [], () => tasks.map_index(history.size, at => upload_history(lead, at)))
    expect_family_tree(lead.get("/tree"))
  })
}

test "the tree is right while others ask for it, add to it and remove from it" with scenarios {
  with_server(() => {
    lead = log_in("lead")
    stray = upload(lead, "release", "stray", [("other.c", "z\n")]).text_at("id")
    simulate(only: [], () => {
      _ = tasks.map_index(history.size + 3, at => {
        if at < history.size {
          _ = upload_history(lead, at)
        } else if at == history.size {
          expect lead.delete("/uploads/{stray}").status() == 204
        } else {
          expect lead.get("/tree").status() == 200
        }
      })
    })

    expect_family_tree(lead.get("/tree"))
  })
}

test "the tree is shown when the disk is full" with scenarios {
  with_server(() => {
    lead = log_in("lead")
    _ = tasks.map_index(history.size, at => upload_history(lead, at))
    set_disk_fault(:full)
    expect_family_tree(lead.get("/tree"))
  })
}

// Empty files with these two names have the same 64-bit hash in a profile. They took minutes to
// find.
const colliding_names = ["c6c2640c77d26397", "b479a00359088d17"]

test "releases whose hashes collide can't stop the tree from being shown" with scenarios {
  with_server(() => {
    lead = log_in("lead")
    val = joined(lead, "val", "volunteer")
    statuses = simulate(only: [], () => tasks.map_index(2, at => {
      upload(val, "release", "{at}", [(colliding_names[at], "")]).status()
    }))

    expect statuses == [201, 201]
    expect lead.get("/tree").int_at("total_change") == 2
  })
}

test "the tree is drawn as text, with unreleased work marked" with scenarios {
  with_server(() => {
    lead = log_in("lead")
    expect lead.get("/tree/drawing").body == "Nothing has been uploaded.\n"
    for at in 0..history.size { _ = upload_history(lead, at) }
    expected = """
      release 1.0
      ├── release 2.0 = folder desk  (1 file, lines +2 -0)
      │   ├── folder attic = folder backup  (1 file, lines +1 -0)  * unreleased: 1 file, 1 line
      │   └── folder longest  (1 file, lines +2 -0)  * unreleased: 1 file, 2 lines
      ├── folder fork  (1 file, lines +1 -0)  * unreleased: 1 file, 1 line
      └── folder scrap  (1 file, lines +0 -1)  * unreleased: 1 file, 0 lines
      """

    expect lead.get("/tree/drawing").body == "{expected}\n"
  })
}

test "a release's name can't send commands to a terminal" with scenarios {
  with_server(() => {
    lead = log_in("lead")
    _ = upload(lead, "release", "%1B%5B2J%0A", [("a", "1")])
    expect lead.get("/tree/drawing").body == `release "\u{1b}[2J\u{a}"` + "\n"
  })
}

test "a name is drawn in quotes unless it's plain" with scenarios {
  (name, drawn) = each(
    ("1.0 = folder attic", `"1.0 = folder attic"`),
    (`a"b\c`, `"a\"b\\c"`),
    ("a\n", `"a\u{a}"`),
    (`a\u{a}`, `"a\\u{a}"`),
    ("café", `"café"`),
    ("kite-1.0_rc2", "kite-1.0_rc2"),
  )

  with_server(() => {
    lead = log_in("lead")
    _ = upload(lead, "release", name.percent_encode(), [("a", "1")])
    expect lead.get("/tree/drawing").body == "release {drawn}\n"
    expect lead.get("/tree").text_at("places.0.uploads.0.name") == name
  })
}
