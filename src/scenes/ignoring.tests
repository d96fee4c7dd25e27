// The list of patterns, and what it does to the unreleased files and the tree.
import json
import tasks
import server/scenarios { kill, set_disk_fault, start, TestClient }
import ../main { with_server }
import ./steps { clear, decided, ignore, is_refused, joined, log_in, unreleased_files, upload }

data Cluttered { desk: Text, attic: Text }

fn upload_clutter(client: TestClient) -> Cluttered {
  log = ("build/log", "made\nok\n")
  _ = upload(client, "release", "1.0", [("a.c", "one\n")])
  desk = upload(client, "folder", "desk", [("a.c", "one\n"), ("a.o", "\u{0}"), log])
  attic =
    upload(client, "folder", "attic", [("a.c", "one\ntwo\n"), log, ("build/idea.txt", "plan\n")])
  Cluttered { desk: desk.text_at("id"), attic: attic.text_at("id") }
}

test "the list is stored, and each pattern counts the files that it decides" with scenarios {
  with_server(() => {
    lead = log_in("lead")
    _ = upload_clutter(lead)
    expect lead.get("/ignored").body == `{"patterns":[]}`
    expect ignore(lead, ["*.o", "build/"]).status() == 204
    kill()
    start([])
    expect lead.get("/ignored").body
      == `{"patterns":[{"pattern":"*.o","files":1},{"pattern":"build/","files":3}]}`

    _ = ignore(lead, ["*.o", "build/", "!*.txt"])
    expect decided(lead) == [("*.o", 1), ("build/", 2), ("!*.txt", 1)]
    _ = ignore(lead, ["!*.txt", "*.o", "build/"])
    expect decided(lead) == [("!*.txt", 0), ("*.o", 1), ("build/", 3)]
    _ = ignore(lead, ["*", "*"])
    expect decided(lead) == [("*", 0), ("*", 7)]
    _ = ignore(lead, [])
    expect decided(lead).is_empty()
  })
}

test "the counts are saved, but are shown even when the disk is full" with scenarios {
  is_full = each(false, true)
  with_server(() => {
    lead = log_in("lead")
    desk = upload_clutter(lead).desk
    _ = ignore(lead, ["*.o", "build/"])
    if is_full { set_disk_fault(:full) }
    writes = scenarios.count_writes_containing(desk)
    for _ in 0..2 {
      expect decided(lead) == [("*.o", 1), ("build/", 3)]
      if not is_full { expect scenarios.count_writes_containing(desk) == writes + 1 }
    }

    expect lead.call("HEAD", "/ignored", "").status() == 200
  })
}

test "a bad list is refused, and changes nothing" with scenarios {
  with_server(() => {
    lead = log_in("lead")
    _ = upload_clutter(lead)
    _ = ignore(lead, ["*.o"])
    bad: List<Text> = ["", "!", "/", "a//b", "./build", "**/a", "*.[oa]", `a\b`, "a".repeat(201)]
    for text in bad {
      refusal = ignore(lead, ["a.c", text])
      expect is_refused(refusal, "bad_pattern") and refusal.contains("patterns[1]")
    }

    too_many = ignore(lead, List.filled(101, "a.c"))
    expect is_refused(too_many, "bad_pattern")
    expect lead.put("/ignored", "\{}").status() == 400
    expect decided(lead) == [("*.o", 1)]
  })
}

test "the longest list is accepted, however its characters are written" with scenarios {
  (written, char) = each(("a", "a"), ("🪁", "🪁"), (`\ud83e\ude81`, "🪁"))
  with_server(() => {
    lead = log_in("lead")
    texts = List.filled(100, "\"{written.repeat(200)}\"").join(", ")
    expect lead.put("/ignored", "\{\"patterns\": [{texts}]}").status() == 204
    expect decided(lead) == List.filled(100, (char.repeat(200), 0))
  })
}

test "each unreleased version is listed as either kept or ignored" with scenarios {
  with_server(() => {
    lead = log_in("lead")
    desk = upload_clutter(lead).desk
    at_first = lead.get("/unreleased").body
    expect unreleased_files(lead, "ignored=true").is_empty()

    _ = ignore(lead, ["*.o", "build/"])
    for query in ["", "ignored=false"] { expect unreleased_files(lead, query) == ["a.c: 1 in 1"] }
    for query in ["ignored=true", "ignored=true&limit=1"] {
      expect unreleased_files(lead, query)
        == ["a.o: 0 in 1", "build/idea.txt: 1 in 1", "build/log: 2 in 2"]
    }

    expect unreleased_files(lead, "folder={desk}").is_empty()
    expect unreleased_files(lead, "ignored=true&folder={desk}")
      == ["a.o: 0 in 1", "build/log: 2 in 1"]
    expect lead.get("/unreleased?ignored=perhaps").status() == 400

    _ = ignore(lead, ["*.o", "build/", "!*.txt"])
    expect unreleased_files(lead, "limit=1") == ["a.c: 1 in 1", "build/idea.txt: 1 in 1"]
    _ = ignore(lead, ["*"])
    expect unreleased_files(lead).is_empty() and unreleased_files(lead, "ignored=true").size == 4
    _ = ignore(lead, [])
    expect lead.get("/unreleased").body == at_first
  })
}

test "an ignored file can still be listed, read and cleared" with scenarios {
  with_server(() => {
    lead = log_in("lead")
    val = joined(lead, "val", "volunteer")
    Cluttered { desk, attic } = upload_clutter(lead)
    log = clear(lead, desk, ["build/log"]).text_at("files.0.id")
    routes: List<Text> = ["/cleared", "/cleared/{log}", "/releases"]
    before = routes.map(route => val.get(route).body)

    _ = ignore(lead, ["build/"])
    expect routes.map(route => val.get(route).body) == before
    expect val.get("/ignored").status() == 403 and ignore(val, []).status() == 403

    expect lead.get("/uploads/{attic}/files").text_at("files.1.path") == "build/idea.txt"
    expect lead.get("/uploads/{attic}/file?path=build/idea.txt").body == "plan\n"
    expect lead.get("/uploads/{attic}/unreleased?path=build/idea.txt").json_at("lines")
      == `[{"number":1,"text":"plan"}]`
    idea = clear(lead, attic, ["build/idea.txt"]).text_at("files.0.id")
    expect val.get("/cleared/{idea}").body == "plan\n"
  })
}

test "a release's ignored files still count as released" with scenarios {
  with_server(() => {
    lead = log_in("lead")
    _ = upload(lead, "release", "1.0", [("a.c", "one\n"), ("gen/t.c", "two\n")])
    desk = upload(lead, "folder", "desk", [("a.c", "one\ntwo\nsix\n"), ("t.c", "two\n")])
    _ = ignore(lead, ["gen/"])
    expect unreleased_files(lead) == ["a.c: 1 in 1"]
    expect lead.get("/uploads/{desk.text_at("id")}/unreleased?path=a.c").json_at("lines")
      == `[{"number":3,"text":"six"}]`
    expect lead.get("/tree/drawing").body.lines() == [
      "release 1.0  [1 ignored]",
      "└── folder desk  (2 files, lines +3 -0)  * unreleased: 1 file, 1 line",
    ]
  })
}

const tree_without_clutter = """
  release 1.0 = folder desk  [2 ignored]
  └── folder attic  (1 file, lines +1 -0)  * unreleased: 1 file, 1 line  [2 ignored]

  """

test "the tree is that of the kept files, until the list is emptied" with scenarios {
  with_server(() => {
    lead = log_in("lead")
    _ = upload_clutter(lead)
    at_first = lead.get("/tree")
    expect at_first.int_at("total_change") == 9 and at_first.int_at("places.size") == 3
    expect at_first.int_at("places.0.ignored_files") == 0

    _ = ignore(lead, ["*.o", "build/"])
    for _ in 0..2 {
      expect lead.get("/tree/drawing").body == tree_without_clutter
      expect lead.get("/tree").int_at("total_change") == 2
      kill()
      start([])
    }

    _ = ignore(lead, ["*.o", "build/", "!*.txt"])
    expect lead.get("/tree").int_at("total_change") == 4
    expect lead.get("/tree/drawing").body.lines()[1]
      == "└── folder attic  (2 files, lines +2 -0)  * unreleased: 2 files, 2 lines  [1 ignored]"
    _ = ignore(lead, ["!*.txt", "*.o", "build/"])
    expect lead.get("/tree/drawing").body == tree_without_clutter

    _ = ignore(lead, [])
    expect lead.get("/tree").body == at_first.body
  })
}

test "patterns apply to later uploads too" with scenarios {
  with_server(() => {
    lead = log_in("lead")
    _ = ignore(lead, ["*.o", "build/"])
    _ = upload_clutter(lead)
    expect lead.get("/tree/drawing").body == tree_without_clutter
  })
}

test "the tree of the kept files is shown when the disk is full" with scenarios {
  with_server(() => {
    lead = log_in("lead")
    _ = upload_clutter(lead)
    _ = ignore(lead, ["*.o", "build/"])
    set_disk_fault(:full)
    expect lead.get("/tree/drawing").body == tree_without_clutter
  })
}

test "an upload with no kept file stays in the tree, as an empty copy" with scenarios {
  with_server(() => {
    lead = log_in("lead")
    _ = upload_clutter(lead)
    _ = ignore(lead, ["*"])
    tree = lead.get("/tree")
    expect tree.int_at("places.size") == 1
    expect tree.int_at("places.0.files") == 0 and tree.int_at("places.0.lines") == 0
    expect lead.get("/tree/drawing").body
      == "release 1.0 = folder attic = folder desk  [7 ignored]\n"
  })
}

// Each place's fingerprint, counts, parent and change. They leave out the uploads' random ids.
fn shape(client: TestClient) -> List<Text> {
  tree = json.parse(client.get("/tree").body)
  fields: [Str] = [
    "fingerprint", "files", "lines", "unreleased_files", "unreleased_lines", "parent", "change",
  ]
  tree.at("places").items().map(place => fields.map(name => "{place.at(name).json()}").join(" "))
}

// The clutter would choose another root and other links, and all of the kept files' links tie.
test "ignored files leave the tree as it is without them, even its root and ties" with scenarios {
  with_server(() => {
    lead = log_in("lead")
    var ids = List<Text>()
    for at in 0..5 {
      ids.push(upload(lead, "release", "{at}", [("src/a.c", "{at}")]).text_at("id"))
    }

    without_clutter = shape(lead)
    for id in ids { _ = lead.delete("/uploads/{id}") }

    is_growing = each(false, true)
    for at in 0..5 {
      log = "made\n".repeat(if is_growing { at } else { 5 - at })
      _ = upload(lead, "release", "{at}", [("src/a.c", "{at}"), ("log", log)])
    }

    _ = ignore(lead, ["log"])
    expect shape(lead) == without_clutter
  })
}

test "the tree follows the list that's left, when lists, uploads and trees all come at once"
    with scenarios {
  set_time_limit(5m)
  lists: List<List<Text>> = [["*.o", "build/"], each([], ["*"], ["a.c"])]
  with_server(() => {
    lead = log_in("lead")
    stray = upload(lead, "release", "stray", [("a.c", "z\n"), ("z.o", "")]).text_at("id")
    _ = ignore(lead, ["z.*"])
    simulate(only: [], () => {
      _ = tasks.map_index(6, turn => match turn {
        0 | 1 => for _ in 0..2 { expect ignore(lead, lists[turn]).status() == 204 }
        2 => { _ = upload_clutter(lead) }
        3 => { expect lead.delete("/uploads/{stray}").status() == 204 }
        else => for _ in 0..3 { expect lead.get("/tree").status() == 200 }
      })
    })

    // Another list in between has everything worked out afresh.
    (left, raced) = (decided(lead).map(it => it.0), lead.get("/tree").body)
    expect lists.has(left)
    for texts in [["other"], left] { _ = ignore(lead, texts) }
    expect lead.get("/tree").body == raced
    if left == lists[0] {
      expect lead.get("/tree/drawing").body == tree_without_clutter
    }
  })
}

test "whatever fails as the list is replaced and the tree is redone, the two agree" with scenarios {
  set_time_limit(5m)
  with_server(() => {
    lead = log_in("lead")
    _ = upload_clutter(lead)
    _ = ignore(lead, ["a.c"])
    earlier = lead.get("/tree/drawing").body
    reply = simulate(() => {
      replaced = ignore(lead, ["*.o", "build/"])
      _ = lead.get("/tree")
      replaced
    })

    is_replaced = decided(lead) == [("*.o", 1), ("build/", 3)]
    if reply.end is :status(204) { expect is_replaced }
    expect lead.get("/tree/drawing").body
      == if is_replaced { tree_without_clutter } else { earlier }
  })
}
