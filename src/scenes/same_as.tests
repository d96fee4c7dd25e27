// The other uploads that an upload's reply lists as the same.
import tasks
import server/scenarios { kill, start }
import ../main { with_server }
import ../packing { archive, entry }
import ./steps {
  ignore, joined, links, log_in, one_file, remove_person, same_names, upload, upload_build,
}

test "an upload's reply lists the others at its place, and no other reply does" with scenarios {
  with_server(() => {
    lead = log_in("lead")
    release = upload(lead, "release", "1.0", one_file)
    fields =
      "\"id\":\"{release.text_at("id")}\"," + `"kind":"release","name":"1.0","uploader":"lead"`
    expect release.body == "\{{fields},\"same_as\":[]}"

    wrapped = archive([entry("kite/", '5'), entry("kite/a.c", '0', "one\n")])
    expect lead.call_with_bytes("POST", "/folders?name=desk", wrapped).json_at("same_as")
      == "[\{{fields}}]"
    expect same_names(upload(lead, "folder", "attic", one_file)) == ["1.0", "desk"]
    expect same_names(upload(lead, "release", "1.0b", one_file)) == ["1.0", "attic", "desk"]
    for route in ["/folders", "/releases", "/tree"] {
      expect not lead.get(route).contains("same_as")
    }
  })
}

test "matches that share a name come in the tree's order" with scenarios {
  with_server(() => {
    lead = log_in("lead")
    for at in 0..6 {
      _ = upload(lead, if at % 2 == 0 { "folder" } else { "release" }, "copy", one_file)
    }

    place = lead.get("/tree").json_at("places.0.uploads")
    expect upload(lead, "folder", "copy", one_file).json_at("same_as") == place
  })
}

test "another line ending, another name or an extra empty file is no match" with scenarios {
  with_server(() => {
    lead = log_in("lead")
    _ = ignore(lead, each([], ["*.o"]))
    _ = upload(lead, "release", "1.0", one_file)
    kind = each("folder", "release")
    expect same_names(upload(lead, kind, "dos", [("a.c", "one\r\n")])).is_empty()
    expect same_names(upload(lead, kind, "renamed", [("b.c", "one\n")])).is_empty()
    expect same_names(upload(lead, kind, "more", one_file + [("b.c", "")])).is_empty()
    expect same_names(upload(lead, kind, "less", [("b.c", "")])).is_empty()
  })
}

test "matches go by the current patterns, whether or not the tree was asked for" with scenarios {
  with_server(() => {
    lead = log_in("lead")
    built = one_file + [("a.o", "\u{0}")]
    _ = upload(lead, "release", "1.0", one_file)
    expect same_names(upload(lead, "folder", "desk", built)).is_empty()

    _ = ignore(lead, ["*.o"])
    if each(false, true) { _ = lead.get("/tree") }
    expect same_names(upload(lead, "folder", "attic", one_file + [("b.o", "x")])) == ["1.0", "desk"]

    _ = ignore(lead, each([], ["other"]))
    if each(false, true) { _ = lead.get("/tree") }
    expect same_names(upload(lead, "folder", "shed", built)) == ["desk"]
  })
}

test "empty copies match each other" with scenarios {
  with_server(() => {
    lead = log_in("lead")
    _ = ignore(lead, ["*.o"])
    expect same_names(upload(lead, "folder", "desk", [("a.o", "\u{0}")])).is_empty()
    expect same_names(upload(lead, "release", "1.0", one_file + [("c.o", "y")])).is_empty()
    expect same_names(upload(lead, "folder", "attic", [("b.o", "x")])) == ["desk"]
    expect same_names(upload(lead, "folder", "shed", one_file)) == ["1.0"]
  })
}

test "a removed upload is no match, and a stored one still is after a restart" with scenarios {
  with_server(() => {
    lead = log_in("lead")
    desk = upload(lead, "folder", "desk", one_file).text_at("id")
    _ = upload(lead, "folder", "attic", one_file)
    _ = lead.delete("/uploads/{desk}")
    kill()
    start([])
    expect same_names(upload(lead, "folder", "shed", one_file)) == ["attic"]
  })
}

test "a repeated upload gets the matches that it had at first" with scenarios {
  with_server(() => {
    lead = log_in("lead")
    kind = each("folder", "release")
    keyed = lead.with_header("idempotency-key", "desk-key")
    first = upload(keyed, kind, "desk", one_file)
    _ = upload(lead, kind, "attic", one_file)
    _ = ignore(lead, each([], ["*.o"]))

    again = upload(keyed, kind, "desk", one_file)
    expect again.body == first.body and same_names(again).is_empty()
    expect lead.get("/{kind}s").int_at("uploads.size") == 2
  })
}

test "a volunteer is told of no match, even with their own release" with scenarios {
  with_server(() => {
    lead = log_in("lead")
    (val, eve) = (joined(lead, "val", "volunteer"), joined(lead, "eve", "executor"))
    _ = ignore(lead, each([], ["*"]))
    _ = upload(lead, "folder", "desk", one_file)
    _ = upload(lead, "release", "1.0", one_file)
    for name in ["guess", "again"] {
      expect same_names(upload(val, "release", name, one_file)).is_empty()
    }

    expect same_names(upload(eve, "release", "1.0b", one_file)) == ["1.0", "again", "guess", "desk"]
  })
}

test "an executor who comes back as a volunteer can't have their matches repeated" with scenarios {
  with_server(() => {
    lead = log_in("lead")
    _ = upload(lead, "folder", "desk", one_file)
    eve = joined(lead, "eve", "executor").with_header("idempotency-key", "release-key")
    expect same_names(upload(eve, "release", "1.0", one_file)) == ["desk"]

    expect remove_person(lead, "eve") == 204
    expect upload(eve, "release", "1.0", one_file).status() == 401
    demoted = joined(lead, "eve", "volunteer").with_header("idempotency-key", "release-key")
    expect same_names(upload(demoted, "release", "1.0", one_file)).is_empty()
  })
}

test "of two folders that come at the same moment, one lists the other" with scenarios {
  names: [Str] = ["desk", "attic"]
  with_server(() => {
    lead = log_in("lead")
    listed = simulate(only: [], () => tasks.map_index(2, at => {
      same_names(upload(lead, "folder", names[at], one_file)).join(" ")
    }))

    expect listed == ["", "desk"] or listed == ["attic", ""]
  })
}

// Expects that there's an order in which each build lists just those before it. Any number at the
// start may list none, as they would before the patterns were put. Returns that number.
fn expect_in_turn(listed: [List<Text>]) -> Int {
  var earlier = List<Text>()
  for at in List.filled_by(listed.size, at => at).sorted_by(at => listed[at].size) {
    expect listed[at].is_empty() or listed[at].sorted() == earlier.sorted()
    earlier.push("{at}")
  }

  listed.count(names => names.is_empty())
}

test "under patterns, uploads that come at once each list all that were stored first"
    with scenarios {
  with_server(() => {
    lead = log_in("lead")
    _ = ignore(lead, ["*.o"])
    listed = simulate(only: [], () => tasks.map_index(5, at => same_names(upload_build(lead, at))))
    expect expect_in_turn(listed) == 1
    expect List.filled_by(5, at => same_names(upload_build(lead, at))) == listed
    expect links(lead.get("/tree")) == ["0 2 4 1 3 < nothing"]
  })
}

test "matches are right when uploads, patterns and trees all come at once" with scenarios {
  with_server(() => {
    lead = log_in("lead")
    _ = ignore(lead, each([], ["other"]))
    first = upload_build(lead, 0)
    replies = simulate(only: [], () => tasks.map_index(6, turn => match turn {
      0 => ignore(lead, ["*.o"])
      5 => lead.get("/tree")
      else => upload_build(lead, turn)
    }))

    _ = expect_in_turn([same_names(first)] + replies[1..5].map(same_names))
    expect links(lead.get("/tree")) == ["0 2 4 1 3 < nothing"]
  })
}

test "whatever fails, an upload lists just the ones that were stored before it" with scenarios {
  set_time_limit(5m)
  with_server(() => {
    lead = log_in("lead")
    _ = ignore(lead, ["*.o"])
    replies = simulate(() => tasks.map_index(2, at => upload_build(lead, at)))
    retries = List.filled_by(2, at => upload_build(lead, at))
    for at, reply in replies {
      if reply.end is :status(201) { expect retries[at].body == reply.body }
    }

    expect expect_in_turn(retries.map(same_names)) == 1
    expect links(lead.get("/tree")) == ["0 1 < nothing"]
  })
}
