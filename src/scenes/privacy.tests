// What volunteers and strangers may call, and that their replies tell them nothing more.
import server/access_test { Customer }
import server/request_search
import server/scenarios { anonymous }
import server/two_worlds
import ../main { with_server }
import ../packing { packed }
import ../snapshot
import ./steps { clear, ignore, joined, log_in, people, upload }

// Everyone works on the same estate, so a "customer" is just an executor and a volunteer.
fn set_up_team(name: Str) -> Customer {
  executor = joined(log_in("lead"), "{name}-executor", "executor")
  volunteer = joined(executor, "{name}-volunteer", "volunteer")
  _ = upload(volunteer, "release", "{name}-release", [("kite.c", "old {name}")])
  folder = upload(executor, "folder", "{name}-folder", [("kite.c", "new {name}")]).text_at("id")
  _ = clear(executor, folder, ["kite.c"])
  _ = ignore(executor, ["{name}.o"])
  _ = executor.get("/uploads/{folder}/file?path=kite.c")
  _ = executor.get("/uploads/{folder}/unreleased?path=kite.c")
  Customer {
    people: [executor, volunteer],
    refused: [
      (volunteer, "/* except /releases /cleared/* /join /login /logout /healthz"),
      (volunteer, "POST PUT PATCH DELETE /cleared/*"),
    ],
  }
}

// These two find each route by themselves, including any that's added later.
test "each route refuses strangers, and volunteers unless it's meant for them" with scenarios {
  set_time_limit(5m)
  access_test.run(with_server, set_up_team, [:shared("/*")])
}

test "no sequence of requests breaks a rule" (seed: request_search.Seed) with scenarios {
  set_time_limit(5m)
  request_search.run(with_server, seed, set_up_team)
}

// The volunteer uploads a release that's identical to the folder in one of the two worlds, and then
// tries every route. The test fails if any reply to them differs by a byte.
test "a volunteer learns nothing about an uncleared file, even from a right guess" with scenarios {
  set_time_limit(5m)
  guess = [("tail.c", "new"), ("will.txt", "all to Jo")]

  // The other folder has other files, or differs only in a line, a name or a binary file, or has
  // nothing but the cleared file.
  others: List<List<(Str, Str)>> = [
    [("diary", "x\ny"), ("more", ""), ("tail.c", "new")],
    [("tail.c", "new"), ("will.txt", "all to Al")],
    [("a will.txt", "all to Jo"), ("tail.c", "new")],
    [("tail.c", "new"), ("will.txt", "all to Jo"), ("z.png", "\u{0}")],
    [("tail.c", "new")],
  ]

  other = others[each(0..others.size)]
  two_worlds.run(with_server, worlds => {
    lead = log_in("lead")
    val = joined(lead, "val", "volunteer")
    attic = worlds.secretly_either(
      owner: lead,
      outsiders: [val, anonymous()],
      () => upload(lead, "folder", "attic", guess),
      () => upload(lead, "folder", "desk", other),
    )

    _ = clear(lead, attic.text_at("id"), ["tail.c"])
    _ = upload(val, "release", "guess", guess)
    _ = val.delete("/people/{people(lead)[0].id}")
    secret_id = snapshot.version_id("will.txt", snapshot.unpack(packed(guess)).files[1].sha256)
    worlds.also_get(["/cleared/{secret_id}", "/cleared?limit=1"])
  })
}

test "a volunteer can't tell that there's a folder, or that a file was once cleared"
    with scenarios {
  set_time_limit(5m)
  files = [("will.txt", "all to Jo")]
  id = snapshot.version_id("will.txt", snapshot.unpack(packed(files)).files[0].sha256)
  two_worlds.run(with_server, worlds => {
    lead = log_in("lead")
    val = joined(lead, "val", "volunteer")
    _ = worlds.secretly(owner: lead, outsiders: [val, anonymous()], () => {
      attic = upload(lead, "folder", "attic", files)
      expect clear(lead, attic.text_at("id"), ["will.txt"]).text_at("files.0.id") == id
      expect lead.delete("/cleared/{id}").status() == 204
      attic
    })

    _ = upload(val, "release", "guess", files)
    _ = val.delete("/people/{people(lead)[0].id}")
    worlds.also_get(["/cleared/{id}"])
  })
}

test "a volunteer learns nothing of the patterns, even from a right guess" with scenarios {
  set_time_limit(5m)
  files = [("tail.c", "new"), ("will.txt", "all to Jo")]
  other: List<Text> = each([], ["*"], ["diary", "!tail.c"])
  two_worlds.run(with_server, worlds => {
    lead = log_in("lead")
    val = joined(lead, "val", "volunteer")
    _ = clear(lead, upload(lead, "folder", "attic", files).text_at("id"), ["tail.c"])
    _ = worlds.secretly_either(
      owner: lead,
      outsiders: [val, anonymous()],
      () => ignore(lead, ["will.txt"]),
      () => ignore(lead, other),
    )

    _ = upload(val, "release", "guess", files)
    _ = ignore(val, ["will.txt"])
    _ = val.delete("/people/{people(lead)[0].id}")
  })
}
