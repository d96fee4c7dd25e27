// Taking in archives, refusing them and giving their files back.
import tasks
import server/scenarios { anonymous, kill, start, wait }
import ../main { with_server }
import ../packing { archive, entry, mac_metadata, packed }
import ../snapshot
import ./steps {
  clear, decided, ignore, is_refused, joined, log_in, one_file, remove_upload, same_names,
  stored_paths, unreleased_files, upload, upload_build,
}

test "an executor gets an upload's files back exactly, even after a crash" with scenarios {
  with_server(() => {
    lead = log_in("lead")
    picture: List<u8> = [0, 255, 13, 10]
    sent = archive([entry("kite/art/é \"1\".png", '0', picture), entry("kite/empty", '0')])
    id = lead.call_with_bytes("POST", "/folders?name=attic", sent).text_at("id")
    kill()
    start([])

    expect lead.get("/folders").text_at("uploads.0.name") == "attic"
    path = lead.get("/uploads/{id}/files").text_at("files.0.path")
    expect path == "art/é \"1\".png"
    expect lead.get("/uploads/{id}/file?path={path.percent_encode()}").bytes() == picture
    expect lead.get("/uploads/{id}/file?path=empty").body == ""
    expect lead.get("/uploads/{id}/file?path=other").status() == 404
    expect lead.get("/uploads/other/files").status() == 404
  })
}

test "a volunteer may upload and list releases, but not see their files or any folder"
    with scenarios {
  with_server(() => {
    lead = log_in("lead")
    val = joined(lead, "val", "volunteer")
    folder = upload(lead, "folder", "attic", [("a", "1")]).text_at("id")
    release = upload(val, "release", "1.0", [("a", "1")]).text_at("id")
    expect val.get("/releases").int_at("uploads.size") == 1
    expect val.get("/releases").text_at("uploads.0.uploader") == "val"

    expect upload(val, "folder", "mine", [("a", "1")]).status() == 403
    expect upload(anonymous(), "release", "2.0", [("a", "1")]).status() == 401
    expect val.get("/folders").status() == 403
    for id in [folder, release] {
      expect val.get("/uploads/{id}/files").status() == 403
      expect val.get("/uploads/{id}/file?path=a").status() == 403
    }
  })
}

test "a bad upload is refused with its reason, and nothing is saved" with scenarios {
  with_server(() => {
    lead = log_in("lead")
    cut = lead.call_with_bytes("POST", "/folders?name=cut", packed([("a", "1")])[..1536])
    expect is_refused(cut, "cut_short")
    escaping = upload(lead, "folder", "up", [("../a", "1")])
    expect is_refused(escaping, "bad_path")
    expect upload(lead, "folder", "", [("a", "1")]).status() == 400
    expect lead.get("/folders").int_at("uploads.size") == 0
  })
}

// This runs many times, each with a different crash, power loss, full disk or failed sync.
test "whatever fails, an accepted upload is whole and a retry doesn't save it twice"
    with scenarios {
  with_server(() => {
    lead = log_in("lead")
    replies = simulate(() => tasks.map_index(2, i => upload_build(lead, i, ["folder"])))
    saved = lead.get("/folders")
    for reply in replies {
      if reply.end is :status(201) { expect saved.contains(reply.text_at("id")) }
    }

    for i in 0..2 {
      id = upload_build(lead, i, ["folder"]).text_at("id")
      expect lead.get("/uploads/{id}/file?path=a.o").body == "{i}"
    }

    expect lead.get("/folders").int_at("uploads.size") == 2
  })
}

test "a removed upload's repeat gets the first reply and stores nothing, for a day" with scenarios {
  with_server(() => {
    lead = log_in("lead")
    keyed = lead.with_header("idempotency-key", "desk-1")
    first = upload(keyed, "folder", "desk", one_file)
    remove_upload(lead, first.text_at("id"))
    for pause in [0s, 23h] {
      wait(pause)
      again = upload(keyed, "folder", "desk", one_file)
      expect again.status() == 201 and again.body == first.body
      expect lead.get("/folders").int_at("uploads.size") == 0
    }

    fresh = upload(lead.with_header("idempotency-key", "desk-2"), "folder", "desk", one_file)
    expect fresh.text_at("id") != first.text_at("id")
    expect lead.get("/folders").text_at("uploads.0.id") == fresh.text_at("id")

    wait(3h)
    expect same_names(upload(keyed, "folder", "desk", one_file)) == ["desk"]
    expect lead.get("/folders").int_at("uploads.size") == 2
  })
}

test "a folder that was packed on a Mac shares a place with one that wasn't" with scenarios {
  with_server(() => {
    lead = log_in("lead")
    (kite, source) = (entry("kite/", '5'), entry("kite/a.c", '0', "one\n"))
    from_mac = archive([
      entry("._kite", '0', mac_metadata),
      kite,
      entry("kite/._a.c", '0', mac_metadata),
      source,
    ])

    _ = lead.call_with_bytes("POST", "/folders?name=desk", archive([kite, source]))
    mac = lead.call_with_bytes("POST", "/folders?name=mac", from_mac)
    expect stored_paths(lead, mac) == ["a.c"]
    expect lead.get("/tree/drawing").body
      == "folder desk = folder mac  * unreleased: 1 file, 1 line\n"
  })
}

test "a file is a Mac's metadata only if both its own name and its bytes say so" with scenarios {
  route = each("/folders?name=mac", "/releases?name=mac")
  with_server(() => {
    lead = log_in("lead")
    alike = lead.call_with_bytes("POST", route, archive([
      entry("kite/", '5'),
      entry("kite/._notes", '0', "idea\n"),
      entry("kite/logo", '0', mac_metadata),
      entry("kite/._old/b.c", '0', mac_metadata),
    ]))

    expect stored_paths(lead, alike) == ["._notes", "._old/b.c", "logo"]

    only_metadata = archive([entry("._kite", '0', mac_metadata), entry("kite/", '5')])
    refusal = lead.call_with_bytes("POST", route, only_metadata)
    expect is_refused(refusal, "no_files")
  })
}

const composed = "caf\u{e9}.c"
const decomposed = "cafe\u{301}.c"

test "a folder has one place, however its accents are spelled" with scenarios {
  with_server(() => {
    lead = log_in("lead")
    _ = upload(lead, "folder", "linux", [(composed, "x\n")])
    mac = upload(lead, "folder", "mac", [(decomposed, "x\n")])
    expect same_names(mac) == ["linux"] and stored_paths(lead, mac) == [composed]
    expect lead.get("/tree/drawing").body
      == "folder linux = folder mac  * unreleased: 1 file, 1 line\n"

    latin1 = archive([entry(['c', 'a', 'f', 0xe9, '.', 'c'], '0', "x\n")])
    expect same_names(lead.call_with_bytes("POST", "/folders?name=old", latin1)) == ["linux", "mac"]
    expect same_names(upload(lead, "folder", "plain", [("cafe.c", "x\n")])).is_empty()
  })
}

test "two spellings of a path are one file, and all else stays exact" with scenarios {
  with_server(() => {
    lead = log_in("lead")
    differing = upload(lead, "folder", "both", [(composed, "x\n"), (decomposed, "y\n")])
    expect is_refused(differing, "repeated_path")

    both = lead.call_with_bytes("POST", "/folders?name={decomposed.percent_encode()}", archive([
      entry(composed, '0', "e\u{301}\n"),
      entry(decomposed, '0', "e\u{301}\n"),
      entry("link", '2', target: decomposed),
    ]))

    expect stored_paths(lead, both) == [composed, "link"] and both.text_at("name") == decomposed
    route = "/uploads/{both.text_at("id")}/file"
    expect lead.get("{route}?path={composed.percent_encode()}").body == "e\u{301}\n"
    expect lead.get("{route}?path=link").body == decomposed
    expect lead.get("{route}?path={decomposed.percent_encode()}").status() == 404
    expect clear(lead, both.text_at("id"), [decomposed]).status() == 404
    _ = ignore(lead, [composed, decomposed])
    expect decided(lead).map(it => it.1) == [1, 0]
  })
}

// Each of these takes a different amount of room as text, in a URL or in the store. NFC makes the
// last three times as long.
test "every route works for files with the longest paths" with scenarios {
  piece: List<u8> = each(['a'], ['%'], [1], [0xe9], copy "\u{1d160}".bytes)
  start_of_name = List.filled((snapshot.max_path_bytes - 1) / piece.size, piece).flatten()
  with_server(() => {
    lead = log_in("lead")
    sent = archive(["1", "2"].map(end => {
      entry("@LongLink", 'L', concat([start_of_name, end])) + entry("short", '0', end)
    }))

    attic = lead.call_with_bytes("POST", "/folders?name=attic", sent).text_at("id")
    expect unreleased_files(lead, "limit=1").size == 2
    for at in 0..2 {
      path = lead.get("/uploads/{attic}/files").text_at("files.{at}.path")
      query = "path={path.percent_encode()}"
      expect lead.get("/uploads/{attic}/file?{query}").body == "{at + 1}"
      expect lead.get("/uploads/{attic}/unreleased?{query}").text_at("lines.0.text") == "{at + 1}"
      id = clear(lead, attic, [path]).text_at("files.0.id")
      expect lead.get("/cleared/{id}").body == "{at + 1}"
    }

    first = lead.get("/cleared?limit=1")
    second = lead.get("/cleared?from={first.text_at("next").percent_encode()}")
    expect second.int_at("files.size") == 1
    expect second.text_at("files.0.path") != first.text_at("files.0.path")
  })
}

test "a link to a folder is refused, and the folder's own files are taken" with scenarios {
  with_server(() => {
    lead = log_in("lead")
    val = joined(lead, "val", "volunteer")
    link = archive([entry("kite", '2', target: "real")])
    for (client, route) in [(lead, "/folders"), (lead, "/releases"), (val, "/releases")] {
      refusal = client.call_with_bytes("POST", "{route}?name=one", link)
      expect is_refused(refusal, "only_links") and refusal.contains("from inside the folder")
      expect lead.get(route).int_at("uploads.size") == 0
    }

    for text in ["one\n", "two\n"] {
      inside = upload(lead, "folder", "laptop", [("a.c", text)])
      expect same_names(inside).is_empty() and stored_paths(lead, inside) == ["a.c"]
    }
  })
}

test "links are stored only beside an ordinary file" with scenarios {
  route = each("/folders?name=links", "/releases?name=links")
  with_server(() => {
    lead = log_in("lead")
    links: List<List<u8>> = [
      entry("kite/", '5'),
      entry("kite/a", '2', target: "x"),
      entry("kite/b", '2', target: "y"),
      entry("kite/c", '1', target: "kite/a"),
      entry("kite/._a", '0', mac_metadata),
    ]

    expect is_refused(lead.call_with_bytes("POST", route, archive(links)), "only_links")
    expect is_refused(lead.call_with_bytes("POST", route, archive(links[..1])), "no_files")
    mixed = lead.call_with_bytes("POST", route, archive(links + [entry("kite/d", '0')]))
    expect stored_paths(lead, mixed) == ["a", "b", "c", "d"]
    expect lead.get("/uploads/{mixed.text_at("id")}/file?path=c").body == "x"
    expect lead.call_with_bytes("POST", route, archive([entry("kite", '0', "real")])).status()
      == 201
  })
}
