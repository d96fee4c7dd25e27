// The routes never break `State.rules`, so these tests break each one on purpose.
import ./model { Project }
import ./packing { packed }

const entry = Entry { path: "a", size: 1, sha256: "digest" }

fn executor() -> Executor { Executor { reader: private_rows.read_as(estate) } }

fn add_upload(edit state: State, id: Str, kind: Kind) {
  upload = Upload {
    kind,
    name: "copy",
    uploader: "ann",
    fingerprint: id,
    file_count: 1,
    line_count: 1,
    binary_line_count: 0,
  }

  state.uploads.put(id, upload)
  state.manifests.put(id, Private(estate, Manifest { entries: [entry] }))
  state.contents.put((id, entry.sha256), Private(estate, Contents { bytes: ['1'] }))
  state.profiles.put(id, Profile.of([]))
}

// Has the folder "attic", with a cleared file, and the release "1.0".
fn sample_state() -> State {
  var state = State {}
  add_upload(edit state, "attic", :folder)
  add_upload(edit state, "1.0", :release)
  state.cleared.put("file", Clearance { folder: "attic", entry })
  state
}

fn is_allowed(role: Role, make_edit: fn(edit State)) -> Bool {
  before = sample_state()
  var after = copy before, tx = saved_state.fake_tx("ann", Moment.epoch(), role: role.rank)
  make_edit(edit after)
  saved_state.run_rules(before, after, edit tx)
  tx.broken_rule is none
}

fn is_only_for_executors(make_edit: fn(edit State)) -> Bool {
  is_allowed(:executor, make_edit) and not is_allowed(:volunteer, make_edit)
}

test "a volunteer can add a release, and change nothing else" {
  expect is_allowed(:volunteer, state => add_upload(edit state, "2.0", :release))
  expect is_only_for_executors(state => add_upload(edit state, "desk", :folder))
  expect is_only_for_executors(state => executor().remove_upload(edit state, "1.0"))
  expect is_only_for_executors(state => state.inviters.put("bo", "ann"))
  expect is_only_for_executors(state => state.cleared.put("other", Clearance {
    folder: "attic",
    entry,
  }))

  expect is_only_for_executors(state => state.cleared.remove("file"))
  clutter = patterns.parse(["*.o"])
  expect is_only_for_executors(state => executor().set_patterns(edit state, clutter))
}

test "a cleared file is in a stored folder" {
  expect not is_allowed(:lead, state => state.cleared.put("other", Clearance {
    folder: "1.0",
    entry,
  }))

  expect not is_allowed(:lead, state => state.uploads.remove("attic"))
}

test "an upload doesn't change while it's stored" {
  expect not is_allowed(:lead, state => add_upload(edit state, "1.0", :folder))
  expect not is_allowed(:lead, state => state.manifests.remove("attic"))
  expect not is_allowed(:lead, state => state.profiles.remove("attic"))
  expect not is_allowed(:lead, state => state.contents.remove(("attic", entry.sha256)))
}

test "a removed upload leaves no rows, and takes none of another's" {
  var state = sample_state()
  for pair in [("attic", "1.0"), ("1.0", "attic")] {
    state.changes.put(pair, state.change(pair.0, pair.1))
    executor().compare_folders(edit state, pair.0, pair.1)
  }

  for id in ["attic", "1.0"] {
    state.siftings.put(id, Kept { fingerprint: "", file_count: 0, line_count: 0, ignored_files: 1 })
    state.kept_profiles.put(id, Profile.of([]))
    state.counts.put(id, Count { files: 1, decided: [1] })
  }

  executor().remove_upload(edit state, "attic")
  expect state.siftings.all().keys() == ["1.0"] and state.kept_profiles.size() == 1
  expect state.uploads.all().keys() == ["1.0"] and state.counts.all().keys() == ["1.0"]
  expect state.manifests.size() == 1 and state.profiles.size() == 1 and state.contents.size() == 1
  expect state.changes.size() == 0 and state.overlaps.size() == 0 and state.cleared.size() == 0
}

fn examined(state: State, id: Str, project: Project) -> (Arrival, Sifting, Measures) {
  files = project.files()
  archive = packed(files.map(file => (file.path[..], file.body.text)))
  arrival = Arrival.of(id, snapshot.unpack(archive))
  (sifting, measures) = executor().measure_arrival(state, arrival)
  (arrival, sifting, measures)
}

fn add_folder(edit state: State, folder: (Arrival, Sifting, Measures)) {
  _ = state.add_upload(folder.0, :folder, "copy", "ann")
  executor().save_sifting(edit state, folder.1)
  executor().save_measures(edit state, folder.2)
}

test "a change is the same whether it was saved or not" (projects: [Project; 4]) {
  var state = State {}
  for at in 0..2 {
    add_folder(edit state, examined(state, "{at}", projects[at]))
  }

  // The last two don't see each other, and the first is removed after they've seen it.
  arrivals = [2, 3].map(at => examined(state, "{at}", projects[at]))
  executor().remove_upload(edit state, "0")
  for arrival in arrivals { add_folder(edit state, arrival) }
  expect state.changes.all().keys() == [("2", "1"), ("3", "1")]
  expect_true_changes(state, projects)

  measures = executor().measure(state, "3", ["0", "1", "2"]) else panic("nothing was measured")
  executor().save_measures(edit state, measures)
  expect state.changes.all().keys() == [("2", "1"), ("3", "1"), ("3", "2")]
  expect executor().measure(state, "2", ["0", "1", "3"]) is none
  expect_true_changes(state, projects)

  // Nothing is saved about an upload that was removed after it was measured.
  executor().remove_upload(edit state, each("2", "3"))
  executor().save_measures(edit state, measures)
  expect state.changes.size() == 1
}

fn expect_true_changes(state: State, projects: [Project; 4]) {
  for from in 1..4 {
    for to in 1..4 {
      change = state.change("{from}", "{to}")
      expect change == profile.change(state.profile("{from}"), state.profile("{to}"))
      expect change.total() == model.distance(projects[from].files(), projects[to].files())
    }
  }
}

fn ignore(edit state: State, texts: List<Text>) {
  executor().set_patterns(edit state, patterns.parse(texts))
}

fn sift(state: State, id: Str) -> Sifting {
  executor().sift(state, id) else panic("there's nothing to sift")
}

test "a folder is sifted the same way as it arrives and afterward" (projects: [Project; 2]) {
  var early = State {}, late = State {}
  pattern = each("src/", "*", "other")
  ignore(edit early, [pattern])
  for at, project in projects {
    add_folder(edit early, examined(early, "{at}", project))
    add_folder(edit late, examined(late, "{at}", project))
  }

  // Nothing is left for the tree to do, even if the same list is put again.
  ignore(edit early, [pattern])
  expect executor().unsifted_ids(early).is_empty() and executor().measure(early, "1", ["0"]) is none

  ignore(edit late, [pattern])
  sifted = executor().all_sifted(late)
  expect executor().sifted_uploads(sifted) == executor().sifted_uploads(early)
  expect sifted.kept_profile("0") == early.kept_profile("0")
  expect sifted.change("0", "1") == early.change("0", "1")
}

test "nothing is saved that was worked out under other patterns" {
  project = Project { readme: :short, source: :windows }
  var state = State {}
  add_folder(edit state, examined(state, "0", project))
  ignore(edit state, ["src/"])
  sifting = sift(state, "0")
  executor().save_sifting(edit state, sifting)
  arrival = examined(state, "1", project)

  ignore(edit state, each([], ["README"]))
  executor().save_sifting(edit state, sifting)
  add_folder(edit state, arrival)
  expect state.siftings.size() == 0

  state = executor().all_sifted(state)
  executor().save_measures(edit state, arrival.2)
  expect state.changes.size() == 0
}

fn compared(state: State, project: Project) -> Comparison {
  arrival = Frozen.of(examined(state, "new", project).0)
  caught_up(state, executor().start_comparison(state, arrival))
}

fn caught_up(state: State, take comparison: Comparison) -> Comparison {
  while executor().advance(state, comparison) is some(further) { comparison = further }
  comparison
}

fn same_ids(state: State, comparison: Comparison) -> List<Text>? {
  (try executor().same_as(state, comparison)).map(view => view.id)
}

test "the same uploads match, whichever of them are sifted" (
  stored: [(Project, Bool); 4],
  new: Project,
) {
  plain = model.Model { patterns: each([], ["src/"], ["README"], ["*"], ["other"]) }
  var state = State {}, expected = List<Text>()
  ignore(edit state, plain.patterns)
  for at, (project, is_sifted) in stored {
    (arrival, sifting, _) = examined(state, "{at}", project)
    _ = state.add_upload(arrival, :folder, "copy", "ann")
    if is_sifted { executor().save_sifting(edit state, sifting) }
    if plain.kept(project) == plain.kept(new) { expected.push("{at}") }
  }

  expect same_ids(state, compared(state, new)) == expected
}

test "a comparison that's out of date gives no answer, until it has caught up" {
  project = Project { readme: :short, source: :windows }
  var state = State {}
  add_folder(edit state, examined(state, "0", Project { ..project, source: none }))
  var comparison = compared(state, project)

  // An upload that's sifted needs no more work.
  add_folder(edit state, examined(state, "1", project))
  expect same_ids(state, comparison) == ["1"]

  ignore(edit state, ["src/"])
  expect same_ids(state, comparison) is none
  comparison = caught_up(state, comparison)
  expect same_ids(state, comparison) == ["0", "1"]

  _ = state.add_upload(examined(state, "2", project).0, :release, "copy", "val")
  expect same_ids(state, comparison) is none
  comparison = caught_up(state, comparison)
  executor().remove_upload(edit state, "1")
  expect same_ids(state, comparison) == ["2", "0"]

  ignore(edit state, ["other"])
  expect same_ids(state, comparison) is none
  expect same_ids(state, caught_up(state, comparison)) == ["2"]
}

test "a path that was stored with a separate accent is found and cleared by that spelling" {
  stored = Entry { ..entry, path: "cafe\u{301}.c" }
  var state = State {}
  add_upload(edit state, "mac", :folder)
  state.manifests.put("mac", Private(estate, Manifest { entries: [stored] }))
  expect executor().file(state, "mac", stored.path) == ['1']
  expect executor().clear(edit state, "mac", [stored.path]) == [stored]
  expect cleared_file(state, stored.id())?.path == stored.path
}

test "a count carries on from what was saved, even inside an upload" {
  var state = sample_state()
  ignore(edit state, ["*.c", "*.o"])
  current = executor().patterns(state)
  entries = List.filled_by(600, at => {
    Entry { ..entry, path: "{"d".repeat(4_000)}/{at}.{if at % 3 == 0 { "o" } else { "c" }}" }
  })

  var steps = List<Count>()
  while executor().count(state, "attic", current).files < entries.size {
    further = executor().count(state, "attic", current).advanced(entries, current)
    executor().save_counts(edit state, current, Map.of_pairs([("attic", further)]))
    steps.push(further)
  }

  // A slower request doesn't undo it.
  executor().save_counts(edit state, current, Map.of_pairs([("attic", steps[0])]))
  expect steps.size > 1
  expect executor().count(state, "attic", current) == Count { files: 600, decided: [400, 200] }
}

test "no count is kept for other patterns, or for an upload that's gone" {
  var state = sample_state()
  ignore(edit state, ["a"])
  (counted, count) = (executor().patterns(state), Count { files: 1, decided: [1] })
  counts: Map<Text, Count> = Map.of_pairs([("attic", count), ("removed", count)])
  executor().save_counts(edit state, counted, counts)
  expect state.counts.all().keys() == ["attic"]

  ignore(edit state, each([], ["b"]))
  executor().save_counts(edit state, counted, counts)
  expect state.counts.size() == 0
}
