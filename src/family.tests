import random

// With three possible files and no lines, most links tie and many copies are identical.
type Sketch { files: u8, is_release: Bool }

fn sketched(id: Int, sketch: Sketch) -> (Text, Sifted) {
  files = sketch.files % 8
  upload = state.Upload {
    kind: if sketch.is_release { :release } else { :folder },
    name: "copy {id}",
    uploader: "ann",
    fingerprint: "{id}",
    file_count: files.count_ones() + 1,
    line_count: 0,
    binary_line_count: 0,
  }

  kept = Kept {
    fingerprint: "{files}",
    file_count: files.count_ones(),
    line_count: 0,
    ignored_files: 1,
  }

  ("{files} {id}", Sifted { upload, kept })
}

fn measure_sketches(from: Str, to: Str) -> Change {
  (before, after) = (from[0] - '0', to[0] - '0')
  Change {
    files_added: (after & ~before).count_ones(),
    files_removed: (before & ~after).count_ones(),
    files_edited: 0,
    lines_added: 0,
    lines_removed: 0,
  }
}

fn shape(uploads: [(Text, Sifted)]) -> List<(List<Text>, Descent?)> {
  all = places(uploads)
  root = likely_root(all) else return []
  changes = all.map(from => all.map(to => measure_sketches(from.sample_id(), to.sample_id())))
  arrange(all, root, changes).map(branch => {
    (branch.place.uploads.map(upload => upload.0).sorted(), branch.descent)
  })
}

test "the order of uploads makes no difference, even to ties" (sketches: List<Sketch>, seed: u64) {
  var uploads = List.filled_by(sketches.size, id => sketched(id, sketches[id]))
  expected = shape(uploads)
  expect expected.flat_map(branch => branch.0).sorted() == uploads.map(upload => upload.0).sorted()
  expect expected.size == Set.of(sketches.map(sketch => sketch.files % 8)).size

  var rng = random.new(seed)
  rng.shuffle(edit uploads)
  expect shape(uploads) == expected
}
