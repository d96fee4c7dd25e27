// Arranges uploads into a family tree. Nothing here depends on when they arrived.
part family_proof

import error
import ./profile { Change }
import ./snapshot { Digest }
import ./spanning { Rival, Tree }
import ./state { Executor, Kept, Sifted, State }

// All the uploads, with their ids, that have the same kept files.
pub data Place { fingerprint: Digest, uploads: List<(Text, Sifted)> }

// Returns the places in the order of their fingerprints, which is what breaks ties in the tree.
pub fn places(uploads: [(Text, Sifted)]) -> List<Place> {
  claim every i in 0..result.size, j in i + 1..result.size {
    result[i].fingerprint < result[j].fingerprint
  }

  claim every upload in uploads {
    any place in result {
      place.fingerprint == upload.1.kept.fingerprint and place.uploads.has(upload)
    }
  }

  claim every place in result {
    not place.uploads.is_empty()
      and place.uploads == uploads.filter(upload => upload.1.kept.fingerprint == place.fingerprint)
  }

  fingerprints = Set.of(uploads.map(upload => upload.1.kept.fingerprint)).keys().sorted()
  fingerprints.map(fingerprint => {
    Place {
      fingerprint,
      uploads: uploads.filter(upload => upload.1.kept.fingerprint == fingerprint),
    }
  })
}

// The id of an upload that stands for them all.
pub fn Place.sample_id(self) -> Str { @uploads[0].0 }

pub fn Place.sample(self) -> read Kept { @uploads[0].1.kept }

pub fn Place.is_released(self) -> Bool { @uploads.any(upload => upload.1.upload.kind is :release) }

// Projects tend to grow, but a small folder may be just a scrap, so releases come first.
pub fn likely_root(all: [Place]) -> Size? {
  all.find_min_by(
    place => (not place.is_released(), place.sample().line_count, place.sample().file_count)
  )
}

// Returns the ids of the uploads that `of` compares, from the fewest lines to the most.
pub fn sample_ids(state: State, executor: Executor) -> List<Text> {
  places(executor.sifted_uploads(state))
    .sorted_by(place => place.sample().line_count)
    .map(place => "{place.sample_id()}")
}

// `parent` is a position in the same list of branches.
pub data Descent { parent: Size, change: Change }
pub data Branch { place: Place, descent: Descent? }

// Returns the tree of all the stored uploads. `root` is the id of one, and it fails with 404 if
// there's no such upload.
pub fn of(state: State, executor: Executor, root: Text?) -> List<Branch> {
  proved require state.is_all_sifted()
  claim succeeds == (root is not some(id) or state.upload(id) is not none)
  claim if succeeds { places_every_upload(result, state) }
  claim if succeeds and state.is_sound() {
    has_true_descents(result, state) and is_cheapest(result, state)
  }

  all = places(executor.sifted_uploads(state))
  prove every id: Text {
    if state.sifted(id) is some(upload) {
      any place in all { place.uploads.has((id, upload)) }
    }
  }

  root_at = match root {
    some(id) => error.found(all.find_where(place => place.uploads.any(upload => upload.0 == id)))
    none => likely_root(all) else return []
  }

  changes = executor.changes_among(state, all.map(place => place.sample_id()))
  prove every place in all { is_stored(place, state) }
  prove if state.is_sound() { are_true(changes, all, state) }
  arrange(all, root_at, changes)
}

// Links the places with the least total change. The root comes first, and every other branch comes
// after its parent. `changes[a][b]` leads from `all[a]` to `all[b]`.
fn arrange(all: [Place], root: Size, changes: [List<Change>]) -> List<Branch> {
  require root < all.size, changes.size == all.size, changes.all(row => row.size == all.size)

  claim has_each_once(result, all)
  claim every state: State {
    if are_true(changes, all, state) {
      has_true_descents(result, state) and is_cheapest(result, state)
    }
  }

  costs = changes.map(row => row.map(change => change.total()))
  tree = spanning.cheapest_tree(costs, root)
  branches = List.filled_by(all.size, at => {
    (node, parent) = (tree.nodes[at], tree.parents[at])
    if at == 0 { return Branch { place: all[node], descent: none } }
    Branch {
      place: all[node],
      descent: Descent { parent, change: changes[tree.nodes[parent]][node] },
    }
  })

  prove is_laid_out(branches, all, changes, tree)
  prove every state: State {
    if are_true(changes, all, state) {
      has_true_descents(branches, state) and is_cheapest(branches, state)
    }
  } by {
    prove every rival: Rival {
      if spanning.is_tree(rival, costs.size) { spanning.costs_no_more(costs, tree, rival) }
    } by {
      spanning.no_tree_is_cheaper(costs, root, rival)
    }

    tree_is_true(branches, all, changes, costs, root, tree, state)
  }

  branches
}

// Each stored upload is at the one branch that has its kept files' fingerprint, and nothing else is
// in the tree.
pub spec fn places_every_upload(branches: [Branch], state: State) -> Bool {
  (every id: Text {
    if state.upload(id) is not none {
      state.sifted(id) is some(upload)
        and any branch in branches { branch.place.uploads.has((id, upload)) }
    }
  })
    and (every branch in branches { is_stored(branch.place, state) })
    and every i in 0..branches.size, j in i + 1..branches.size {
      branches[i].place.fingerprint != branches[j].place.fingerprint
    }
}

spec fn is_stored(place: Place, state: State) -> Bool {
  place.uploads.size > 0 and every (id, upload) in place.uploads {
    state.sifted(id) == upload and upload.kept.fingerprint == place.fingerprint
  }
}

// Each branch but the first has an earlier parent, and shows the change from it.
pub spec fn has_true_descents(branches: [Branch], state: State) -> Bool {
  every at, branch in branches {
    match branch.descent {
      none => at == 0
      some(descent) => descent.parent < at
        and state.is_change(descent.change, id_at(branches, descent.parent), id_at(branches, at))
    }
  }
}

// No other way to link the same places has less total change.
pub spec fn is_cheapest(branches: [Branch], state: State) -> Bool {
  every rival: Rival {
    if spanning.is_tree(rival, branches.size) {
      total_change(branches) <= rival_change(branches, state, rival, branches.size)
    }
  }
}

pub spec fn total_change(branches: [Branch]) -> Int {
  branches.sum(branch => branch.descent?.change.total() else 0)
}

// The total change of a rival's links to the positions before `to`.
spec fn rival_change(branches: [Branch], state: State, rival: Rival, to: Int) -> Int {
  if to <= 1 { return 0 }
  parent = rival.parents.get(to - 1) else 0
  rival_change(branches, state, rival, to - 1)
    + state.distance(id_at(branches, parent), id_at(branches, to - 1))
}

spec fn id_at(branches: [Branch], at: Int) -> Text {
  if branches.get(at) is some(branch) { first_id(branch.place) } else { "" }
}

spec fn first_id(place: Place) -> Text { place.uploads.first()?.0 else "" }
