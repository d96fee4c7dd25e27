// Arranges uploads into a family tree. Nothing here depends on when they arrived.
import ./profile { Change }
import ./snapshot { Digest }
import ./spanning
import ./state { Upload }

// All the uploads, with their ids, that have the same files.
pub data Place { fingerprint: Digest, uploads: List<(Text, Upload)> }

// Returns the places in the order of their fingerprints, which is what breaks ties in the tree.
pub fn places(uploads: [(Text, Upload)]) -> List<Place> {
  claim every i in 0..result.size, j in i + 1..result.size {
    result[i].fingerprint < result[j].fingerprint
  }

  claim every upload in uploads {
    any place in result { place.fingerprint == upload.1.fingerprint }
  }

  claim every place in result {
    not place.uploads.is_empty()
      and place.uploads == uploads.filter(upload => upload.1.fingerprint == place.fingerprint)
  }

  fingerprints = Set.of(uploads.map(upload => upload.1.fingerprint)).keys().sorted()
  fingerprints.map(fingerprint => {
    Place { fingerprint, uploads: uploads.filter(upload => upload.1.fingerprint == fingerprint) }
  })
}

// The id of an upload that stands for them all.
pub fn Place.sample_id(self) -> Str { @uploads[0].0 }

pub fn Place.sample(self) -> read Upload { @uploads[0].1 }

pub fn Place.is_released(self) -> Bool { @uploads.any(upload => upload.1.kind is :release) }

// Projects tend to grow, but a small folder may be just a scrap, so releases come first.
pub fn likely_root(all: [Place]) -> Size? {
  all.find_min_by(
    place => (not place.is_released(), place.sample().line_count, place.sample().file_count)
  )
}

// `parent` is a position in the same list of branches.
pub data Descent { parent: Size, change: Change }
pub data Branch { place: Place, descent: Descent? }

// Links the places with the least total change. The root comes first, and every other branch comes
// after its parent. `measure` is given the ids of two uploads.
pub fn arrange(all: [Place], root: Size, measure: fn(Str, Str) -> Change) -> List<Branch> {
  require root < all.size

  var costs = List.filled(all.size, List.filled(all.size, 0))
  for a in 0..all.size {
    for b in 0..a {
      cost = measure(all[a].sample_id(), all[b].sample_id()).total()
      costs[a][b] = cost
      costs[b][a] = cost
    }
  }

  tree = spanning.cheapest_tree(costs, root)
  List.filled_by(all.size, at => {
    (place, parent) = (all[tree.nodes[at]], tree.parents[at])
    if at == 0 { return Branch { place, descent: none } }
    change = measure(all[tree.nodes[parent]].sample_id(), place.sample_id())
    Branch { place, descent: Descent { parent, change } }
  })
}
