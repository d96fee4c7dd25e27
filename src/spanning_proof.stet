// Proves that no tree costs less than the one from `cheapest_tree`.
//
// Number the nodes by their positions in our tree. Our link to position k is then the cheapest that
// crosses the cut just before k. Split the positions at the dearest cut, and each half again, and
// so on. At each split, the rival has a link of its own that leaves one of the halves, and that
// costs at least as much as ours.
part of spanning

pub proof fn no_tree_is_cheaper(costs: [List<Int>], root: Size, rival: Rival) {
  require root < costs.size, costs.all(row => row.size == costs.size)
  require every a in 0..costs.size, b in 0..costs.size { costs[a][b] == costs[b][a] }
  require is_tree(rival, costs.size)
  claim costs_no_more(costs, cheapest_tree(costs, root), rival)

  tree = cheapest_tree(costs, root)
  range_is_cheapest(costs, tree, rival, 0, costs.size)
  total_splits(costs, tree.nodes, rival.parents, 0, 1, costs.size)
}

// Another way to link the same positions. Any tree can be written so, by hanging it from
// position 0.
pub data Rival { parents: List<Int>, depths: List<Int> }

pub spec fn is_tree(rival: Rival, size: Int) -> Bool {
  Rival { parents, depths } = rival
  parents.size == size and depths.size == size and every at in 1..size {
    0 <= parents[at] < size and depths[0] <= depths[parents[at]] < depths[at]
  }
}

pub spec fn is_unbeaten(costs: [List<Int>], tree: Tree) -> Bool {
  every rival: Rival {
    if is_tree(rival, costs.size) { costs_no_more(costs, tree, rival) }
  }
}

pub spec fn costs_no_more(costs: [List<Int>], tree: Tree, rival: Rival) -> Bool {
  total(costs, tree.nodes, tree.parents, 1, costs.size)
    <= total(costs, tree.nodes, rival.parents, 1, costs.size)
}

// The total cost of the links that lead to the positions `from..to`.
pub spec fn total(costs: [List<Int>], nodes: [Int], parents: [Int], from: Int, to: Int) -> Int {
  decreases to - from

  if to <= from { return 0 }
  total(costs, nodes, parents, from, to - 1) + link_cost(costs, nodes, parents, to - 1)
}

spec fn link_cost(costs: [List<Int>], nodes: [Int], parents: [Int], at: Int) -> Int {
  cost(costs, nodes, parents.get(at) else 0, at)
}

spec fn cut_cost(costs: [List<Int>], tree: Tree, at: Int) -> Int {
  link_cost(costs, tree.nodes, tree.parents, at)
}

spec fn are_comparable(costs: [List<Int>], tree: Tree, rival: Rival) -> Bool {
  is_greedy(costs, tree)
    and is_tree(rival, tree.nodes.size)
    and every i in 0..tree.nodes.size, j in 0..tree.nodes.size {
      cost(costs, tree.nodes, i, j) == cost(costs, tree.nodes, j, i)
    }
}

// Whether the cuts at both ends of `from..to` cost at least `least`.
spec fn is_fenced(costs: [List<Int>], tree: Tree, from: Int, to: Int, least: Int) -> Bool {
  (from == 0 or cut_cost(costs, tree, from) >= least)
    and (to == tree.nodes.size or cut_cost(costs, tree, to) >= least)
}

// If no cut inside a range is dearer than those at its ends, our links inside it cost no more than
// the rival's links to it, even without the one to the position that's nearest to the rival's root.
proof fn range_is_cheapest(costs: [List<Int>], tree: Tree, rival: Rival, from: Int, to: Int) {
  require are_comparable(costs, tree, rival), 0 <= from < to <= tree.nodes.size
  require every at in from + 1..to { is_fenced(costs, tree, from, to, cut_cost(costs, tree, at)) }
  decreases to - from
  claim total(costs, tree.nodes, tree.parents, from + 1, to)
    <= total(costs, tree.nodes, rival.parents, from, to)
      - link_cost(costs, tree.nodes, rival.parents, shallowest(rival.depths, from, to))

  if to > from + 1 {
    cut = dearest_cut(costs, tree, from + 1, to)
    range_is_cheapest(costs, tree, rival, from, cut)
    range_is_cheapest(costs, tree, rival, cut, to)
    total_splits(costs, tree.nodes, rival.parents, from, cut, to)
    total_splits(costs, tree.nodes, tree.parents, from + 1, cut + 1, to)
    (left, right) = (shallowest(rival.depths, from, cut), shallowest(rival.depths, cut, to))
    if rival.depths[right] < rival.depths[left] {
      rival_crosses_fence(costs, tree, rival, from, cut, cut_cost(costs, tree, cut))
    } else {
      rival_crosses_fence(costs, tree, rival, cut, to, cut_cost(costs, tree, cut))
    }
  }
}

// The shallowest position in a range has its parent outside of it.
proof fn rival_crosses_fence(
  costs: [List<Int>],
  tree: Tree,
  rival: Rival,
  from: Int,
  to: Int,
  least: Int,
) {
  require are_comparable(costs, tree, rival), 0 <= from < to <= tree.nodes.size
  require is_fenced(costs, tree, from, to, least), shallowest(rival.depths, from, to) > 0
  claim link_cost(costs, tree.nodes, rival.parents, shallowest(rival.depths, from, to)) >= least
}

proof fn total_splits(
  costs: [List<Int>],
  nodes: [Int],
  parents: [Int],
  from: Int,
  at: Int,
  to: Int,
) {
  require from <= at <= to
  claim total(costs, nodes, parents, from, to)
    == total(costs, nodes, parents, from, at) + total(costs, nodes, parents, at, to)
}

spec fn shallowest(depths: [Int], from: Int, to: Int) -> Int {
  require 0 <= from < to <= depths.size
  decreases to - from
  claim from <= result < to
  claim every at in from..to { depths[result] <= depths[at] }
  claim every at in from..result { depths[result] < depths[at] }

  if to == from + 1 { return from }
  earlier = shallowest(depths, from, to - 1)
  if depths[to - 1] < depths[earlier] { to - 1 } else { earlier }
}

spec fn dearest_cut(costs: [List<Int>], tree: Tree, from: Int, to: Int) -> Int {
  require from < to
  decreases to - from
  claim from <= result < to
  claim every at in from..to { cut_cost(costs, tree, at) <= cut_cost(costs, tree, result) }

  if to == from + 1 { return from }
  earlier = dearest_cut(costs, tree, from, to - 1)
  if cut_cost(costs, tree, to - 1) > cut_cost(costs, tree, earlier) { to - 1 } else { earlier }
}
