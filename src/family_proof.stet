// Carries spanning_proof.stet's result from a table of costs to the stored uploads.
part of family

// Whether the table is symmetric, and has the true change between each two places.
spec fn are_true(changes: [List<Change>], all: [Place], state: State) -> Bool {
  is_square(changes, all.size) and every a in 0..all.size, b in 0..all.size {
    changes[a][b].total() == changes[b][a].total()
      and (a == b or state.is_change(changes[a][b], first_id(all[a]), first_id(all[b])))
  }
}

spec fn is_square<T: Exact>(rows: [List<T>], size: Int) -> Bool {
  rows.size == size and every row in rows { row.size == size }
}

spec fn are_costs_of(costs: [List<Int>], changes: [List<Change>]) -> Bool {
  is_square(changes, changes.size)
    and is_square(costs, changes.size)
    and every a in 0..costs.size, b in 0..costs.size { costs[a][b] == changes[a][b].total() }
}

// Whether the branches have the same places, given that those have different fingerprints.
spec fn has_each_once(branches: [Branch], all: [Place]) -> Bool {
  (every place in all {
    any branch in branches { branch.place == place }
  })
    and (every branch in branches { all.has(branch.place) })
    and if every i in 0..all.size, j in i + 1..all.size {
      all[i].fingerprint != all[j].fingerprint
    } {
      every i in 0..branches.size, j in i + 1..branches.size {
        branches[i].place.fingerprint != branches[j].place.fingerprint
      }
    }
}

spec fn are_nodes(nodes: [Int], size: Int) -> Bool {
  nodes.size == size
    and (every node in nodes { 0 <= node < size })
    and every i in 0..size, j in i + 1..size { nodes[i] != nodes[j] }
}

spec fn is_laid_out(branches: [Branch], all: [Place], changes: [List<Change>], tree: Tree) -> Bool {
  is_square(changes, all.size)
    and are_nodes(tree.nodes, all.size)
    and tree.parents.size == all.size
    and branches.size == all.size
    and every at, branch in branches {
      branch.place == all[tree.nodes[at]] and match branch.descent {
        none => at == 0
        some(descent) => descent.parent == tree.parents[at]
          and descent.parent < at
          and descent.change == changes[tree.nodes[descent.parent]][tree.nodes[at]]
      }
    }
}

proof fn tree_is_true(
  branches: [Branch],
  all: [Place],
  changes: [List<Change>],
  costs: [List<Int>],
  root: Size,
  tree: Tree,
  state: State,
) {
  require are_true(changes, all, state),
    are_costs_of(costs, changes),
    is_laid_out(branches, all, changes, tree)
  require root < costs.size, spanning.is_unbeaten(costs, tree)
  claim has_true_descents(branches, state) and is_cheapest(branches, state)

  own_total(branches, all, changes, costs, tree, branches.size)
  prove every rival: Rival {
    if spanning.is_tree(rival, branches.size) {
      total_change(branches) <= rival_change(branches, state, rival, branches.size)
    }
  } by {
    rival_total(branches, all, changes, costs, tree, state, rival, branches.size)
  }
}

proof fn own_total(
  branches: [Branch],
  all: [Place],
  changes: [List<Change>],
  costs: [List<Int>],
  tree: Tree,
  to: Int,
) {
  require are_costs_of(costs, changes),
    is_laid_out(branches, all, changes, tree),
    1 <= to <= branches.size
  decreases to
  claim total_change(branches[..to]) == spanning.total(costs, tree.nodes, tree.parents, 1, to)

  if to > 1 { own_total(branches, all, changes, costs, tree, to - 1) }
}

proof fn rival_total(
  branches: [Branch],
  all: [Place],
  changes: [List<Change>],
  costs: [List<Int>],
  tree: Tree,
  state: State,
  rival: Rival,
  to: Int,
) {
  require are_true(changes, all, state),
    are_costs_of(costs, changes),
    is_laid_out(branches, all, changes, tree)
  require spanning.is_tree(rival, branches.size), 1 <= to <= branches.size
  decreases to
  claim rival_change(branches, state, rival, to)
    == spanning.total(costs, tree.nodes, rival.parents, 1, to)

  if to > 1 {
    rival_total(branches, all, changes, costs, tree, state, rival, to - 1)
    parent = rival.parents[to - 1]
    (a, b) = (tree.nodes[parent], tree.nodes[to - 1])
    prove a != b
  }
}
