// Finds the tree with the least total cost that joins a set of nodes, by Prim's algorithm.
// spanning_proof.stet proves that no tree is cheaper.
part spanning_proof

// The tree's nodes, starting with its root. For each later position, `parents` has the earlier
// position that it's linked to.
pub data Tree { nodes: List<Int>, parents: List<Int> }

// `costs[a][b]` is the cost of linking a and b, and has to equal `costs[b][a]`.
pub fn cheapest_tree(costs: [List<Int>], root: Size) -> Tree {
  require root < costs.size, costs.all(row => row.size == costs.size)
  claim result.nodes.size == costs.size and result.nodes[0] == root
  claim is_permutation(result.nodes, range_list(0, costs.size))
  claim is_greedy(costs, result)

  var nodes = List.filled_by(costs.size, node => node), parents: List<Int> = [0]
  nodes.swap(0, root)
  for joined in 1..costs.size {
    // The first `joined` nodes are in the tree, and the rest are waiting.
    invariant nodes.size == costs.size and parents.size == joined and nodes[0] == root

    // Swapping neither loses nor repeats a node.
    invariant is_permutation(nodes, range_list(0, costs.size))
    invariant every at in 1..joined { is_cheapest_link(costs, nodes, at, parents[at]) }

    (parent, child) = cheapest_link(costs, nodes, joined)
    nodes.swap(joined, child)
    parents.push(parent)
  }

  Tree { nodes, parents }
}

// Returns the positions of the cheapest link from one of the first `joined` nodes to one of the
// rest. Ties go to the lowest pair of nodes, so the tree has the same links whatever its root is.
fn cheapest_link(costs: [List<Int>], nodes: [Int], joined: Size) -> (Size, Size) {
  proved require 0 < joined < nodes.size and has_costs(costs, nodes)
  claim result.0 < joined <= result.1 < nodes.size
  claim every i in 0..joined, j in joined..nodes.size {
    cost(costs, nodes, result.0, result.1) <= cost(costs, nodes, i, j)
  }

  var best: (Size, Size) = (0, joined)
  for inside in 0..joined {
    for outside in joined..nodes.size {
      if rank(costs, nodes[inside], nodes[outside]) < rank(costs, nodes[best.0], nodes[best.1]) {
        best = (inside, outside)
      }
    }
  }

  best
}

fn rank(costs: [List<Int>], a: Int, b: Int) -> (Int, Int, Int) {
  (costs[a][b], min(a, b), max(a, b))
}

spec fn has_costs(costs: [List<Int>], nodes: [Int]) -> Bool {
  costs.all(row => row.size == costs.size) and nodes.all(node => 0 <= node < costs.size)
}

// The cost of a link between the nodes at two positions.
spec fn cost(costs: [List<Int>], nodes: [Int], i: Int, j: Int) -> Int {
  costs.get(nodes.get(i) else 0)?.get(nodes.get(j) else 0) else 0
}

// No link from the nodes before `at` to the rest is cheaper than the one from `parent` to `at`.
spec fn is_cheapest_link(costs: [List<Int>], nodes: [Int], at: Int, parent: Int) -> Bool {
  0 <= parent < at and every i in 0..at, j in at..nodes.size {
    cost(costs, nodes, parent, at) <= cost(costs, nodes, i, j)
  }
}

spec fn is_greedy(costs: [List<Int>], tree: Tree) -> Bool {
  tree.parents.size == tree.nodes.size
    and every at in 1..tree.nodes.size { is_cheapest_link(costs, tree.nodes, at, tree.parents[at]) }
}
