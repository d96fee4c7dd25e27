import graph

// So few costs that many links tie.
type Cost = u32 where it <= 3

// Returns the links among `size` nodes, lowest pair first.
fn all_pairs(size: Size) -> List<(Int, Int)> {
  var pairs = List<(Int, Int)>()
  for a in 0..size {
    for b in a + 1..size { pairs.push((a, b)) }
  }

  pairs
}

test "from any root, it has the links that Kruskal's algorithm picks" (drawn: [Cost; 21]) {
  size = each(1..=7)
  pairs = all_pairs(size)
  var costs = List.filled(size, List.filled(size, 0))
  for at, (a, b) in pairs {
    costs[a][b] = drawn[at]
    costs[b][a] = drawn[at]
  }

  network = graph.Network.undirected(size, pairs) else panic("a pair is out of range")
  expected = network.minimum_spanning_tree(pairs.map(pair => u32(costs[pair.0][pair.1])))
  for root in 0..size {
    tree = cheapest_tree(costs, root)
    links = List.filled_by(size - 1, at => (tree.nodes[at + 1], tree.nodes[tree.parents[at + 1]]))
    expect links.map(((a, b)) => (min(a, b), max(a, b))).sorted()
      == expected.map(at => pairs[at]).sorted()
  }
}
