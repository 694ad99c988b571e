type Node = Int where 0 <= it < 7

fn reaches(edges: [Edge], goal: Int, avoided: Int?) -> Bool {
  avoided != 0
    and graph
      .reachable([0], node => {
        edges.filter(edge => edge.0 == node and edge.1 != avoided).map(edge => edge.1)
      })
      .has(goal)
}

test "a node dominates just those that can't be reached without it" (pairs: List<(Node, Node)>) {
  edges = pairs.map(pair => (Int(pair.0), Int(pair.1)))
  links = Graph.from_edges(7, edges) else panic("the nodes are in range")
  dominance = Dominance.of(links, edges, 0)
  for above in 0..7 {
    for below in 0..7 {
      expect dominance.dominates(above, below)
        == (reaches(edges, below, none) and not reaches(edges, below, above))
    }
  }
}

test "the check refuses a tree that an edge goes around, or leaves" {
  diamond: List<Edge> = [(0, 1), (0, 2), (1, 3), (2, 3)]
  expect checked([1, 2, 3, 0], [none, 0, 0, 0], diamond, 0) is not none
  expect checked([3, 1, 2, 0], [none, 0, 0, 1], diamond, 0) is none
  expect checked([1, 3, 2, 0], [none, 0, 0, 2], diamond, 0) is none
  expect checked([1, 2, 0], [none, 0, 0, none], diamond, 0) is none
  expect checked([0, 1, 2, 3], [3, 3, 3, none], diamond, 0) is none
}
