import ./graph { Edge, Node }

// Cluster 2 is inside cluster 1, and cluster 3 is beside them. Each node is in the cluster that has
// its own number, so node 0 is at the top level.
fn sample(edges: [(Size, Size)]) -> Graph {
  var graph = Graph.new("", Map())
  for parent in [0, 1, 0] {
    graph.add_cluster(Cluster { label: "", style: Map(), parent })
  }

  for cluster in 0..4 {
    graph.add_node(Node { label: :text(""), style: Map(), cluster })
  }

  for (from, to) in edges {
    graph.add_edge(Edge { from: at(from), to: at(to), label: "", style: Map() })
  }

  graph
}

const all_kept: List<Bool> = [true, true, true, true]

fn at(node: Size) -> End { End { node, point: none } }

test "the outermost chosen cluster hides all that's in it" {
  expect find_boxes(sample([]).clusters, Set.of([2])) == [none, none, 2, none]
  expect find_boxes(sample([]).clusters, Set.of([1])) == [none, 1, 1, none]
  expect find_boxes(sample([]).clusters, Set.of([1, 2, 3])) == [none, 1, 1, 3]
}

test "rerouted edges are combined for each direction, and untouched ones stay apart" {
  folding =
    fold(sample([(0, 1), (0, 3), (2, 0), (0, 2), (0, 3), (1, 2), (2, 2)]), Set.of([1]), all_kept)
  expect folding.inner_edges == [0, 2, 0, 0]
  expect folding.lines == [
    Line { from: :node(at(0)), to: :box(1), originals: [0, 3] },
    Line { from: :node(at(0)), to: :node(at(3)), originals: [1] },
    Line { from: :box(1), to: :node(at(0)), originals: [2] },
    Line { from: :node(at(0)), to: :node(at(3)), originals: [4] },
  ]
}

test "edges between two boxes are combined" {
  folding = fold(sample([(1, 3), (2, 3)]), Set.of([1, 3]), all_kept)
  expect folding.inner_edges == [0, 0, 0, 0]
  expect folding.lines == [Line { from: :box(1), to: :box(3), originals: [0, 1] }]
}

test "an edge to or from a left-out node is neither drawn nor counted in a box" {
  folding = fold(sample([(0, 2), (0, 1), (2, 1), (1, 1)]), Set.of([1]), [true, true, false, true])
  expect folding.inner_edges == [0, 1, 0, 0]
  expect folding.lines == [Line { from: :node(at(0)), to: :box(1), originals: [1] }]
}
