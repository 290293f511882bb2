import ./samples { end_at, graph_of }

// Cluster 2 is inside cluster 1, and cluster 3 is beside them. Each node is in the cluster that has
// its own number, so node 0 is at the top level.
fn four_nodes(edges: [(Size, Size)]) -> Graph { graph_of([0, 1, 0], [0, 1, 2, 3], edges) }

const all_kept: List<Bool> = [true, true, true, true]

test "the outermost folded cluster hides all that's in it" {
  expect find_boxes(four_nodes([]).clusters, Set.of([2])) == [none, none, 2, none]
  expect find_boxes(four_nodes([]).clusters, Set.of([1])) == [none, 1, 1, none]
  expect find_boxes(four_nodes([]).clusters, Set.of([1, 2, 3])) == [none, 1, 1, 3]
}

test "rerouted edges are combined for each direction, and untouched ones stay apart" {
  folding = fold(
    four_nodes([(0, 1), (0, 3), (2, 0), (0, 2), (0, 3), (1, 2), (2, 2)]),
    Set.of([1]),
    all_kept,
  )
  expect folding.inner_edges == [0, 2, 0, 0]
  expect folding.lines == [
    Line { from: :node(end_at(0)), to: :box(1), originals: [0, 3] },
    Line { from: :node(end_at(0)), to: :node(end_at(3)), originals: [1] },
    Line { from: :box(1), to: :node(end_at(0)), originals: [2] },
    Line { from: :node(end_at(0)), to: :node(end_at(3)), originals: [4] },
  ]
}

test "edges between two boxes are combined" {
  folding = fold(four_nodes([(1, 3), (2, 3)]), Set.of([1, 3]), all_kept)
  expect folding.inner_edges == [0, 0, 0, 0]
  expect folding.lines == [Line { from: :box(1), to: :box(3), originals: [0, 1] }]
}

test "an edge to or from a left-out node is neither drawn nor counted in a box" {
  folding =
    fold(four_nodes([(0, 2), (0, 1), (2, 1), (1, 1)]), Set.of([1]), [true, true, false, true])
  expect folding.inner_edges == [0, 1, 0, 0]
  expect folding.lines == [Line { from: :node(end_at(0)), to: :box(1), originals: [1] }]
}
