import ./samples { graph_of }

fn six_nodes(edges: [(Size, Size)]) -> Graph { graph_of([], [0, 0, 0, 0, 0, 0], edges) }

fn kept_of(
  edges: [(Size, Size)],
  suspects: [Size],
  steps: Int,
  direction: Direction = :both,
  limit: Int? = none,
) -> List<Int> {
  kept = nearest(six_nodes(edges), Set.of(suspects), steps, direction, limit)
  List.filled_by(kept.size, node => node).filter(node => kept[node])
}

test "a step follows an edge, goes against it, or does either" {
  chain: List<(Size, Size)> = [(0, 1), (1, 2), (2, 3), (3, 4)]
  expect kept_of(chain, [2], 0) == [2]
  expect kept_of(chain, [2], 1, :outward) == [2, 3]
  expect kept_of(chain, [2], 1, :inward) == [1, 2]
  expect kept_of(chain, [2], 1, :both) == [1, 2, 3]
}

test "a path that goes both ways may turn at each step" {
  expect kept_of([(0, 1), (2, 1), (2, 3), (4, 3)], [0], 3) == [0, 1, 2, 3]
}

test "a distance is the fewest steps from any suspect" {
  next = neighbors(six_nodes([(0, 1), (1, 2), (2, 3), (0, 2), (4, 3), (3, 3)]), :outward)
  expect distances(next, Set.of([0]), 9) == [0, 1, 1, 2, none, none]
  expect distances(next, Set.of([0, 4]), 9) == [0, 1, 1, 1, 0, none]
}

test "the search ends when there's nothing left to find" {
  expect kept_of([(0, 1), (1, 2), (2, 0)], [0], Int.max_value()) == [0, 1, 2]
}

test "a limit keeps the nearest, and a tie goes to the node added first" {
  edges: List<(Size, Size)> = [(5, 4), (5, 3), (4, 0), (5, 2)]
  expect kept_of(edges, [5], 9, limit: 3) == [2, 3, 5]
  expect kept_of(edges, [5], 9, limit: 4) == [2, 3, 4, 5]
  expect kept_of(edges, [5], 9, limit: Int.max_value()) == [0, 2, 3, 4, 5]
}

test "suspects count toward the limit, but are always kept" {
  edges: List<(Size, Size)> = [(4, 0), (5, 1)]
  expect kept_of(edges, [5, 4], 1, limit: each(0..3)) == [4, 5]
  expect kept_of(edges, [5, 4], 1, limit: 3) == [0, 4, 5]
}
