// Chooses the nodes that a focused view keeps, which are those nearest to its suspects.
import ./graph { Graph }

// Which way a step may go along an edge. Outward is the way that the edge was added.
pub type Direction = outward | inward | both

// Returns whether each node is kept. The suspects always are, even if they exceed the limit.
pub fn nearest(
  graph: Graph,
  suspects: Set<Size>,
  steps: Int,
  direction: Direction,
  limit: Int?,
) -> List<Bool> {
  proved require steps >= 0, every suspect in suspects { suspect < graph.nodes.size }

  // The search meets nodes in the order of their edges, but a tie goes to the node added first.
  var ranked = List<(Int, Size)>()
  for node, found in distances(neighbors(graph, direction), suspects, steps) {
    if found is some(distance) { ranked.push((distance, node)) }
  }

  ranked.sort()
  var kept = List.filled(graph.nodes.size, false)
  for rank, (distance, node) in ranked {
    if distance > 0 and limit is some(most) and rank >= most { break }
    kept[node] = true
  }

  kept
}

// For each node, returns those that one step leads to.
fn neighbors(graph: Graph, direction: Direction) -> List<List<Size>> {
  var next = List.filled(graph.nodes.size, List<Size>())
  for edge in graph.edges {
    if direction != :inward { next[edge.from.node].push(edge.to.node) }
    if direction != :outward { next[edge.to.node].push(edge.from.node) }
  }

  next
}

// Returns each node's distance from the suspects, or none if that's more than `steps`. No node is
// visited twice, so the work doesn't grow with the steps.
fn distances(next: [List<Size>], suspects: Set<Size>, steps: Int) -> List<Int?> {
  var found = List<Int?>.filled(next.size, none), ring = suspects.keys()
  for suspect in ring { found[suspect] = 0 }
  for distance in 0..steps {
    if ring.is_empty() { break }
    var farther = List<Size>()
    for node in ring {
      for neighbor in next[node] {
        if found[neighbor] is not none { continue }
        found[neighbor] = distance + 1
        farther.push(neighbor)
      }
    }

    ring = farther
  }

  found
}
