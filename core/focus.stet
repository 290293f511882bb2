// Chooses what a focused view keeps: the nodes nearest to its suspects, and the clusters around
// them.
import ./graph { Graph, root }

// Which way a step may go along an edge. Outward is the way that the edge was added.
pub type Direction = outward | inward | both

// Whether each node and each cluster of a graph is kept.
pub data Kept { nodes: List<Bool>, clusters: List<Bool> }

// What the whole picture keeps, which includes the clusters that have no nodes.
pub fn everything(graph: Graph) -> Kept {
  Kept {
    nodes: List.filled(graph.nodes.size, true),
    clusters: List.filled(graph.clusters.size, true),
  }
}

// Keeps these nodes, and just the clusters that hold one of them.
pub fn only(graph: Graph, take nodes: List<Bool>) -> Kept {
  proved require nodes.size == graph.nodes.size

  Kept { clusters: holders(graph, nodes), nodes }
}

// Returns those of the named clusters that do fold. One that holds a suspect stays open.
pub fn foldable(graph: Graph, named: Set<Size>, suspects: Set<Size>) -> Set<Size> {
  proved require every cluster in named { cluster < graph.clusters.size }

  holds_suspect = holders(graph, List.filled_by(graph.nodes.size, node => suspects.has(node)))
  named.filter(cluster => not holds_suspect[cluster])
}

// Returns whether each cluster holds any of the marked nodes, at any depth. The root always counts.
fn holders(graph: Graph, marked: [Bool]) -> List<Bool> {
  proved require marked.size == graph.nodes.size

  var holds = List.filled(graph.clusters.size, false)
  holds[root] = true
  for position, node in graph.nodes {
    if marked[position] { holds[node.cluster] = true }
  }

  for position, cluster in reverse graph.clusters {
    if holds[position] { holds[cluster.parent] = true }
  }

  holds
}

// Returns whether each node is kept. The suspects always are, even if they exceed the limit.
pub fn nearest(
  graph: Graph,
  suspects: Set<Size>,
  steps: Int,
  direction: Direction,
  limit: Int?,
) -> List<Bool> {
  proved require steps >= 0, every suspect in suspects { suspect < graph.nodes.size }

  // The search meets nodes in the order of their edges, but a tie goes to the node added first.
  var ranked = List<(Int, Size)>()
  for node, found in distances(neighbors(graph, direction), suspects, steps) {
    if found is some(distance) { ranked.push((distance, node)) }
  }

  ranked.sort()
  var kept = List.filled(graph.nodes.size, false)
  for rank, (distance, node) in ranked {
    if distance > 0 and limit is some(most) and rank >= most { break }
    kept[node] = true
  }

  kept
}

// For each node, returns those that one step leads to.
fn neighbors(graph: Graph, direction: Direction) -> List<List<Size>> {
  var next = List.filled(graph.nodes.size, List<Size>())
  for edge in graph.edges {
    if direction != :inward { next[edge.from.node].push(edge.to.node) }
    if direction != :outward { next[edge.to.node].push(edge.from.node) }
  }

  next
}

// Returns each node's distance from the suspects, or none if that's more than `steps`. No node is
// visited twice, so the work doesn't grow with the steps.
fn distances(next: [List<Size>], suspects: Set<Size>, steps: Int) -> List<Int?> {
  var found = List<Int?>.filled(next.size, none), ring = suspects.keys()
  for suspect in ring { found[suspect] = 0 }
  for distance in 0..steps {
    if ring.is_empty() { break }
    var farther = List<Size>()
    for node in ring {
      for neighbor in next[node] {
        if found[neighbor] is not none { continue }
        found[neighbor] = distance + 1
        farther.push(neighbor)
      }
    }

    ring = farther
  }

  found
}

// The rest is only for the claims.

// It's about this graph, and whatever it keeps is in a cluster that it keeps too.
pub spec fn Kept.suits(self, graph: Graph) -> Bool {
  @nodes.size == graph.nodes.size
    and @clusters.size == graph.clusters.size
    and @clusters[root]
    and (every at, node in graph.nodes { not @nodes[at] or @clusters[node.cluster] })
    and every at, cluster in graph.clusters { not @clusters[at] or @clusters[cluster.parent] }
}

pub spec fn Kept.is_everything(self) -> Bool { not @nodes.has(false) and not @clusters.has(false) }
