// Chooses what a focused view keeps: the nodes nearest to its suspects, and the clusters around
// them.
import ./folding { is_hidden, nest_of }
import ./graph { Edge, Graph, root }

// Which way a step may go along an edge. Outward is the way that the edge was added.
pub type Direction = outward | inward | both

// Whether each node and each cluster of a graph is kept.
pub data Kept { nodes: List<Bool>, clusters: List<Bool> }

// What the whole picture keeps, which includes the clusters that have no nodes.
pub fn everything(graph: Graph) -> Kept {
  claim result.suits(graph) and result.is_everything()

  Kept {
    nodes: List.filled(graph.nodes.size, true),
    clusters: List.filled(graph.clusters.size, true),
  }
}

// Keeps these nodes, and just the clusters that hold one of them.
pub fn only(graph: Graph, take nodes: List<Bool>) -> Kept {
  proved require nodes.size == graph.nodes.size
  claim result.suits(graph) and result.nodes == old nodes
  claim every cluster in 1..graph.clusters.size {
    result.clusters[cluster] == holds_any(graph, cluster, result.nodes)
  }

  Kept { clusters: holders(graph, nodes), nodes }
}

// Returns those of the named clusters that do fold. One that holds a suspect stays open.
pub fn foldable(graph: Graph, named: Set<Size>, suspects: Set<Size>) -> Set<Size> {
  proved require every cluster in named { root < cluster < graph.clusters.size }
  claim every cluster: Size {
    result.has(cluster)
      == (named.has(cluster) and not any suspect in suspects { holds(graph, cluster, suspect) })
  }

  claim every suspect in suspects { not is_hidden(graph, result, suspect) }

  holds_suspect = holders(graph, List.filled_by(graph.nodes.size, node => suspects.has(node)))
  named.filter(cluster => not holds_suspect[cluster])
}

// Returns whether each cluster holds any of the marked nodes, at any depth. The root always counts.
fn holders(graph: Graph, marked: [Bool]) -> List<Bool> {
  proved require marked.size == graph.nodes.size
  claim is_closed(graph, marked, result)
  claim every cluster in 1..result.size { result[cluster] == holds_any(graph, cluster, marked) }

  var is_holder = List.filled(graph.clusters.size, false)
  is_holder[root] = true
  for position, node in graph.nodes {
    // So far, the cluster of each marked node is a holder, and each holder has a marked node.
    invariant is_holder.size == graph.clusters.size and is_holder[root]
    invariant every done in 0..position { not marked[done] or is_holder[graph.nodes[done].cluster] }
    invariant every at in 1..is_holder.size { not is_holder[at] or holds_any(graph, at, marked) }

    if marked[position] { is_holder[node.cluster] = true }
  }

  for position, cluster in reverse graph.clusters {
    invariant every at in 1..is_holder.size { not is_holder[at] or holds_any(graph, at, marked) }

    prove every node in graph.nodes {
      if nest_of(graph.clusters, node.cluster).has(position) and cluster.parent != root {
        nest_of(graph.clusters, node.cluster).has(cluster.parent)
      }
    } by {
      nest_has_parents(graph, node.cluster, position)
    }

    if is_holder[position] { is_holder[cluster.parent] = true }
  }

  prove every at, node in graph.nodes {
    if marked[at] {
      every outer in nest_of(graph.clusters, node.cluster) { is_holder.get(outer) == true }
    }
  } by {
    nest_is_kept(graph, marked, is_holder, node.cluster)
  }

  is_holder
}

// Returns whether each node is kept. The suspects always are, even if they exceed the limit.
pub fn nearest(
  graph: Graph,
  suspects: Set<Size>,
  steps: Int,
  direction: Direction,
  limit: Int?,
) -> List<Bool> {
  proved require steps >= 0, every suspect in suspects { suspect < graph.nodes.size }
  claim result.size == graph.nodes.size and every suspect in suspects { result[suspect] }

  // No node is kept beyond the steps, and one within them is only left out if the limit is reached.
  claim every node, is_kept in result {
    if is_kept {
      is_within(graph, suspects, direction, node, steps)
    } else if is_within(graph, suspects, direction, node, steps) {
      limit is some(most) and result.count_of(true) >= most
    }
  }

  // Only suspects exceed the limit.
  claim every node, is_kept in result {
    if is_kept and not suspects.has(node) and limit is some(most) { result.count_of(true) <= most }
  }

  // A kept node is at least as near as a left-out one, and is nearer if it was added later.
  claim every kept_node in 0..result.size {
    every other in 0..result.size {
      every reach in 0..=steps {
        if result[kept_node]
            and not result[other]
            and is_within(graph, suspects, direction, other, reach) {
          is_within(
            graph,
            suspects,
            direction,
            kept_node,
            if kept_node < other { reach } else { reach - 1 },
          )
        }
      }
    }
  }

  next = neighbors(graph, direction)
  found = distances(next, suspects, steps)
  prove every reach in 0..=steps {
    every node in 0..found.size {
      is_within(graph, suspects, direction, node, reach) == is_at_most(found[node], reach)
    }
  } by {
    distances_are_fewest_steps(graph, suspects, direction, next, found, steps, reach)
  }

  cut_to(limit, found)
}

// Returns whether each node has a distance, and is either a suspect or near enough to fit the
// limit.
fn cut_to(limit: Int?, found: [Int?]) -> List<Bool> {
  claim result.size == found.size
  claim every node, is_kept in result {
    if is_kept {
      found[node] is some(distance)
        and if distance > 0 and limit is some(most) { result.count_of(true) <= most } else { true }
    } else if found[node] is some(distance) {
      distance > 0 and limit is some(most) and result.count_of(true) >= most
    }
  }

  claim every node in 0..found.size {
    every other in 0..found.size {
      if result[node]
          and not result[other]
          and found[node] is some(near)
          and found[other] is some(far) {
        near < far or (near == far and node < other)
      }
    }
  }

  ranked = ranking(found)
  var kept = List.filled(found.size, false)
  for rank, (distance, node) in ranked {
    invariant kept.size == found.size and kept.count_of(true) == rank
    invariant every at in 0..ranked.size { kept[ranked[at].1] == (at < rank) }
    invariant every each in 0..found.size { found[each] is not none or not kept[each] }
    invariant rank == 0 or ranked[rank - 1].0 <= 0 or rank <= (limit else rank)

    if distance > 0 and limit is some(most) and rank >= most { break }
    kept[node] = true
  }

  kept
}

// Returns the nodes that were found, after their distances, nearest first. The search meets nodes
// in the order of their edges, but a tie goes to the node added first.
fn ranking(found: [Int?]) -> List<(Int, Size)> {
  claim every entry in result { entry.1 < found.size and found[entry.1] == entry.0 }
  claim every node in 0..found.size {
    found[node] is none or any entry in result { entry.1 == node }
  }

  claim every later, entry in result {
    every earlier in 0..later {
      result[earlier].0 < entry.0 or (result[earlier].0 == entry.0 and result[earlier].1 < entry.1)
    }
  }

  var ranked = List<(Int, Size)>()
  for node, reached in found {
    invariant every later, entry in ranked {
      every earlier in 0..later { ranked[earlier].1 < entry.1 }
    }

    if reached is some(distance) { ranked.push((distance, node)) }
  }

  ranked.sort_by_int(entry => entry.0)
  ranked
}

// For each node, returns those that one step leads to.
fn neighbors(graph: Graph, direction: Direction) -> List<List<Size>> {
  claim result.size == graph.nodes.size and are_in_range(result)
  claim every from in 0..result.size {
    every to in 0..result.size {
      result[from].has(to) == is_step(graph.edges, direction, from, to)
    }
  }

  var next = List.filled(graph.nodes.size, List<Size>())
  for edge in graph.edges {
    if direction != :inward { next[edge.from.node].push(edge.to.node) }
    if direction != :outward { next[edge.to.node].push(edge.from.node) }
  }

  next
}

// Returns each node's distance from the suspects, or none if that's more than `steps`. No node is
// visited twice, so the work doesn't grow with the steps.
fn distances(next: [List<Size>], suspects: Set<Size>, steps: Int) -> List<Int?> {
  proved require steps >= 0, are_in_range(next), every suspect in suspects { suspect < next.size }
  claim is_searched(next, suspects, result, steps)

  var found = List<Int?>.filled_by(next.size, node => if suspects.has(node) { 0 } else { none })
  var ring = suspects.keys()
  for distance in 0..steps {
    invariant is_searched(next, suspects, found, distance)
    invariant every node in 0..next.size { ring.has(node) == (found[node] == distance) }

    if ring.is_empty() { break }
    ring = step_from(ring, next, edit found, distance + 1)
  }

  found
}

// Gives a distance to the ring's neighbors that have none yet, and returns them.
fn step_from(ring: [Size], next: [List<Size>], edit found: [Int?], distance: Int) -> List<Size> {
  proved require found.size == next.size,
    are_in_range(next),
    every node in ring { node < next.size }
  claim every node in result {
    node < next.size and any from in ring { next[from].has(node) }
  }

  claim every from in ring {
    every to in next[from] { found[to] is not none }
  }

  claim are_added(old found, found, result, distance)

  var farther = List<Size>()
  for node in ring {
    for neighbor in next[node] {
      if found[neighbor] is not none { continue }
      found[neighbor] = distance
      farther.push(neighbor)
    }
  }

  farther
}

// The rest is only for the claims.

pub spec fn Kept.suits(self, graph: Graph) -> Bool { is_closed(graph, @nodes, @clusters) }

// There's an answer for each node and cluster, and whatever is kept is in a cluster that's kept
// too.
spec fn is_closed(graph: Graph, nodes: [Bool], clusters: [Bool]) -> Bool {
  nodes.size == graph.nodes.size
    and clusters.size == graph.clusters.size
    and clusters[root]
    and (every at, node in graph.nodes { not nodes[at] or clusters[node.cluster] })
    and every at, cluster in graph.clusters { not clusters[at] or clusters[cluster.parent] }
}

pub spec fn Kept.is_everything(self) -> Bool { not @nodes.has(false) and not @clusters.has(false) }

// Whether the node is in the cluster, at any depth.
spec fn holds(graph: Graph, cluster: Int, position: Int) -> Bool {
  graph.nodes.get(position) is some(node)
    and any outer in nest_of(graph.clusters, node.cluster) { outer == cluster }
}

spec fn holds_any(graph: Graph, cluster: Int, marked: [Bool]) -> Bool {
  any node in 0..marked.size { marked[node] and holds(graph, cluster, node) }
}

// Whether one step can lead from one node to the other.
spec fn is_step(edges: [Edge], direction: Direction, from: Int, to: Int) -> Bool {
  any edge in edges {
    (direction is :outward | :both and edge.from.node == from and edge.to.node == to)
      or (direction is :inward | :both and edge.to.node == from and edge.from.node == to)
  }
}

// Whether at most this many steps lead to the node from a suspect.
spec fn is_within(
  graph: Graph,
  suspects: Set<Size>,
  direction: Direction,
  node: Size,
  steps: Int,
) -> Bool {
  decreases max(steps + 1, 0)

  if steps < 0 { return false }
  suspects.has(node) or any from in 0..graph.nodes.size {
    is_step(graph.edges, direction, from, node)
      and is_within(graph, suspects, direction, from, steps - 1)
  }
}

spec fn is_at_most(found: Int?, steps: Int) -> Bool {
  found is some(distance) and distance <= steps
}

spec fn are_in_range(next: [List<Size>]) -> Bool {
  every nodes in next {
    every node in nodes { node < next.size }
  }
}

// Just the added nodes have changed, from having no distance to having this one.
spec fn are_added(before: [Int?], after: [Int?], added: [Size], distance: Int) -> Bool {
  before.size == after.size and every node in 0..after.size {
    if added.has(node) {
      before[node] is none and after[node] == distance
    } else {
      after[node] == before[node]
    }
  }
}

// The search has gone this far. Each node that it found is a suspect or follows a nearer one, and
// it has taken every step from those that aren't at its rim.
spec fn is_searched(next: [List<Size>], suspects: Set<Size>, found: [Int?], steps: Int) -> Bool {
  found.size == next.size
    and (every node in 0..found.size { suspects.has(node) == (found[node] == 0) })
    and (every node in 0..found.size {
      if found[node] is some(distance) {
        0 <= distance <= steps
          and (distance == 0 or any from in 0..found.size {
            next[from].has(node) and is_at_most(found[from], distance - 1)
          })
      }
    })
    and every node in 0..found.size {
      if found[node] is some(distance) and distance < steps {
        every to in next[node] { to < found.size and is_at_most(found[to], distance + 1) }
      }
    }
}

proof fn distances_are_fewest_steps(
  graph: Graph,
  suspects: Set<Size>,
  direction: Direction,
  next: [List<Size>],
  found: [Int?],
  steps: Int,
  reach: Int,
) {
  require next.size == graph.nodes.size,
    is_searched(next, suspects, found, steps),
    -1 <= reach <= steps
  require every from in 0..next.size {
    every to in 0..next.size {
      next[from].has(to) == is_step(graph.edges, direction, from, to)
    }
  }

  claim every node in 0..found.size {
    is_within(graph, suspects, direction, node, reach) == is_at_most(found[node], reach)
  }

  decreases reach + 1

  if reach >= 0 {
    distances_are_fewest_steps(graph, suspects, direction, next, found, steps, reach - 1)
  }
}

proof fn nest_has_parents(graph: Graph, inner: Size, outer: Size) {
  claim if nest_of(graph.clusters, inner).has(outer) {
    outer < graph.clusters.size
      and (graph.clusters[outer].parent == root
        or nest_of(graph.clusters, inner).has(graph.clusters[outer].parent))
  }

  decreases inner

  if root < inner < graph.clusters.size {
    nest_has_parents(graph, graph.clusters[inner].parent, outer)
  }
}

pub proof fn nest_is_kept(graph: Graph, nodes: [Bool], clusters: [Bool], inner: Size) {
  require is_closed(graph, nodes, clusters)
  claim if clusters.get(inner) == true {
    every outer in nest_of(graph.clusters, inner) { clusters.get(outer) == true }
  }

  decreases inner

  if root < inner < graph.clusters.size {
    nest_is_kept(graph, nodes, clusters, graph.clusters[inner].parent)
  }
}
