// Works out what's hidden, and where each edge goes, when some clusters are folded into boxes. A
// box is known by the position of its cluster. An edge only takes part if both its nodes are kept.
import ./combining { Kind, are_alike, kind_of }
import ./graph { Cluster, End, Graph, root }

// Where an end of an edge is drawn.
pub type Anchor = node(End) | box(Size)

// An edge to draw, and the positions of the original edges that it stands for.
pub data Line { from: Anchor, to: Anchor, originals: List<Size> }

pub data Folding {
  boxes: List<Size?>,      // For each cluster, the box that hides its contents, if any does.
  inner_edges: List<Int>,  // For each cluster, the number of edges that its own box hides.
  lines: List<Line>,
}

// Edges with equal routes are counted together. One that folding leaves alone has its position in
// its route, so that parallel edges between visible nodes are still drawn separately.
type Route =
  | untouched(position: Size, from: End, to: End)
  | rerouted(Anchor, Anchor, Kind)
  | inside(Size)

pub fn fold(graph: Graph, folded: Set<Size>, kept: [Bool]) -> Folding {
  proved require kept.size == graph.nodes.size
  claim are_boxes(graph.clusters, folded, result.boxes)
  claim every at in 0..graph.clusters.size { fits_in(graph.clusters, result.boxes, at) }

  // Each box counts just the kept edges that have both ends in it.
  claim result.inner_edges.size == graph.clusters.size
  claim every box, count in result.inner_edges {
    count == edges_in(graph, kept, result.boxes, box, graph.edges.size)
  }

  // Every other kept edge is in a line, and that line is drawn between the right places.
  claim every at in 0..graph.edges.size {
    not joins_kept_nodes(graph, kept, at)
      or hider(graph, result.boxes, at) is not none
      or any line in result.lines { line.originals.has(at) }
  }

  claim every line in result.lines { is_faithful(graph, kept, result.boxes, line) }

  // So if the total is right too, no edge is counted twice.
  claim result.lines.sum(line => line.originals.size) + result.inner_edges.sum()
    == kept_edges(graph, kept, graph.edges.size)

  // Rerouted edges that are alike and have the same ends are always combined.
  claim every later, line in result.lines {
    every earlier in result.lines[..later] { not belong_together(graph, earlier, line) }
  }

  boxes = find_boxes(graph.clusters, folded)
  routes = group_edges(graph, boxes, kept)
  var inner_edges = List.filled(graph.clusters.size, 0), lines = List<Line>()
  spec groups = routes.entry_list()
  for done in 0..routes.size {
    invariant inner_edges.size == graph.clusters.size
    invariant lines.sum(line => line.originals.size) + inner_edges.sum()
      == groups[..done].sum(group => group.value.size)
    invariant every line in lines { is_faithful(graph, kept, boxes, line) }
    invariant every box: Size {
      if box < inner_edges.size {
        inner_edges[box]
          == if routes.position(:inside(box)) is some(at) and at < done {
            groups[at].value.size
          } else {
            0
          }
      }
    }

    invariant every at in 0..done {
      groups[at].key is :inside(_) or any line in lines { line.originals == groups[at].value }
    }

    invariant every line in lines {
      if is_rerouted(line) {
        any at in 0..done { takes(graph, boxes, line.originals[0], groups[at].key) }
      }
    }

    invariant every later, line in lines {
      every earlier in lines[..later] { not belong_together(graph, earlier, line) }
    }

    originals = routes.value_at(done)
    match routes.key_at(done) {
      :untouched(_, from, to) => lines.push(Line { from: :node(from), to: :node(to), originals })
      :rerouted(from, to, _) => lines.push(Line { from, to, originals })
      :inside(box) => inner_edges[box] = originals.size
    }
  }

  Folding { boxes, inner_edges, lines }
}

// Returns the positions of the kept edges that take each route.
fn group_edges(graph: Graph, boxes: [Size?], kept: [Bool]) -> Map<Route, List<Size>> {
  proved require boxes.size == graph.clusters.size, kept.size == graph.nodes.size
  claim result.entry_list().sum(group => group.value.size)
    == kept_edges(graph, kept, graph.edges.size)
  claim every route, originals in result {
    originals.size > 0
      and (originals.size == 1 or route is not :untouched(_, _, _))
      and every at in originals {
        joins_kept_nodes(graph, kept, at) and takes(graph, boxes, at, route)
      }
  }

  claim every at in 0..graph.edges.size {
    if joins_kept_nodes(graph, kept, at) {
      result.get(route_of(graph, boxes, at)) is some(originals) and originals.has(at)
    }
  }

  claim every box: Size {
    (result.get(:inside(box))?.size else 0) == edges_in(graph, kept, boxes, box, graph.edges.size)
  }

  var routes = Map<Route, List<Size>>()
  for position, edge in graph.edges {
    invariant routes.entry_list().sum(group => group.value.size)
      == kept_edges(graph, kept, position)
    invariant every route, originals in routes {
      originals.size > 0
        and (originals.size == 1 or route is not :untouched(_, _, _))
        and every at in originals {
          at < position and joins_kept_nodes(graph, kept, at) and takes(graph, boxes, at, route)
        }
    }

    invariant every box: Size {
      (routes.get(:inside(box))?.size else 0) == edges_in(graph, kept, boxes, box, position)
    }

    invariant every at in 0..position {
      if joins_kept_nodes(graph, kept, at) {
        routes.get(route_of(graph, boxes, at)) is some(originals) and originals.has(at)
      }
    }

    if not (kept[edge.from.node] and kept[edge.to.node]) { continue }
    route = route_of(graph, boxes, position)
    prove joins_kept_nodes(graph, kept, position)
    prove route is not :untouched(_, _, _) or not routes.has(route) by {
      if routes.get(route) is some(originals) {
        prove takes(graph, boxes, originals[0], route) and originals[0] < position
      }
    }

    routes.get_or_insert(route, []).push(position)
  }

  routes
}

// A cluster's contents are hidden by the outermost folded cluster among itself and those around it.
fn find_boxes(clusters: [Cluster], folded: Set<Size>) -> List<Size?> {
  proved require every at in 1..clusters.size { clusters[at].parent < at }
  claim are_boxes(clusters, folded, result)
  claim every at in 0..clusters.size { fits_in(clusters, result, at) }

  var boxes = List<Size?>()
  for position, cluster in clusters {
    invariant boxes.size == position

    // A parent comes before its clusters, so its box is already right.
    invariant every done in 0..position { is_box_of(clusters, folded, done, boxes[done]) }

    own: Size? = if folded.has(position) { position } else { none }
    boxes.push(if position == root { none } else { boxes[cluster.parent] else own })
  }

  boxes
}

fn route_of(graph: Graph, boxes: [Size?], position: Size) -> Route {
  proved require boxes.size == graph.clusters.size, position < graph.edges.size
  claim takes(graph, boxes, position, result)

  edge = graph.edges[position]
  match (anchor_of(graph, boxes, edge.from), anchor_of(graph, boxes, edge.to)) {
    (:node(from), :node(to)) => :untouched(position, from, to)
    (:box(from), :box(to)) if from == to => :inside(from)
    (from, to) => :rerouted(from, to, kind_of(edge.style))
  }
}

pub fn anchor_of(graph: Graph, boxes: [Size?], end: End) -> Anchor {
  proved require boxes.size == graph.clusters.size, end.node < graph.nodes.size

  if boxes[graph.nodes[end.node].cluster] is some(box) { :box(box) } else { :node(end) }
}

// The rest is only for the claims.

// A cluster and all those around it, from the outside in. The whole diagram isn't one of them.
pub spec fn nest_of(clusters: [Cluster], cluster: Size) -> [Size] {
  decreases cluster

  if not (root < cluster < clusters.size and clusters[cluster].parent < cluster) { return [] }
  nest_of(clusters, clusters[cluster].parent) + [cluster]
}

// Whether any of the clusters around a node is folded.
pub spec fn is_hidden(graph: Graph, folded: Set<Size>, position: Int) -> Bool {
  graph.nodes.get(position) is some(node)
    and any cluster in nest_of(graph.clusters, node.cluster) { folded.has(cluster) }
}

// The box is the outermost folded cluster of the nest, and there's none if none is folded.
spec fn is_box_of(clusters: [Cluster], folded: Set<Size>, cluster: Size, box: Size?) -> Bool {
  box == nest_of(clusters, cluster).filter(each => folded.has(each)).first()
}

pub spec fn are_boxes(clusters: [Cluster], folded: Set<Size>, boxes: [Size?]) -> Bool {
  boxes.size == clusters.size and every at, box in boxes { is_box_of(clusters, folded, at, box) }
}

// The cluster is a frame or a box inside a frame, or else it's hidden in a box that's drawn.
pub spec fn fits_in(clusters: [Cluster], boxes: [Size?], cluster: Int) -> Bool {
  0 <= cluster < min(clusters.size, boxes.size)
    and if boxes[cluster] is some(box) and box != cluster {
      root < box < cluster and boxes[box] == box
    } else if cluster == root {
      boxes[cluster] is none
    } else {
      clusters[cluster].parent < cluster and boxes[clusters[cluster].parent] is none
    }
}

// The box that hides a node, if any does.
pub spec fn box_around(graph: Graph, boxes: [Size?], node: Int) -> Size? {
  try boxes.get((try graph.nodes.get(node)).cluster)
}

// The box that hides both ends of an edge, if any does.
spec fn hider(graph: Graph, boxes: [Size?], position: Int) -> Size? {
  edge = try graph.edges.get(position)
  box = box_around(graph, boxes, edge.from.node)
  if box == box_around(graph, boxes, edge.to.node) { box } else { none }
}

// Whether there's an edge at this position, and both its nodes are kept.
pub spec fn joins_kept_nodes(graph: Graph, kept: [Bool], position: Int) -> Bool {
  graph.edges.get(position) is some(edge)
    and kept.get(edge.from.node) == true
    and kept.get(edge.to.node) == true
}

// These two only count the edges before `end`.
pub spec fn kept_edges(graph: Graph, kept: [Bool], end: Int) -> Int {
  range_list(0, end).count(at => joins_kept_nodes(graph, kept, at))
}

spec fn edges_in(graph: Graph, kept: [Bool], boxes: [Size?], box: Int, end: Int) -> Int {
  range_list(0, end)
    .count(at => joins_kept_nodes(graph, kept, at) and hider(graph, boxes, at) == box)
}

// An end stays exactly where it was, unless its node is hidden. Then it's at that node's box.
pub spec fn shows_end(graph: Graph, boxes: [Size?], anchor: Anchor, end: End) -> Bool {
  match anchor {
    :node(drawn) => drawn == end and box_around(graph, boxes, end.node) is none
    :box(box) => box_around(graph, boxes, end.node) == box
  }
}

// The line stands for kept edges that are alike and that no box counts, and for just one if it
// touches no box.
spec fn is_faithful(graph: Graph, kept: [Bool], boxes: [Size?], line: Line) -> Bool {
  line.originals.size > 0
    and (line.originals.size == 1 or is_rerouted(line))
    and every at in line.originals {
      at < graph.edges.size
        and joins_kept_nodes(graph, kept, at)
        and hider(graph, boxes, at) is none
        and shows_end(graph, boxes, line.from, graph.edges[at].from)
        and shows_end(graph, boxes, line.to, graph.edges[at].to)
        and stands_for_likes_of(graph, line, at)
    }
}

spec fn is_rerouted(line: Line) -> Bool { line.from is :box(_) or line.to is :box(_) }

// The edge at this position and the line's first edge are alike.
spec fn stands_for_likes_of(graph: Graph, line: Line, position: Int) -> Bool {
  line.originals.first() is some(at)
    and graph.edges.get(at) is some(first)
    and graph.edges.get(position) is some(edge)
    and are_alike(first.style, edge.style)
}

spec fn belong_together(graph: Graph, a: Line, b: Line) -> Bool {
  is_rerouted(a)
    and a.from == b.from
    and a.to == b.to
    and b.originals.first() is some(at)
    and stands_for_likes_of(graph, a, at)
}

// The route is the right one for the edge at this position.
spec fn takes(graph: Graph, boxes: [Size?], position: Int, route: Route) -> Bool {
  edge = graph.edges.get(position) else return false
  match route {
    :untouched(own, from, to) => own == position
      and hider(graph, boxes, position) is none
      and shows_end(graph, boxes, :node(from), edge.from)
      and shows_end(graph, boxes, :node(to), edge.to)
    :rerouted(from, to, kind) => (from is :box(_) or to is :box(_))
      and kind.describes(edge.style)
      and hider(graph, boxes, position) is none
      and shows_end(graph, boxes, from, edge.from)
      and shows_end(graph, boxes, to, edge.to)
    :inside(box) => hider(graph, boxes, position) == box
  }
}
