// Works out what's hidden, and where each edge goes, when some clusters are folded into boxes. A
// box is known by the position of its cluster.
import ./graph { End, Graph, root }

// Where an end of an edge is drawn.
pub type Anchor = node(End) | box(Size)

// An edge to draw, and the positions of the original edges that it stands for.
pub data Line { from: Anchor, to: Anchor, originals: List<Size> }

pub data Folding {
  boxes: List<Size?>,      // For each cluster, the box that hides its contents, if any does.
  inner_edges: List<Int>,  // For each cluster, the number of edges that its own box hides.
  lines: List<Line>,
}

// Edges with equal routes are counted together. One that folding leaves alone has its position in
// its route, so that parallel edges between visible nodes are still drawn separately.
type Route = untouched(position: Size, from: End, to: End) | rerouted(Anchor, Anchor) | inside(Size)

pub fn fold(graph: Graph, chosen: Set<Size>) -> Folding {
  boxes = find_boxes(graph, chosen)
  positions: List<Size> = List.filled_by(graph.edges.size, position => position)
  var inner_edges = List.filled(graph.clusters.size, 0), lines = List<Line>()
  for route, originals in positions.group_by(position => route_of(graph, boxes, position)) {
    match route {
      :untouched(_, from, to) => lines.push(Line { from: :node(from), to: :node(to), originals })
      :rerouted(from, to) => lines.push(Line { from, to, originals })
      :inside(box) => inner_edges[box] += originals.size
    }
  }

  Folding { boxes, inner_edges, lines }
}

// A cluster's contents are hidden by the outermost chosen cluster among itself and those around it.
fn find_boxes(graph: Graph, chosen: Set<Size>) -> List<Size?> {
  var boxes = List<Size?>()
  for position, cluster in graph.clusters {
    own: Size? = if chosen.has(position) { position } else { none }
    boxes.push(if position == root { none } else { boxes[cluster.parent] else own })
  }

  boxes
}

fn route_of(graph: Graph, boxes: [Size?], position: Size) -> Route {
  edge = graph.edges[position]
  match (anchor_of(graph, boxes, edge.from), anchor_of(graph, boxes, edge.to)) {
    (:node(from), :node(to)) => :untouched(position, from, to)
    (:box(from), :box(to)) if from == to => :inside(from)
    (from, to) => :rerouted(from, to)
  }
}

fn anchor_of(graph: Graph, boxes: [Size?], end: End) -> Anchor {
  if boxes[graph.nodes[end.node].cluster] is some(box) { :box(box) } else { :node(end) }
}
