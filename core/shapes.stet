// The nodes to draw: those of the graph that are kept and that no box hides, and then the boxes.
import ./box { box_node, is_box_node }
import ./focus { Kept, nest_is_kept }
import ./folding { Anchor, Folding, are_boxes, box_around, fits_in, is_hidden, shows_end }
import ./graph { End, Graph, Node, box_id, node_id }
import ./highlight { Highlight }

// A node to draw, which is one of the graph's or the box of a folded cluster.
pub data Shape { id: Text, node: Node }

pub fn of(graph: Graph, kept: Kept, folding: Folding, highlight: Highlight) -> List<Shape> {
  proved require kept.suits(graph), folding.boxes.size == graph.clusters.size
  proved require folding.inner_edges.size == graph.clusters.size
  proved require every at in 0..graph.clusters.size { fits_in(graph.clusters, folding.boxes, at) }
  claim are_shapes_of(graph, kept, folding, highlight, result)

  var drawn = List<Shape>()
  var inner_nodes = List.filled(graph.clusters.size, 0), kept_nodes = copy inner_nodes
  for position, node in graph.nodes {
    invariant every box, count in inner_nodes { count == nodes_in(graph, folding, box, position) }
    invariant every box, count in kept_nodes {
      count == kept_in(graph, kept, folding, box, position)
    }

    invariant drawn.size == visible_nodes(graph, kept, folding, position).size
    invariant every at, done in visible_nodes(graph, kept, folding, position) {
      shows_node(drawn[at], graph, highlight, done)
    }

    if folding.boxes[node.cluster] is some(box) {
      inner_nodes[box] += 1
      if kept.nodes[position] { kept_nodes[box] += 1 }
    } else if kept.nodes[position] {
      drawn.push(Shape { id: node_id(position), node: highlight.laid_over(position, node) })
    }
  }

  spec nodes = drawn
  for position, cluster in graph.clusters {
    invariant drawn.size == nodes.size + drawn_boxes(kept, folding, position).size
    invariant every at, node in nodes { identical(drawn[at], node) }
    invariant every at, done in drawn_boxes(kept, folding, position) {
      shows_box(drawn[nodes.size + at], graph, kept, folding, done)
    }

    if folding.boxes[position] != position or not kept.clusters[position] { continue }
    node =
      box_node(cluster, kept_nodes[position], inner_nodes[position], folding.inner_edges[position])
    drawn.push(Shape { id: box_id(position), node })
  }

  drawn
}

// There's one shape for each kept node that no box hides, then one for each kept box, and there are
// no others.
pub spec fn are_shapes_of(
  graph: Graph,
  kept: Kept,
  folding: Folding,
  highlight: Highlight,
  shapes: [Shape],
) -> Bool {
  nodes = visible_nodes(graph, kept, folding, graph.nodes.size)
  boxes = drawn_boxes(kept, folding, graph.clusters.size)
  shapes.size == nodes.size + boxes.size
    and (every at, node in nodes { shows_node(shapes[at], graph, highlight, node) })
    and every at, box in boxes {
      shows_box(shapes[nodes.size + at], graph, kept, folding, box)
    }
}

// These four only look at the positions before `end`.
spec fn visible_nodes(graph: Graph, kept: Kept, folding: Folding, end: Int) -> [Int] {
  range_list(0, end).filter(node => {
    kept.nodes.get(node) == true and box_around(graph, folding.boxes, node) is none
  })
}

spec fn drawn_boxes(kept: Kept, folding: Folding, end: Int) -> [Int] {
  range_list(0, end).filter(cluster => {
    kept.clusters.get(cluster) == true
      and folding.boxes.get(cluster) is some(box)
      and box == cluster
  })
}

spec fn nodes_in(graph: Graph, folding: Folding, box: Int, end: Int) -> Int {
  range_list(0, end).count(node => box_around(graph, folding.boxes, node) == box)
}

spec fn kept_in(graph: Graph, kept: Kept, folding: Folding, box: Int, end: Int) -> Int {
  range_list(0, end).count(node => {
    kept.nodes.get(node) == true and box_around(graph, folding.boxes, node) == box
  })
}

spec fn shows_node(shape: Shape, graph: Graph, highlight: Highlight, node: Int) -> Bool {
  0 <= node < graph.nodes.size
    and shape.id == "n" + signed_decimal(node)
    and highlight.shows(shape.node, node, graph.nodes[node])
}

spec fn shows_box(shape: Shape, graph: Graph, kept: Kept, folding: Folding, box: Int) -> Bool {
  kept_nodes = kept_in(graph, kept, folding, box, graph.nodes.size)
  nodes = nodes_in(graph, folding, box, graph.nodes.size)
  0 <= box < min(graph.clusters.size, folding.inner_edges.size)
    and shape.id == "folded_" + signed_decimal(box)
    and is_box_node(shape.node, graph.clusters[box], kept_nodes, nodes, folding.inner_edges[box])
}

// The rest follows from `are_shapes_of`, and is what other claims rely on.

pub spec fn has_id(shapes: [Shape], id: [u8]) -> Bool {
  any shape in shapes { shape.id == id }
}

pub spec fn shape_id(anchor: Anchor) -> [u8] {
  match anchor {
    :node(end) => "n" + signed_decimal(end.node)
    :box(cluster) => "folded_" + signed_decimal(cluster)
  }
}

pub spec fn have_their_own_ids(shapes: [Shape]) -> Bool {
  every later, shape in shapes {
    every earlier in 0..later { shapes[earlier].id != shape.id }
  }
}

pub proof fn ids_differ(
  graph: Graph,
  kept: Kept,
  folding: Folding,
  highlight: Highlight,
  shapes: [Shape],
) {
  require are_shapes_of(graph, kept, folding, highlight, shapes)
  claim have_their_own_ids(shapes)
}

// A node is drawn just if it's kept and isn't in a folded cluster. Only suspects take the
// highlight.
pub spec fn are_nodes_drawn(
  graph: Graph,
  folded: Set<Size>,
  kept: Kept,
  highlight: Highlight,
  shapes: [Shape],
) -> Bool {
  every position, node in graph.nodes {
    (if kept.nodes.get(position) == true and not is_hidden(graph, folded, position) {
      any shape in shapes { shows_node(shape, graph, highlight, position) }
    } else {
      not has_id(shapes, node_id(position))
    })
      and (highlight.suspects.has(position)
        or every shape in shapes { shape.id != node_id(position) or identical(shape.node, node) })
  }
}

pub proof fn nodes_are_drawn(
  graph: Graph,
  folded: Set<Size>,
  kept: Kept,
  folding: Folding,
  highlight: Highlight,
  shapes: [Shape],
) {
  require kept.suits(graph), are_boxes(graph.clusters, folded, folding.boxes)
  require are_shapes_of(graph, kept, folding, highlight, shapes)
  claim are_nodes_drawn(graph, folded, kept, highlight, shapes)
}

// An end at a kept node is at a shape, whether that's the node itself or the box around it.
pub proof fn ends_are_drawn(
  graph: Graph,
  folded: Set<Size>,
  kept: Kept,
  folding: Folding,
  highlight: Highlight,
  shapes: [Shape],
) {
  require kept.suits(graph), are_boxes(graph.clusters, folded, folding.boxes)
  require every at in 0..graph.clusters.size { fits_in(graph.clusters, folding.boxes, at) }
  require are_shapes_of(graph, kept, folding, highlight, shapes)
  claim every anchor: Anchor {
    every end: End {
      if kept.nodes.get(end.node) == true and shows_end(graph, folding.boxes, anchor, end) {
        has_id(shapes, shape_id(anchor))
      }
    }
  } by {
    if anchor is :box(box) {
      // The box around a kept node is one of its clusters, and so is kept too.
      nest_is_kept(graph, kept.nodes, kept.clusters, graph.nodes[end.node].cluster)
      prove kept.clusters.get(box) == true
      prove range_list(0, graph.clusters.size)[box] == box
    } else {
      prove range_list(0, graph.nodes.size)[end.node] == end.node
    }
  }
}
