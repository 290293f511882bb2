// What there is to draw of the kept part of a graph once its chosen clusters are folded, with
// labels and styles.
import ./arrows { Arrow, are_arrows_of, arrow }
import ./box as box_style { box_node, is_box_node }
import ./focus { Kept, nest_is_kept }
import ./folding { Anchor, Folding, are_boxes, box_around, fits_in, fold, is_hidden, shows_end }
import ./graph { Cluster, End, Graph, Node, box_id, node_id, root }
import ./highlight { Highlight }
import ./markers { Remarks, count_omitted, crosses }

// A node to draw, which is one of the graph's or the box of a folded cluster.
pub data Shape { id: Text, node: Node }

pub type Picture {
  // All of the graph's, so that folding doesn't change an identifier.
  pub readonly clusters: List<Cluster>,
  // For each cluster, whether it's drawn as a frame around its contents.
  pub readonly is_open: List<Bool>,
  pub readonly shapes: List<Shape>,
  pub readonly arrows: List<Arrow>,
  pub readonly remarks: Remarks,
  pub readonly is_sideways: Bool,
}
  claim @clusters.size > 0 and @clusters[root].parent == root and @is_open.size == @clusters.size
  claim every at in 1..@clusters.size { @clusters[at].parent < at }
  // Each shape is inside a frame that's drawn, or at the top level.
  claim every shape in @shapes { @is_open.get(shape.node.cluster) == true }

pub fn of(graph: Graph, folded: Set<Size>, kept: Kept, highlight: Highlight) -> Picture {
  proved require kept.suits(graph)
  spec wanted = fold(graph, folded, kept.nodes)
  spec missing = count_omitted(graph, wanted.boxes, kept.nodes)

  claim identical(result.clusters, graph.clusters) and result.is_open.size == graph.clusters.size
  claim every cluster, is_open in result.is_open {
    is_open == (kept.clusters[cluster] and wanted.boxes[cluster] is none)
  }

  claim are_shapes_of(graph, kept, wanted, highlight, result.shapes)

  // Graphviz would merge two shapes that had the same identifier.
  claim every later, shape in result.shapes {
    every earlier in 0..later { result.shapes[earlier].id != shape.id }
  }

  claim every node in 0..graph.nodes.size {
    has_id(result.shapes, node_id(node))
      == (kept.nodes[node] and box_around(graph, wanted.boxes, node) is none)
  }

  claim every node in 0..graph.nodes.size {
    if kept.nodes[node] and not is_hidden(graph, folded, node) {
      any shape in result.shapes { shows_node(shape, graph, highlight, node) }
    }
  }

  // Only suspects take the highlight.
  claim every position, node in graph.nodes {
    highlight.suspects.has(position) or every shape in result.shapes {
      shape.id != node_id(position) or identical(shape.node, node)
    }
  }

  claim are_arrows_of(result.arrows, graph.edges, wanted.lines)

  // Graphviz would make up a node for an end that wasn't drawn.
  claim every arrow in result.arrows {
    has_id(result.shapes, shape_id(arrow.from)) and has_id(result.shapes, shape_id(arrow.to))
  }

  claim result.remarks.tell_of(missing, graph.clusters[root].style)
  claim every marker in result.remarks.markers {
    has_id(result.shapes, shape_id(marker.crossing.anchor))
  }

  claim if kept.is_everything() {
    result.remarks.markers.is_empty() and result.remarks.note is none
  }

  folding = fold(graph, folded, kept.nodes)
  drawn = shapes(graph, kept, folding, highlight)
  omitted = count_omitted(graph, folding.boxes, kept.nodes)

  // The box around a kept node is one of its clusters, and so is kept too.
  prove are_boxes_kept(graph, kept, folding) by { boxes_are_kept(graph, folded, kept, folding) }

  // A line's ends show those of its first edge, and so each is a visible node or a drawn box.
  prove every line in folding.lines {
    has_id(drawn, shape_id(line.from)) and has_id(drawn, shape_id(line.to))
  } by {
    spec edge = graph.edges[line.originals[0]]
    end_is_drawn(graph, kept, folding, highlight, drawn, line.from, edge.from)
    end_is_drawn(graph, kept, folding, highlight, drawn, line.to, edge.to)
  }

  prove every crossing, _ in omitted.crossings { has_id(drawn, shape_id(crossing.anchor)) } by {
    prove every at, edge in graph.edges {
      if crosses(graph, folding.boxes, kept.nodes, at, crossing) {
        has_id(drawn, shape_id(crossing.anchor))
      }
    } by {
      end_is_drawn(
        graph,
        kept,
        folding,
        highlight,
        drawn,
        crossing.anchor,
        if crossing.is_leaving { edge.from } else { edge.to },
      )
    }
  }

  Picture {
    clusters: graph.clusters,
    is_open: List.filled_by(
      graph.clusters.size,
      at => kept.clusters[at] and folding.boxes[at] is none,
    ),
    shapes: drawn,
    arrows: folding.lines.map(line => arrow(graph.edges, line)),
    remarks: Remarks(omitted, graph.clusters[root].style),
    is_sideways: graph.is_sideways(),
  }
}

fn shapes(graph: Graph, kept: Kept, folding: Folding, highlight: Highlight) -> List<Shape> {
  proved require kept.suits(graph), folding.boxes.size == graph.clusters.size
  proved require folding.inner_edges.size == graph.clusters.size
  proved require every at in 0..graph.clusters.size { fits_in(graph.clusters, folding.boxes, at) }
  claim are_shapes_of(graph, kept, folding, highlight, result)

  var drawn = List<Shape>()
  var inner_nodes = List.filled(graph.clusters.size, 0), kept_nodes = copy inner_nodes
  for position, node in graph.nodes {
    invariant every box, count in inner_nodes { count == nodes_in(graph, folding, box, position) }
    invariant every box, count in kept_nodes {
      count == kept_in(graph, kept, folding, box, position)
    }

    invariant drawn.size == visible_nodes(graph, kept, folding, position).size
    invariant every at, done in visible_nodes(graph, kept, folding, position) {
      shows_node(drawn[at], graph, highlight, done)
    }

    if folding.boxes[node.cluster] is some(box) {
      inner_nodes[box] += 1
      if kept.nodes[position] { kept_nodes[box] += 1 }
    } else if kept.nodes[position] {
      drawn.push(Shape { id: node_id(position), node: highlight.laid_over(position, node) })
    }
  }

  spec nodes = drawn
  for position, cluster in graph.clusters {
    invariant drawn.size == nodes.size + drawn_boxes(kept, folding, position).size
    invariant every at, node in nodes { identical(drawn[at], node) }
    invariant every at, done in drawn_boxes(kept, folding, position) {
      shows_box(drawn[nodes.size + at], graph, kept, folding, done)
    }

    if folding.boxes[position] != position or not kept.clusters[position] { continue }
    node =
      box_node(cluster, kept_nodes[position], inner_nodes[position], folding.inner_edges[position])
    drawn.push(Shape { id: box_id(position), node })
  }

  drawn
}

// The rest is only for the claims.

spec fn has_id(shapes: [Shape], id: [u8]) -> Bool {
  any shape in shapes { shape.id == id }
}

// There's one shape for each kept node that no box hides, then one for each kept box, and there are
// no others.
spec fn are_shapes_of(
  graph: Graph,
  kept: Kept,
  folding: Folding,
  highlight: Highlight,
  shapes: [Shape],
) -> Bool {
  nodes = visible_nodes(graph, kept, folding, graph.nodes.size)
  boxes = drawn_boxes(kept, folding, graph.clusters.size)
  shapes.size == nodes.size + boxes.size
    and (every at, node in nodes { shows_node(shapes[at], graph, highlight, node) })
    and every at, box in boxes {
      shows_box(shapes[nodes.size + at], graph, kept, folding, box)
    }
}

// These four only look at the positions before `end`.
spec fn visible_nodes(graph: Graph, kept: Kept, folding: Folding, end: Int) -> [Int] {
  range_list(0, end).filter(node => {
    kept.nodes.get(node) == true and box_around(graph, folding.boxes, node) is none
  })
}

spec fn drawn_boxes(kept: Kept, folding: Folding, end: Int) -> [Int] {
  range_list(0, end).filter(cluster => {
    kept.clusters.get(cluster) == true
      and folding.boxes.get(cluster) is some(box)
      and box == cluster
  })
}

spec fn nodes_in(graph: Graph, folding: Folding, box: Int, end: Int) -> Int {
  range_list(0, end).count(node => box_around(graph, folding.boxes, node) == box)
}

spec fn kept_in(graph: Graph, kept: Kept, folding: Folding, box: Int, end: Int) -> Int {
  range_list(0, end).count(node => {
    kept.nodes.get(node) == true and box_around(graph, folding.boxes, node) == box
  })
}

spec fn shows_node(shape: Shape, graph: Graph, highlight: Highlight, node: Int) -> Bool {
  0 <= node < graph.nodes.size
    and shape.id == "n" + signed_decimal(node)
    and highlight.shows(shape.node, node, graph.nodes[node])
}

spec fn shows_box(shape: Shape, graph: Graph, kept: Kept, folding: Folding, box: Int) -> Bool {
  kept_nodes = kept_in(graph, kept, folding, box, graph.nodes.size)
  nodes = nodes_in(graph, folding, box, graph.nodes.size)
  0 <= box < min(graph.clusters.size, folding.inner_edges.size)
    and shape.id == "folded_" + signed_decimal(box)
    and is_box_node(shape.node, graph.clusters[box], kept_nodes, nodes, folding.inner_edges[box])
}

pub spec fn shape_id(anchor: Anchor) -> [u8] {
  match anchor {
    :node(end) => "n" + signed_decimal(end.node)
    :box(cluster) => "folded_" + signed_decimal(cluster)
  }
}

spec fn are_boxes_kept(graph: Graph, kept: Kept, folding: Folding) -> Bool {
  every node, is_kept in kept.nodes {
    if is_kept and box_around(graph, folding.boxes, node) is some(box) {
      kept.clusters.get(box) == true
    }
  }
}

proof fn boxes_are_kept(graph: Graph, folded: Set<Size>, kept: Kept, folding: Folding) {
  require kept.suits(graph), are_boxes(graph.clusters, folded, folding.boxes)
  claim are_boxes_kept(graph, kept, folding)

  prove every at, node in graph.nodes {
    if kept.nodes[at] and folding.boxes[node.cluster] is some(box) {
      kept.clusters.get(box) == true
    }
  } by {
    nest_is_kept(graph, kept.nodes, kept.clusters, node.cluster)
  }
}

proof fn end_is_drawn(
  graph: Graph,
  kept: Kept,
  folding: Folding,
  highlight: Highlight,
  shapes: [Shape],
  anchor: Anchor,
  end: End,
) {
  require are_shapes_of(graph, kept, folding, highlight, shapes)
  require every at in 0..graph.clusters.size { fits_in(graph.clusters, folding.boxes, at) }
  require are_boxes_kept(graph, kept, folding), kept.nodes.get(end.node) == true
  require end.node < graph.nodes.size, shows_end(graph, folding.boxes, anchor, end)
  claim has_id(shapes, shape_id(anchor))

  if anchor is :box(box) {
    prove range_list(0, graph.clusters.size)[box] == box
  } else {
    prove range_list(0, graph.nodes.size)[end.node] == end.node
  }
}
