// What there is to draw of the kept part of a graph once some clusters are folded. This only puts
// the parts together. They're made in shapes.stet, arrows.stet and markers.stet.
import ./arrows { Arrow, are_arrows_of, arrow }
import ./focus { Kept }
import ./folding { fold }
import ./graph { Cluster, Graph, root }
import ./highlight { Highlight }
import ./markers { Remarks, count_omitted }
import ./shapes { Shape, are_nodes_drawn, are_shapes_of, has_id, have_their_own_ids, shape_id }

pub type Picture {
  // All of the graph's, so that folding doesn't change an identifier.
  pub readonly clusters: List<Cluster>,
  // For each cluster, whether it's drawn as a frame around its contents.
  pub readonly is_open: List<Bool>,
  pub readonly shapes: List<Shape>,
  pub readonly arrows: List<Arrow>,
  pub readonly remarks: Remarks,
  pub readonly is_sideways: Bool,
}
  claim @clusters.size > 0 and @clusters[root].parent == root and @is_open.size == @clusters.size
  claim every at in 1..@clusters.size { @clusters[at].parent < at }
  // Each shape is inside a frame that's drawn, or at the top level.
  claim every shape in @shapes { @is_open.get(shape.node.cluster) == true }
  // Graphviz would merge two shapes that had the same identifier.
  claim have_their_own_ids(@shapes)
  // It would make up a node for an end that wasn't drawn.
  claim every arrow in @arrows {
    has_id(@shapes, shape_id(arrow.from)) and has_id(@shapes, shape_id(arrow.to))
  }
  claim every marker in @remarks.markers { has_id(@shapes, shape_id(marker.crossing.anchor)) }

pub fn of(graph: Graph, folded: Set<Size>, kept: Kept, highlight: Highlight) -> Picture {
  proved require kept.suits(graph)
  spec wanted = fold(graph, folded, kept.nodes)
  spec missing = count_omitted(graph, wanted.boxes, kept.nodes)

  claim identical(result.clusters, graph.clusters) and result.is_open.size == graph.clusters.size
  claim every cluster, is_open in result.is_open {
    is_open == (kept.clusters[cluster] and wanted.boxes[cluster] is none)
  }

  claim are_shapes_of(graph, kept, wanted, highlight, result.shapes)
  claim are_nodes_drawn(graph, folded, kept, highlight, result.shapes)
  claim are_arrows_of(result.arrows, graph.edges, wanted.lines)
  claim result.remarks.tell_of(missing, graph.clusters[root].style)
  claim if kept.is_everything() {
    result.remarks.markers.is_empty() and result.remarks.note is none
  }

  folding = fold(graph, folded, kept.nodes)
  drawn = shapes.of(graph, kept, folding, highlight)
  omitted = count_omitted(graph, folding.boxes, kept.nodes)
  proof shapes.ids_differ(graph, kept, folding, highlight, drawn)
  proof shapes.nodes_are_drawn(graph, folded, kept, folding, highlight, drawn)
  proof shapes.ends_are_drawn(graph, folded, kept, folding, highlight, drawn)
  Picture {
    clusters: graph.clusters,
    is_open: List.filled_by(
      graph.clusters.size,
      at => kept.clusters[at] and folding.boxes[at] is none,
    ),
    shapes: drawn,
    arrows: folding.lines.map(line => arrow(graph.edges, line)),
    remarks: Remarks(omitted, graph.clusters[root].style),
    is_sideways: graph.is_sideways(),
  }
}
