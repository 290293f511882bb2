// Lays one style over those of a view's suspects.
import ./graph { Graph, Node }
import ./label { has_fields, is_record_shape }
import ./style { Attributes }

// With no suspects, it changes nothing.
pub data Highlight {
  suspects: Set<Size> = Set(),
  style: Attributes = Map(),
  keeping_shape: Set<Size> = Set(),  // These nodes need their fields, and its shape has none.
}

pub fn Highlight.new(graph: Graph, suspects: Set<Size>, style: Attributes) -> Highlight {
  claim result.is_made_of(graph, suspects, style)

  removes_fields = style.get("shape") is some(shape) and not is_record_shape(shape)
  keeping_shape = if removes_fields { attached_by_points(graph) } else { Set<Size>() }
  Highlight { suspects, style, keeping_shape }
}

// Returns the node at a position as it's to be drawn.
pub fn Highlight.laid_over(self, position: Size, take node: Node) -> Node {
  claim @shows(result, position, old node)

  if not @suspects.has(position) { return node }
  takes_shape = @style.has("shape") and not @keeping_shape.has(position)
  for name, value in @style {
    invariant every done: Text {
      node.style.get(done)
        == if _rest.has(done) or (done == "shape" and not takes_shape) {
          (old node).style.get(done)
        } else {
          @style.get(done) else (old node).style.get(done)
        }
    }

    if name != "shape" or takes_shape { node.style[name] = value }
  }

  // The shape decides whether Graphviz reads the label as fields.
  if takes_shape { node.label = node.label.fitted_to(node.style) }
  node
}

// Returns the nodes that have an edge at one of their attachment points.
fn attached_by_points(graph: Graph) -> Set<Size> {
  claim every node: Size { result.has(node) == has_edge_at_point(graph, node) }

  var nodes = Set<Size>()
  for edge in graph.edges {
    if edge.from.point is not none { nodes.add(edge.from.node) }
    if edge.to.point is not none { nodes.add(edge.to.node) }
  }

  nodes
}

// The rest is only for the claims.

pub spec fn Highlight.is_made_of(
  self,
  graph: Graph,
  suspects: Set<Size>,
  style: Attributes,
) -> Bool {
  identical(@suspects, suspects) and identical(@style, style) and every node: Size {
    @keeping_shape.has(node)
      == (style.has("shape") and not has_fields(style) and has_edge_at_point(graph, node))
  }
}

// A suspect has the attributes of both, and its label only changes to suit a new shape. Any other
// node is drawn just as it is.
pub spec fn Highlight.shows(self, drawn: Node, position: Size, node: Node) -> Bool {
  if not @suspects.has(position) or @style.is_empty() { return identical(drawn, node) }
  keeps_shape = @keeping_shape.has(position)
  needs_rows = if keeps_shape or not @style.has("shape") {
    node.label is :rows(_)
  } else {
    has_fields(@style)
  }

  drawn.cluster == node.cluster
    and (drawn.label is :rows(_)) == needs_rows
    and ((node.label is :rows(_)) != needs_rows or identical(drawn.label, node.label))
    and every name: Text {
      drawn.style.get(name)
        == if name == "shape" and keeps_shape {
          node.style.get(name)
        } else {
          @style.get(name) else node.style.get(name)
        }
    }
}

spec fn has_edge_at_point(graph: Graph, node: Int) -> Bool {
  any edge in graph.edges {
    (edge.from.node == node and edge.from.point is not none)
      or (edge.to.node == node and edge.to.point is not none)
  }
}
