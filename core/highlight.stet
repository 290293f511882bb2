// Lays one style over those of a view's suspects.
import ./graph { Graph, Node }
import ./label { is_record_shape }
import ./style { Attributes }

// With no suspects, it changes nothing.
pub data Highlight {
  suspects: Set<Size> = Set(),
  style: Attributes = Map(),
  keeping_shape: Set<Size> = Set(),  // These nodes need their fields, and its shape has none.
}

pub fn Highlight.new(graph: Graph, suspects: Set<Size>, style: Attributes) -> Highlight {
  removes_fields = style.get("shape") is some(shape) and not is_record_shape(shape)
  keeping_shape = if removes_fields { attached_by_points(graph) } else { Set<Size>() }
  Highlight { suspects, style, keeping_shape }
}

// Returns the node at a position as it's to be drawn.
pub fn Highlight.laid_over(self, position: Size, take node: Node) -> Node {
  if not @suspects.has(position) { return node }
  takes_shape = @style.has("shape") and not @keeping_shape.has(position)
  for name, value in @style {
    if name != "shape" or takes_shape { node.style[name] = value }
  }

  // The shape decides whether Graphviz reads the label as fields.
  if takes_shape { node.label = node.label.fitted_to(node.style) }
  node
}

// Returns the nodes that have an edge at one of their attachment points.
fn attached_by_points(graph: Graph) -> Set<Size> {
  var nodes = Set<Size>()
  for edge in graph.edges {
    if edge.from.point is not none { nodes.add(edge.from.node) }
    if edge.to.point is not none { nodes.add(edge.to.node) }
  }

  nodes
}
