// Writes a graph as DOT text.
import ./escaping { escape_label, escape_value, quote }
import ./graph { Graph, node_id }
import ./style { Attributes }

pub fn write(graph: Graph) -> Text {
  var dot = "digraph \{\n"
  for position, node in graph.nodes {
    // Even an empty label is written, or the node would show its identifier.
    dot += statement(node_id(position), [label_setting(node.label)] + settings(node.style))
  }

  for edge in graph.edges {
    dot += statement("{node_id(edge.from)} -> {node_id(edge.to)}", labeled(edge.label, edge.style))
  }

  own = labeled(graph.title, graph.style)
  if not own.is_empty() { dot += statement("graph", own) }
  dot + "}\n"
}

fn statement(subject: Str, settings: [Text]) -> Text {
  if settings.is_empty() { "  {subject};\n" } else { "  {subject} [{settings.join(", ")}];\n" }
}

fn labeled(label: Str, style: Attributes) -> List<Text> {
  if label.is_empty() { settings(style) } else { [label_setting(label)] + settings(style) }
}

fn label_setting(label: Str) -> Text { "label={quote(escape_label(label))}" }

fn settings(style: Attributes) -> List<Text> {
  style.map((name, value) => {
    escaped = if is_drawn_text(name) { escape_label(value) } else { escape_value(value) }
    "{quote(escape_value(name))}={quote(escaped)}"
  })
}

// Whether an attribute, such as xlabel or edgetooltip, holds text that's shown like a label.
fn is_drawn_text(name: Str) -> Bool { name.ends_with("label") or name.ends_with("tooltip") }
