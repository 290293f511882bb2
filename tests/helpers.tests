// What several of the test files need.
import dotgraph { Diagram, Style }
import ./reader { Settings, shown }

// The nodes are a, b and c, with no style, and the cluster k holds b and c.
pub fn three_nodes(diagram_style: Style = Style.plain()) -> Diagram<Text> {
  var diagram = Diagram<Text>.new(style: diagram_style)
  diagram.add_cluster("k")
  diagram.add_node("a", "a")
  for name in ["b", "c"] { diagram.add_node(name, name, inside: "k") }
  diagram
}

// Returns settings in sorted order, as in "color=red shape=box".
pub fn listed(settings: Settings) -> Text {
  settings.map((name, value) => "{name}={shown(value)}").sorted().join(" ")
}

// No test gives this shape to a node of its own.
pub fn is_marker_or_note(settings: Settings) -> Bool { settings.get("shape") == "plaintext" }
