import dotgraph { Diagram, Field, Style }
import ./helpers { listed }
import ./reader { Drawing, read_dot }

fn widgets() -> Diagram<Text> {
  var diagram = Diagram<Text>.new()
  diagram.add_cluster("ui", style: Style([("color", "blue")]))
  diagram.add_cluster("cache")
  diagram.add_node("root", "root")
  widget = Style([("shape", "box"), ("color", "gray"), ("style", "rounded")])
  for name in ["w1", "w2", "w3"] { diagram.add_node(name, "Widget", widget, inside: "ui") }
  diagram.add_node("lru", "lru", inside: "cache")
  edges: List<(Text, Text)> = [("root", "w1"), ("w1", "w2"), ("w2", "w3"), ("lru", "w2")]
  for (from, to) in edges {
    diagram.add_edge(from, to, style: Style([("color", "gray")]))
  }

  diagram
}

fn tree_without_edges(shape: Str = "record") -> Diagram<Text> {
  var diagram = Diagram<Text>.new()
  row: List<Field> = [Field { text: "l", point: "left" }, Field { text: "r", point: "right" }]
  diagram.add_record("tree", [row], Style([("shape", shape)]))
  for name in ["a", "b"] { diagram.add_node(name, name) }
  diagram
}

fn tree() -> Diagram<Text> {
  var diagram = tree_without_edges()
  diagram.add_edge("tree", "a", from_point: "left")
  diagram.add_edge("tree", "b", from_point: "right")
  diagram
}

fn red() -> Style { Style([("color", "red")]) }
fn thick_red() -> Style { Style([("color", "red"), ("penwidth", "3")]) }
fn yellow_fill() -> Style { Style([("style", "filled"), ("fillcolor", "yellow")]) }
fn red_octagon() -> Style { Style([("shape", "doubleoctagon"), ("color", "red")]) }
fn captioned() -> Style { Style([("color", ""), ("xlabel", `the "leak"`)]) }

const gray_widget = "color=gray label=Widget shape=box style=rounded"

// Everything that a node has, whether it's written on the node or comes from a default.
fn Drawing.look(self, id: Str) -> Text { listed(@nodes[id].settings) }

test "a suspect has the attributes of both styles, and nothing else changes" {
  view = read_dot(widgets().to_focused_dot(["w2"], 1, highlight: thick_red()))
  expect view.look("n2") == "color=red label=Widget penwidth=3 shape=box style=rounded"
  expect view.look("n1") == gray_widget and view.look("n3") == gray_widget
  expect view.look("n4") == "label=lru"

  var plain = read_dot(widgets().to_focused_dot(["w2"], 1))
  plain.nodes["n2"].settings = view.nodes["n2"].settings
  expect view == plain
}

test "every suspect gets the highlight, whose values replace its own whole" {
  dot = widgets().to_focused_dot(["w1", "w2", "w3", "lru", "w1"], 1, highlight: yellow_fill())
  expect dot == widgets().to_focused_dot(["w1", "w2", "w3", "lru"], 1, highlight: yellow_fill())
  view = read_dot(dot)
  for id in ["n1", "n2", "n3"] {
    expect view.look(id) == "color=gray fillcolor=yellow label=Widget shape=box style=filled"
  }

  expect view.look("n4") == "fillcolor=yellow label=lru style=filled"
  expect view.look("n0") == "label=root"
}

test "a box takes nothing from the highlight" {
  view = read_dot(widgets().to_focused_dot(["root"], 9, folded: ["ui"], highlight: red_octagon()))
  expect view.look("n0") == "color=red label=root shape=doubleoctagon"
  expect view.look("folded_1") == "color=blue label=ui\n3 nodes, 2 edges shape=box3d"
  expect view.look("n4") == "label=lru"
}

test "an empty value replaces the suspect's own too" {
  view = read_dot(widgets().to_focused_dot(["w2"], 0, folded: ["ui"], highlight: captioned()))
  expect view.look("n2") == `color= label=Widget shape=box style=rounded xlabel=the "leak"`
  expect view.nodes["n2"].inside == "cluster_1"
  expect view.subgraphs["cluster_1"].settings == Map.of_pairs([("label", "ui"), ("color", "blue")])
}

test "a highlighted record keeps its fields, and its edges leave where they did" {
  expect tree().to_focused_dot(["tree"], 1, highlight: red()).lines() == [
    `digraph {`,
    `  n0 [label="{{<p0_0>l|<p0_1>r}}", shape=record, color=red];`,
    `  n1 [label=a];`,
    `  n2 [label=b];`,
    `  n0:p0_0 -> n1;`,
    `  n0:p0_1 -> n2;`,
    `}`,
  ]
}

test "with no highlight, or one that sets nothing, a suspect is written like any other node" {
  dot = widgets().to_focused_dot(["w2"], 1)
  expect widgets().to_focused_dot(["w2"], 1, highlight: Style([])) == dot
  expect dot.lines() == [
    `digraph {`,
    `  more_0 [label="1 more edge", shape=plaintext];`,
    `  not_shown [label="Not shown: 1 node, 0 edges", shape=plaintext];`,
    `  subgraph cluster_1 {`,
    `    node [shape=box, color=gray, style=rounded];`,
    `    n1 [label=Widget];`,
    `    n2 [label=Widget];`,
    `    n3 [label=Widget];`,
    `    graph [label=ui, color=blue];`,
    `  }`,
    `  subgraph cluster_2 {`,
    `    n4 [label=lru];`,
    `    graph [label=cache];`,
    `  }`,
    `  more_0 -> n1 [style=dashed];`,
    `  edge [color=gray];`,
    `  n1 -> n2;`,
    `  n2 -> n3;`,
    `  n4 -> n2;`,
    `}`,
  ]
}

test "a highlight lasts for one view" {
  diagram = widgets()
  before = diagram.to_dot()
  _ = diagram.to_focused_dot(["w2"], 1, highlight: thick_red())
  _ = diagram.to_focused_dot(["w1", "w2", "w3", "lru", "w1"], 1, highlight: yellow_fill())
  _ = diagram.to_focused_dot(["root"], 9, folded: ["ui"], highlight: red_octagon())
  _ = diagram.to_focused_dot(["w2"], 0, folded: ["ui"], highlight: captioned())
  expect diagram.to_dot() == before

  view = read_dot(diagram.to_focused_dot(["w3"], 1, highlight: red()))
  expect view.look("n3") == "color=red label=Widget shape=box style=rounded"
  expect view.look("n2") == gray_widget
}

test "a record keeps its shape if an edge or a marker needs one of its fields" {
  own = each("record", "Mrecord")
  var diagram = tree_without_edges(own)
  if each(true, false) {
    diagram.add_edge("tree", "a", from_point: "left")
  } else {
    diagram.add_edge("a", "tree", to_point: "right")
  }

  (steps, shape) = (each(0, 1), each("doubleoctagon", ""))
  highlight = Style([("shape", shape), ("color", "red")])
  view = read_dot(diagram.to_focused_dot(["tree", "b"], steps, highlight: highlight))
  expect view.look("n0") == `color=red label={{<p0_0>l|<p0_1>r}} shape=` + own
  expect view.look("n2") == "color=red label=b shape={shape}"
  expect view.arrows == read_dot(diagram.to_focused_dot(["tree", "b"], steps)).arrows
}

test "any record takes a shape that has fields" {
  dot = tree().to_focused_dot(["tree"], 1, highlight: Style([("shape", "Mrecord")]))
  expect dot == tree().to_dot().replace("shape=record", "shape=Mrecord")
}

test "a record with no edge at a point takes any shape, and shows its fields as text" {
  var diagram = tree_without_edges()
  diagram.add_edge("tree", "a")
  view = read_dot(diagram.to_focused_dot(["tree"], 1, highlight: red_octagon()))
  expect view.look("n0") == "color=red label=l | r shape=doubleoctagon"
}
