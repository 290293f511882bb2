// Where a view's markers are attached, and how they, their edges and the note look.
import dotgraph { Diagram, Field, Style }
import ./helpers { listed, three_nodes }
import ./reader { read_dot }

test "each point of a record has its own markers, and so do edges with no point" {
  var diagram = Diagram<Text>.new()
  row: List<Field> = [Field { text: "l", point: "left" }, Field { text: "r", point: "right" }]
  diagram.add_record("tree", [row])
  for name in ["a", "b", "c"] { diagram.add_node(name, name) }
  for to in ["a", "b"] { diagram.add_edge("tree", to, from_point: "left") }
  for to in ["c", "tree"] { diagram.add_edge("tree", to, from_point: "right") }
  diagram.add_edge("tree", "c")
  diagram.add_edge("a", "a")
  expect diagram.to_focused_dot(["tree"], 0).lines() == [
    `digraph {`,
    `  more_0 [label="2 more edges", shape=plaintext];`,
    `  more_1 [label="1 more edge", shape=plaintext];`,
    `  more_2 [label="1 more edge", shape=plaintext];`,
    `  not_shown [label="Not shown: 3 nodes, 1 edge", shape=plaintext];`,
    `  n0 [label="{{<p0_0>l|<p0_1>r}}", shape=record];`,
    `  n0:p0_0 -> more_0 [style=dashed];`,
    `  n0:p0_1 -> more_1 [style=dashed];`,
    `  n0 -> more_2 [style=dashed];`,
    `  n0:p0_1 -> n0;`,
    `}`,
  ]
}

test "markers and the note take nothing from the defaults, and don't stop them being declared" {
  red = Style([("color", "red"), ("style", "bold")])
  var diagram = Diagram<Int>.new()
  for n in 0..4 { diagram.add_node(n, "x", red) }
  for n in 0..3 { diagram.add_edge(n, n + 1, "next", red) }
  dot = diagram.to_focused_dot([0], 2)
  expect dot.count("color=red") == 2

  view = read_dot(dot)
  for id in ["more_0", "not_shown"] { expect view.nodes[id].settings.keys() == ["label", "shape"] }
  expect view.arrows.map(arrow => arrow.settings.values())
    == [["dashed"], ["red", "bold", "next"], ["red", "bold", "next"]]
}

fn view_on_black(style: [(Str, Str)]) -> Text {
  var on_black = Style(style)
  on_black.set("bgcolor", "black")
  var diagram = three_nodes(on_black)
  diagram.add_edge("a", "b")
  diagram.to_focused_dot(["a"], 0, highlight: Style([("fontcolor", "red")]))
}

// Everything that each node has, and then each edge.
fn looks(dot: Str) -> List<Text> {
  view = read_dot(dot)
  view.nodes.map((_, node) => listed(node.settings)) + view.arrows.map(it => listed(it.settings))
}

test "markers, their edges and the note have the diagram's font color" {
  expect looks(view_on_black([("fontcolor", "white")])) == [
    "fontcolor=white label=1 more edge shape=plaintext",
    "fontcolor=white label=Not shown: 2 nodes, 0 edges shape=plaintext",
    "fontcolor=red label=a",
    "color=white style=dashed",
  ]
}

test "they have the scheme of that color too" {
  expect looks(view_on_black([("colorscheme", "blues9"), ("fontcolor", "2")])) == [
    "colorscheme=blues9 fontcolor=2 label=1 more edge shape=plaintext",
    "colorscheme=blues9 fontcolor=2 label=Not shown: 2 nodes, 0 edges shape=plaintext",
    "fontcolor=red label=a",
    "color=2 colorscheme=blues9 style=dashed",
  ]
}

test "with a font color that's missing or empty, they take nothing" {
  is_empty = each(false, true)
  var style: List<(Str, Str)> = [("colorscheme", "blues9")]
  if is_empty { style.push(("fontcolor", "")) }
  expect view_on_black(style).lines() == [
    `digraph {`,
    `  more_0 [label="1 more edge", shape=plaintext];`,
    `  not_shown [label="Not shown: 2 nodes, 0 edges", shape=plaintext];`,
    `  n0 [label=a, fontcolor=red];`,
    `  n0 -> more_0 [style=dashed];`,
    `  graph [colorscheme=blues9, `
      + (if is_empty { `fontcolor="", ` } else { "" })
      + `bgcolor=black];`,
    `}`,
  ]
}
