// What a view's markers, their edges and its note take from the diagram's style.
import dotgraph { Style }
import ./helpers { listed, three_nodes }
import ./reader { read_dot }

fn view_on_black(style: [(Str, Str)]) -> Text {
  var on_black = Style(style)
  on_black.set("bgcolor", "black")
  var diagram = three_nodes(on_black)
  diagram.add_edge("a", "b")
  diagram.to_focused_dot(["a"], 0, highlight: Style([("fontcolor", "red")]))
}

// Everything that each node has, and then each edge.
fn looks(dot: Str) -> List<Text> {
  view = read_dot(dot)
  view.nodes.map((_, node) => listed(node.settings)) + view.arrows.map(it => listed(it.settings))
}

test "markers, their edges and the note have the diagram's font color" {
  expect looks(view_on_black([("fontcolor", "white")])) == [
    "fontcolor=white label=1 more edge shape=plaintext",
    "fontcolor=white label=Not shown: 2 nodes, 0 edges shape=plaintext",
    "fontcolor=red label=a",
    "color=white style=dashed",
  ]
}

test "they have the scheme of that color too" {
  expect looks(view_on_black([("colorscheme", "blues9"), ("fontcolor", "2")])) == [
    "colorscheme=blues9 fontcolor=2 label=1 more edge shape=plaintext",
    "colorscheme=blues9 fontcolor=2 label=Not shown: 2 nodes, 0 edges shape=plaintext",
    "fontcolor=red label=a",
    "color=2 colorscheme=blues9 style=dashed",
  ]
}

test "with a font color that's missing or empty, they take nothing" {
  is_empty = each(false, true)
  var style: List<(Str, Str)> = [("colorscheme", "blues9")]
  if is_empty { style.push(("fontcolor", "")) }
  expect view_on_black(style).lines() == [
    `digraph {`,
    `  more_0 [label="1 more edge", shape=plaintext];`,
    `  not_shown [label="Not shown: 2 nodes, 0 edges", shape=plaintext];`,
    `  n0 [label=a, fontcolor=red];`,
    `  n0 -> more_0 [style=dashed];`,
    `  graph [colorscheme=blues9, `
      + (if is_empty { `fontcolor="", ` } else { "" })
      + `bgcolor=black];`,
    `}`,
  ]
}
