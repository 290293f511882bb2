// Which rerouted edges are combined, and what the combined edge has.
import dotgraph { Style }
import ./helpers { listed, three_nodes }
import ./reader { read_dot }

// Everything that each edge from a to the box has, whether it's written on it or is a default.
fn edges_to_box(dot: Str) -> List<Text> {
  read_dot(dot).arrows.map(arrow => {
    expect arrow.from == "n0" and arrow.to == "folded_1"
    listed(arrow.settings)
  })
}

test "edges that point different ways stay apart" {
  var diagram = three_nodes()
  diagram.add_edge("a", "b", style: Style([("dir", "back")]))
  diagram.add_edge("a", "c", style: Style([("dir", "none")]))
  expect edges_to_box(diagram.to_folded_dot(["k"])) == ["dir=back", "dir=none"]
}

test "edges with the same dir combine, and one that's missing or empty is forward" {
  var diagram = three_nodes()
  for to in ["b", "c"] { diagram.add_edge("a", to, "calls", Style([("dir", "back")])) }
  diagram.add_edge("a", "b")
  for dir in ["forward", ""] { diagram.add_edge("a", "c", style: Style([("dir", dir)])) }
  for dot in [diagram.to_folded_dot(["k"]), diagram.to_focused_dot(["a"], 1, folded: ["k"])] {
    expect edges_to_box(dot) == ["dir=back label=calls (2 edges)", "label=3 edges"]
  }
}

test "an invisible edge only combines with other invisible ones, and is still counted" {
  invisible = Style([("style", "invis")])
  var diagram = three_nodes()
  diagram.add_edge("a", "b", "owns")
  diagram.add_edge("a", "c", style: invisible)
  expect edges_to_box(diagram.to_folded_dot(["k"])) == ["label=owns", "style=invis"]

  diagram.add_edge("a", "b", style: Style([("style", "dashed,invis")]))
  diagram.add_edge("b", "c", style: invisible)
  dot = diagram.to_folded_dot(["k"])
  expect edges_to_box(dot) == ["label=owns", "label=2 edges style=invis"]
  expect read_dot(dot).nodes["folded_1"].settings["label"] == `k\n2 nodes, 1 edge`
  expect diagram.to_focused_dot(["a"], 0).lines() == [
    `digraph {`,
    `  more_0 [label="3 more edges", shape=plaintext];`,
    `  not_shown [label="Not shown: 2 nodes, 1 edge", shape=plaintext];`,
    `  n0 [label=a];`,
    `  n0 -> more_0 [style=dashed];`,
    `}`,
  ]
}

test "invisible edges keep a style that they agree on, and a view's steps follow them" {
  var diagram = three_nodes()
  for to in ["b", "c"] {
    diagram.add_edge("a", to, style: Style([("style", "dashed,invis")]))
  }

  expect edges_to_box(diagram.to_focused_dot(["a"], 1, folded: ["k"]))
    == ["label=2 edges style=dashed,invis"]
}

test "edges in different color schemes stay apart" {
  var diagram = three_nodes()
  for (to, scheme) in [("b", "blues9"), ("c", "reds9"), ("c", "blues9")] {
    diagram.add_edge("a", to, style: Style([("color", "7"), ("colorscheme", scheme)]))
  }

  expect edges_to_box(diagram.to_folded_dot(["k"]))
    == ["color=7 colorscheme=blues9 label=2 edges", "color=7 colorscheme=reds9"]
}

test "a missing color scheme is the same as an empty one" {
  var diagram = three_nodes()
  diagram.add_edge("a", "b", style: Style([("color", "red"), ("colorscheme", "")]))
  diagram.add_edge("a", "c", style: Style([("color", "red")]))
  expect edges_to_box(diagram.to_folded_dot(["k"])) == ["color=red label=2 edges"]
}

test "a missing color scheme isn't the same as x11" {
  var diagram = three_nodes()
  diagram.add_edge("a", "b", style: Style([("colorscheme", "x11")]))
  diagram.add_edge("a", "c")
  expect edges_to_box(diagram.to_folded_dot(["k"])) == ["colorscheme=x11", ""]
}

test "a combined edge has no color if its edges differ, even on a dark diagram" {
  var diagram = three_nodes(Style([("bgcolor", "black"), ("fontcolor", "white")]))
  diagram.add_edge("a", "b", style: Style([("color", "red"), ("fontcolor", "white")]))
  diagram.add_edge("a", "c", style: Style([("color", "green"), ("fontcolor", "white")]))
  expect edges_to_box(diagram.to_folded_dot(["k"])) == ["fontcolor=white label=2 edges"]
}
