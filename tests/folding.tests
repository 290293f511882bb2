import dotgraph { Diagram, Field, Style }
import ./helpers { three_nodes }

fn shop() -> Diagram<Text> {
  var diagram = Diagram<Text>.new()
  diagram.add_cluster("backend")
  diagram.add_cluster("storage", inside: "backend")
  diagram.add_node("app", "App")
  diagram.add_node("api", "API", inside: "backend")
  diagram.add_node("db", "Database", inside: "storage")
  diagram.add_node("disk", "Disk", inside: "storage")
  diagram.add_edge("app", "api", "calls")
  diagram.add_edge("api", "db", "uses", Style([("style", "bold"), ("color", "red")]))
  diagram.add_edge("api", "disk", "uses", Style([("style", "bold"), ("color", "blue")]))
  diagram.add_edge("db", "disk")
  diagram.add_edge("db", "app", "pushes", Style([("color", "green")]))
  diagram.add_edge("app", "disk", "uploads")
  diagram
}

test "a folded cluster becomes a box in its parent, and its edges are rerouted and counted" {
  expect shop().to_folded_dot(["storage"]).lines() == [
    `digraph {`,
    `  n0 [label=App];`,
    `  subgraph cluster_1 {`,
    `    n1 [label=API];`,
    `    folded_2 [label="storage\n2 nodes, 1 edge", shape=box3d];`,
    `    graph [label=backend];`,
    `  }`,
    `  n0 -> n1 [label=calls];`,
    `  n1 -> folded_2 [label="uses (2 edges)", style=bold];`,
    `  folded_2 -> n0 [label=pushes, color=green];`,
    `  n0 -> folded_2 [label=uploads];`,
    `}`,
  ]
}

test "a box hides the clusters inside it, whether or not they're folded too" {
  expect shop().to_folded_dot(["backend", each("backend", "storage")]).lines() == [
    `digraph {`,
    `  n0 [label=App];`,
    `  folded_1 [label="backend\n3 nodes, 3 edges", shape=box3d];`,
    `  n0 -> folded_1 [label="2 edges"];`,
    `  folded_1 -> n0 [label=pushes, color=green];`,
    `}`,
  ]
}

test "only clusters that exist can be folded" {
  expect shop().to_folded_dot(["storage", "api"]) fails :unknown_cluster("api")
  expect shop().to_folded_dot([]) == shop().to_dot()
}

test "the names to fold can be worked out at run time" {
  names: List<Text> = ["stor" + "age"]
  expect shop().to_folded_dot(names) == shop().to_folded_dot(["storage"])
}

test "an empty cluster with no label folds into a box of counts" {
  var diagram = Diagram<Int>.new()
  diagram.add_cluster("void", label: "")
  expect diagram.to_folded_dot(["void"]).contains(`folded_1 [label="0 nodes, 0 edges"`)
}

test "an edge keeps its point on a visible node, and loses it on a hidden one" {
  rows: List<List<Field>> = [[Field { text: "a", point: "a" }, Field { text: "b", point: "b" }]]
  var diagram = Diagram<Int>.new()
  diagram.add_cluster("heap")
  diagram.add_record(1, rows)
  diagram.add_record(2, rows, inside: "heap")
  diagram.add_edge(1, 2, from_point: "a", to_point: "a")
  diagram.add_edge(1, 2, from_point: "b", to_point: "a")
  diagram.add_edge(1, 2, from_point: "a", to_point: "b")
  expect diagram.to_folded_dot(["heap"]).lines().filter(line => line.contains("->"))
    == [`  n0:p0_0 -> folded_1 [label="2 edges"];`, `  n0:p0_1 -> folded_1;`]
}

test "lhead is written as given, even if its cluster is folded" {
  var diagram = three_nodes(Style([("compound", "true")]))
  diagram.add_edge("a", "b", style: Style([("lhead", "cluster_1")]))
  dot = diagram.to_folded_dot(["k"])
  expect dot.lines().has("  n0 -> folded_1 [lhead=cluster_1];") and not dot.contains("subgraph")
}
