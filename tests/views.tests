import dotgraph { Diagram }
import ./helpers { is_marker_or_note }
import ./reader { Drawing, read_dot, shown }

fn service() -> Diagram<Text> {
  var diagram = Diagram<Text>.new()
  diagram.add_cluster("web")
  diagram.add_cluster("data")
  diagram.add_cluster("sql", inside: "data")
  diagram.add_node("user", "user")
  for name in ["api", "auth"] { diagram.add_node(name, name, inside: "web") }
  diagram.add_node("cache", "cache", inside: "data")
  for name in ["pg", "disk"] { diagram.add_node(name, name, inside: "sql") }
  for name in ["log", "cron"] { diagram.add_node(name, name) }
  edges: List<(Text, Text)> = [
    ("user", "api"),
    ("api", "auth"),
    ("api", "cache"),
    ("api", "pg"),
    ("cron", "pg"),
    ("cache", "pg"),
    ("auth", "pg"),
    ("pg", "disk"),
    ("api", "log"),
    ("auth", "log"),
    ("pg", "log"),
  ]

  for (from, to) in edges { diagram.add_edge(from, to) }
  diagram
}

fn Drawing.label(self, id: Str) -> Text { shown(@nodes[id].settings["label"]) }

fn Drawing.labels(self) -> List<Text> {
  @nodes.keys()
    .filter(id => not is_marker_or_note(@nodes[id].settings))
    .map(id => @label(id))
    .sorted()
}

fn Drawing.frames(self) -> List<Text> {
  @subgraphs.values().filter_map(frame => frame.settings.get("label").map(shown)).sorted()
}

fn Drawing.edges(self) -> List<Text> { @joins().filter(join => not join.contains(" more edge")) }

fn Drawing.markers(self) -> List<Text> { @joins().filter(join => join.contains(" more edge")) }

fn Drawing.joins(self) -> List<Text> {
  @arrows.map(arrow => "{@label(arrow.from)} -> {@label(arrow.to)}")
}

test "a view has the nodes within its steps, their frames, and every edge between them" {
  view = read_dot(service().to_focused_dot(["api"], 1, :outward))
  expect view.labels() == ["api", "auth", "cache", "log", "pg"]
  expect view.frames() == ["data", "sql", "web"]
  expect view.edges() == [
    "api -> auth", "api -> cache", "api -> pg", "cache -> pg",
    "auth -> pg", "api -> log", "auth -> log", "pg -> log",
  ]

  expect view.markers() == ["1 more edge -> api", "1 more edge -> pg", "pg -> 1 more edge"]
  expect view.label("not_shown") == "Not shown: 3 nodes, 0 edges"
}

test "a suspect by itself keeps its identifier and its clusters" {
  expect service().to_focused_dot(["pg"], 0).lines() == [
    `digraph {`,
    `  more_0 [label="4 more edges", shape=plaintext];`,
    `  more_1 [label="2 more edges", shape=plaintext];`,
    `  not_shown [label="Not shown: 7 nodes, 5 edges", shape=plaintext];`,
    `  subgraph cluster_2 {`,
    `    subgraph cluster_3 {`,
    `      n4 [label=pg];`,
    `      graph [label=sql];`,
    `    }`,
    `    graph [label=data];`,
    `  }`,
    `  more_0 -> n4 [style=dashed];`,
    `  n4 -> more_1 [style=dashed];`,
    `}`,
  ]
}

test "a tie at the limit goes to the nodes added first" {
  view = read_dot(service().to_focused_dot(["disk"], 9, :inward, limit: 4))
  expect view.labels() == ["api", "auth", "disk", "pg"]
  expect view.edges() == ["api -> auth", "api -> pg", "auth -> pg", "pg -> disk"]
  expect view.markers() == [
    "1 more edge -> api",
    "api -> 2 more edges",
    "2 more edges -> pg",
    "auth -> 1 more edge",
    "pg -> 1 more edge",
  ]

  expect view.label("not_shown") == "Not shown: 4 nodes, 0 edges"
}

test "a box counts only its kept nodes, and the edges between them" {
  view = read_dot(service().to_focused_dot(["user"], 2, :outward, folded: ["data"]))
  box = "data\n2 of 3 nodes, 1 edge"
  expect view.labels() == ["api", "auth", box, "log", "user"] and view.frames() == ["web"]
  expect view.edges() == [
    "user -> api",
    "api -> auth",
    "api -> {box}",
    "auth -> {box}",
    "api -> log",
    "auth -> log",
    "{box} -> log",
  ]

  expect view.arrows.filter_map(arrow => arrow.settings.get("label")) == ["2 edges"]
  expect view.arrows.any(arrow => {
    arrow.from == "n1" and arrow.to == "folded_2" and arrow.settings.has("label")
  })

  expect view.markers() == ["1 more edge -> {box}", "{box} -> 1 more edge"]
  expect view.label("not_shown") == "Not shown: 2 nodes, 0 edges"
}

test "a cluster that holds a suspect stays open, and one inside it still folds" {
  dot = service().to_focused_dot(["cache"], 1_000_000_000, :both, folded: ["data", "sql"])
  expect dot == service().to_folded_dot(["sql"]) and dot.contains(`sql\n2 nodes, 1 edge`)
  expect service().to_focused_dot(["disk"], 9, folded: ["data", "sql"]) == service().to_dot()
}

test "a folded cluster with no kept node has no box" {
  expect service().to_focused_dot(["pg"], 0, folded: ["web"]) == service().to_focused_dot(["pg"], 0)
}

test "suspects are kept beyond the limit, and repeating one changes nothing" {
  dot = service().to_focused_dot(["user", "disk", "user"], 3, limit: 1)
  expect dot == service().to_focused_dot(["disk", "user"], 3, limit: 1)
  view = read_dot(dot)
  expect view.labels() == ["disk", "user"] and view.frames() == ["data", "sql"]
  expect view.edges() == [] and view.markers() == ["user -> 1 more edge", "1 more edge -> disk"]
  expect view.label("not_shown") == "Not shown: 6 nodes, 9 edges"
}

test "a view has no frame or box for an empty cluster, though the whole picture does" {
  var diagram = service()
  diagram.add_cluster("void", inside: "web")
  expect diagram.to_focused_dot(["api"], 9) == service().to_dot()
  expect diagram.to_focused_dot(["api"], 9, folded: ["void"]) == service().to_dot()
  expect diagram.to_dot().contains("void")
}

test "a view that makes no sense is refused" {
  diagram = service()
  expect diagram.to_focused_dot([], 1) fails :no_suspects
  expect diagram.to_focused_dot(["api", "ghost"], 1) fails :unknown_suspect
  expect diagram.to_focused_dot(["api"], 1, folded: ["nowhere"]) fails :unknown_cluster("nowhere")
  expect diagram.to_focused_dot(["api"], -1) fails :negative_steps
  expect diagram.to_focused_dot(["api"], 1, limit: -1) fails :negative_limit
}

test "views and refusals leave the diagram as it was" {
  diagram = service()
  before = diagram.to_dot()
  for suspects in [List<Text>(), ["api"], ["api", "ghost"], ["user", "disk", "user"]] {
    for count in -1..5 {
      _ = diagram.to_focused_dot(suspects, count, :outward, folded: ["data", "sql"]) catch _ {}
      _ = diagram.to_focused_dot(suspects, 9, :inward, limit: count) catch _ {}
      _ = diagram.to_focused_dot(suspects, count, folded: ["nowhere"]) catch _ {}
    }
  }

  expect diagram.to_dot() == before
}
