// Writes a diagram far larger than anyone could look at, whole, folded and focused, to show that
// the work grows no faster than the diagram does, and that nothing is confused when positions are
// large.
import dotgraph { Diagram, Field, Style }

const clusters = 10_000
const nodes = 200_000
const edges = 600_000

fn parent_of(cluster: Int) -> Int? {
  if cluster < 10 { none } else { cluster / 10 }
}

fn target_of(edge: Int) -> Int { edge * 7919 % 199_999 }

fn build() -> Diagram<Int> {
  var diagram = Diagram<Int>.new()
  for n in 0..clusters {
    parent: Text? = parent_of(n).map(outer => "c{outer}")
    diagram.add_cluster("c{n}", inside: parent)
  }

  for n in 0..nodes {
    rows: List<List<Field>> = [[Field { text: "object {n}" }], [Field { text: "", point: "out" }]]
    style = Style([("color", "gray{n % 7}"), ("fontname", "Arial"), ("tooltip", "at {n}")])
    diagram.add_record(n, rows, style, inside: "c{n % clusters}")
  }

  dashed = Style([("style", "dashed")])
  bold = Style([("style", "bold")])
  for n in 0..edges {
    diagram.add_edge(n % nodes, target_of(n), "", if n % 7 == 0 { bold } else { dashed }, "out")
  }

  diagram
}

// Adds up the edges that are drawn, and the counts on combined edges, boxes, markers and the note.
fn edges_shown(dot: Str) -> Int {
  dot.lines().sum(line => {
    (before, after) = line.replace(" more edge", " edge").cut_text(" edge")
    if after is none or before.is_blank() {
      return if line.contains(" -> ") and not line.contains("more_") { 1 } else { 0 }
    }

    count = before.replace("\"", " ").words().last() else panic("no count in {line}")
    count.replace(",", "").to_int() else panic("a bad count in {line}")
  })
}

fn number_between(line: Str, before: Str, after: Str) -> Int? {
  rest = try line.cut_text(before).1
  rest.cut_text(after).0.replace(",", "").to_int()
}

fn id_of(diagram: Diagram<Int>, node: Int) -> Text {
  diagram.id_of(node) else panic("every node was added")
}

// Each node is drawn with its own identifier and tooltip or is counted in a box or the note, no
// identifier is declared twice, and each edge joins two that are declared.
fn check_identifiers(diagram: Diagram<Int>, dot: Str) {
  var declared = Set<Str>(), nodes_shown = 0
  for line in dot.lines() {
    match line.trim_suffix(";").words().list() {
      ["subgraph", id, ..] => if not declared.add(id) { panic("declared twice: {line}") }
      [from, "->", to, ..] => {
        if not (declared.has(from.cut(':').0) and declared.has(to)) { panic("a loose end: {line}") }
      }
      ["digraph" | "graph" | "node" | "edge" | "}", ..] => {}
      [id, ..] => {
        if not declared.add(id) { panic("declared twice: {line}") }
        if number_between(line, "object ", "|") is some(n) {
          if id != id_of(diagram, n) or not line.contains("\"at {n}\"") { panic("not {n}: {line}") }
          nodes_shown += 1
        } else if id == "not_shown" {
          nodes_shown += number_between(line, ": ", " node") else panic("no count in {line}")
        } else if not id.starts_with("more_") {
          nodes_shown += number_between(line, `\n`, " ") else panic("no count in {line}")
        }
      }
      [] => panic("a blank line")
    }
  }

  if nodes_shown != nodes { panic("the nodes don't add up") }
}

// With nothing folded, each edge is drawn in its turn, between its own nodes and in its own style.
fn check_edges(diagram: Diagram<Int>, dot: Str) {
  for n, line in dot.lines().filter(line => line.contains(" -> ")) {
    style = if n % 7 == 0 { " [style=bold]" } else { "" }
    wanted = "{id_of(diagram, n % nodes)}:p1_0 -> {id_of(diagram, target_of(n))}{style};"
    if line.trim() != wanted { panic("{line} should be {wanted}") }
  }
}

// Each frame has its own label and is inside its parent's, and each node is in its cluster's frame.
fn check_frames(dot: Str) {
  var open = List<Int>()
  for line in dot.lines() {
    if number_between(line, "subgraph cluster_", " ") is some(position) {
      cluster = position - 1
      if open.last() != parent_of(cluster) { panic("in the wrong frame: {line}") }
      open.push(cluster)
    } else if number_between(line, "object ", "|") is some(n) {
      if open.last() != n % clusters { panic("in the wrong frame: {line}") }
    } else if number_between(line, "graph [label=c", "]") is some(cluster) {
      if open.pop() != cluster { panic("on the wrong frame: {line}") }
    }
  }
}

fn check_view(diagram: Diagram<Int>, limit: Int, folded: [Text]) {
  start = Clock.monotonic()
  dot = diagram.to_focused_dot([5, 150_000], 1_000_000_000, limit: limit, folded: folded)
  Console.print("wrote a view of {dot.size} bytes in {Clock.monotonic() - start}")
  if edges_shown(dot) != edges { panic("the edges don't add up") }
  if dot.count("fontname") > clusters { panic("the font wasn't factored out") }
  left_out = number_between(dot, "Not shown: ", " node") else 0
  if left_out != nodes - limit { panic("{left_out} nodes were left out") }
  check_identifiers(diagram, dot)
  check_frames(dot)
}

// The suspects are the multiples of `spacing`. Every node has an edge at a point, so it's still a
// record.
fn check_highlight(diagram: Diagram<Int>, spacing: Int) {
  suspects = List.filled_by(nodes.ceil_div(spacing), n => n * spacing)
  highlight = Style([("shape", "octagon"), ("penwidth", "3")])
  start = Clock.monotonic()
  dot = diagram.to_focused_dot(suspects, 1_000_000_000, highlight: highlight)
  Console.print("highlighted {suspects.size} suspects in {Clock.monotonic() - start}")
  if dot.contains("octagon") { panic("a record lost its fields") }
  check_identifiers(diagram, dot)
  check_edges(diagram, dot)

  var is_default: List<Bool> = [false]  // For each open frame, whether `penwidth` is a default.
  for line in dot.lines() {
    is_thick = line.contains("penwidth=3") or is_default.last() == true
    match line.words().first() else panic("a blank line") {
      "subgraph" => is_default.push(is_thick)
      "node" => is_default[is_default.size - 1] = is_thick
      "}" => _ = is_default.pop()
      else => if number_between(line, "object ", "|") is some(n) {
        if is_thick != (n % spacing == 0) { panic("wrongly highlighted or not: {line}") }
      }
    }
  }
}

// Each node is a step farther and a cluster deeper than the last, so a search that went over the
// edges at each step, or up through the clusters from each node, would never finish.
fn check_deep_chain() {
  var diagram = Diagram<Int>.new()
  for n in 0..nodes {
    parent: Text? = if n == 0 { none } else { "c{n - 1}" }
    diagram.add_cluster("c{n}", inside: parent)
    diagram.add_node(n, "", inside: "c{n}")
  }

  for n in 1..nodes {
    for _ in 0..3 { diagram.add_edge(n - 1, n) }
  }

  start = Clock.monotonic()
  dot = diagram.to_focused_dot([0], nodes - 2, :outward, folded: ["c0", "c1"])
  Console.print("wrote a view of the chain in {Clock.monotonic() - start}")
  for wanted in ["199,998 of 199,999 nodes, 599,991 edges", "3 more edges", "1 node, 0 edges"] {
    if not dot.contains(wanted) { panic("{wanted} isn't in {dot}") }
  }
}

// On a dark diagram, the even nodes are in one box and the odd ones in another. Each edge goes from
// the first to the second, and they're of four kinds.
fn check_kinds_of_edge() {
  var diagram = Diagram<Int>.new(style: Style([("bgcolor", "black"), ("fontcolor", "white")]))
  for n in 0..2 { diagram.add_cluster("c{n}") }
  for n in 0..nodes { diagram.add_node(n, "", inside: "c{n % 2}") }
  for n in 0..edges {
    style = match n % 4 {
      0 => Style([("tooltip", "{n}")])
      1 => Style([("dir", "back")])
      2 => Style([("style", "invis,setlinewidth({n})")])
      else => Style([("colorscheme", "blues9")])
    }

    diagram.add_edge(2 * n % nodes, (2 * n + 1) % nodes, style: style)
  }

  folded = diagram.to_folded_dot(["c0", "c1"])
  for kind in ["", ", dir=back", ", style=invis", ", colorscheme=blues9"] {
    wanted = "folded_1 -> folded_2 [label=\"150,000 edges\"{kind}];"
    if not folded.contains(wanted) { panic("{wanted} isn't in {folded}") }
  }

  view = diagram.to_focused_dot(List.filled_by(nodes / 2, n => 2 * n), 0)
  if view.count(`"6 more edges", shape=plaintext, fontcolor=white]`) != nodes / 2
      or view.count("[style=dashed, color=white]") != nodes / 2 {
    panic("a marker is missing, or can't be seen")
  }
}

fn main() {
  diagram = build()
  every_cluster = List.filled_by(clusters, n => "c{n}")
  for folded in [0, 8, clusters] {
    start = Clock.monotonic()
    dot = diagram.to_folded_dot(every_cluster[..folded])
    Console.print("wrote {dot.size} bytes in {Clock.monotonic() - start}")
    if edges_shown(dot) != edges { panic("the edges don't add up") }
    if dot.count("fontname") > clusters { panic("the font wasn't factored out") }
    check_identifiers(diagram, dot)
    check_frames(dot)
    if folded == 0 { check_edges(diagram, dot) }
  }

  for limit in [100, nodes / 2, nodes - 1] { check_view(diagram, limit, []) }
  check_view(diagram, nodes / 2, every_cluster)
  for spacing in [1, 3] { check_highlight(diagram, spacing) }
  check_deep_chain()
  check_kinds_of_edge()
}
