// Shows that a long value, or a style that's large in any other way, costs about the same time and
// memory however many clusters there are.
import dotgraph { Diagram, Style }
import random
import unix { Process }

const clusters = 50_000

// These allow for writing the value, and for a busy machine. A value of 30,000 bytes that's copied
// for each cluster takes 1,500 MB, and a third of a second.
const spare_time = 80ms
const spare_bytes = 50_000_000

// The peak is the whole program's so far, so a call is measured after the one that it's held to.
data Cost { dot: Text, time: Duration, peak_bytes: Int }

fn usage() -> (Duration, Int) {
  :ok(user, system, peak_bytes) = Process.resource_usage() else panic("no usage to measure")
  (Duration.from_ms((user + system) / 1000), peak_bytes)
}

// The time is the processor's, and the least of three tries.
fn cost_of<E>(draw: fn() -> Text fails E) -> Cost {
  var dot = "", times = List<Duration>()
  for _ in 0..3 {
    start = usage().0
    dot = draw()
    times.push(usage().0 - start)
  }

  Cost { dot, time: times.min() else panic("it was tried"), peak_bytes: usage().1 }
}

Cost is Shown {
  fn text(self) -> Text { "{@time} and {@peak_bytes / 1_000_000} MB" }
}

fn check_about_the_same(what: Str, long: Cost, short: Cost) {
  Console.print("{what}: {long}, against {short}")
  if long.time > short.time * 2 + spare_time or long.peak_bytes > short.peak_bytes + spare_bytes {
    panic("{what} took {long}, against {short}")
  }
}

fn report(bytes: Size) -> Text { "x".repeat(bytes) }

// Returns the text with each report of this size as the word "report".
fn abridged(dot: Str, bytes: Size) -> Text {
  dot.replace(`" + "`, "").replace("\"{report(bytes)}\"", "report").replace(report(bytes), "report")
}

type Bulk = long_value | long_name | many_attributes

// A comb is a chain of nested clusters, each of which also holds a cluster that ends there.
type Tree = side_by_side | chain | comb | tangle

// What each cluster holds. A rival has its own value for the attribute that every style sets.
type Filling = nothing | plain_node | rival | rival_if_innermost

type Layout { tree: Tree, filling: Filling, is_deep: Bool }

const tree_size = 10_000

fn bulky(bulk: Bulk?) -> Style {
  var style = Style([("tooltip", if bulk == :long_value { report(200_000) } else { "short" })])
  if bulk == :long_name { style.set(report(200_000), "x") }
  if bulk == :many_attributes {
    for n in 0..1000 { style.set("a{n}", "x") }
  }

  style
}

fn Tree.parents(self) -> List<Int?> {
  var rng = random.new(5)
  List.filled_by(tree_size, n => match self {
    :side_by_side => none
    :chain => Size.of(n - 1)
    :comb => Size.of(n / 2 * 2 - 1)
    :tangle => Size.of(n - 1 - rng.below(8))
  })
}

// The diagram, a cluster, the nodes 0 and 1 and two edges have the style. Those nodes are at the
// top level, or else in the last cluster.
fn Layout.build(self, style: Style) -> Diagram<Int> {
  parents = @tree.parents()
  outer = Set.of(parents.filter_map(parent => parent))
  var diagram = Diagram<Int>.new(style: style)
  for n, parent in parents {
    inside: Text? = parent.map(at => "c{at}")
    diagram.add_cluster("c{n}", style: if n == 1 { style } else { Style.plain() }, inside: inside)
  }

  home: Text? = if @is_deep { "c{tree_size - 1}" } else { none }
  for n in 0..2 { diagram.add_node(n, "", style, home) }
  for n in 0..tree_size {
    if @filling == :nothing or (@filling == :rival_if_innermost and outer.has(n)) { continue }
    own = if @filling == :plain_node { Style.plain() } else { Style([("tooltip", "at {n}")]) }
    diagram.add_node(2 + n, "", own, "c{n}")
    diagram.add_edge(0, 2 + n)
  }

  for _ in 0..2 { diagram.add_edge(0, 1, style: style) }
  diagram
}

fn Layout.cost(self, style: Style) -> Cost {
  diagram = @build(style)
  cost_of(() => {
    diagram.to_dot()
      + diagram.to_folded_dot(["c1"])
      + diagram.to_focused_dot([0, 1], 0, highlight: style)
  })
}

fn check_layout(layout: Layout) {
  small = layout.cost(bulky(none))
  for bulk in Bulk.all {
    what = "{bulk}, {layout.tree}, {layout.filling}, deep: {layout.is_deep}"
    check_about_the_same(what, layout.cost(bulky(bulk)), small)
  }
}

type Place = beside_empty_clusters | innermost | beside_a_box

fn two_nodes(place: Place, bytes: Size) -> Diagram<Int> {
  style = Style([("tooltip", report(bytes))])
  var diagram = Diagram<Int>.new(), last: Text? = none
  if place == :beside_a_box { diagram.add_cluster("box", style: style) }
  for n in 0..clusters {
    match place {
      :beside_empty_clusters => diagram.add_cluster("c{n}")
      :innermost => {
        diagram.add_cluster("c{n}", inside: last)
        last = "c{n}"
      }
      :beside_a_box => {
        diagram.add_cluster("c{n}", inside: "box")
        diagram.add_node(2 + n, "", inside: "c{n}")
      }
    }
  }

  for n in 0..2 { diagram.add_node(n, "leak", style, inside: last) }
  diagram
}

fn cost_of_two_nodes(place: Place, bytes: Size) -> Cost {
  diagram = two_nodes(place, bytes)
  cost_of(() => if place == :beside_a_box {
    diagram.to_folded_dot(["box"])
  } else {
    diagram.to_dot()
  })
}

fn check_two_nodes(place: Place) {
  short = cost_of_two_nodes(place, 10)
  long = cost_of_two_nodes(place, 30_000)
  check_about_the_same("two nodes, {place}", long, short)

  dot = abridged(long.dot, 30_000)
  if dot != abridged(short.dot, 10) { panic("the texts differ by more than the tooltip") }
  lines = dot.lines().map(line => line.trim()).join("\n")
  if dot.count("tooltip") != 1 or not lines.contains("node [tooltip=report];\nn") {
    panic("the tooltip isn't one default, beside the nodes")
  }
}

fn check_view_of_two_suspects() {
  var diagram = Diagram<Int>.new()
  for n in 0..200_000 {
    diagram.add_cluster("c{n}")
    diagram.add_node(n, "", inside: "c{n}")
  }

  for n in 0..600_000 { diagram.add_edge(n % 200_000, n * 7919 % 199_999) }

  var views = List<Cost>()
  for bytes in [10, 30_000, 60_000] {
    highlight = Style([("color", "red"), ("tooltip", report(bytes))])
    view = cost_of(() => diagram.to_focused_dot([0, 1], 0, highlight: highlight))
    if views.first() is some(short) { check_about_the_same("a view, {bytes} bytes", view, short) }
    dot = abridged(view.dot, bytes)
    if dot != view_of_two_suspects.join("\n") + "\n" { panic("not the view: {dot}") }
    views.push(view)
  }

  whole = cost_of(() => diagram.to_dot())
  Console.print("the whole picture: {whole}")
  if views.any(view => view.time > whole.time or view.peak_bytes >= whole.peak_bytes) {
    panic("a view took more than the whole picture")
  }
}

const view_of_two_suspects: List<Text> = [
  `digraph {`,
  `  more_0 [label="3 more edges", shape=plaintext];`,
  `  more_1 [label="3 more edges", shape=plaintext];`,
  `  more_2 [label="3 more edges", shape=plaintext];`,
  `  more_3 [label="2 more edges", shape=plaintext];`,
  `  not_shown [label="Not shown: 199,998 nodes, 599,988 edges", shape=plaintext];`,
  `  node [color=red, tooltip=report];`,
  `  subgraph cluster_1 {`,
  `    n0 [label=""];`,
  `    graph [label=c0];`,
  `  }`,
  `  subgraph cluster_2 {`,
  `    n1 [label=""];`,
  `    graph [label=c1];`,
  `  }`,
  `  n1 -> more_0 [style=dashed];`,
  `  more_1 -> n1 [style=dashed];`,
  `  more_2 -> n0 [style=dashed];`,
  `  n0 -> more_3 [style=dashed];`,
  `  n0 -> n0;`,
  `}`,
]

fn main() {
  for tree in Tree.all {
    for filling in Filling.all {
      for is_deep in [false, true] { check_layout(Layout { tree, filling, is_deep }) }
    }
  }

  for place in Place.all { check_two_nodes(place) }
  check_view_of_two_suspects()
}
