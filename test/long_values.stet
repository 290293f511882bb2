// Shows that a long value costs about the same time and memory however many clusters there are.
import dotgraph { Diagram, Style }
import unix { Process }

const clusters = 50_000

// These allow for a busy machine. A value of 30,000 bytes that's copied for each cluster takes
// 1,500 MB, and a third of a second.
const spare_time = 30ms
const spare_bytes = 50_000_000

// The peak is the whole program's so far, so a call is measured after the one that it's held to.
data Cost { dot: Text, time: Duration, peak_bytes: Int }

fn usage() -> (Duration, Int) {
  :ok(user, system, peak_bytes) = Process.resource_usage() else panic("no usage to measure")
  (Duration.from_ms((user + system) / 1000), peak_bytes)
}

// The time is the processor's, and the least of three tries.
fn cost_of<E>(draw: fn() -> Text fails E) -> Cost {
  var dot = "", times = List<Duration>()
  for _ in 0..3 {
    start = usage().0
    dot = draw()
    times.push(usage().0 - start)
  }

  Cost { dot, time: times.min() else panic("it was tried"), peak_bytes: usage().1 }
}

Cost is Shown {
  fn text(self) -> Text { "{@time} and {@peak_bytes / 1_000_000} MB" }
}

fn check_about_the_same(what: Str, long: Cost, short: Cost) {
  Console.print("{what}: {long}, against {short}")
  if long.time > short.time * 2 + spare_time or long.peak_bytes > short.peak_bytes + spare_bytes {
    panic("{what} took {long}, against {short}")
  }
}

fn report(bytes: Size) -> Text { "x".repeat(bytes) }

// Returns the text with each report of this size as the word "report".
fn abridged(dot: Str, bytes: Size) -> Text {
  dot.replace(`" + "`, "").replace("\"{report(bytes)}\"", "report").replace(report(bytes), "report")
}

type Place = beside_empty_clusters | innermost | beside_a_box

fn two_nodes(place: Place, bytes: Size) -> Diagram<Int> {
  style = Style([("tooltip", report(bytes))])
  var diagram = Diagram<Int>.new(), last: Text? = none
  if place == :beside_a_box { diagram.add_cluster("box", style: style) }
  for n in 0..clusters {
    match place {
      :beside_empty_clusters => diagram.add_cluster("c{n}")
      :innermost => {
        diagram.add_cluster("c{n}", inside: last)
        last = "c{n}"
      }
      :beside_a_box => {
        diagram.add_cluster("c{n}", inside: "box")
        diagram.add_node(2 + n, "", inside: "c{n}")
      }
    }
  }

  for n in 0..2 { diagram.add_node(n, "leak", style, inside: last) }
  diagram
}

fn cost_of_two_nodes(place: Place, bytes: Size) -> Cost {
  diagram = two_nodes(place, bytes)
  cost_of(() => if place == :beside_a_box {
    diagram.to_folded_dot(["box"])
  } else {
    diagram.to_dot()
  })
}

fn check_two_nodes(place: Place) {
  short = cost_of_two_nodes(place, 10)
  long = cost_of_two_nodes(place, 30_000)
  check_about_the_same("two nodes, {place}", long, short)

  dot = abridged(long.dot, 30_000)
  if dot != abridged(short.dot, 10) { panic("the texts differ by more than the tooltip") }
  lines = dot.lines().map(line => line.trim()).join("\n")
  if dot.count("tooltip") != 1 or not lines.contains("node [tooltip=report];\nn") {
    panic("the tooltip isn't one default, beside the nodes")
  }
}

fn check_view_of_two_suspects() {
  var diagram = Diagram<Int>.new()
  for n in 0..200_000 {
    diagram.add_cluster("c{n}")
    diagram.add_node(n, "", inside: "c{n}")
  }

  for n in 0..600_000 { diagram.add_edge(n % 200_000, n * 7919 % 199_999) }

  var views = List<Cost>()
  for bytes in [10, 30_000, 60_000] {
    highlight = Style([("color", "red"), ("tooltip", report(bytes))])
    view = cost_of(() => diagram.to_focused_dot([0, 1], 0, highlight: highlight))
    if views.first() is some(short) { check_about_the_same("a view, {bytes} bytes", view, short) }
    dot = abridged(view.dot, bytes)
    if dot != view_of_two_suspects.join("\n") + "\n" { panic("not the view: {dot}") }
    views.push(view)
  }

  whole = cost_of(() => diagram.to_dot())
  Console.print("the whole picture: {whole}")
  if views.any(view => view.time > whole.time or view.peak_bytes >= whole.peak_bytes) {
    panic("a view took more than the whole picture")
  }
}

const view_of_two_suspects: List<Text> = [
  `digraph {`,
  `  more_0 [label="3 more edges", shape=plaintext];`,
  `  more_1 [label="3 more edges", shape=plaintext];`,
  `  more_2 [label="3 more edges", shape=plaintext];`,
  `  more_3 [label="2 more edges", shape=plaintext];`,
  `  not_shown [label="Not shown: 199,998 nodes, 599,988 edges", shape=plaintext];`,
  `  node [color=red, tooltip=report];`,
  `  subgraph cluster_1 {`,
  `    n0 [label=""];`,
  `    graph [label=c0];`,
  `  }`,
  `  subgraph cluster_2 {`,
  `    n1 [label=""];`,
  `    graph [label=c1];`,
  `  }`,
  `  n1 -> more_0 [style=dashed];`,
  `  more_1 -> n1 [style=dashed];`,
  `  more_2 -> n0 [style=dashed];`,
  `  n0 -> more_3 [style=dashed];`,
  `  n0 -> n0;`,
  `}`,
]

fn main() {
  for place in Place.all { check_two_nodes(place) }
  check_view_of_two_suspects()
}
