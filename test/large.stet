// Writes a diagram far larger than anyone could look at, whole and folded, to show that the work
// grows no faster than the diagram does.
import dotgraph { Diagram, Field, Style }

const clusters = 10_000
const nodes = 200_000
const edges = 600_000

fn build() -> Diagram<Int> {
  var diagram = Diagram<Int>.new()
  for n in 0..clusters {
    parent: Text? = if n < 10 { none } else { "c{n / 10}" }
    diagram.add_cluster("c{n}", inside: parent)
  }

  for n in 0..nodes {
    rows: List<List<Field>> = [[Field { text: "object {n}" }], [Field { text: "", point: "out" }]]
    style = Style([("color", "gray{n % 7}"), ("fontname", "Arial"), ("tooltip", "at {n}")])
    diagram.add_record(n, rows, style, inside: "c{n % clusters}")
  }

  dashed = Style([("style", "dashed")])
  for n in 0..edges {
    diagram.add_edge(n % nodes, n * 7919 % 199_999, "", dashed, "out")
  }

  diagram
}

// Adds up the edges that are drawn, and the counts on combined edges and boxes.
fn edges_shown(dot: Str) -> Int {
  dot.lines().sum(line => {
    (before, after) = line.cut_text(" edge")
    if after is none or before.is_blank() {
      return if line.contains(" -> ") { 1 } else { 0 }
    }

    count = before.replace("\"", " ").words().last() else panic("no count in {line}")
    count.replace(",", "").to_int() else panic("a bad count in {line}")
  })
}

fn main() {
  diagram = build()
  every_cluster = List.filled_by(clusters, n => "c{n}")
  for folded in [0, 8, clusters] {
    start = Clock.monotonic()
    dot = diagram.to_folded_dot(every_cluster[..folded])
    Console.print("wrote {dot.size} bytes in {Clock.monotonic() - start}")
    if edges_shown(dot) != edges { panic("the edges don't add up") }
    if dot.count("fontname") > clusters { panic("the font wasn't factored out") }
  }
}
