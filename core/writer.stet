// Writes a graph as DOT text.
//
// The order of the statements matters. A node belongs where it's first mentioned, so the edges come
// after all the nodes. A subgraph inherits the attributes that its parent has set so far, so each
// cluster sets its own last.
import ./defaults { Member, factor }
import ./escaping { escape_label, escape_value, quote }
import ./graph { Cluster, Edge, End, Graph, cluster_id, node_id, root }
import ./style { Attributes }

// Deeper clusters aren't indented further, or the text would grow with the square of their depth.
const deepest_indent = 16

// The positions of what's directly inside a cluster.
type Contents { nodes: List<Size> = [], clusters: List<Size> = [] }

// Clusters are walked with a stack of these and not by recursion, so they may nest to any depth.
type Visit = open(Size) | close(Size)

type Output { text: Text = "", depth: Int = 0 }

pub fn write(graph: Graph) -> Text {
  contents = contents_of_clusters(graph)
  node_styles = factor(
    graph.clusters.map(cluster => cluster.parent),
    graph.nodes.map(node => Member { cluster: node.cluster, style: node.style }),
  )

  var output = Output {}, visits: List<Visit> = [:open(root)]
  while visits.pop() is some(visit) {
    match visit {
      :open(cluster) => {
        output.open(if cluster == root { "digraph" } else { "subgraph {cluster_id(cluster)}" })
        output.defaults("node", node_styles.declared[cluster])
        for node in contents[cluster].nodes { output.node(graph, node, node_styles.own[node]) }
        visits.push(:close(cluster))
        for _, inner in reverse contents[cluster].clusters { visits.push(:open(inner)) }
      }
      :close(cluster) => {
        if cluster == root { output.edges(graph.edges) }
        output.close(graph.clusters[cluster])
      }
    }
  }

  output.text
}

fn contents_of_clusters(graph: Graph) -> List<Contents> {
  var contents = List.filled(graph.clusters.size, Contents {})
  for position, node in graph.nodes { contents[node.cluster].nodes.push(position) }
  for position, cluster in graph.clusters {
    if position != root { contents[cluster.parent].clusters.push(position) }
  }

  contents
}

fn Output.open(edit self, heading: Str) {
  @line("{heading} \{")
  @depth += 1
}

fn Output.close(edit self, cluster: Cluster) {
  own = labeled(cluster.label, cluster.style)
  if not own.is_empty() { @statement("graph", own) }
  @depth -= 1
  @line("}")
}

fn Output.defaults(edit self, kind: Str, defaults: Attributes) {
  if not defaults.is_empty() { @statement(kind, settings(defaults)) }
}

// Even an empty label is written, or the node would show its identifier.
fn Output.node(edit self, graph: Graph, position: Size, own_style: Attributes) {
  label = graph.nodes[position].label.escaped(graph.is_sideways())
  @statement(node_id(position), ["label={quote(label)}"] + settings(own_style))
}

fn Output.edges(edit self, edges: [Edge]) {
  styles = factor([root], edges.map(edge => Member { cluster: root, style: edge.style }))
  @defaults("edge", styles.declared[root])
  for position, edge in edges {
    @statement(
      "{end_id(edge.from)} -> {end_id(edge.to)}",
      labeled(edge.label, styles.own[position]),
    )
  }
}

fn Output.statement(edit self, subject: Str, settings: [Text]) {
  @line(if settings.is_empty() { "{subject};" } else { "{subject} [{settings.join(", ")}];" })
}

fn Output.line(edit self, line: Str) {
  for _ in 0..min(@depth, deepest_indent) { @text.add("  ") }
  @text.add("{line}\n")
}

fn end_id(end: End) -> Text {
  if end.point is some(point) { "{node_id(end.node)}:{point.id()}" } else { node_id(end.node) }
}

fn labeled(label: Str, style: Attributes) -> List<Text> {
  if label.is_empty() { return settings(style) }
  ["label={quote(escape_label(label))}"] + settings(style)
}

fn settings(style: Attributes) -> List<Text> {
  style.map((name, value) => {
    escaped = if is_drawn_text(name) { escape_label(value) } else { escape_value(value) }
    "{quote(escape_value(name))}={quote(escaped)}"
  })
}

// Whether an attribute, such as xlabel or edgetooltip, holds text that's shown like a label.
fn is_drawn_text(name: Str) -> Bool { name.ends_with("label") or name.ends_with("tooltip") }
