// Writes a picture as DOT text.
//
// The order of the statements matters. A node belongs where it's first mentioned, so the edges come
// after all the nodes. A subgraph inherits the attributes that its parent has set so far, so each
// cluster sets its own last.
import ./defaults { Member, factor }
import ./escaping { escape_label, escape_value, quote }
import ./folding { Anchor }
import ./graph { Cluster, End, box_id, cluster_id, node_id, root }
import ./picture { Arrow, Picture, Shape }
import ./style { Attributes }

// Deeper clusters aren't indented further, or the text would grow with the square of their depth.
const deepest_indent = 16

// The positions of what's directly inside a cluster.
type Contents { shapes: List<Size> = [], clusters: List<Size> = [] }

// Clusters are walked with a stack of these and not by recursion, so they may nest to any depth.
type Visit = open(Size) | close(Size)

type Output { text: Text = "", depth: Int = 0 }

pub fn write(picture: Picture) -> Text {
  contents = contents_of_clusters(picture)
  styles = factor(
    picture.clusters.map(cluster => cluster.parent),
    picture.shapes.map(shape => Member { cluster: shape.node.cluster, style: shape.node.style }),
  )

  var output = Output {}, visits: List<Visit> = [:open(root)]
  while visits.pop() is some(visit) {
    match visit {
      :open(cluster) => {
        output.open(if cluster == root { "digraph" } else { "subgraph {cluster_id(cluster)}" })
        output.defaults("node", styles.declared[cluster])
        for at in contents[cluster].shapes {
          output.node(picture.shapes[at], styles.own[at], picture.is_sideways)
        }

        visits.push(:close(cluster))
        for _, inner in reverse contents[cluster].clusters { visits.push(:open(inner)) }
      }
      :close(cluster) => {
        if cluster == root { output.edges(picture.arrows) }
        output.close(picture.clusters[cluster])
      }
    }
  }

  output.text
}

fn contents_of_clusters(picture: Picture) -> List<Contents> {
  var contents = List.filled(picture.clusters.size, Contents {})
  for at, shape in picture.shapes { contents[shape.node.cluster].shapes.push(at) }
  for at, cluster in picture.clusters {
    if at != root and picture.is_open[at] { contents[cluster.parent].clusters.push(at) }
  }

  contents
}

fn Output.open(edit self, heading: Str) {
  @line("{heading} \{")
  @depth += 1
}

fn Output.close(edit self, cluster: Cluster) {
  own = labeled(cluster.label, cluster.style)
  if not own.is_empty() { @statement("graph", own) }
  @depth -= 1
  @line("}")
}

fn Output.defaults(edit self, kind: Str, defaults: Attributes) {
  if not defaults.is_empty() { @statement(kind, settings(defaults)) }
}

// Even an empty label is written, or the node would show its identifier.
fn Output.node(edit self, shape: Shape, own_style: Attributes, is_sideways: Bool) {
  label = shape.node.label.escaped(is_sideways)
  @statement(shape.id, ["label={quote(label)}"] + settings(own_style))
}

fn Output.edges(edit self, arrows: [Arrow]) {
  styles = factor([root], arrows.map(arrow => Member { cluster: root, style: arrow.style }))
  @defaults("edge", styles.declared[root])
  for at, arrow in arrows {
    ends = "{anchor_id(arrow.from)} -> {anchor_id(arrow.to)}"
    @statement(ends, labeled(arrow.label, styles.own[at]))
  }
}

fn Output.statement(edit self, subject: Str, settings: [Text]) {
  @line(if settings.is_empty() { "{subject};" } else { "{subject} [{settings.join(", ")}];" })
}

fn Output.line(edit self, line: Str) {
  for _ in 0..min(@depth, deepest_indent) { @text.add("  ") }
  @text.add("{line}\n")
}

fn anchor_id(anchor: Anchor) -> Text {
  match anchor {
    :node(End { node, point: none }) => node_id(node)
    :node(End { node, point: some(point) }) => "{node_id(node)}:{point.id()}"
    :box(cluster) => box_id(cluster)
  }
}

fn labeled(label: Str, style: Attributes) -> List<Text> {
  if label.is_empty() { return settings(style) }
  ["label={quote(escape_label(label))}"] + settings(style)
}

fn settings(style: Attributes) -> List<Text> {
  style.map((name, value) => {
    escaped = if is_drawn_text(name) { escape_label(value) } else { escape_value(value) }
    "{quote(escape_value(name))}={quote(escaped)}"
  })
}

// Whether an attribute, such as xlabel or edgetooltip, holds text that's shown like a label.
fn is_drawn_text(name: Str) -> Bool { name.ends_with("label") or name.ends_with("tooltip") }
