// Writes a picture as DOT text.
//
// The order of the statements matters. A node belongs where it's first mentioned, so the edges come
// after all the nodes. A subgraph inherits the attributes that its parent has set so far, so each
// cluster sets its own last. A default only reaches what comes after it, so markers, their edges
// and the note come before the defaults. They take nothing from those that way, and the rest can
// still share a style.
import ./arrows { Arrow }
import ./defaults { Factored, Member, factor }
import ./escaping { escape_label, escape_value, quote }
import ./folding { Anchor }
import ./graph { Cluster, End, box_id, cluster_id, marker_id, node_id, note_id, root }
import ./markers { Marker }
import ./picture { Picture }
import ./shapes { Shape, shape_id }
import ./style { Attributes }

// Deeper clusters aren't indented further, or the text would grow with the square of their depth.
const deepest_indent = 16

// The positions of what's directly inside a cluster. The inner clusters are listed last first.
type Contents { shapes: List<Size> = [], clusters: List<Size> = [] }

// The open clusters are kept in a list and not in a recursion, so they may nest to any depth.
type Output { text: Text = "", path: List<Size> = [] }

pub fn write(picture: Picture) -> Text {
  var contents = contents_of_clusters(picture)
  styles = factor(
    picture.clusters.map(cluster => cluster.parent),
    picture.shapes.map(shape => Member { cluster: shape.node.cluster, style: shape.node.style }),
  )

  var output = Output {}
  output.open(picture, styles, root, contents[root].shapes)

  // Each step opens or closes a cluster.
  steps = 2 * picture.clusters.size
  for step in 0..steps {
    invariant output.path.is_empty() or 2 * waiting(contents) + output.path.size <= steps - step
    invariant every open in output.path { open < contents.size }
    invariant are_in_range(picture, contents)

    cluster = output.path.last() else break
    if contents[cluster].clusters.pop() is some(inner) {
      output.open(picture, styles, inner, contents[inner].shapes)
    } else {
      if cluster == root {
        output.marker_edges(picture.remarks.markers, picture.remarks.edge_style)
        output.edges(picture.arrows)
      }

      output.close(picture.clusters[cluster])
    }
  }

  output.finish()
}

fn contents_of_clusters(picture: Picture) -> List<Contents> {
  claim are_in_range(picture, result) and waiting(result) < picture.clusters.size

  var contents = List.filled(picture.clusters.size, Contents {})
  for at, shape in picture.shapes { contents[shape.node.cluster].shapes.push(at) }
  for at, cluster in reverse picture.clusters {
    if at != root and picture.is_open[at] { contents[cluster.parent].clusters.push(at) }
  }

  contents
}

// Begins a cluster, and writes its defaults and the shapes that are directly inside it.
fn Output.open(edit self, picture: Picture, styles: Factored, cluster: Size, shapes: [Size]) {
  proved require cluster < styles.declared.size and styles.own.size == picture.shapes.size
  proved require every at in shapes { at < picture.shapes.size }
  claim @path == old @path + [cluster]

  @line(if cluster == root { "digraph \{" } else { "subgraph {cluster_id(cluster)} \{" })
  @path.push(cluster)
  if cluster == root { @markers_and_note(picture) }
  @defaults("node", styles.declared[cluster])
  for at in shapes {
    @node(picture.shapes[at], styles.own[at], picture.is_sideways)
  }
}

fn Output.close(edit self, cluster: Cluster) {
  own = labeled(cluster.label, cluster.style)
  if not own.is_empty() { @statement("graph", own) }
  _ = @path.pop()
  @line("}")
}

fn Output.finish(take self) -> Text {
  // Every cluster that was opened has been closed.
  proved require @path.is_empty()

  @text
}

fn Output.defaults(edit self, kind: Str, defaults: Attributes) {
  if not defaults.is_empty() { @statement(kind, settings(defaults)) }
}

// Even an empty label is written, or the node would show its identifier.
fn Output.node(edit self, shape: Shape, own_style: Attributes, is_sideways: Bool) {
  label = shape.node.label.escaped(is_sideways)
  @statement(shape.id, ["label={quote(label)}"] + settings(own_style))
}

fn Output.markers_and_note(edit self, picture: Picture) {
  look = settings(picture.remarks.text_style).join(", ")
  for at, marker in picture.remarks.markers { @bare_text(marker_id(at), marker.label, look) }
  if picture.remarks.note is some(note) { @bare_text(note_id, note, look) }
}

fn Output.bare_text(edit self, id: Str, text: Str, look: Str) {
  @line("{id} [label={quote(escape_label(text))}, {look}];")
}

fn Output.marker_edges(edit self, markers: [Marker], style: Attributes) {
  look = settings(style).join(", ")
  for at, marker in markers {
    (drawn, id) = (anchor_id(marker.crossing.anchor), marker_id(at))
    (from, to) = if marker.crossing.is_leaving { (drawn, id) } else { (id, drawn) }
    @line("{from} -> {to} [{look}];")
  }
}

fn Output.edges(edit self, arrows: [Arrow]) {
  styles = factor([root], arrows.map(arrow => Member { cluster: root, style: arrow.style }))
  @defaults("edge", styles.declared[root])
  for at, arrow in arrows {
    ends = "{anchor_id(arrow.from)} -> {anchor_id(arrow.to)}"
    @statement(ends, labeled(arrow.label, styles.own[at]))
  }
}

fn Output.statement(edit self, subject: Str, settings: [Text]) {
  @line(if settings.is_empty() { "{subject};" } else { "{subject} [{settings.join(", ")}];" })
}

fn Output.line(edit self, line: Str) {
  for _ in 0..min(@path.size, deepest_indent) { @text.add("  ") }
  @text.add("{line}\n")
}

fn anchor_id(anchor: Anchor) -> Text {
  // It's the identifier of a shape, and then the port of the field, if there is one.
  claim if anchor is :node(End { point: some(point), .. }) {
    result == shape_id(anchor) + ":" + point.id()
  } else {
    result == shape_id(anchor)
  }

  match anchor {
    :node(End { node, point: none }) => node_id(node)
    :node(End { node, point: some(point) }) => "{node_id(node)}:{point.id()}"
    :box(cluster) => box_id(cluster)
  }
}

fn labeled(label: Str, style: Attributes) -> List<Text> {
  if label.is_empty() { return settings(style) }
  ["label={quote(escape_label(label))}"] + settings(style)
}

fn settings(style: Attributes) -> List<Text> {
  style.map((name, value) => {
    escaped = if is_drawn_text(name) { escape_label(value) } else { escape_value(value) }
    "{quote(escape_value(name))}={quote(escaped)}"
  })
}

// Whether an attribute, such as xlabel or edgetooltip, holds text that's shown like a label.
fn is_drawn_text(name: Str) -> Bool { name.ends_with("label") or name.ends_with("tooltip") }

// The rest is only for the proofs.

spec fn are_in_range(picture: Picture, contents: [Contents]) -> Bool {
  contents.size == picture.clusters.size and every inside in contents {
    (every at in inside.shapes { at < picture.shapes.size })
      and every at in inside.clusters { at < picture.clusters.size }
  }
}

// The number of clusters that have yet to be opened.
spec fn waiting(contents: [Contents]) -> Int { contents.sum(inside => inside.clusters.size) }
