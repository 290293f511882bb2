// Writes a picture as DOT text.
//
// The order of the statements matters. A node belongs where it's first mentioned, so the edges come
// after all the nodes. A subgraph inherits the attributes that its parent has set so far, so each
// cluster sets its own last. A default only reaches what comes after it, so markers, their edges
// and the note come before the defaults. They take nothing from those that way, and the rest can
// still share a style.
import ./arrows { Arrow }
import ./defaults { Factored, Member, factor }
import ./escaping { escape_label, escape_value, quote }
import ./folding { Anchor }
import ./graph { Cluster, End, box_id, cluster_id, marker_id, node_id, note_id, root }
import ./markers { Remarks }
import ./picture { Picture }
import ./shapes { shape_id }
import ./style { Attributes }

// Deeper clusters aren't indented further, or the text would grow with the square of their depth.
const deepest_indent = 16

// The positions of what's directly inside a cluster. The inner clusters are listed last first.
type Contents { shapes: List<Size> = [], clusters: List<Size> = [] }

// `path` has the subgraphs that are open. They're kept in a list and not in a recursion, so they
// may nest to any depth.
type Output { text: Text, path: List<Size> = [] }

pub fn write(picture: Picture) -> Text {
  contents = contents_of_clusters(picture)
  styles = factor(
    picture.clusters.map(cluster => cluster.parent),
    picture.shapes.map(shape => Member { cluster: shape.node.cluster, style: shape.node.style }),
  )

  var output = Output { text: "digraph \{\n" }
  output.markers_and_note(picture.remarks)
  output.nodes(picture, styles, root, contents[root].shapes)
  output.subgraphs(picture, styles, contents)
  output.marker_edges(picture.remarks)
  output.edges(picture.arrows)
  output.own_attributes(picture.clusters[root])
  output.finish()
}

fn contents_of_clusters(picture: Picture) -> List<Contents> {
  claim are_in_range(picture, result) and waiting(result) < picture.clusters.size

  var contents = List.filled(picture.clusters.size, Contents {})
  for at, shape in picture.shapes { contents[shape.node.cluster].shapes.push(at) }
  for at in reverse 1..picture.clusters.size {
    if picture.is_open[at] { contents[picture.clusters[at].parent].clusters.push(at) }
  }

  contents
}

fn Output.markers_and_note(edit self, remarks: Remarks) {
  look = settings(remarks.text_style)
  for at, marker in remarks.markers { @statement(marker_id(at), labeled(marker.label, look)) }
  if remarks.note is some(note) { @statement(note_id, labeled(note, look)) }
}

// Writes a cluster's defaults, and the shapes that are directly inside it.
fn Output.nodes(edit self, picture: Picture, styles: Factored, cluster: Size, shapes: [Size]) {
  proved require cluster < styles.declared.size and styles.own.size == picture.shapes.size
  proved require every at in shapes { at < picture.shapes.size }

  @statement_if_any("node", settings(styles.declared[cluster]))
  for at in shapes {
    // Even an empty label is written, or the node would show its identifier.
    label = picture.shapes[at].node.label.escaped(picture.is_sideways)
    @statement(picture.shapes[at].id, with_label(label, settings(styles.own[at])))
  }
}

// Writes each cluster that has a frame, with all that's inside it.
fn Output.subgraphs(edit self, picture: Picture, styles: Factored, take contents: List<Contents>) {
  proved require styles.declared.size == picture.clusters.size
  proved require styles.own.size == picture.shapes.size
  proved require are_in_range(picture, contents), waiting(contents) < picture.clusters.size
  proved require @path.is_empty()
  claim @path.is_empty()

  // Each step opens or closes a subgraph.
  steps = 2 * picture.clusters.size
  for step in 0..steps {
    invariant 2 * waiting(contents) + @path.size <= steps - step
    invariant every open in @path { open < contents.size }
    invariant are_in_range(picture, contents)

    if contents[@path.last() else root].clusters.pop() is some(inner) {
      @line("subgraph {cluster_id(inner)} \{")
      @path.push(inner)
      @nodes(picture, styles, inner, contents[inner].shapes)
    } else {
      finished = @path.last() else break
      @own_attributes(picture.clusters[finished])
      _ = @path.pop()
      @line("}")
    }
  }
}

fn Output.marker_edges(edit self, remarks: Remarks) {
  look = settings(remarks.edge_style)
  for at, marker in remarks.markers {
    (drawn, id) = (anchor_id(marker.crossing.anchor), marker_id(at))
    @statement(if marker.crossing.is_leaving { "{drawn} -> {id}" } else { "{id} -> {drawn}" }, look)
  }
}

fn Output.edges(edit self, arrows: [Arrow]) {
  styles = factor([root], arrows.map(arrow => Member { cluster: root, style: arrow.style }))
  @statement_if_any("edge", settings(styles.declared[root]))
  for at, arrow in arrows {
    ends = "{anchor_id(arrow.from)} -> {anchor_id(arrow.to)}"
    @statement(ends, labeled(arrow.label, settings(styles.own[at])))
  }
}

fn Output.own_attributes(edit self, cluster: Cluster) {
  @statement_if_any("graph", labeled(cluster.label, settings(cluster.style)))
}

fn Output.finish(take self) -> Text {
  // Every subgraph that was opened has been closed.
  proved require @path.is_empty()

  @text + "}\n"
}

fn Output.statement_if_any(edit self, keyword: Str, settings: Str) {
  if not settings.is_empty() { @statement(keyword, settings) }
}

fn Output.statement(edit self, subject: Str, settings: Str) {
  @line(if settings.is_empty() { "{subject};" } else { "{subject} [{settings}];" })
}

fn Output.line(edit self, line: Str) {
  for _ in 0..min(1 + @path.size, deepest_indent) { @text.add("  ") }
  @text.add("{line}\n")
}

fn anchor_id(anchor: Anchor) -> Text {
  // It's the identifier of a shape, and then the port of the field, if there is one.
  claim if anchor is :node(End { point: some(point), .. }) {
    result == shape_id(anchor) + ":" + point.id()
  } else {
    result == shape_id(anchor)
  }

  match anchor {
    :node(End { node, point: none }) => node_id(node)
    :node(End { node, point: some(point) }) => "{node_id(node)}:{point.id()}"
    :box(cluster) => box_id(cluster)
  }
}

// Puts a label before some other settings, unless it's empty.
fn labeled(label: Str, others: Str) -> Text {
  if label.is_empty() { others } else { with_label(escape_label(label), others) }
}

fn with_label(escaped: Str, others: Str) -> Text {
  "label={quote(escaped)}{if others.is_empty() { "" } else { ", " }}{others}"
}

// Returns a style as it's written between brackets, as in `color=red, shape=box`.
fn settings(style: Attributes) -> Text {
  var text = ""
  for name, value in style {
    escaped = if is_drawn_text(name) { escape_label(value) } else { escape_value(value) }
    if not text.is_empty() { text.add(", ") }
    text.add("{quote(escape_value(name))}={quote(escaped)}")
  }

  text
}

// Whether an attribute, such as xlabel or edgetooltip, holds text that's shown like a label.
fn is_drawn_text(name: Str) -> Bool { name.ends_with("label") or name.ends_with("tooltip") }

// The rest is only for the proofs.

spec fn are_in_range(picture: Picture, contents: [Contents]) -> Bool {
  contents.size == picture.clusters.size and every inside in contents {
    (every at in inside.shapes { at < picture.shapes.size })
      and every at in inside.clusters { at < picture.clusters.size }
  }
}

// The number of clusters that have yet to be opened.
spec fn waiting(contents: [Contents]) -> Int { contents.sum(inside => inside.clusters.size) }
