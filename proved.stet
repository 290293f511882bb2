// Laws that compare several calls. This file is only here for its proofs.
import ./core/escaping { escape_label, escape_value, quote }
import ./core/folding { fold }
import ./core/graph { End, Graph, Node, box_id, cluster_id, marker_id, node_id, note_id }
import ./core/highlight { Highlight }
import ./core/label { Label, Point }
import ./core/markers { count_omitted }
import ./core/reading { identifier, shown, text_of, values_are_paired }
import ./core/style { Attributes }
import ./dotgraph { Diagram }

// Different nodes never share an identifier, whatever their labels are.
pub proof fn nodes_have_their_own_ids(diagram: Diagram<Int>, a: Int, b: Int) {
  require a != b, diagram.has_node(a), diagram.has_node(b)
  claim diagram.id_of(a) != diagram.id_of(b)
}

// Each node, box and cluster has an identifier that no other has, of its own kind or another.
pub proof fn positions_have_their_own_ids(a: Size, b: Size) {
  claim a == b
    or (node_id(a) != node_id(b) and box_id(a) != box_id(b) and cluster_id(a) != cluster_id(b))
  claim node_id(a) != box_id(b) and node_id(a) != cluster_id(b) and box_id(a) != cluster_id(b)
}

// Nor does a marker or the note share one with anything else.
pub proof fn markers_have_their_own_ids(a: Size, b: Size) {
  claim a == b or marker_id(a) != marker_id(b)
  claim marker_id(a) != node_id(b) and marker_id(a) != box_id(b) and marker_id(a) != cluster_id(b)
  claim note_id != node_id(a) and note_id != box_id(a) and note_id != cluster_id(a)
  claim note_id != marker_id(a)
}

// A view's lines, boxes, markers and note add up to all the edges, whatever it keeps and folds.
pub proof fn views_count_each_edge_once(graph: Graph, folded: Set<Size>, kept: List<Bool>) {
  require kept.size == graph.nodes.size
  claim if fold(graph, folded, kept) returns folding {
    if count_omitted(graph, folding.boxes, kept) returns omitted {
      folding.lines.sum(line => line.originals.size)
          + folding.inner_edges.sum()
          + omitted.crossings.values().sum()
          + omitted.edges
        == graph.edges.size
    }
  }
}

// Under a highlight that sets nothing, even a suspect has to be drawn just as it is.
pub proof fn empty_highlights_change_nothing(
  graph: Graph,
  suspects: Set<Size>,
  style: Attributes,
  position: Size,
  node: Node,
  drawn: Node,
) {
  require style.is_empty()
  claim Highlight(graph, suspects, style).shows(drawn, position, node) == identical(drawn, node)
}

// No highlight takes away the field that an edge is attached to.
pub proof fn highlights_keep_attached_fields(
  graph: Graph,
  suspects: Set<Size>,
  style: Attributes,
  end: End,
) {
  require end.point is not none, any edge in graph.edges { edge.from == end or edge.to == end }
  require end.node < graph.nodes.size

  spec node = graph.nodes[end.node]

  require node.label is :rows(_) and is_read_as_fields(node)

  claim if Highlight(graph, suspects, style).laid_over(end.node, node) returns drawn {
    identical(drawn.label, node.label) and is_read_as_fields(drawn)
  }
}

// Nor does one get a text read as fields, or the syntax of fields shown as text.
pub proof fn highlights_keep_labels_readable(highlight: Highlight, position: Size, node: Node) {
  require (node.label is :rows(_)) == is_read_as_fields(node)
  claim if highlight.laid_over(position, node) returns drawn {
    (drawn.label is :rows(_)) == is_read_as_fields(drawn)
  }
}

spec fn is_read_as_fields(node: Node) -> Bool {
  node.style.get("shape") == "record" or node.style.get("shape") == "Mrecord"
}

// Different fields of a record never have the same port.
pub proof fn fields_have_their_own_ports(a: Point, b: Point) {
  require a != b
  claim a.id() != b.id()
}

// Any text, once it's escaped and quoted, is one whole identifier that stands for that text.
pub proof fn labels_read_back(text: Str) {
  claim identifier(quote(escape_label(text))) is some(value)
    and text_of(value, is_drawn: true) == utf8_chars(text).map(char => shown(char))

  values_are_paired(utf8_chars(escape_label(text)), true)
}

pub proof fn values_read_back(text: Str) {
  claim identifier(quote(escape_value(text))) is some(value)
    and text_of(value, is_drawn: false) == utf8_chars(text).map(char => shown(char))

  values_are_paired(utf8_chars(escape_value(text)), false)
}

// A node's label is one whole identifier, whatever is in its fields.
pub proof fn records_stay_in_their_quotes(label: Label, is_sideways: Bool) {
  claim identifier(quote(label.escaped(is_sideways))) == utf8_chars(label.escaped(is_sideways))
}
