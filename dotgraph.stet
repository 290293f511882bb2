// Describes a network of your own objects as DOT text, for Graphviz to draw.

pub module

must not panic
must terminate

import ./core/focus
import ./core/folding
import ./core/graph
import ./core/highlight as highlights { Highlight }
import ./core/label as labels
import ./core/picture
import ./core/problem
import ./core/style
import ./core/view { View }
import ./core/writer

pub type Direction = focus.Direction
pub type Field = labels.Field
pub type Problem = problem.Problem
pub type Style = style.Style

// A directed graph whose nodes are values of your own type. Equal values are the same node.
//
// The `where` says less than the claim below it, and is still needed. A claim on a generic type is
// only proved for the types of node that are used here, while a `where` holds for any. So it's the
// `where` that shows each position to be in range, and that no call panics, for a user's own type.
pub type Diagram<Node: Key + Copy + Owned> {
  graph: graph.Graph,
  // These are in the graph's order, so a key's position is that of its node or cluster.
  nodes: Set<Node>,
  cluster_names: Set<Text>,  // This starts after the root, which has no name.
  // By the position of the node, and the name of the point.
  points: Map<(Size, Text), labels.Point>,
} where nodes.size <= graph.nodes.size and cluster_names.size < graph.clusters.size
  claim @nodes.size == @graph.nodes.size and @cluster_names.size + 1 == @graph.clusters.size
  // The name of a point leads to the field that has that name, in that node.
  claim every key, point in @points { @graph.name_of_point(key.0, point) == key.1 }
  // A label has fields just if its node's shape does.
  claim every node in @graph.nodes { (node.label is :rows(_)) == labels.has_fields(node.style) }
  // No call changes what has been added, or gives a node another identifier.
  claim every pub method { @extends(old self) }

// Starts an empty diagram. The style holds attributes of the whole graph, such as rankdir.
pub fn Diagram.new(title: Str = "", style: Style = Style.plain()) -> Diagram<Node> {
  Diagram {
    graph: graph.Graph.new(title, style.attributes),
    nodes: Set(),
    cluster_names: Set(),
    points: Map(),
  }
}

// Adds a cluster, either at the top level or inside one that has been added. Its name has to be
// unique in the whole diagram, and is also its label unless you give it another.
pub fn Diagram.add_cluster(
  edit self,
  name: Str,
  label: Str? = none,
  style: Style = Style.plain(),
  inside: Str? = none,
) fails Problem {
  claim fails == ((old @cluster_names).has(name) or (old self).cluster_at(inside) is none)
  claim if fails { identical(self, old self) }
  claim if succeeds { @has_grown(old self, clusters: 1, nodes: 0, edges: 0) }
  claim if succeeds {
    @cluster_at(name) is some(position)
      and position == old @graph.clusters.size
      and @graph.clusters[position].parent == (old self).cluster_at(inside)
      and @graph.clusters[position].label == (label else name)
      and identical(@graph.clusters[position].style, style.attributes)
  }

  if @cluster_names.has(name) { fail :duplicate_cluster(name) }
  parent = @container(inside)
  @cluster_names.add(name)
  @graph.add_cluster(graph.Cluster { label: label else name, style: style.attributes, parent })
}

// Adds a node that shows a text, which may have several lines.
pub fn Diagram.add_node(
  edit self,
  take node: Node,
  label: Str,
  style: Style = Style.plain(),
  inside: Str? = none,
) fails Problem {
  claim fails == ((old self).has_node(old node) or (old self).cluster_at(inside) is none)
  claim if fails { identical(self, old self) }
  claim if succeeds { @has_grown(old self, clusters: 0, nodes: 1, edges: 0) }
  claim if succeeds {
    @stored(old node) is some(stored)
      and stored.cluster == @cluster_at(inside)
      and stored.label.is_just(label)
      and identical(stored.style, style.attributes)
  }

  _ = @place(node, labels.of_text(label, style.attributes), style.attributes, inside)
}

// Adds a node that shows rows of fields, from top to bottom. Its shape is "record", unless the
// style chooses "Mrecord", which has round corners.
pub fn Diagram.add_record(
  edit self,
  take node: Node,
  take rows: List<List<Field>>,
  style: Style = Style.plain(),
  inside: Str? = none,
) fails Problem {
  claim if fails { identical(self, old self) }
  claim if succeeds { @has_grown(old self, clusters: 0, nodes: 1, edges: 0) }
  claim if succeeds {
    @stored(old node) is some(stored)
      and stored.cluster == @cluster_at(inside)
      and stored.label == :rows(old rows)
      and stored.style.get("shape") == (style.attributes.get("shape") else "record")
      and every name: Text {
        name == "shape" or stored.style.get(name) == style.attributes.get(name)
      }
  }

  // An edge can attach to each of its points.
  claim if succeeds {
    every fields in old rows {
      every field in fields { @has_end(old node, field.point) }
    }
  }

  var attributes = style.attributes
  shape = attributes.get_or_insert("shape", "record")
  if not labels.is_record_shape(shape) { fail :not_a_record_shape(shape) }
  points = labels.points_in(rows)
  position = @place(node, :rows(rows), attributes, inside)
  for name, point in points { @points.put((position, name), point) }
}

// Adds an edge between two nodes that have been added. Loops and parallel edges are fine. Either
// end may name an attachment point of its node.
pub fn Diagram.add_edge(
  edit self,
  from: Node,
  to: Node,
  label: Str = "",
  style: Style = Style.plain(),
  from_point: Str? = none,
  to_point: Str? = none,
) fails Problem {
  // One edge is added, between the nodes and fields that were named, or else nothing changes.
  claim if fails { identical(self, old self) }
  claim if succeeds { @has_grown(old self, clusters: 0, nodes: 0, edges: 1) }
  claim if succeeds {
    @graph.edges.last() is some(edge)
      and identical(@graph.edges, old @graph.edges + [edge])
      and @is_end_at(edge.from, from, from_point)
      and @is_end_at(edge.to, to, to_point)
      and edge.label == label
      and identical(edge.style, style.attributes)
  }

  // It's only refused if one of those isn't there.
  claim fails == not ((old self).has_end(from, from_point) and (old self).has_end(to, to_point))

  source = @end(@nodes.position(from) else fail :unknown_source, from_point)
  target = @end(@nodes.position(to) else fail :unknown_target, to_point)
  @graph.add_edge(graph.Edge { from: source, to: target, label, style: style.attributes })
}

pub fn Diagram.has_node(self, node: Node) -> Bool { @nodes.has(node) }

// Returns the identifier that a node has in the DOT text, or none if it hasn't been added.
pub fn Diagram.id_of(self, node: Node) -> Text? {
  claim (result is not none) == @has_node(node)

  graph.node_id(try @nodes.position(node))
}

// Returns the whole diagram as DOT text.
pub fn Diagram.to_dot(self) -> Text {
  claim before writer.write(drawn) {
    every node in @nodes { @is_drawn(node, drawn, Highlight {}) }
  }

  // What's returned is the text of this diagram's picture, with nothing folded.
  claim before picture.of(source, folded, kept, highlight) {
    identical(source, @graph)
      and folded.is_empty()
      and kept.is_everything()
      and highlight.suspects.is_empty()
  }

  claim before writer.write(drawn) { last picture.of returned made and identical(made, drawn) }
  claim last writer.write returned text and text == result

  writer.write(@draw(Set()))
}

// Returns the DOT text with each of the named clusters folded into a single box. If one of them is
// inside another, only the outer box is drawn. The diagram itself isn't changed.
pub fn Diagram.to_folded_dot(self, clusters: [Text]) -> Text fails Problem {
  claim fails == clusters.any(name => not @cluster_names.has(name))

  // What's returned is the text of this diagram's picture, with just those clusters folded.
  claim before picture.of(source, folded, kept, highlight) {
    identical(source, @graph)
      and @are_positions_of_clusters(folded, clusters)
      and kept.is_everything()
      and highlight.suspects.is_empty()
  }

  claim before writer.write(drawn) { last picture.of returned made and identical(made, drawn) }
  claim if succeeds { last writer.write returned text and text == result }

  writer.write(@draw(@positions_of_clusters(clusters)))
}

// Returns the DOT text of just the nodes that are within some steps of the suspects. If there are
// more than the limit, the nearest are kept. The named clusters are folded, apart from those that
// hold a suspect. The highlight is laid over each suspect's own style, though a record with an edge
// at one of its points only takes a shape that has fields. The diagram itself isn't changed.
pub fn Diagram.to_focused_dot(
  self,
  suspects: [Node],
  steps: Int,
  direction: Direction = :both,
  limit: Int? = none,
  folded: [Text] = [],
  highlight: Style = Style.plain(),
) -> Text fails Problem {
  claim fails
    == (suspects.is_empty()
      or suspects.any(node => not @has_node(node))
      or folded.any(name => not @cluster_names.has(name))
      or steps < 0
      or (limit else 0) < 0)

  // What's returned is the text of the view that was asked for.
  claim before View.draw(view, source) {
    identical(source, @graph)
      and @are_positions_of_nodes(view.suspects, suspects)
      and (view.steps, view.direction, view.limit) == (steps, direction, limit)
      and @are_positions_of_clusters(view.folded, folded)
      and identical(view.highlight, highlight.attributes)
  }

  claim before writer.write(drawn) { last View.draw returned made and identical(made, drawn) }
  claim if succeeds { last writer.write returned text and text == result }

  // Each suspect is drawn as itself, under the highlight, and no other node takes anything from it.
  claim every View.draw(view, _) returned drawn {
    @highlights_just(drawn, suspects, Highlight(@graph, view.suspects, view.highlight))
  }

  if suspects.is_empty() { fail :no_suspects }
  if steps < 0 { fail :negative_steps }
  if limit is some(most) and most < 0 { fail :negative_limit }
  view = View {
    suspects: @positions_of_suspects(suspects),
    steps,
    direction,
    limit,
    folded: @positions_of_clusters(folded),
    highlight: highlight.attributes,
  }

  writer.write(view.draw(@graph))
}

fn Diagram.draw(self, folded: Set<Size>) -> picture.Picture {
  // A node is drawn, with the identifier that `id_of` gives, unless it's in a folded cluster.
  claim every position, node in @nodes.keys() {
    @is_drawn(node, result, Highlight {}) == not folding.is_hidden(@graph, folded, position)
  }

  picture.of(@graph, folded, focus.everything(@graph), Highlight {})
}

fn Diagram.container(self, inside: Str?) -> Size fails Problem {
  claim if succeeds { result < @graph.clusters.size }

  name = inside else return graph.root
  1 + (@cluster_names.position(name) else fail :unknown_cluster(name))
}

fn Diagram.positions_of_clusters(self, names: [Text]) -> Set<Size> fails Problem {
  Set.of(names.map(name => @container(name)))
}

fn Diagram.positions_of_suspects(self, suspects: [Node]) -> Set<Size> fails Problem {
  claim fails == suspects.any(node => not @has_node(node))
  claim if succeeds { @are_positions_of_nodes(result, suspects) }

  Set.of(suspects.map(node => @suspect(node)))
}

fn Diagram.suspect(self, node: Node) -> Size fails Problem {
  @nodes.position(node) else fail :unknown_suspect
}

// Adds a node, and returns its position.
fn Diagram.place(
  edit self,
  take node: Node,
  take label: labels.Label,
  take attributes: style.Attributes,
  inside: Str?,
) -> Size fails Problem {
  proved require (label is :rows(_)) == labels.has_fields(attributes)
  claim if succeeds { @has_node(old node) }

  if @nodes.has(node) { fail :duplicate_node }
  cluster = @container(inside)
  position = @graph.nodes.size
  @nodes.add(node)
  @graph.add_node(graph.Node { label, style: attributes, cluster })
  position
}

fn Diagram.end(self, node: Size, point: Str?) -> graph.End fails Problem {
  claim if succeeds { result.node == node }

  name = point else return graph.End { node, point: none }
  graph.End { node, point: @points.get((node, name)) else fail :unknown_point(name) }
}

// The rest is only for the claims.

spec fn Diagram.extends(self, earlier: Diagram<Node>) -> Bool {
  @graph.extends(earlier.graph)
    and (every node in earlier.nodes { @nodes.position(node) == earlier.nodes.position(node) })
    and (every name in earlier.cluster_names { @cluster_at(name) == earlier.cluster_at(name) })
    and every key, _ in earlier.points { @points.has(key) }
}

// Just this many of each were added.
spec fn Diagram.has_grown(
  self,
  earlier: Diagram<Node>,
  clusters: Int,
  nodes: Int,
  edges: Int,
) -> Bool {
  @graph.clusters.size == earlier.graph.clusters.size + clusters
    and @graph.nodes.size == earlier.graph.nodes.size + nodes
    and @graph.edges.size == earlier.graph.edges.size + edges
}

spec fn Diagram.cluster_at(self, name: Str?) -> Int? {
  given = name else return graph.root
  1 + try @cluster_names.position(given)
}

spec fn Diagram.stored(self, node: Node) -> graph.Node? {
  @graph.nodes.get(try @nodes.position(node))
}

// The node is in the picture, with the identifier that `id_of` gives. It's just as it was stored,
// unless it's one of the highlight's suspects.
spec fn Diagram.is_drawn(self, node: Node, drawn: picture.Picture, highlight: Highlight) -> Bool {
  position = @nodes.position(node) else return false
  stored = @stored(node) else return false
  any shape in drawn.shapes {
    @id_of(node) == shape.id and highlight.shows(shape.node, position, stored)
  }
}

// Each suspect is drawn under the highlight, and any other node that's drawn is as it was stored.
spec fn Diagram.highlights_just(
  self,
  drawn: picture.Picture,
  suspects: [Node],
  highlight: Highlight,
) -> Bool {
  (every node in suspects { @is_drawn(node, drawn, highlight) })
    and every position, node in @nodes.keys() {
      suspects.has(node) or every shape in drawn.shapes {
        shape.id != graph.node_id(position) or identical(shape.node, @graph.nodes[position])
      }
    }
}

spec fn Diagram.are_positions_of_nodes(self, positions: Set<Size>, nodes: [Node]) -> Bool {
  every position: Size {
    positions.has(position) == any node in nodes { @nodes.position(node) == position }
  }
}

spec fn Diagram.are_positions_of_clusters(self, positions: Set<Size>, names: [Text]) -> Bool {
  every at, name in @cluster_names.keys() { positions.has(at + 1) == names.has(name) }
}

spec fn Diagram.has_end(self, node: Node, point: Str?) -> Bool {
  position = @nodes.position(node) else return false
  if point is some(name) { @points.has((position, name)) } else { true }
}

// The end is at this node. It's at the field that has this point, or at no field if none is named.
spec fn Diagram.is_end_at(self, end: graph.End, node: Node, point: Str?) -> Bool {
  end.node == @nodes.position(node) and match end.point {
    some(field) => point is some(name) and @graph.name_of_point(end.node, field) == name
    none => point is none
  }
}
