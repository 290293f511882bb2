// Describes a network of your own objects as DOT text, for Graphviz to draw.

pub module

import ./core/graph
import ./core/problem
import ./core/style
import ./core/writer

pub type Problem = problem.Problem
pub type Style = style.Style

// A directed graph whose nodes are values of your own type. Equal values are the same node.
pub type Diagram<Node: Key + Copy + Owned> { graph: graph.Graph, positions: Map<Node, Size> }

// Starts an empty diagram. The style holds attributes of the whole graph, such as rankdir.
pub fn Diagram.new(title: Str = "", style: Style = Style.plain()) -> Diagram<Node> {
  Diagram {
    graph: graph.Graph { title, style: style.attributes, nodes: [], edges: [] },
    positions: Map(),
  }
}

pub fn Diagram.add_node(edit self, take node: Node, label: Str, style: Style = Style.plain())
    fails Problem {
  if @positions.has(node) { fail :duplicate_node }
  @positions.put(node, @graph.nodes.size)
  @graph.nodes.push(graph.Node { label, style: style.attributes })
}

// Adds an edge between two nodes that have been added. Loops and parallel edges are fine.
pub fn Diagram.add_edge(
  edit self,
  from: Node,
  to: Node,
  label: Str = "",
  style: Style = Style.plain(),
) fails Problem {
  source = @positions.get(from) else fail :unknown_source
  target = @positions.get(to) else fail :unknown_target
  @graph.edges.push(graph.Edge { from: source, to: target, label, style: style.attributes })
}

pub fn Diagram.has_node(self, node: Node) -> Bool { @positions.has(node) }

// Returns the identifier that a node has in the DOT text, or none if it hasn't been added.
pub fn Diagram.id_of(self, node: Node) -> Text? { graph.node_id(try @positions.get(node)) }

pub fn Diagram.to_dot(self) -> Text { writer.write(@graph) }
