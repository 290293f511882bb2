// A diagram as plain data, in which each node and cluster is known by its position.
import ./label { Label, Point, name_at }
import ./style { Attributes }

// The first cluster stands for the whole diagram. It has the title, and is its own parent.
pub const root = 0

// Every other cluster comes after its parent, so none can be inside itself.
pub data Cluster { label: Text, style: Attributes, parent: Size }

pub data Node { label: Label, style: Attributes, cluster: Size }

// An end of an edge, which is at a whole node unless it has a point.
pub data End { node: Size, point: Point? }

pub data Edge { from: End, to: End, label: Text, style: Attributes }

pub type Graph {
  pub readonly clusters: List<Cluster>,
  pub readonly nodes: List<Node>,
  pub readonly edges: List<Edge>,
}
  // The clusters form a tree, and every position refers to something.
  claim @clusters.size > 0 and @clusters[root].parent == root
  claim every at in 1..@clusters.size { @clusters[at].parent < at }
  claim every node in @nodes { node.cluster < @clusters.size }
  claim every edge in @edges { edge.from.node < @nodes.size and edge.to.node < @nodes.size }

pub fn Graph.new(title: Str, style: Attributes) -> Graph {
  claim result.clusters.size == 1

  Graph { clusters: [Cluster { label: title, style, parent: root }], nodes: [], edges: [] }
}

pub fn Graph.add_cluster(edit self, take cluster: Cluster) {
  require cluster.parent < @clusters.size
  claim @clusters.size == old @clusters.size + 1

  @clusters.push(cluster)
}

pub fn Graph.add_node(edit self, take node: Node) {
  require node.cluster < @clusters.size
  claim @nodes.size == old @nodes.size + 1

  @nodes.push(node)
}

pub fn Graph.add_edge(edit self, take edge: Edge) {
  require edge.from.node < @nodes.size and edge.to.node < @nodes.size

  @edges.push(edge)
}

// Whether the graph is laid out from left to right, or from right to left.
pub fn Graph.is_sideways(self) -> Bool {
  @clusters[root].style.get("rankdir") is some(direction)
    and (direction == "LR" or direction == "RL")
}

// Whether this graph has all that an earlier one had, in the same positions.
pub spec fn Graph.extends(self, earlier: Graph) -> Bool {
  (every at, cluster in earlier.clusters { identical(@clusters.get(at), some(cluster)) })
    and (every at, node in earlier.nodes { identical(@nodes.get(at), some(node)) })
    and every at, edge in earlier.edges { identical(@edges.get(at), some(edge)) }
}

// The name of the attachment point at one field of a node, if it has such a field and point.
pub spec fn Graph.name_of_point(self, node: Int, point: Point) -> Text? {
  :rows(rows) = (try @nodes.get(node)).label else return none
  name_at(rows, point.row, point.column)
}

// Identifiers are made from positions, so nothing that a user wrote is ever part of one.
pub fn node_id(position: Size) -> Text { "n{position}" }

pub fn box_id(cluster: Size) -> Text { "folded_{cluster}" }

pub fn marker_id(position: Size) -> Text { "more_{position}" }

pub const note_id = "not_shown"

// Graphviz only draws a frame around a subgraph whose name begins with "cluster".
pub fn cluster_id(position: Size) -> Text { "cluster_{position}" }
