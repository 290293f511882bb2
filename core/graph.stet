// A diagram as plain data, in which each node and cluster is known by its position.
import ./label { Label, Point }
import ./style { Attributes }

// The first cluster stands for the whole diagram. It has the title, and is its own parent.
pub const root = 0

// Every other cluster comes after its parent, so none can be inside itself.
pub data Cluster { label: Text, style: Attributes, parent: Size }

pub data Node { label: Label, style: Attributes, cluster: Size }

// An end of an edge, which is at a whole node unless it has a point.
pub data End { node: Size, point: Point? }

pub data Edge { from: End, to: End, label: Text, style: Attributes }

pub data Graph { clusters: List<Cluster>, nodes: List<Node>, edges: List<Edge> }

// Whether the clusters form a tree, and every position refers to something.
pub fn Graph.is_valid(self) -> Bool {
  @clusters.size > 0
    and (every at in 1..@clusters.size { @clusters[at].parent < at })
    and (@nodes.all(node => node.cluster < @clusters.size))
    and @edges.all(edge => edge.from.node < @nodes.size and edge.to.node < @nodes.size)
}

// Whether the graph is laid out from left to right, or from right to left.
pub fn Graph.is_sideways(self) -> Bool {
  @clusters[root].style.get("rankdir") is some(direction)
    and (direction == "LR" or direction == "RL")
}

// Identifiers are made from positions, so nothing that a user wrote is ever part of one.
pub fn node_id(position: Size) -> Text { "n{position}" }

pub fn box_id(cluster: Size) -> Text { "folded_{cluster}" }

// Graphviz only draws a frame around a subgraph whose name begins with "cluster".
pub fn cluster_id(position: Size) -> Text { "cluster_{position}" }
