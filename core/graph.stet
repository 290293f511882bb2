// A diagram as plain data, in which each node and cluster is known by its position.
import ./style { Attributes }

// The first cluster stands for the whole diagram. It has the title, and is its own parent.
pub const root = 0

// Every other cluster comes after its parent, so none can be inside itself.
pub data Cluster { label: Text, style: Attributes, parent: Size }

pub data Node { label: Text, style: Attributes, cluster: Size }

pub data Edge { from: Size, to: Size, label: Text, style: Attributes }

pub data Graph { clusters: List<Cluster>, nodes: List<Node>, edges: List<Edge> }

// Identifiers are made from positions, so nothing that a user wrote is ever part of one.
pub fn node_id(position: Size) -> Text { "n{position}" }

// Graphviz only draws a frame around a subgraph whose name begins with "cluster".
pub fn cluster_id(position: Size) -> Text { "cluster_{position}" }
