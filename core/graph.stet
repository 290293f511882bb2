// A diagram as plain data, in which each node is known by its position.
import ./style { Attributes }

pub data Node { label: Text, style: Attributes }

pub data Edge { from: Size, to: Size, label: Text, style: Attributes }

pub data Graph { title: Text, style: Attributes, nodes: List<Node>, edges: List<Edge> }

// Identifiers are made from positions, so nothing that a user wrote is ever part of one.
pub fn node_id(position: Size) -> Text { "n{position}" }
