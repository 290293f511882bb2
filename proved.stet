// Laws that compare several calls. This file is only here for its proofs.
import ./core/graph { box_id, cluster_id, node_id }
import ./core/label { Point }
import ./dotgraph { Diagram }

// Different nodes never share an identifier, whatever their labels are.
pub proof fn nodes_have_their_own_ids(diagram: Diagram<Int>, a: Int, b: Int) {
  require a != b, diagram.has_node(a), diagram.has_node(b)
  claim diagram.id_of(a) != diagram.id_of(b)
}

// Each node, box and cluster has an identifier that no other has, of its own kind or another.
pub proof fn positions_have_their_own_ids(a: Size, b: Size) {
  claim a == b
    or (node_id(a) != node_id(b) and box_id(a) != box_id(b) and cluster_id(a) != cluster_id(b))
  claim node_id(a) != box_id(b) and node_id(a) != cluster_id(b) and box_id(a) != cluster_id(b)
}

// Different fields of a record never have the same port.
pub proof fn fields_have_their_own_ports(a: Point, b: Point) {
  require a != b
  claim a.id() != b.id()
}
