// Small graphs for the tests of this folder.
import ./graph { Cluster, Edge, End, Graph, Node }

// `parents` has the parent of each cluster after the root, and `homes` the cluster of each node.
pub fn graph_of(parents: [Size], homes: [Size], edges: [(Size, Size)]) -> Graph {
  var graph = Graph.new("", Map())
  for parent in parents {
    graph.add_cluster(Cluster { label: "", style: Map(), parent })
  }

  for cluster in homes {
    graph.add_node(Node { label: :text(""), style: Map(), cluster })
  }

  for (from, to) in edges {
    graph.add_edge(Edge { from: end_at(from), to: end_at(to), label: "", style: Map() })
  }

  graph
}

pub fn end_at(node: Size) -> End { End { node, point: none } }
