// What there is to draw of a graph once its chosen clusters are folded, with labels and styles.
import ./box_style { box_style }
import ./folding { Anchor, Folding, Line, fold }
import ./graph { Cluster, Edge, Graph, Node, box_id, node_id }
import ./style { Attributes }

// A node to draw, which is one of the graph's or the box of a folded cluster.
pub data Shape { id: Text, node: Node }

// An edge to draw.
pub data Arrow { from: Anchor, to: Anchor, label: Text, style: Attributes }

pub data Picture {
  clusters: List<Cluster>,  // All of the graph's, so that folding doesn't change an identifier.
  is_open: List<Bool>,      // For each cluster, whether it's drawn as a frame around its contents.
  shapes: List<Shape>,
  arrows: List<Arrow>,
  is_sideways: Bool,
}

pub fn of(graph: Graph, folded: Set<Size>) -> Picture {
  folding = fold(graph, folded)
  Picture {
    clusters: graph.clusters,
    is_open: folding.boxes.map(box => box is none),
    shapes: shapes(graph, folding),
    arrows: folding.lines.map(line => arrow(graph.edges, line)),
    is_sideways: graph.is_sideways(),
  }
}

fn shapes(graph: Graph, folding: Folding) -> List<Shape> {
  var drawn = List<Shape>(), inner_nodes = List.filled(graph.clusters.size, 0)
  for position, node in graph.nodes {
    if folding.boxes[node.cluster] is some(box) {
      inner_nodes[box] += 1
    } else {
      drawn.push(Shape { id: node_id(position), node })
    }
  }

  for position, cluster in graph.clusters {
    if folding.boxes[position] != position { continue }
    node = box_node(cluster, inner_nodes[position], folding.inner_edges[position])
    drawn.push(Shape { id: box_id(position), node })
  }

  drawn
}

fn box_node(cluster: Cluster, nodes: Int, edges: Int) -> Node {
  counts = "{nodes.with_noun("node")}, {edges.with_noun("edge")}"
  Node {
    label: :text(if cluster.label.is_empty() { counts } else { "{cluster.label}\n{counts}" }),
    style: box_style(cluster.style),
    cluster: cluster.parent,
  }
}

// A combined edge shows its count, and keeps only what's true of all the edges that it stands for.
fn arrow(edges: [Edge], line: Line) -> Arrow {
  first = edges[line.originals[0]]
  if line.originals.size == 1 {
    return Arrow { from: line.from, to: line.to, label: first.label, style: first.style }
  }

  count = line.originals.size.with_noun("edge")
  has_label =
    not first.label.is_empty() and line.originals.all(at => edges[at].label == first.label)
  Arrow {
    from: line.from,
    to: line.to,
    label: if has_label { "{first.label} ({count})" } else { count },
    style: first.style.filter((name, value) => {
      line.originals.all(at => edges[at].style.get(name) == value)
    }),
  }
}
