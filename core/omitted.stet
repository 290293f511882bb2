// Counts what a view leaves out, for its markers and its note.
import ./folding { Anchor, anchor_of }
import ./graph { Graph }

// Where edges leave a drawn node, point or box for left-out nodes, or arrive at it from them.
pub data Crossing { anchor: Anchor, is_leaving: Bool }

pub data Omitted {
  nodes: Int,
  edges: Int,                     // These have both ends left out.
  crossings: Map<Crossing, Int>,  // These have one.
}

pub fn count_omitted(graph: Graph, boxes: [Size?], kept: [Bool]) -> Omitted {
  proved require boxes.size == graph.clusters.size, kept.size == graph.nodes.size

  var edges = 0, crossings = Map<Crossing, Int>()
  for edge in graph.edges {
    match (kept[edge.from.node], kept[edge.to.node]) {
      (true, true) => {}
      (true, false) => {
        crossings.increment(Crossing {
          anchor: anchor_of(graph, boxes, edge.from),
          is_leaving: true,
        })
      }
      (false, true) => {
        crossings.increment(Crossing {
          anchor: anchor_of(graph, boxes, edge.to),
          is_leaving: false,
        })
      }
      (false, false) => edges += 1
    }
  }

  Omitted { nodes: kept.count(is_kept => not is_kept), edges, crossings }
}
