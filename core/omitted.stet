// Counts what a view leaves out, for its markers and its note.
import ./folding { Anchor, anchor_of, kept_edges, shows_end }
import ./graph { Graph }

// Where edges leave a drawn node, point or box for left-out nodes, or arrive at it from them.
pub data Crossing { anchor: Anchor, is_leaving: Bool }

pub data Omitted {
  nodes: Int,
  edges: Int,                     // These have both ends left out.
  crossings: Map<Crossing, Int>,  // These have one.
}

pub fn count_omitted(graph: Graph, boxes: [Size?], kept: [Bool]) -> Omitted {
  proved require boxes.size == graph.clusters.size, kept.size == graph.nodes.size
  claim result.nodes == kept.count_of(false)
  claim result.edges == unseen_edges(graph, kept, graph.edges.size)

  // Each crossing counts just its own edges, and there's none that has no edges.
  claim every crossing: Crossing {
    (result.crossings.get(crossing) else 0)
      == edges_at(graph, boxes, kept, crossing, graph.edges.size)
  }

  claim every crossing, _ in result.crossings {
    any at in 0..graph.edges.size { crosses(graph, boxes, kept, at, crossing) }
  }

  claim kept.has(false) or result.crossings.is_empty()

  // With the edges between kept nodes, that's every edge once.
  claim kept_edges(graph, kept, graph.edges.size) + result.crossings.values().sum() + result.edges
    == graph.edges.size

  var edges = 0, crossings = Map<Crossing, Int>()
  for done, edge in graph.edges {
    invariant every crossing: Crossing {
      (crossings.get(crossing) else 0) == edges_at(graph, boxes, kept, crossing, done)
    }

    invariant every crossing, _ in crossings {
      any at in 0..graph.edges.size { crosses(graph, boxes, kept, at, crossing) }
    }

    invariant kept_edges(graph, kept, done) + crossings.values().sum() + edges == done

    match (kept[edge.from.node], kept[edge.to.node]) {
      (true, true) => {}
      (true, false) => {
        crossings.increment(Crossing {
          anchor: anchor_of(graph, boxes, edge.from),
          is_leaving: true,
        })
      }
      (false, true) => {
        crossings.increment(Crossing {
          anchor: anchor_of(graph, boxes, edge.to),
          is_leaving: false,
        })
      }
      (false, false) => edges += 1
    }
  }

  Omitted { nodes: kept.count(is_kept => not is_kept), edges, crossings }
}

// The rest is only for the claims.

// The edge has one end at a left-out node, and the other is drawn where the crossing is.
pub spec fn crosses(
  graph: Graph,
  boxes: [Size?],
  kept: [Bool],
  position: Int,
  crossing: Crossing,
) -> Bool {
  edge = graph.edges.get(position) else return false
  (near, far) = if crossing.is_leaving { (edge.from, edge.to) } else { (edge.to, edge.from) }
  kept.get(near.node) == true
    and kept.get(far.node) == false
    and shows_end(graph, boxes, crossing.anchor, near)
}

// These two only count the edges before `end`.
spec fn edges_at(graph: Graph, boxes: [Size?], kept: [Bool], crossing: Crossing, end: Int) -> Int {
  range_list(0, end).count(at => crosses(graph, boxes, kept, at, crossing))
}

spec fn unseen_edges(graph: Graph, kept: [Bool], end: Int) -> Int {
  range_list(0, end).count(at => {
    graph.edges.get(at) is some(edge)
      and kept.get(edge.from.node) == false
      and kept.get(edge.to.node) == false
  })
}
