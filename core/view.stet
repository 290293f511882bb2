// Makes the picture of a focused view, from the search, the folding and the highlight.
import ./focus { Direction }
import ./graph { Graph, node_id, root }
import ./highlight { Highlight }
import ./picture { Picture }
import ./style { Attributes }

// What a view was asked to show, with each node and cluster known by its position.
pub data View {
  suspects: Set<Size>,
  steps: Int,
  direction: Direction,
  limit: Int?,
  folded: Set<Size>,  // Any of these that holds a suspect will stay open.
  highlight: Attributes,
}

pub fn View.draw(self, graph: Graph) -> Picture {
  proved require @steps >= 0, every suspect in @suspects { suspect < graph.nodes.size }
  proved require every cluster in @folded { root < cluster < graph.clusters.size }
  spec wanted_nodes = focus.nearest(graph, @suspects, @steps, @direction, @limit)
  spec wanted_folds = focus.foldable(graph, @folded, @suspects)
  spec wanted_highlight = Highlight(graph, @suspects, @highlight)

  // It's the picture of just what was asked for.
  claim identical(
    result,
    picture.of(graph, wanted_folds, focus.only(graph, wanted_nodes), wanted_highlight),
  )

  // Each suspect is drawn as itself, under the highlight, and no other node takes anything from it.
  claim every suspect in @suspects {
    any shape in result.shapes {
      shape.id == node_id(suspect)
        and wanted_highlight.shows(shape.node, suspect, graph.nodes[suspect])
    }
  }

  claim every position, node in graph.nodes {
    @suspects.has(position) or every shape in result.shapes {
      shape.id != node_id(position) or identical(shape.node, node)
    }
  }

  kept = focus.only(graph, focus.nearest(graph, @suspects, @steps, @direction, @limit))
  folded = focus.foldable(graph, @folded, @suspects)
  picture.of(graph, folded, kept, Highlight(graph, @suspects, @highlight))
}
