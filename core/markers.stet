// A view's markers and its note, which tell of what it leaves out. That's counted first, and the
// counts are then given their texts and styles.
import ./counting { counted }
import ./folding { Anchor, anchor_of, kept_edges, shows_end }
import ./graph { Graph }
import ./style { Attributes }

// Where edges leave a drawn node, point or box for left-out nodes, or arrive at it from them.
pub data Crossing { anchor: Anchor, is_leaving: Bool }

pub data Omitted {
  nodes: Int,
  edges: Int,                     // These have both ends left out.
  crossings: Map<Crossing, Int>,  // These have one.
}

pub fn count_omitted(graph: Graph, boxes: [Size?], kept: [Bool]) -> Omitted {
  proved require boxes.size == graph.clusters.size, kept.size == graph.nodes.size
  claim result.nodes == kept.count_of(false)
  claim result.edges == left_out_edges(graph, kept, graph.edges.size)

  // Each crossing counts just its own edges, and there's none that has no edges.
  claim every crossing: Crossing {
    (result.crossings.get(crossing) else 0)
      == edges_at(graph, boxes, kept, crossing, graph.edges.size)
  }

  claim every crossing, _ in result.crossings {
    any at in 0..graph.edges.size { crosses(graph, boxes, kept, at, crossing) }
  }

  claim kept.has(false) or result.crossings.is_empty()

  // With the edges between kept nodes, that's every edge once.
  claim kept_edges(graph, kept, graph.edges.size) + result.crossings.values().sum() + result.edges
    == graph.edges.size

  var edges = 0, crossings = Map<Crossing, Int>()
  for done, edge in graph.edges {
    invariant every crossing: Crossing {
      (crossings.get(crossing) else 0) == edges_at(graph, boxes, kept, crossing, done)
    }

    invariant every crossing, _ in crossings {
      any at in 0..graph.edges.size { crosses(graph, boxes, kept, at, crossing) }
    }

    invariant kept_edges(graph, kept, done) + crossings.values().sum() + edges == done

    match (kept[edge.from.node], kept[edge.to.node]) {
      (true, true) => {}
      (true, false) => {
        crossings.increment(Crossing {
          anchor: anchor_of(graph, boxes, edge.from),
          is_leaving: true,
        })
      }
      (false, true) => {
        crossings.increment(Crossing {
          anchor: anchor_of(graph, boxes, edge.to),
          is_leaving: false,
        })
      }
      (false, false) => edges += 1
    }
  }

  Omitted { nodes: kept.count(is_kept => not is_kept), edges, crossings }
}

// The edge has one end at a left-out node, and the other is drawn where the crossing is.
pub spec fn crosses(
  graph: Graph,
  boxes: [Size?],
  kept: [Bool],
  position: Int,
  crossing: Crossing,
) -> Bool {
  edge = graph.edges.get(position) else return false
  (near, far) = if crossing.is_leaving { (edge.from, edge.to) } else { (edge.to, edge.from) }
  kept.get(near.node) == true
    and kept.get(far.node) == false
    and shows_end(graph, boxes, crossing.anchor, near)
}

// These two only count the edges before `end`.
spec fn edges_at(graph: Graph, boxes: [Size?], kept: [Bool], crossing: Crossing, end: Int) -> Int {
  range_list(0, end).count(at => crosses(graph, boxes, kept, at, crossing))
}

spec fn left_out_edges(graph: Graph, kept: [Bool], end: Int) -> Int {
  range_list(0, end).count(at => {
    graph.edges.get(at) is some(edge)
      and kept.get(edge.from.node) == false
      and kept.get(edge.to.node) == false
  })
}

// A text that stands for left-out nodes, and has one edge to or from something that's drawn.
pub data Marker { crossing: Crossing, label: Text }

// The markers and the note, as they're to be drawn.
pub data Remarks {
  markers: List<Marker>,
  note: Text?,
  text_style: Attributes,  // Of the markers and the note.
  edge_style: Attributes,  // Of the markers' edges.
}

// `diagram` is the style of the diagram itself.
pub fn Remarks.new(omitted: Omitted, diagram: Attributes) -> Remarks {
  claim result.tell_of(omitted, diagram)

  Remarks {
    markers: omitted.crossings.map((crossing, edges) => marker(crossing, edges)),
    note: note(omitted),
    text_style: with_font_color(Map.of_pairs([("shape", "plaintext")]), "fontcolor", diagram),
    edge_style: with_font_color(Map.of_pairs([("style", "dashed")]), "color", diagram),
  }
}

// There's one marker for each crossing, and they and the note have the right counts. They take
// nothing from any style but the diagram's font color and its scheme.
pub spec fn Remarks.tell_of(self, omitted: Omitted, diagram: Attributes) -> Bool {
  @markers.size == omitted.crossings.size
    and (every at, entry in omitted.crossings.entry_list() {
      @markers[at].crossing == entry.key and @markers[at].label == counted(entry.value, "more edge")
    })
    and is_note_of(@note, omitted)
    and (every name: Text {
      @text_style.get(name)
        == if name == "shape" { "plaintext" } else { lent(diagram, "fontcolor", name) }
    })
    and every name: Text {
      @edge_style.get(name) == if name == "style" { "dashed" } else { lent(diagram, "color", name) }
    }
}

fn marker(crossing: Crossing, edges: Int) -> Marker {
  claim result.crossing == crossing and result.label == counted(edges, "more edge")

  Marker { crossing, label: edges.with_noun("more edge") }
}

fn note(omitted: Omitted) -> Text? {
  claim is_note_of(result, omitted)

  if omitted.nodes == 0 { return none }
  "Not shown: {omitted.nodes.with_noun("node")}, {omitted.edges.with_noun("edge")}"
}

spec fn is_note_of(note: Text?, omitted: Omitted) -> Bool {
  text = note else return omitted.nodes == 0
  omitted.nodes != 0
    and text
      == "Not shown: " + counted(omitted.nodes, "node") + ", " + counted(omitted.edges, "edge")
}

// Sets an attribute to the diagram's font color, if it has one, since that shows on its background.
// A color such as "2" only has a meaning in its scheme.
fn with_font_color(take style: Attributes, name: Str, diagram: Attributes) -> Attributes {
  if diagram.get("fontcolor") is some(color) and color != "" {
    style[name] = color
    if diagram.get("colorscheme") is some(scheme) and scheme != "" { style["colorscheme"] = scheme }
  }

  style
}

// The value that an attribute gets from the diagram, if its font color is lent as `color_name`.
spec fn lent(diagram: Attributes, color_name: Str, name: Text) -> Text? {
  if (diagram.get("fontcolor") else "") == "" { return none }
  if name == color_name { return diagram.get("fontcolor") }
  if name == "colorscheme" and diagram.get(name) != "" { diagram.get(name) } else { none }
}
