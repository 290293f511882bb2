// A drawing as a person would describe it, which is what the model predicts.
import ../helpers { is_marker_or_note }
import ../reader { Arrow, Drawing, Settings, Shape, read_record, shown }

// A node is known by its identifier, and anything else by its label. `inside` is the label of the
// frame around it, which is empty at the top level.
pub data Item { name: Text, inside: Text, look: Settings }

// An end is the name of a box's cluster, a node's identifier and the text of a field, as in
// "n0 left", or a marker's label.
pub data Edge { from: Text, to: Text, label: Text, look: Settings }

// A marker and its one edge, or the note, which has none.
pub data Remark { item: Item, edges: List<Edge> }

// The edges are in the order in which they're written.
pub data Scene {
  nodes: List<Item>,
  frames: List<Item>,
  boxes: List<Item>,
  edges: List<Edge>,
  remarks: List<Remark>,
}

// Two scenes are the same if they're equal once they're sorted.
pub fn Scene.sorted(self) -> Scene {
  Scene {
    nodes: @nodes.sorted_by(item => item.name),
    frames: @frames.sorted_by(item => item.name),
    boxes: @boxes.sorted_by(item => item.name),
    edges: @edges,
    remarks: @remarks.sorted_by(it => (it.item.name, it.edges.map(edge => (edge.from, edge.to)))),
  }
}

// Every node of a plan is a record, so any other shape is a box, a marker or the note.
pub fn scene_of(drawing: Drawing) -> Scene {
  var scene = Scene { nodes: [], frames: [], boxes: [], edges: [], remarks: [] }
  for id, node in drawing.nodes {
    if is_record(node.settings) {
      scene.nodes.push(Item { ..item_of(drawing, node), name: id })
    } else if is_marker_or_note(node.settings) {
      own = drawing.arrows.filter(arrow => arrow.from == id or arrow.to == id)
      edges = own.map(arrow => edge_of(drawing, arrow))
      scene.remarks.push(Remark { item: item_of(drawing, node), edges })
    } else {
      scene.boxes.push(item_of(drawing, node))
    }
  }

  for id, subgraph in drawing.subgraphs {
    if id == "" { continue }
    expect id.starts_with("cluster")  // Graphviz draws no frame around any other.
    scene.frames.push(item_of(drawing, subgraph))
  }

  for arrow in drawing.arrows {
    if not is_to_or_from_marker(drawing, arrow) { scene.edges.push(edge_of(drawing, arrow)) }
  }

  scene
}

// Adds up the edges that are drawn, and the counts on combined edges and boxes.
pub fn Scene.edges_in_view(self) -> Int {
  @edges.sum(edge => count_in(edge.label) else 1) + @boxes.sum(box => count_in(box.name) else 0)
}

// Adds up the counts on the markers and the note.
pub fn Scene.edges_left_out(self) -> Int { @remarks.sum(it => count_in(it.item.name) else 0) }

fn count_in(label: Str) -> Int? {
  (before, after) = label.replace(" more", "").cut_text(" edge")
  if after is none { none } else { (try before.replace("(", " ").words().last()).to_int() }
}

fn is_record(settings: Settings) -> Bool { settings["shape"] == "record" }

fn is_to_or_from_marker(drawing: Drawing, arrow: Arrow) -> Bool {
  is_marker_or_note(drawing.nodes[arrow.from].settings)
    or is_marker_or_note(drawing.nodes[arrow.to].settings)
}

fn item_of(drawing: Drawing, shape: Shape) -> Item {
  Item {
    name: label_of(shape.settings),
    inside: label_of(drawing.subgraphs[shape.inside].settings),
    look: shape.settings.filter((name, _) => name != "label" and name != "shape"),
  }
}

fn edge_of(drawing: Drawing, arrow: Arrow) -> Edge {
  Edge {
    from: end_of(drawing, arrow.from, arrow.from_port),
    to: end_of(drawing, arrow.to, arrow.to_port),
    label: label_of(arrow.settings),
    look: arrow.settings.filter((name, _) => name != "label"),
  }
}

fn end_of(drawing: Drawing, id: Str, port: Str) -> Text {
  settings = drawing.nodes[id].settings
  if not is_record(settings) { return label_of(settings).lines()[0] + port }
  if port == "" { return id }
  [:group([:group(cells)])] = read_record(settings["label"]) else panic("a node has one row")
  for cell in cells {
    if cell is :cell(own_port, text) and own_port == port { return "{id} {text}" }
  }

  panic("no such port")
}

fn label_of(settings: Settings) -> Text { shown(settings.get("label") else "") }
