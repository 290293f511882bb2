// Builds generated diagrams, folds or focuses them, reads the DOT back, and compares what would be
// drawn with what the spec says. The model is slow and plain, and calls nothing of the package's.
import dotgraph { Diagram, Field, Style }
import random
import ./helpers { is_marker_or_note }
import ./model/plans {
  Backdrop, Dir, Manner, NodePlan, Plan, Scheme, Side, Stroke, View, bundle, busy_plan, name_of,
  narrow_view,
}
import ./reader { Arrow, Drawing, Part, Settings, read_dot, read_record, shown }

// What a marker, its edge or the note has, if it takes the diagram's font color under this name.
fn Backdrop.lends(self, name: Str) -> Settings {
  var settings = Settings()
  if @fontcolor is :unset | :empty { return settings }
  settings[name] = @fontcolor.value else panic("it's set")
  if @scheme is :blues | :reds { settings["colorscheme"] = @scheme.means }
  settings
}

fn Manner.is_like(self, other: Manner) -> Bool {
  @dir.means == other.dir.means
    and @stroke.is_visible == other.stroke.is_visible
    and @scheme.means == other.scheme.means
}

fn style_of(settings: Settings) -> Style {
  var style = Style.plain()
  for name, value in settings { style.set(name, value) }
  style
}

// The outermost folded cluster among this one and those around it.
fn Plan.box(self, cluster: Int?) -> Int? {
  inner = try cluster
  if @box(@parent(inner)) is some(outer) { return outer }
  if @clusters[inner].is_folded { inner } else { none }
}

fn Plan.box_of_end(self, pick: u8) -> Int? { @box(@home(@node(pick))) }

fn Plan.is_within(self, inner: Int?, outer: Int) -> Bool {
  cluster = inner else return false
  cluster == outer or @is_within(@parent(cluster), outer)
}

fn Plan.all_nodes(self) -> List<Int> { List.filled_by(@nodes.size, node => node) }

// Adds the nodes at each distance in turn, in the order in which they were added.
fn Plan.kept(self, view: View) -> List<Int> {
  suspects = @all_nodes().filter(node => view.suspects.any(pick => @node(pick) == node))
  var near = copy suspects
  for _ in 0..min(view.steps, @nodes.size) {
    near += @all_nodes().filter(
      node => not near.has(node) and @edges.any(edge => {
        (from, to) = (@node(edge.from), @node(edge.to))
        match view.direction {
          :outward => near.has(from) and to == node
          :inward => near.has(to) and from == node
          :both => (near.has(from) and to == node) or (near.has(to) and from == node)
        }
      })
    )
  }

  if view.limit is some(limit) { near.truncate(max(limit, suspects.size)) }
  near
}

// Every node has the same label.
fn Plan.build(self) -> Diagram<Int> {
  var diagram = Diagram<Int>.new(style: style_of(@backdrop.settings()))
  for n, cluster in @clusters {
    diagram.add_cluster(
      "c{n}",
      style: style_of(cluster.look.settings()),
      inside: name_of(@parent(n)),
    )
  }

  for n, node in @nodes {
    row = Side.all.map(side => Field { text: side.name, point: side.name })
    diagram.add_record(n, [row], style_of(node.look.settings()), name_of(@home(n)))
  }

  for edge in @edges {
    diagram.add_edge(
      @node(edge.from),
      @node(edge.to),
      edge.label?.name else "",
      style_of(edge.settings()),
      edge.from_side?.name,
      edge.to_side?.name,
    )
  }

  diagram
}

fn label_of(settings: Settings) -> Text { shown(settings.get("label") else "") }

fn look_of(settings: Settings) -> Settings {
  settings.filter((name, _) => name != "label" and name != "shape")
}

fn counted(count: Int, noun: Str) -> Text { "{count} {noun}{if count == 1 { "" } else { "s" }}" }

fn expect_nodes(plan: Plan, kept: [Int], diagram: Diagram<Int>, drawing: Drawing) {
  var visible = Set<Text>()
  for n, node in plan.nodes {
    id = diagram.id_of(n) else panic("every node was added")
    expect drawing.nodes.has(id) == (kept.has(n) and plan.box(plan.home(n)) is none)
    drawn = drawing.nodes.get(id) else continue
    expect not visible.has(id)
    visible.add(id)
    expect look_of(drawn.settings) == node.look.settings() and drawn.settings["shape"] == "record"
    expect label_of(drawing.subgraphs[drawn.inside].settings) == (name_of(plan.home(n)) else "")
  }

  expect drawing.nodes.count((_, drawn) => drawn.settings["shape"] == "record") == visible.size
}

fn expect_clusters(plan: Plan, kept: [Int], is_view: Bool, drawing: Drawing) {
  var frames = Map<Text, (Text, Settings)>(), boxes = Map<Text, (Text, Settings)>()
  for n, cluster in plan.clusters {
    if is_view and not kept.any(node => plan.is_within(plan.home(node), n)) { continue }
    place_and_look = (name_of(plan.parent(n)) else "", cluster.look.settings())
    if plan.box(n) is none { frames["c{n}"] = place_and_look }
    if plan.box(n) != n { continue }
    nodes =
      List.filled_by(plan.nodes.size, node => plan.box(plan.home(node))).count(box => box == n)
    edges =
      plan.edges.count(edge => plan.box_of_end(edge.from) == n and plan.box_of_end(edge.to) == n)
    kept_nodes = kept.count(node => plan.is_within(plan.home(node), n))
    part = if kept_nodes == nodes { "" } else { "{kept_nodes} of " }
    boxes["c{n}\n{part}{counted(nodes, "node")}, {counted(edges, "edge")}"] = place_and_look
  }

  drawn_frames = drawing.subgraphs.filter((id, _) => id.starts_with("cluster")).values()
  drawn_boxes = drawing.nodes.values().filter(node => node.settings["shape"] != "record")
  for (drawn, wanted) in [(drawn_frames, frames), (drawn_boxes, boxes)] {
    expect drawn.size == wanted.size
    expect wanted == Map.of(drawn, shape => {
      around = label_of(drawing.subgraphs[shape.inside].settings)
      (label_of(shape.settings), (around, look_of(shape.settings)))
    })
  }
}

// An edge as a person would see it. Each end is a box's name, or a node's identifier and a field.
data Seen { from: Text, to: Text, label: Text, look: Settings }

fn wanted_end(plan: Plan, diagram: Diagram<Int>, pick: u8, side: Side?) -> Text {
  if name_of(plan.box_of_end(pick)) is some(box) { return box }
  "{diagram.id_of(plan.node(pick)) else panic("every node was added")} {side?.name else ""}"
}

fn drawn_end(drawing: Drawing, id: Str, port: Str) -> Text {
  settings = drawing.nodes[id].settings
  if settings["shape"] != "record" { return label_of(settings).lines()[0] + port }
  if port == "" { return "{id} " }
  record = read_record(settings["label"])
  [:group([:group(cells)])] = record else panic("a node has one row")
  side = Side.all.first_where(side => cells.has(:cell(port, side.name))) else panic("no such port")
  "{id} {side.name}"
}

fn wanted_edges(plan: Plan, diagram: Diagram<Int>) -> List<Seen> {
  all = plan.edges.map(edge => Seen {
    from: wanted_end(plan, diagram, edge.from, edge.from_side),
    to: wanted_end(plan, diagram, edge.to, edge.to_side),
    label: edge.label?.name else "",
    look: edge.settings(),
  })

  var wanted = List<Seen>()
  for n, edge in all {
    from_box = plan.box_of_end(plan.edges[n].from)
    to_box = plan.box_of_end(plan.edges[n].to)
    group = List.filled_by(all.size, at => at).filter(at => {
      all[at].from == edge.from
        and all[at].to == edge.to
        and plan.edges[at].manner.is_like(plan.edges[n].manner)
    })

    alike = group.map(at => all[at])
    if from_box is not none and from_box == to_box { continue }
    if (from_box is none and to_box is none) or alike.size == 1 {
      wanted.push(edge)
    } else if group[0] == n {
      is_named = edge.label != "" and alike.all(other => other.label == edge.label)
      var look =
        edge.look.filter((name, value) => alike.all(other => other.look.get(name) == value))
      if not plan.edges[n].manner.stroke.is_visible and not look.has("style") {
        look["style"] = "invis"
      }

      wanted.push(Seen {
        ..edge,
        label: if is_named { "{edge.label} ({alike.size} edges)" } else { "{alike.size} edges" },
        look,
      })
    }
  }

  wanted
}

// Adds up the edges from the drawing alone, as a person who distrusts it would.
fn edges_accounted_for(drawing: Drawing) -> Int {
  drawing.arrows.sum(arrow => count_in(arrow.settings) else 1)
    + drawing.nodes.values().sum(node => count_in(node.settings) else 0)
}

fn count_in(settings: Settings) -> Int? {
  (before, after) = (settings.get("label") else "").replace(" more", "").cut_text(" edge")
  if after is none { none } else { (try before.replace("(", " ").words().last()).to_int() }
}

fn expect_faithful(plan: Plan) {
  diagram = plan.build()
  drawing = read_dot(diagram.to_folded_dot(plan.folded_names()))
  expect_nodes(plan, plan.all_nodes(), diagram, drawing)
  expect_clusters(plan, plan.all_nodes(), is_view: false, drawing)
  expect_edges(plan, diagram, drawing)
}

fn expect_edges(plan: Plan, diagram: Diagram<Int>, drawing: Drawing) {
  expect edges_accounted_for(drawing) == plan.edges.size
  expect wanted_edges(plan, diagram) == drawing.arrows.map(arrow => Seen {
    from: drawn_end(drawing, arrow.from, arrow.from_port),
    to: drawn_end(drawing, arrow.to, arrow.to_port),
    label: label_of(arrow.settings),
    look: look_of(arrow.settings),
  })
}

fn expect_faithful_view(take plan: Plan, view: View) {
  diagram = plan.build()
  suspects = view.suspects.map(pick => plan.node(pick))
  dot = diagram.to_focused_dot(
    suspects,
    view.steps,
    view.direction,
    view.limit,
    plan.folded_names(),
  )
  var drawing = read_dot(dot)
  expect_highlighted(plan, view, diagram, drawing)
  expect edges_accounted_for(without_marker_edges(drawing)) == plan.edges.size
  for suspect in suspects { expect drawing.nodes.has(diagram.id_of(suspect) else "") }

  for n in 0..plan.clusters.size {
    if suspects.any(node => plan.is_within(plan.home(node), n)) {
      plan.clusters[n].is_folded = false
    }
  }

  kept = plan.kept(view)
  expect_markers_and_note(plan, kept, diagram, drawing)

  // Without those, it's the picture of the kept nodes and the edges between them.
  drawing = without_marker_edges(drawing)
  drawing.nodes.retain((_, node) => not is_marker_or_note(node.settings))
  plan.edges =
    plan.edges.filter(edge => kept.has(plan.node(edge.from)) and kept.has(plan.node(edge.to)))
  expect_nodes(plan, kept, diagram, drawing)
  expect_clusters(plan, kept, is_view: true, drawing)
  expect_edges(plan, diagram, drawing)
}

// With its highlight, a view is the same drawing but for its suspects' settings.
fn expect_highlighted(plan: Plan, view: View, diagram: Diagram<Int>, plain: Drawing) {
  suspects = view.suspects.map(pick => plan.node(pick))
  var wanted = copy plain
  for suspect in suspects {
    edit settings = wanted.nodes["n{suspect}"].settings
    for name, value in view.highlight.look.settings() { settings[name] = value }
    if view.highlight.shape == :rounded_record { settings["shape"] = "Mrecord" }
    if view.highlight.shape == :octagon and not plan.has_edge_at_a_side(suspect) {
      settings["shape"] = "octagon"
      settings["label"] = "left | right"
    }
  }

  highlight = style_of(view.highlight.settings())
  folded = plan.folded_names()
  dot = diagram.to_focused_dot(suspects, view.steps, view.direction, view.limit, folded, highlight)
  expect read_dot(dot) == wanted
}

fn Plan.has_edge_at_a_side(self, node: Int) -> Bool {
  @edges.any(edge => {
    (@node(edge.from) == node and edge.from_side is not none)
      or (@node(edge.to) == node and edge.to_side is not none)
  })
}

fn without_marker_edges(drawing: Drawing) -> Drawing {
  Drawing {
    ..drawing,
    arrows: drawing.arrows.filter(arrow => {
      not is_marker_or_note(drawing.nodes[arrow.from].settings)
        and not is_marker_or_note(drawing.nodes[arrow.to].settings)
    }),
  }
}

fn expect_markers_and_note(plan: Plan, kept: [Int], diagram: Diagram<Int>, drawing: Drawing) {
  var crossing = Map<Text, Int>(), unseen = 0
  for edge in plan.edges {
    (has_from, has_to) = (kept.has(plan.node(edge.from)), kept.has(plan.node(edge.to)))
    from = wanted_end(plan, diagram, edge.from, edge.from_side)
    to = wanted_end(plan, diagram, edge.to, edge.to_side)
    if has_from and not has_to { crossing.increment("out of {from}") }
    if has_to and not has_from { crossing.increment("into {to}") }
    if not has_from and not has_to { unseen += 1 }
  }

  var wanted = crossing.map((place, count) => "{counted(count, "more edge")} {place}")
  if kept.size < plan.nodes.size {
    wanted.push(
      "Not shown: {counted(plan.nodes.size - kept.size, "node")}, {counted(unseen, "edge")}"
    )
  }

  var seen = List<Text>()
  for id, node in drawing.nodes {
    if not is_marker_or_note(node.settings) { continue }
    expect node.inside == "" and look_of(node.settings) == plan.backdrop.lends("fontcolor")
    var text = label_of(node.settings)
    for arrow in drawing.arrows {
      if arrow.to == id {
        text += " out of {drawn_end(drawing, arrow.from, arrow.from_port)}"
      }

      if arrow.from == id {
        text += " into {drawn_end(drawing, arrow.to, arrow.to_port)}"
      }

      if id == arrow.from or id == arrow.to {
        var dashed = plan.backdrop.lends("color")
        dashed["style"] = "dashed"
        expect arrow.settings == dashed
      }
    }

    seen.push(text)
  }

  expect seen.sorted() == wanted.sorted()
}

test "any diagram is drawn as the spec says" (first: NodePlan, plan: Plan) {
  expect_faithful(Plan { ..plan, nodes: [first] + plan.nodes })
}

test "any view is drawn as the model says" (first: NodePlan, plan: Plan, suspect: u8, view: View) {
  expect_faithful_view(
    Plan { ..plan, nodes: [first] + plan.nodes },
    View { ..view, suspects: [suspect] + view.suspects },
  )
}

test "any edges with the same ends are combined as the model says" (manners: List<Manner>) {
  expect_faithful(bundle(manners))
}

test "edges in every manner at once are combined as the model says" {
  var manners = List<Manner>()
  for dir in Dir.all {
    for stroke in Stroke.all {
      for scheme in Scheme.all { manners.push(Manner { dir, stroke, scheme }) }
    }
  }

  expect_faithful(bundle(manners))
}

test "busy diagrams with similar styles are drawn as the spec says" {
  var rng = random.new(7)
  for _ in 0..300 { expect_faithful(busy_plan(edit rng)) }
}

test "narrow views of busy diagrams are drawn as the model says" {
  var rng = random.new(11), highlight_rng = random.new(13)
  for _ in 0..600 {
    view = narrow_view(edit rng, edit highlight_rng)
    expect_faithful_view(busy_plan(edit rng), view)
  }
}
