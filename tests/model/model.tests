// Works out from a plan what the spec says should be drawn. It's slow and plain, and calls nothing
// of the package's, so it spells the nodes' identifiers itself.
import ../reader { Drawing, Settings }
import ./plans { Backdrop, EdgePlan, Manner, Plan, Side, View, name_of }
import ./scene { Edge, Item, Remark, Scene }

// What one picture of a plan has. These are all positions in the plan.
pub data Model { plan: Plan, kept_nodes: List<Int>, kept_clusters: List<Int>, folded: List<Int> }

pub fn Model.whole(plan: Plan) -> Model {
  clusters = positions(plan.clusters.size)
  Model {
    plan,
    kept_nodes: positions(plan.nodes.size),
    kept_clusters: clusters,
    folded: clusters.filter(cluster => plan.clusters[cluster].is_folded),
  }
}

pub fn Model.of_view(plan: Plan, view: View) -> Model {
  whole = Model.whole(plan)
  suspects = whole.kept_nodes.filter(node => plan.suspects(view).has(node))
  kept_nodes = nearest(plan, suspects, view)
  Model {
    plan,
    kept_nodes,
    kept_clusters: whole.kept_clusters.filter(cluster => holds_any(plan, cluster, kept_nodes)),
    folded: whole.folded.filter(cluster => not holds_any(plan, cluster, suspects)),
  }
}

pub fn Model.scene(self) -> Scene {
  Scene {
    nodes: @nodes(),
    frames: @kept_clusters.filter(cluster => @box(cluster) is none).map(it => @frame(it)),
    boxes: @kept_clusters.filter(cluster => @box(cluster) == cluster).map(it => @box_item(it)),
    edges: @edges(),
    remarks: @markers() + @note(),
  }
}

// With its highlight, a view is the same drawing but for its suspects' settings.
pub fn highlighted(plan: Plan, view: View, plain: Drawing) -> Drawing {
  var drawing = copy plain
  for suspect in plan.suspects(view) {
    edit settings = drawing.nodes[node_id(suspect)].settings
    for name, value in view.highlight.look.settings() { settings[name] = value }
    if view.highlight.shape == :rounded_record { settings["shape"] = "Mrecord" }
    if view.highlight.shape == :octagon and not has_edge_at_a_side(plan, suspect) {
      settings["shape"] = "octagon"
      settings["label"] = "left | right"
    }
  }

  drawing
}

fn has_edge_at_a_side(plan: Plan, node: Int) -> Bool {
  plan.edges.any(edge => {
    (plan.node(edge.from) == node and edge.from_side is not none)
      or (plan.node(edge.to) == node and edge.to_side is not none)
  })
}

pub fn node_id(node: Int) -> Text { "n{node}" }

// What's kept, and what's folded.

// Adds the nodes at each distance in turn, in the order in which they were added.
fn nearest(plan: Plan, suspects: [Int], view: View) -> List<Int> {
  var near = copy suspects
  for _ in 0..min(view.steps, plan.nodes.size) {
    near += positions(plan.nodes.size).filter(
      node => not near.has(node) and plan.edges.any(edge => {
        (from, to) = (plan.node(edge.from), plan.node(edge.to))
        match view.direction {
          :outward => near.has(from) and to == node
          :inward => near.has(to) and from == node
          :both => (near.has(from) and to == node) or (near.has(to) and from == node)
        }
      })
    )
  }

  if view.limit is some(limit) { near.truncate(max(limit, suspects.size)) }
  near
}

fn holds_any(plan: Plan, cluster: Int, nodes: [Int]) -> Bool {
  nodes.any(node => is_within(plan, plan.home(node), cluster))
}

fn is_within(plan: Plan, inner: Int?, outer: Int) -> Bool {
  cluster = inner else return false
  cluster == outer or is_within(plan, plan.parent(cluster), outer)
}

fn Model.keeps_end(self, pick: u8) -> Bool { @kept_nodes.has(@plan.node(pick)) }

pub fn Model.kept_edges(self) -> List<EdgePlan> {
  @plan.edges.filter(edge => @keeps_end(edge.from) and @keeps_end(edge.to))
}

// The outermost folded cluster among this one and those around it.
fn Model.box(self, cluster: Int?) -> Int? {
  inner = try cluster
  if @box(@plan.parent(inner)) is some(outer) { return outer }
  if @folded.has(inner) { inner } else { none }
}

fn Model.box_of_end(self, pick: u8) -> Int? { @box(@plan.home(@plan.node(pick))) }

// Nodes, frames and boxes.

fn Model.nodes(self) -> List<Item> {
  @kept_nodes.filter(node => @box(@plan.home(node)) is none).map(node => Item {
    name: node_id(node),
    inside: name_of(@plan.home(node)) else "",
    look: @plan.nodes[node].look.settings(),
  })
}

fn Model.frame(self, cluster: Int) -> Item {
  Item {
    name: "c{cluster}",
    inside: name_of(@plan.parent(cluster)) else "",
    look: @plan.clusters[cluster].look.settings(),
  }
}

fn Model.box_item(self, box: Int) -> Item {
  nodes = positions(@plan.nodes.size).filter(node => is_within(@plan, @plan.home(node), box))
  kept = nodes.count(node => @kept_nodes.has(node))
  edges = @kept_edges().count(edge => @box_of_end(edge.from) == box and @box_of_end(edge.to) == box)
  part = if kept == nodes.size { "" } else { "{kept} of " }
  counts = "{part}{counted(nodes.size, "node")}, {counted(edges, "edge")}"
  Item { ..@frame(box), name: "c{box}\n{counts}" }
}

// Edges.

fn Model.edges(self) -> List<Edge> {
  plans = @kept_edges()
  all = plans.map(edge => @rerouted(edge))
  var drawn = List<Edge>()
  for n, edge in all {
    (from_box, to_box) = (@box_of_end(plans[n].from), @box_of_end(plans[n].to))
    if from_box is not none and from_box == to_box { continue }
    group = positions(all.size).filter(at => {
      all[at].from == edge.from
        and all[at].to == edge.to
        and are_alike(plans[at].manner, plans[n].manner)
    })

    if (from_box is none and to_box is none) or group.size == 1 {
      drawn.push(edge)
    } else if group[0] == n {
      drawn.push(combined(group.map(at => all[at]), plans[n].manner))
    }
  }

  drawn
}

fn Model.rerouted(self, edge: EdgePlan) -> Edge {
  Edge {
    from: @end(edge.from, edge.from_side),
    to: @end(edge.to, edge.to_side),
    label: edge.label?.name else "",
    look: edge.settings(),
  }
}

fn Model.end(self, pick: u8, side: Side?) -> Text {
  if name_of(@box_of_end(pick)) is some(box) { return box }
  id = node_id(@plan.node(pick))
  if side is some(field) { "{id} {field.name}" } else { id }
}

fn are_alike(a: Manner, b: Manner) -> Bool {
  a.dir.means == b.dir.means
    and a.stroke.is_visible == b.stroke.is_visible
    and a.scheme.means == b.scheme.means
}

fn combined(edges: [Edge], manner: Manner) -> Edge {
  first = edges[0]
  is_named = first.label != "" and edges.all(edge => edge.label == first.label)
  var look = first.look.filter((name, value) => edges.all(edge => edge.look.get(name) == value))
  if not manner.stroke.is_visible and not look.has("style") { look["style"] = "invis" }
  count = "{edges.size} edges"
  Edge { ..first, label: if is_named { "{first.label} ({count})" } else { count }, look }
}

// Markers and the note.

fn Model.markers(self) -> List<Remark> {
  var leaving = Map<Text, Int>(), arriving = Map<Text, Int>()
  for edge in @plan.edges {
    (has_from, has_to) = (@keeps_end(edge.from), @keeps_end(edge.to))
    if has_from and not has_to { leaving.increment(@end(edge.from, edge.from_side)) }
    if has_to and not has_from { arriving.increment(@end(edge.to, edge.to_side)) }
  }

  leaving.map((end, count) => @marker(end, count, is_leaving: true))
    + arriving.map((end, count) => @marker(end, count, is_leaving: false))
}

fn Model.marker(self, end: Text, count: Int, is_leaving: Bool) -> Remark {
  text = counted(count, "more edge")
  (from, to) = if is_leaving { (end, text) } else { (text, end) }
  var look = lent_by(@plan.backdrop, "color")
  look["style"] = "dashed"
  @remark(text, [Edge { from, to, label: "", look }])
}

fn Model.note(self) -> List<Remark> {
  nodes = @plan.nodes.size - @kept_nodes.size
  if nodes == 0 { return [] }
  edges = @plan.edges.count(edge => not @keeps_end(edge.from) and not @keeps_end(edge.to))
  [@remark("Not shown: {counted(nodes, "node")}, {counted(edges, "edge")}", [])]
}

fn Model.remark(self, text: Text, edges: List<Edge>) -> Remark {
  Remark {
    item: Item { name: text, inside: "", look: lent_by(@plan.backdrop, "fontcolor") },
    edges,
  }
}

// What a marker, its edge or the note has, if it takes the diagram's font color under this name.
fn lent_by(backdrop: Backdrop, name: Str) -> Settings {
  var settings = Settings()
  if backdrop.fontcolor is :unset | :empty { return settings }
  settings[name] = backdrop.fontcolor.value else panic("it's set")
  if backdrop.scheme is :blues | :reds { settings["colorscheme"] = backdrop.scheme.means }
  settings
}

fn positions(count: Size) -> List<Int> { List.filled_by(count, at => at) }

fn counted(count: Int, noun: Str) -> Text { "{count} {noun}{if count == 1 { "" } else { "s" }}" }
