// Builds generated diagrams, folds or focuses them, reads the DOT back, and compares what would be
// drawn with what the model says.
import dotgraph { Diagram, Field, Style }
import random
import ../reader { Settings, read_dot }
import ./model { Model, highlighted, node_id }
import ./plans {
  Dir, Manner, NodePlan, Plan, Scheme, Side, Stroke, View, bundle, busy_plan, name_of, narrow_view,
}
import ./scene { Scene, scene_of }

test "any diagram is drawn as the spec says" (first: NodePlan, plan: Plan) {
  expect_faithful(Plan { ..plan, nodes: [first] + plan.nodes })
}

test "any view is drawn as the model says" (first: NodePlan, plan: Plan, suspect: u8, view: View) {
  expect_faithful_view(
    Plan { ..plan, nodes: [first] + plan.nodes },
    View { ..view, suspects: [suspect] + view.suspects },
  )
}

test "any edges with the same ends are combined as the model says" (manners: List<Manner>) {
  expect_faithful(bundle(manners))
}

test "edges in every manner at once are combined as the model says" {
  var manners = List<Manner>()
  for dir in Dir.all {
    for stroke in Stroke.all {
      for scheme in Scheme.all { manners.push(Manner { dir, stroke, scheme }) }
    }
  }

  expect_faithful(bundle(manners))
}

test "busy diagrams with similar styles are drawn as the spec says" {
  var rng = random.new(7)
  for _ in 0..300 { expect_faithful(busy_plan(edit rng)) }
}

test "narrow views of busy diagrams are drawn as the model says" {
  var rng = random.new(11), highlight_rng = random.new(13)
  for _ in 0..600 {
    view = narrow_view(edit rng, edit highlight_rng)
    expect_faithful_view(busy_plan(edit rng), view)
  }
}

fn expect_faithful(plan: Plan) {
  diagram = build(plan)
  scene = scene_of(read_dot(diagram.to_folded_dot(plan.folded_names())))
  expect_as_modeled(diagram, scene, Model.whole(plan))
}

fn expect_faithful_view(plan: Plan, view: View) {
  diagram = build(plan)
  plain = read_dot(dot_of_view(diagram, plan, view, Style.plain()))
  expect_as_modeled(diagram, scene_of(plain), Model.of_view(plan, view))
  for suspect in plan.suspects(view) { expect plain.nodes.has(node_id(suspect)) }

  with_highlight = read_dot(dot_of_view(diagram, plan, view, style_of(view.highlight.settings())))
  expect with_highlight == highlighted(plan, view, plain)
}

fn expect_as_modeled(diagram: Diagram<Int>, scene: Scene, model: Model) {
  expect scene.sorted() == model.scene().sorted()
  for node in 0..model.plan.nodes.size { expect diagram.id_of(node) == node_id(node) }

  // The edges add up from the drawing alone, as a person who distrusts it would count them.
  expect scene.edges_in_view() + scene.edges_left_out() == model.plan.edges.size
  expect scene.edges_in_view() == model.kept_edges().size
}

fn dot_of_view(diagram: Diagram<Int>, plan: Plan, view: View, highlight: Style) -> Text {
  (suspects, folded) = (plan.suspects(view), plan.folded_names())
  diagram.to_focused_dot(suspects, view.steps, view.direction, view.limit, folded, highlight)
}

// Every node has the same label.
fn build(plan: Plan) -> Diagram<Int> {
  var diagram = Diagram<Int>.new(style: style_of(plan.backdrop.settings()))
  for n, cluster in plan.clusters {
    diagram.add_cluster(
      "c{n}",
      style: style_of(cluster.look.settings()),
      inside: name_of(plan.parent(n)),
    )
  }

  for n, node in plan.nodes {
    row = Side.all.map(side => Field { text: side.name, point: side.name })
    diagram.add_record(n, [row], style_of(node.look.settings()), name_of(plan.home(n)))
  }

  for edge in plan.edges {
    diagram.add_edge(
      plan.node(edge.from),
      plan.node(edge.to),
      edge.label?.name else "",
      style_of(edge.settings()),
      edge.from_side?.name,
      edge.to_side?.name,
    )
  }

  diagram
}

fn style_of(settings: Settings) -> Style {
  var style = Style.plain()
  for name, value in settings { style.set(name, value) }
  style
}
