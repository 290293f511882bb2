// Plans of diagrams and of views, as plain data that a test can generate, and ways to make them.
import dotgraph { Direction }
import random
import ../reader { Settings }

// There are only a few values of each kind, so that they often coincide.
pub type Value = red | blue
pub data Look { color: Value?, fontname: Value? }
pub type Side = left | right
pub data Highlight { look: Look, shape: Outline? }

pub table Outline | shape: Str {
  octagon         | "octagon"
  rounded_record  | "Mrecord"
}

pub table Dir | value: Str? | means: Str {
  unset       | none        | "forward"
  empty       | ""          | "forward"
  forward     | "forward"   | "forward"
  back        | "back"      | "back"
  both        | "both"      | "both"
  neither     | "none"      | "none"
}

pub table Stroke | value: Str?          | is_visible: Bool {
  unset          | none                 | true
  empty          | ""                   | true
  dashed         | "dashed"             | true
  invis          | "invis"              | false
  invisible      | "invisible"          | false
  among_others   | "bold, invis,dashed" | false
}

pub table Scheme | value: Str? | means: Str {
  unset          | none        | ""
  empty          | ""          | ""
  blues          | "blues9"    | "blues9"
  reds           | "reds9"     | "reds9"
}

// The attributes that decide which edges may be combined.
pub data Manner { dir: Dir, stroke: Stroke, scheme: Scheme }

pub table Ink | value: Str? {
  unset       | none
  empty       | ""
  named       | "white"
  numbered    | "2"
  quoted      | "#fff \"]; x ["
}

// The style of the diagram itself.
pub data Backdrop { look: Look, fontcolor: Ink, scheme: Scheme }

// Each u8 picks one of the clusters or nodes that there are.
pub data ClusterPlan { parent: u8, look: Look, is_folded: Bool }
pub data NodePlan { cluster: u8, look: Look }

pub data EdgePlan {
  from: u8,
  to: u8,
  from_side: Side?,
  to_side: Side?,
  label: Value?,
  look: Look,
  manner: Manner,
}

pub data Plan {
  backdrop: Backdrop,
  clusters: List<ClusterPlan>,
  nodes: List<NodePlan>,
  edges: List<EdgePlan>,
}

pub data View {
  suspects: List<u8>,
  steps: Size,
  direction: Direction,
  limit: Size?,
  highlight: Highlight,
}

pub fn Look.settings(self) -> Settings {
  var settings = Settings()
  if @color is some(value) { settings["color"] = value.name }
  if @fontname is some(value) { settings["fontname"] = value.name }
  settings
}

pub fn Highlight.settings(self) -> Settings {
  var settings = @look.settings()
  if @shape is some(outline) { settings["shape"] = outline.shape }
  settings
}

pub fn EdgePlan.settings(self) -> Settings {
  var settings = @look.settings()
  if @manner.dir.value is some(value) { settings["dir"] = value }
  if @manner.stroke.value is some(value) { settings["style"] = value }
  if @manner.scheme.value is some(value) { settings["colorscheme"] = value }
  settings
}

pub fn Backdrop.settings(self) -> Settings {
  var settings = @look.settings()
  if @fontcolor.value is some(value) { settings["fontcolor"] = value }
  if @scheme.value is some(value) { settings["colorscheme"] = value }
  settings
}

// Picks one of the first `count` clusters, or the top level.
fn picked(pick: u8, count: Int) -> Int? { Size.of(Int(pick) % (count + 1) - 1) }

pub fn Plan.parent(self, cluster: Int) -> Int? { picked(@clusters[cluster].parent, cluster) }
pub fn Plan.home(self, node: Int) -> Int? { picked(@nodes[node].cluster, @clusters.size) }
pub fn Plan.node(self, pick: u8) -> Int { Int(pick) % @nodes.size }

pub fn Plan.suspects(self, view: View) -> List<Int> { view.suspects.map(pick => @node(pick)) }

pub fn Plan.folded_names(self) -> List<Text> {
  var folded = List<Text>()
  for n, cluster in @clusters {
    if cluster.is_folded { folded.push("c{n}") }
  }

  folded
}

pub fn name_of(cluster: Int?) -> Text? { "c{try cluster}" }

// One edge in each of these manners. The nodes 1 and 2 are in a box, so all have the same ends.
pub fn bundle(manners: [Manner]) -> Plan {
  look = Look { color: none, fontname: none }
  Plan {
    backdrop: Backdrop { look, fontcolor: :unset, scheme: :unset },
    clusters: [ClusterPlan { parent: 0, look, is_folded: true }],
    nodes: [u8(0), 1, 1].map(cluster => NodePlan { cluster, look }),
    edges: List.filled_by(manners.size, at => plain_edge(0, u8(1 + at % 2), manners[at])),
  }
}

fn plain_edge(from: u8, to: u8, manner: Manner) -> EdgePlan {
  look = Look { color: :red, fontname: none }
  EdgePlan { from, to, from_side: none, to_side: none, label: :blue, look, manner }
}

// Generated looks seldom agree for long. These mostly do, so there's much to factor and combine.
pub fn busy_plan(edit rng: random.Rng) -> Plan {
  clusters = List.filled_by(rng.below(7), _ => {
    ClusterPlan { parent: byte(edit rng), look: usual_look(edit rng), is_folded: rng.below(3) == 0 }
  })

  nodes = List.filled_by(1 + rng.below(14), _ => {
    NodePlan { cluster: byte(edit rng), look: usual_look(edit rng) }
  })

  is_varied = rng.below(2) == 0
  edges = List.filled_by(rng.below(30), _ => EdgePlan {
    from: byte(edit rng),
    to: byte(edit rng),
    from_side: if rng.below(3) == 0 { Side.all[rng.below(2)] } else { none },
    to_side: if rng.below(3) == 0 { Side.all[rng.below(2)] } else { none },
    label: usual_value(edit rng),
    look: usual_look(edit rng),
    manner: if is_varied { any_manner(edit rng) } else { plain_manner },
  })

  backdrop = Backdrop {
    look: usual_look(edit rng),
    fontcolor: Ink.all[rng.below(Ink.all.size)],
    scheme: Scheme.all[rng.below(Scheme.all.size)],
  }

  Plan { backdrop, clusters, nodes, edges }
}

// With few suspects, few steps and a low limit, most of these leave something out.
pub fn narrow_view(edit rng: random.Rng, edit highlight_rng: random.Rng) -> View {
  View {
    suspects: List.filled_by(1 + rng.below(2), _ => byte(edit rng)),
    steps: rng.below(4),
    direction: Direction.all[rng.below(3)],
    limit: if rng.below(2) == 0 { rng.below(9) } else { none },
    highlight: Highlight {
      look: usual_look(edit highlight_rng),
      shape: Outline.all.get(highlight_rng.below(3)),
    },
  }
}

fn byte(edit rng: random.Rng) -> u8 { u8(rng.below(256)) }

const plain_manner = Manner { dir: :unset, stroke: :unset, scheme: :unset }

fn any_manner(edit rng: random.Rng) -> Manner {
  Manner {
    dir: Dir.all[rng.below(Dir.all.size)],
    stroke: Stroke.all[rng.below(Stroke.all.size)],
    scheme: Scheme.all[rng.below(Scheme.all.size)],
  }
}

fn usual_look(edit rng: random.Rng) -> Look {
  Look { color: usual_value(edit rng), fontname: usual_value(edit rng) }
}

// Two in three are red.
fn usual_value(edit rng: random.Rng) -> Value? {
  match rng.below(12) {
    0 => none
    1..=3 => :blue
    else => :red
  }
}
