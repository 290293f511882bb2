// How the box of a folded cluster looks: first by example, and then against its cluster's frame.
import dotgraph { Diagram, Style }
import ./helpers { listed }
import ./reader { Settings, read_dot }

fn box_of_cluster(style: [(Str, Str)]) -> Settings {
  var diagram = Diagram<Int>.new()
  diagram.add_cluster("zone", style: Style(style))
  read_dot(diagram.to_folded_dot(["zone"])).nodes["folded_1"].settings
}

// Takes and returns attributes as words such as "color=red". It leaves out the label and the shape.
fn look_of_box(cluster: Str) -> Text {
  pairs = cluster.words().map(word => (word.cut('=').0, word.cut('=').1 else ""))
  box = box_of_cluster(pairs)
  expect box["shape"] == "box3d"
  listed(box.filter((name, _) => name != "label" and name != "shape"))
}

expect look_of_box("") == ""
expect look_of_box("color=red fontname=Arial margin=20 shape=oval") == "color=red fontname=Arial"

test "a box keeps each attribute of its cluster that means the same on a node" {
  name = each(
    "color",
    "fillcolor",
    "colorscheme",
    "gradientangle",
    "style",
    "penwidth",
    "fontname",
    "fontsize",
    "fontcolor",
    "tooltip",
    "URL",
    "href",
    "target",
    "id",
    "class",
    "layer",
  )

  expect look_of_box("{name}=7") == "{name}=7"
}

// A background becomes a fill, unless the cluster already has one.
expect look_of_box("bgcolor=navy fontcolor=white") == "fillcolor=navy fontcolor=white style=filled"
expect look_of_box("bgcolor=navy style=dashed") == "fillcolor=navy style=dashed,filled"
expect look_of_box("bgcolor=navy style=filled") == "fillcolor=navy style=filled"
expect look_of_box("bgcolor=navy style=filled fillcolor=pink") == "fillcolor=pink style=filled"

expect look_of_box("bgcolor=navy style=radial color=pink")
  == "color=pink fillcolor=pink style=radial"

// A fill's own color comes before the general one.
expect look_of_box("style=filled color=red fillcolor=pink")
  == "color=red fillcolor=pink style=filled"

// A pen's color is only for the outline, even where color was also the fill.
expect look_of_box("color=pink pencolor=red style=filled")
  == "color=red fillcolor=pink style=filled"

// A box is never invisible, or its counts would be too.
expect look_of_box("style=invis") == ""
expect look_of_box("style=invisible,bold") == "style=bold"

test "a box is visible wherever the word is in its cluster's style" {
  word = each("invis", "invisible", " invis", "invis ")
  style = each("{word},dashed,bold", "dashed,{word},bold", "dashed, bold,{word}")
  expect box_of_cluster([("style", style)]).get("style") == "dashed,bold"
}

test "a box is visible, and keeps its line width, when no comma comes between the two" {
  (before, after) = each(("", ",dashed,bold"), ("dashed,", ",bold"), ("dashed,bold,", ""))
  box = box_of_cluster([("style", "{before}setlinewidth(2) invis{after}")])
  expect box.get("style") == "{before}setlinewidth(2){after}"
}

test "a fill is found among words that have spaces around them" {
  box = box_of_cluster([("style", "dashed, filled"), ("color", "pink"), ("bgcolor", "navy")])
  expect box["style"] == "dashed,filled" and box["fillcolor"] == "pink"
}

// Graphviz fills such a frame with light grey, but such a node with the color of its outline.
test "a filled cluster with a black outline doesn't fold into a black box" {
  box = box_of_cluster([("style", "filled"), ("pencolor", "black")])
  expect box.get("fillcolor") == "lightgrey" and box.get("color") == "black"
}

test "a cluster whose background is empty doesn't fold into a filled box" {
  expect not box_of_cluster([("color", "black"), ("bgcolor", "")]).has("style")
}

test "a box has its cluster's fill when no comma comes before the word" {
  box = box_of_cluster([
    ("style", "setlinewidth(2) filled"),
    ("color", "pink"),
    ("pencolor", "black"),
  ])
  expect box.get("fillcolor") == "pink"
}

test "a box looks like its cluster, and doesn't pick up the defaults of the nodes around it" {
  var diagram = Diagram<Int>.new()
  diagram.add_cluster("zone", style: Style([("color", "blue")]))
  for n in 0..3 { diagram.add_node(n, "x", Style([("fontcolor", "red")])) }
  expect diagram.to_dot().contains("node [fontcolor=red]")
  dot = diagram.to_folded_dot(["zone"])
  expect dot.contains(`0 edges", color=blue, shape=box3d];`) and not dot.contains("node [")
}

// Graphviz has different rules for frames and for nodes, so the rest compares what it would paint,
// and not the attributes.

// `words` has the rest of the style, such as "dashed" or "setlinewidth(2)".
data Paint { outline: Text, fill: Text?, words: Set<Text> }

// A word ends at a comma, or after its arguments. Spaces before it are skipped.
fn words_of(settings: Settings) -> Set<Text> {
  var words = Set<Text>(), word = ""
  for char in "{settings.get("style") else ""},".chars {
    if char != ',' and not (char == ' ' and word == "") { word.push_char(char) }
    if char is ',' | ')' and word != "" { words.add(replace(edit word, "")) }
  }

  words
}

// Returns the first of these colors that's set. An empty one isn't.
fn first_color(settings: Settings, names: [Str]) -> Text? {
  for name in names {
    if settings.get(name) is some(color) and color != "" { return color }
  }

  none
}

fn paint_of_frame(settings: Settings) -> Paint {
  words = words_of(settings)
  fill: Text? = if words.has("filled") or words.has("radial") {
    first_color(settings, ["fillcolor", "color", "bgcolor"]) else "lightgrey"
  } else if words.has("striped") {
    first_color(settings, ["bgcolor", "fillcolor", "color"]) else "lightgrey"
  } else {
    first_color(settings, ["bgcolor"])
  }

  outline = first_color(settings, ["pencolor", "color"]) else "black"
  Paint { outline, fill, words: words.filter(word => word != "filled") }
}

// A node has no pencolor and no bgcolor.
fn paint_of_node(settings: Settings) -> Paint {
  words = words_of(settings)
  fill: Text? = if words.has("filled") or words.has("radial") or words.has("striped") {
    first_color(settings, ["fillcolor", "color"]) else "lightgrey"
  } else {
    none
  }

  outline = first_color(settings, ["color"]) else "black"
  Paint { outline, fill, words: words.filter(word => word != "filled") }
}

const colors: List<Text> = ["color", "fillcolor", "bgcolor", "pencolor"]

// Each color is left out, is empty, or has a value of its own.
fn every_coloring() -> List<Style> {
  var styles: List<Style> = [Style.plain()]
  for name in colors {
    for style in copy styles {
      for value in ["", "my_{name}"] {
        var colored = copy style
        colored.set(name, value)
        styles.push(colored)
      }
    }
  }

  styles
}

test "a box has the outline, fill and line style of its cluster, and is never invisible" {
  before = each("", "dashed,", "rounded, ", "setlinewidth(2)", "setlinewidth(2) ", "invis,")
  word = each("", "filled", "radial", "striped", "striped,filled", "invis")
  for coloring in every_coloring() {
    var style = copy coloring
    if before + word != "" { style.set("style", before + word) }
    var diagram = Diagram<Int>.new()
    diagram.add_cluster("zone", style: style)
    frame = paint_of_frame(read_dot(diagram.to_dot()).subgraphs["cluster_1"].settings)
    box = paint_of_node(read_dot(diagram.to_folded_dot(["zone"])).nodes["folded_1"].settings)
    expect box == Paint { ..frame, words: frame.words.filter(it => it != "invis") }
  }
}
