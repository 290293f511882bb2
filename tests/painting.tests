// A box is painted as its cluster's frame was. Graphviz has different rules for frames and for
// nodes, so these tests compare what it would paint, and not the attributes.
import dotgraph { Diagram, Style }
import ./reader { Settings, read_dot }

// `words` has the rest of the style, such as "dashed" or "setlinewidth(2)".
data Paint { outline: Text, fill: Text?, words: Set<Text> }

// A word ends at a comma, or after its arguments. Spaces before it are skipped.
fn words_of(settings: Settings) -> Set<Text> {
  var words = Set<Text>(), word = ""
  for char in "{settings.get("style") else ""},".chars {
    if char != ',' and not (char == ' ' and word == "") { word.push_char(char) }
    if char is ',' | ')' and word != "" { words.add(replace(edit word, "")) }
  }

  words
}

// Returns the first of these colors that's set. An empty one isn't.
fn first_color(settings: Settings, names: [Str]) -> Text? {
  for name in names {
    if settings.get(name) is some(color) and color != "" { return color }
  }

  none
}

fn paint_of_frame(settings: Settings) -> Paint {
  words = words_of(settings)
  fill: Text? = if words.has("filled") or words.has("radial") {
    first_color(settings, ["fillcolor", "color", "bgcolor"]) else "lightgrey"
  } else if words.has("striped") {
    first_color(settings, ["bgcolor", "fillcolor", "color"]) else "lightgrey"
  } else {
    first_color(settings, ["bgcolor"])
  }

  outline = first_color(settings, ["pencolor", "color"]) else "black"
  Paint { outline, fill, words: words.filter(word => word != "filled") }
}

// A node has no pencolor and no bgcolor.
fn paint_of_node(settings: Settings) -> Paint {
  words = words_of(settings)
  fill: Text? = if words.has("filled") or words.has("radial") or words.has("striped") {
    first_color(settings, ["fillcolor", "color"]) else "lightgrey"
  } else {
    none
  }

  outline = first_color(settings, ["color"]) else "black"
  Paint { outline, fill, words: words.filter(word => word != "filled") }
}

const colors: List<Text> = ["color", "fillcolor", "bgcolor", "pencolor"]

// Each color is left out, is empty, or has a value of its own.
fn every_coloring() -> List<Style> {
  var styles: List<Style> = [Style.plain()]
  for name in colors {
    for style in copy styles {
      for value in ["", "my_{name}"] {
        var colored = copy style
        colored.set(name, value)
        styles.push(colored)
      }
    }
  }

  styles
}

test "a box has the outline, fill and line style of its cluster, and is never invisible" {
  before = each("", "dashed,", "rounded, ", "setlinewidth(2)", "setlinewidth(2) ", "invis,")
  word = each("", "filled", "radial", "striped", "striped,filled", "invis")
  for coloring in every_coloring() {
    var style = copy coloring
    if before + word != "" { style.set("style", before + word) }
    var diagram = Diagram<Int>.new()
    diagram.add_cluster("zone", style: style)
    frame = paint_of_frame(read_dot(diagram.to_dot()).subgraphs["cluster_1"].settings)
    box = paint_of_node(read_dot(diagram.to_folded_dot(["zone"])).nodes["folded_1"].settings)
    expect box == Paint { ..frame, words: frame.words.filter(it => it != "invis") }
  }
}
