// The box of a folded cluster, which counts what's inside it and has the look that the cluster had.
import ./counting { counted }
import ./graph { Cluster, Node }
import ./style { Attributes }

// `kept` is how many of its nodes a view keeps.
pub fn box_node(cluster: Cluster, kept: Int, nodes: Int, edges: Int) -> Node {
  claim is_box_node(result, cluster, kept, nodes, edges)

  part = if kept < nodes { "{kept.with_commas()} of " } else { "" }
  counts = "{part}{nodes.with_noun("node")}, {edges.with_noun("edge")}"
  Node {
    label: :text(if cluster.label.is_empty() { counts } else { "{cluster.label}\n{counts}" }),
    style: box_style(cluster.style),
    cluster: cluster.parent,
  }
}

// The box is where its cluster was, and shows its label above the counts.
pub spec fn is_box_node(box: Node, cluster: Cluster, kept: Int, nodes: Int, edges: Int) -> Bool {
  heading = if cluster.label.is_empty() { "".bytes } else { cluster.label.bytes + "\n" }
  part = if kept < nodes { decimal_with_commas(kept) + " of " } else { "".bytes }
  box.cluster == cluster.parent
    and has_look_of(box.style, cluster.style)
    and box.label is :text(text)
    and text == heading + part + counted(nodes, "node") + ", " + counted(edges, "edge")
}

// These mean the same on a node as on a cluster. Others don't: margin, for one, is in inches on a
// node and in points on a cluster.
const carried_over: List<Text> = [
  "color", "fillcolor", "colorscheme", "gradientangle", "style", "penwidth",
  "fontname", "fontsize", "fontcolor",
  "tooltip", "URL", "href", "target", "id", "class", "layer",
]

// What Graphviz fills a frame with, if it has no color. Every color scheme has this name.
const default_fill = "lightgrey"

fn box_style(cluster: Attributes) -> Attributes {
  claim has_look_of(result, cluster)

  var box = cluster.filter((name, _) => carried_over.has(name))
  box["shape"] = "box3d"

  styles = style_words(cluster.get("style") else "")
  line_style = without_invisible(styles)
  if line_style == "" { box.swap_remove("style") } else { box["style"] = line_style }

  is_filled = styles.has("filled") or styles.has("radial")
  fill = color_in(cluster, "fillcolor") else color_in(cluster, "color")
  if color_in(cluster, "bgcolor") is some(background) and (fill is none or not is_filled) {
    // A node has no bgcolor. If that were dropped, a light label could lose its dark background.
    box["fillcolor"] = background
    if not is_filled {
      proof comma_spells_nothing(line_style, "filled")
      box["style"] = if line_style == "" { "filled" } else { "{line_style},filled" }
    }
  } else if is_filled or styles.has("striped") {
    // Without a fillcolor, a node would be filled with the color of its outline.
    box["fillcolor"] = fill else default_fill
  }

  if color_in(cluster, "pencolor") is some(outline) { box["color"] = outline }
  box
}

// It's a box that can be seen, with its cluster's font, line width, tooltip and link.
spec fn has_look_of(box: Attributes, cluster: Attributes) -> Bool {
  box.get("shape") == "box3d"
    and not (box.get("style") else "").contains("invis")
    and every name: Text {
      if is_copied_exactly(name) { box.get(name) == cluster.get(name) }
    }
}

spec fn is_copied_exactly(name: Str) -> Bool {
  name is "fontname" | "fontsize" | "fontcolor" | "penwidth" | "tooltip" | "URL" | "href" | "target"
}

// Graphviz takes an empty color as one that isn't set.
fn color_in(cluster: Attributes, name: Str) -> Str? {
  color = try cluster.get(name)
  if color.is_empty() { none } else { color }
}

// Graphviz needs no comma after a word's arguments, as in "setlinewidth(2) filled".
fn style_words(style: Str) -> List<Text> {
  style.replace(")", "),").split(',').map(word => "{word.trim()}").filter(word => word != "")
}

// An invisible cluster still shows its contents, so the box that stands for them has to show.
fn without_invisible(styles: [Text]) -> Text {
  claim not result.contains("invis")

  visible = styles.filter(word => not word.contains("invis"))
  proof commas_spell_nothing(visible)
  visible.join(",")
}

// The rest is only for the proofs.

proof fn comma_spells_nothing(before: [u8], after: [u8]) {
  require not before.contains("invis"), not after.contains("invis")
  claim not (before + "," + after).contains("invis")
}

proof fn commas_spell_nothing(words: [[u8]]) {
  require every word in words { not word.contains("invis") }
  claim not words.join(",").contains("invis")
  decreases words.size

  if words.size > 1 { commas_spell_nothing(words[..words.size - 1]) }
}
