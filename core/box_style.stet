// Gives the box of a folded cluster the look that the cluster had.
import ./style { Attributes }

// These mean the same on a node as on a cluster. Others don't: margin, for one, is in inches on a
// node and in points on a cluster.
const carried_over: List<Text> = [
  "color", "fillcolor", "colorscheme", "gradientangle", "style", "penwidth",
  "fontname", "fontsize", "fontcolor",
  "tooltip", "URL", "href", "target", "id", "class", "layer",
]

pub fn box_style(cluster: Attributes) -> Attributes {
  var box = cluster.filter((name, _) => carried_over.has(name))
  box["shape"] = "box3d"

  // An invisible cluster still shows its contents, so the box that stands for them has to show.
  // Graphviz needs no comma after a parenthesis, so the word needn't be at the start of its part.
  styles = (cluster.get("style") else "").split(',').map(word => word.trim())
  line_style = styles.filter(word => not word.contains("invis")).join(",")
  if line_style == "" { box.swap_remove("style") } else { box["style"] = line_style }

  // A node has no bgcolor. If that were dropped, a light label could lose its dark background.
  is_filled = styles.has("filled") or styles.has("radial")
  if is_filled and (cluster.get("fillcolor") else cluster.get("color")) is some(fill) {
    box["fillcolor"] = fill
  } else if cluster.get("bgcolor") is some(background) {
    box["fillcolor"] = background
    if not is_filled {
      box["style"] = if line_style == "" { "filled" } else { "{line_style},filled" }
    }
  }

  if cluster.get("pencolor") is some(outline) { box["color"] = outline }
  box
}
