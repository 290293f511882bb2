// Gives the box of a folded cluster the look that the cluster had.
import ./style { Attributes }

// These mean the same on a node as on a cluster. Others don't: margin, for one, is in inches on a
// node and in points on a cluster.
const carried_over: List<Text> = [
  "color", "fillcolor", "colorscheme", "gradientangle", "style", "penwidth",
  "fontname", "fontsize", "fontcolor",
  "tooltip", "URL", "href", "target", "id", "class", "layer",
]

pub fn box_style(cluster: Attributes) -> Attributes {
  var box = cluster.filter((name, _) => carried_over.has(name))
  box["shape"] = "box3d"

  // A node has neither bgcolor nor pencolor. Without them, a light label could lose its dark
  // ground.
  line_style = cluster.get("style") else ""
  is_filled = line_style.contains("filled") or line_style.contains("radial")
  if is_filled and (cluster.get("fillcolor") else cluster.get("color")) is some(fill) {
    box["fillcolor"] = fill
  } else if cluster.get("bgcolor") is some(background) {
    box["fillcolor"] = background
    if not is_filled {
      box["style"] = if line_style == "" { "filled" } else { "{line_style},filled" }
    }
  }

  if cluster.get("pencolor") is some(outline) { box["color"] = outline }
  box
}
