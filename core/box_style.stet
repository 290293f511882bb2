// Gives the box of a folded cluster the look that the cluster had.
import ./style { Attributes }

// These mean the same on a node as on a cluster. Others don't: margin, for one, is in inches on a
// node and in points on a cluster.
const carried_over: List<Text> = [
  "color", "fillcolor", "colorscheme", "gradientangle", "style", "penwidth",
  "fontname", "fontsize", "fontcolor",
  "tooltip", "URL", "href", "target", "id", "class", "layer",
]

pub fn box_style(cluster: Attributes) -> Attributes {
  claim has_look_of(result, cluster)

  var box = cluster.filter((name, _) => carried_over.has(name))
  box["shape"] = "box3d"

  styles = (cluster.get("style") else "").split(',').map(word => word.trim())
  line_style = without_invisible(styles)
  if line_style == "" { box.swap_remove("style") } else { box["style"] = line_style }

  // A node has no bgcolor. If that were dropped, a light label could lose its dark background.
  is_filled = styles.has("filled") or styles.has("radial")
  if is_filled and (cluster.get("fillcolor") else cluster.get("color")) is some(fill) {
    box["fillcolor"] = fill
  } else if cluster.get("bgcolor") is some(background) {
    box["fillcolor"] = background
    if not is_filled {
      proof comma_spells_nothing(line_style, "filled")
      box["style"] = if line_style == "" { "filled" } else { "{line_style},filled" }
    }
  }

  if cluster.get("pencolor") is some(outline) { box["color"] = outline }
  box
}

// An invisible cluster still shows its contents, so the box that stands for them has to show.
// Graphviz needs no comma after a parenthesis, so the word needn't be at the start of its part.
fn without_invisible(styles: [Str]) -> Text {
  claim not result.contains("invis")

  visible = styles.filter(word => not word.contains("invis"))
  proof commas_spell_nothing(visible)
  visible.join(",")
}

// The rest is only for the claims.

// It's a box that can be seen, with its cluster's font, line width, tooltip and link.
pub spec fn has_look_of(box: Attributes, cluster: Attributes) -> Bool {
  box.get("shape") == "box3d"
    and not (box.get("style") else "").contains("invis")
    and every name: Text {
      if is_kept(name) { box.get(name) == cluster.get(name) }
    }
}

spec fn is_kept(name: Str) -> Bool {
  name is "fontname" | "fontsize" | "fontcolor" | "penwidth" | "tooltip" | "URL" | "href" | "target"
}

proof fn comma_spells_nothing(before: [u8], after: [u8]) {
  require not before.contains("invis"), not after.contains("invis")
  claim not (before + "," + after).contains("invis")
}

proof fn commas_spell_nothing(words: [[u8]]) {
  require every word in words { not word.contains("invis") }
  claim not words.join(",").contains("invis")
  decreases words.size

  if words.size > 1 { commas_spell_nothing(words[..words.size - 1]) }
}
