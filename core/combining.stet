// Which edges may be combined, and what a combined edge keeps of them.
//
// Rerouted edges with the same ends are combined if they're of the same kind. The combined edge
// shows their count, and keeps only what's true of all of them. That includes their kind.
import ./counting { counted }
import ./graph { Edge }
import ./style { Attributes }

// What an edge would misstate if it stood for an edge of another kind. The usual `dir` is empty,
// however it was written.
pub data Kind { dir: Text, colorscheme: Text, is_invisible: Bool }

pub fn kind_of(style: Attributes) -> Kind {
  claim result.describes(style)

  dir = style.get("dir") else ""
  Kind {
    dir: if dir == "forward" { "" } else { dir },
    colorscheme: style.get("colorscheme") else "",
    is_invisible: is_invisible(style),
  }
}

fn is_invisible(style: Attributes) -> Bool { (style.get("style") else "").contains("invis") }

pub spec fn Kind.describes(self, style: Attributes) -> Bool {
  @dir == (if dir_of(style) == "forward" { "".bytes } else { dir_of(style) })
    and @colorscheme == scheme_of(style)
    and @is_invisible == says_invis(style)
}

// Edges with these styles point the same way and have the same color scheme, and both can be seen
// or neither can.
pub spec fn are_alike(a: Attributes, b: Attributes) -> Bool {
  dir_of(a) == dir_of(b) and scheme_of(a) == scheme_of(b) and says_invis(a) == says_invis(b)
}

spec fn dir_of(style: Attributes) -> [u8] {
  if style.get("dir") is some(dir) and dir != "" { dir } else { "forward" }
}

spec fn scheme_of(style: Attributes) -> [u8] {
  if style.get("colorscheme") is some(scheme) { scheme } else { "" }
}

spec fn says_invis(style: Attributes) -> Bool {
  style.get("style") is some(words) and words.contains("invis")
}

// Returns the label of an edge that stands for the edges at these positions.
pub fn combined_label(edges: [Edge], originals: [Size]) -> Text {
  proved require originals.size > 0 and every at in originals { at < edges.size }
  claim is_combined_label(result, edges, originals)

  label = edges[originals[0]].label
  if originals.size == 1 { return label }
  count = originals.size.with_noun("edge")
  is_shared = not label.is_empty() and originals.all(at => edges[at].label == label)
  if is_shared { "{label} ({count})" } else { count }
}

// One edge keeps its label. Several show their count, after their label if they all have the same.
pub spec fn is_combined_label(text: [u8], edges: [Edge], originals: [Size]) -> Bool {
  position = originals.first() else return false
  first = edges.get(position) else return false
  if originals.size == 1 { return text == first.label }
  count = counted(originals.size, "edge")
  is_shared = every at in originals { at < edges.size and edges[at].label == first.label }
  text == if is_shared and first.label.size > 0 { first.label + " (" + count + ")" } else { count }
}

// Returns the style of an edge that stands for the edges at these positions.
pub fn combined_style(edges: [Edge], originals: [Size]) -> Attributes {
  proved require originals.size > 0 and every at in originals { at < edges.size }
  proved require every at in originals { are_alike(edges[originals[0]].style, edges[at].style) }
  claim is_combined_style(result, edges, originals)

  // It misstates none of them.
  claim every at in originals { are_alike(result, edges[at].style) }

  first = edges[originals[0]].style
  if originals.size == 1 { return first }
  var style = shared_style(first, edges, originals)

  // Alike edges only differ in `dir` or `colorscheme` where leaving it out means the same. But they
  // can be invisible in different words, such as "invis" and "dashed,invis".
  if is_invisible(first) and not style.has("style") { style["style"] = "invis" }
  style
}

// An attribute is kept just if all the edges give it the same value. Invisible edges that differ in
// their `style` have "invis" for it.
pub spec fn is_combined_style(style: Attributes, edges: [Edge], originals: [Size]) -> Bool {
  position = originals.first() else return false
  first = edges.get(position) else return false
  every name: Text {
    style.get(name)
      == (shared_value(name, first.style.get(name), edges, originals)
        else if name == "style" and says_invis(first.style) { "invis" } else { none })
  }
}

// Returns the part of a style that all these edges have too.
fn shared_style(style: Attributes, edges: [Edge], originals: [Size]) -> Attributes {
  proved require every at in originals { at < edges.size }
  claim every name: Text {
    result.get(name) == shared_value(name, style.get(name), edges, originals)
  }

  var shared = copy style
  for at in originals {
    shared.retain((name, value) => edges[at].style.get(name) == value)
  }

  shared
}

spec fn shared_value(name: Text, value: Text?, edges: [Edge], originals: [Size]) -> Text? {
  is_shared = every at in originals { at < edges.size and edges[at].style.get(name) == value }
  if is_shared { value } else { none }
}
