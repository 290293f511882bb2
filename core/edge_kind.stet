// What an edge would misstate if it stood for an edge of another kind.
import ./style { Attributes }

// Only edges of the same kind may be combined. The usual `dir` is empty, however it was written.
pub data Kind { dir: Text, colorscheme: Text, is_invisible: Bool }

pub fn kind_of(style: Attributes) -> Kind {
  claim result.describes(style)

  dir = style.get("dir") else ""
  Kind {
    dir: if dir == "forward" { "" } else { dir },
    colorscheme: style.get("colorscheme") else "",
    is_invisible: is_invisible(style),
  }
}

pub fn is_invisible(style: Attributes) -> Bool { (style.get("style") else "").contains("invis") }

// The rest is only for the claims.

// Edges with these styles point the same way and have the same color scheme, and both can be seen
// or neither can.
pub spec fn are_alike(a: Attributes, b: Attributes) -> Bool {
  dir_of(a) == dir_of(b) and scheme_of(a) == scheme_of(b) and is_unseen(a) == is_unseen(b)
}

pub spec fn Kind.describes(self, style: Attributes) -> Bool {
  @dir == (if dir_of(style) == "forward" { "".bytes } else { dir_of(style) })
    and @colorscheme == scheme_of(style)
    and @is_invisible == is_unseen(style)
}

spec fn dir_of(style: Attributes) -> [u8] {
  if style.get("dir") is some(dir) and dir != "" { dir } else { "forward" }
}

spec fn scheme_of(style: Attributes) -> [u8] {
  if style.get("colorscheme") is some(scheme) { scheme } else { "" }
}

pub spec fn is_unseen(style: Attributes) -> Bool {
  style.get("style") is some(words) and words.contains("invis")
}
