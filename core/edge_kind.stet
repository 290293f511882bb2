// What an edge would misstate if it stood for an edge of another kind.
import ./style { Attributes }

// Edges with these styles point the same way.
pub spec fn are_alike(a: Attributes, b: Attributes) -> Bool { dir_of(a) == dir_of(b) }

spec fn dir_of(style: Attributes) -> [u8] {
  if style.get("dir") is some(dir) and dir != "" { dir } else { "forward" }
}
