import ./problem { Problem }

// The values of Graphviz attributes, by name. Neither is escaped.
pub type Attributes = Map<Text, Text>

// These would override a label or an attachment point. Graphviz also merges edges with equal keys.
const reserved: List<Text> = ["label", "headport", "tailport", "key"]

// How a node, an edge, a cluster or a whole diagram looks.
pub type Style { pub readonly attributes: Attributes }
  // No style can replace a label, move an edge to another field, or merge two edges.
  claim not @attributes.has("label") and not @attributes.has("key")
  claim not @attributes.has("headport") and not @attributes.has("tailport")

// Makes a style from the names and values of attributes. If a name is repeated, its last value
// wins.
pub fn Style.new(attributes: [(Str, Str)]) -> Style fails Problem {
  claim fails == attributes.any(pair => is_reserved(pair.0))
  claim if succeeds {
    every name: Text { result.attributes.get(name) == last_value(attributes, name) }
  }

  var style = Style.plain()
  for (name, value) in attributes { style.set(name, value) }
  style
}

// The style that sets nothing.
pub fn Style.plain() -> Style {
  claim result.attributes.is_empty()

  Style { attributes: Map() }
}

// Adds an attribute, or replaces its value.
pub fn Style.set(edit self, name: Str, value: Str) fails Problem {
  claim fails == is_reserved(name)
  claim if fails { identical(self, old self) } else { @attributes.get(name) == value }
  claim every other: Text {
    other == name or @attributes.get(other) == (old @attributes).get(other)
  }

  if reserved.any(each => each == name) { fail :reserved_attribute(name) }
  @attributes[name] = value
}

// The rest is only for the claims.

spec fn is_reserved(name: Str) -> Bool { name is "label" | "headport" | "tailport" | "key" }

spec fn last_value(pairs: [(Str, Str)], name: Str) -> Str? {
  pair = try pairs.last()
  if pair.0 == name { pair.1 } else { last_value(pairs[..pairs.size - 1], name) }
}
