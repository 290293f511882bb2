import ./problem { Problem }

// The values of Graphviz attributes, by name. Neither is escaped.
pub type Attributes = Map<Text, Text>

// These would override a label or an attachment point. Graphviz also merges edges with equal keys.
const reserved: List<Text> = ["label", "headport", "tailport", "key"]

// How a node, an edge, a cluster or a whole diagram looks.
pub type Style { pub readonly attributes: Attributes }
  // No style can replace a label, move an edge to another field, or merge two edges.
  claim not @attributes.has("label") and not @attributes.has("key")
  claim not @attributes.has("headport") and not @attributes.has("tailport")

// Makes a style from the names and values of attributes. If a name is repeated, its last value
// wins.
pub fn Style.new(attributes: [(Str, Str)]) -> Style fails Problem {
  var style = Style.plain()
  for (name, value) in attributes { style.set(name, value) }
  style
}

// The style that sets nothing.
pub fn Style.plain() -> Style { Style { attributes: Map() } }

// Adds an attribute, or replaces its value.
pub fn Style.set(edit self, name: Str, value: Str) fails Problem {
  if reserved.any(each => each == name) { fail :reserved_attribute(name) }
  @attributes[name] = value
}
