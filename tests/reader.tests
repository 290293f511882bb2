// Reads DOT text by Graphviz's rules, so that tests can ask what would be drawn. It shares no code
// with the package.
import scan

pub type Settings = Map<Text, Text>

// A node or a subgraph, with every attribute that applies to it.
pub data Shape { inside: Text, settings: Settings }

pub data Arrow { from: Text, from_port: Text, to: Text, to_port: Text, settings: Settings }

// The whole graph is the subgraph named "".
pub data Drawing {
  nodes: Map<Text, Shape> = Map(),
  subgraphs: Map<Text, Shape> = Map(),
  arrows: List<Arrow> = [],
}

// What a subgraph inherits from its parent, as of the moment when it's opened.
type Scope { node: Settings = Map(), edge: Settings = Map(), graph: Settings = Map() }

const digits = ascii_set("0123456789")
const word = ascii_set_where(c => c is 'a'..='z' | 'A'..='Z' | '0'..='9' | '_')

pub fn read_dot(dot: Str) -> Drawing {
  var input = scan.new(dot), drawing = Drawing {}
  if dot.bytes.any(byte => byte < ' ' and byte != '\n') { fail input.error("a control character") }
  input.expect_token("digraph")
  read_body(edit input, edit drawing, "", "", Scope {})
  input.expect_end()
  drawing
}

fn read_body(
  edit input: scan.Scanner,
  edit drawing: Drawing,
  name: Str,
  parent: Str,
  outer: Scope,
) {
  var scope = copy outer
  input.expect_token("\{")
  while not input.eat_token("}") {
    if input.eat_keyword("subgraph", word) {
      inner = read_id(edit input)
      read_body(edit input, edit drawing, inner, name, scope)
      continue
    }

    if input.eat_keyword("node", word) {
      scope.node = read_settings(edit input, scope.node)
    } else if input.eat_keyword("edge", word) {
      scope.edge = read_settings(edit input, scope.edge)
    } else if input.eat_keyword("graph", word) {
      scope.graph = read_settings(edit input, scope.graph)
    } else {
      read_node_or_edge(edit input, edit drawing, name, scope)
    }

    input.expect_token(";")
  }

  if drawing.subgraphs.has(name) { fail input.error("a subgraph is declared twice") }
  drawing.subgraphs[name] = Shape { inside: parent, settings: scope.graph }
}

// Graphviz would merge a node that's declared twice, and make up one that's missing.
fn read_node_or_edge(edit input: scan.Scanner, edit drawing: Drawing, inside: Str, scope: Scope) {
  (from, from_port) = read_end(edit input)
  if not input.eat_token("->") {
    if drawing.nodes.has(from) { fail input.error("a node is declared twice") }
    drawing.nodes[from] = Shape { inside, settings: read_settings(edit input, scope.node) }
    return
  }

  (to, to_port) = read_end(edit input)
  if not drawing.nodes.has(from) or not drawing.nodes.has(to) { fail input.error("no such node") }
  if inside != "" {
    fail input.error("this edge would pull its nodes into a subgraph")
  }

  settings = read_settings(edit input, scope.edge)
  drawing.arrows.push(Arrow { from, from_port, to, to_port, settings })
}

fn read_end(edit input: scan.Scanner) -> (Text, Text) {
  node = read_id(edit input)
  (node, if input.eat_token(":") { read_id(edit input) } else { "" })
}

fn read_settings(edit input: scan.Scanner, inherited: Settings) -> Settings {
  var settings = copy inherited
  if not input.eat_token("[") { return settings }
  while not input.eat_token("]") {
    name = read_id(edit input)
    input.expect_token("=")
    settings[name] = read_id(edit input)
    _ = input.eat_token(",")
  }

  settings
}

fn read_id(edit input: scan.Scanner) -> Text {
  if input.skip_to_token() == '"' {
    var joined = read_quoted(edit input)
    while input.eat_token("+") { joined += read_quoted(edit input) }
    return joined
  }

  number = input.eat_word(digits)
  id = input.eat_while(word)
  if number.is_empty() == id.is_empty() { fail input.error("expected a number or a word") }
  if ["node", "edge", "graph", "digraph", "subgraph", "strict"].has(id.lower_ascii()) {
    fail input.error("a keyword isn't an identifier")
  }

  number + id
}

// Only the backslash before a quote is removed. Two backslashes stay as they are.
fn read_quoted(edit input: scan.Scanner) -> Text {
  input.expect_token("\"")
  var text = ""
  while not input.eat("\"") {
    if input.eat(`\"`) {
      text += "\""
    } else if input.eat(`\\`) {
      text += `\\`
    } else {
      text.push_char(input.next() else fail input.error("the string doesn't end"))
    }
  }

  text
}

// Returns the text that's drawn for a label. An escape or an entity that Graphviz would replace
// with something else, such as \N, is an error.
pub fn shown(label: Str) -> Text {
  var input = scan.new(label), text = ""
  while input.next() is some(char) {
    if char == '&' and not input.eat("amp;") { fail input.error("this could be an entity") }
    if char != '\\' {
      text.push_char(char)
    } else if input.eat("n") {
      text += "\n"
    } else if input.eat(`\`) {
      text += `\`
    } else {
      fail input.error("an unexpected escape")
    }
  }

  text
}

// Returns the text of a value that isn't drawn, such as a URL, in which an entity means nothing.
// It undoes the escapes, though Graphviz leaves them in a font's name or a path.
pub fn used(value: Str) -> Text { shown(value.replace("&", "&amp;")) }

// A part of a record. Each group is set across the direction of the one that it's in.
pub type Part = cell(port: Text, text: Text) | group(List<Part>)

pub fn read_record(label: Str) -> List<Part> {
  var input = scan.new(label)
  parts = read_parts(edit input)
  input.expect_end()
  parts
}

fn read_parts(edit input: scan.Scanner) -> List<Part> {
  var parts = List<Part>()
  loop {
    if input.eat("\{") {
      parts.push(:group(read_parts(edit input)))
      input.expect_token("}")
    } else {
      parts.push(read_cell(edit input))
    }

    if not input.eat("|") { return parts }
  }
}

// Spaces that aren't escaped are dropped at either end of a cell, and after another space.
fn read_cell(edit input: scan.Scanner) -> Part {
  var port = "", text = "", ends_in_soft_space = false
  if input.eat("<") {
    port = input.eat_while(word)
    input.expect_token(">")
  }

  while input.peek() is some(char) and char is not ('{' | '}' | '|' | '<' | '>') {
    _ = input.next()
    if char == ' ' and (text.is_empty() or text.ends_with(" ")) { continue }
    ends_in_soft_space = char == ' '
    if char == '\\' {
      escaped = input.next() else fail input.error("the escape doesn't end")
      if escaped is not ('{' | '}' | '|' | '<' | '>' | ' ') { text += `\` }
      text.push_char(escaped)
    } else {
      text.push_char(char)
    }
  }

  :cell(port, shown(if ends_in_soft_space { text.trim_suffix(" ") } else { text }))
}
