// Whatever a label, a name or a value holds, a drawing tool reads it back as that text.
import dotgraph { Diagram, Field, Style }
import ./reader { Part, read_dot, read_record, shown, used }

table Piece   | written: Str | drawn: Str {
  letter      | "n"          | "n"
  name_escape | `\N`         | `\N`
  backslash   | `\`          | `\`
  quote       | `"`          | `"`
  injection   | `"]; x [`    | `"]; x [`
  space       | " "          | " "
  newline     | "\n"         | "\n"
  nul         | "\u{0}"      | "␀"
  open        | `{`          | `{`
  close       | `}`          | `}`
  bar         | "|"          | "|"
  less        | "<"          | "<"
  greater     | ">"          | ">"
  entity      | "&lt;"       | "&lt;"
  keyword     | "Node"       | "Node"
  digit       | "1"          | "1"
  wide        | "猫"         | "猫"
}

// What's drawn for each character from U+0000 to U+001F.
const first_symbols = "␀␁␂␃␄␅␆␇␈␉\n␋␌␍␎␏␐␑␒␓␔␕␖␗␘␙␚␛␜␝␞␟"

fn expect_round_trip(text: Str, drawn: Str) {
  style = Style([("xlabel", text), (text + "!", "odd")])
  var diagram = Diagram<Int>.new(text, style)
  diagram.add_cluster(text, style: style)
  diagram.add_node(1, text, style, inside: text)
  diagram.add_record(2, [[Field { text }], [Field { text, point: text }, Field { text }]])
  diagram.add_edge(1, 2, text, style, to_point: text)

  drawing = read_dot(diagram.to_dot())
  expect drawing.nodes.size == 2 and drawing.subgraphs.size == 2 and drawing.arrows.size == 1
  arrow = drawing.arrows[0]
  node = drawing.nodes[arrow.from]
  for settings in [node.settings, arrow.settings] + drawing.subgraphs.map((_, it) => it.settings) {
    expect shown(settings.get("label") else "") == drawn and shown(settings["xlabel"]) == drawn
    expect settings.count((name, _) => name != "label") == 2
  }

  cell = Part.cell("", drawn)
  expect arrow.to_port != ""
  expect read_record(drawing.nodes[arrow.to].settings["label"])
    == [:group([cell, :group([:cell(arrow.to_port, drawn), cell])])]
}

// Graphviz shows these as it does a label, and so reads entities in them.
const drawn_attributes: List<Text> = [
  "xlabel", "headlabel", "taillabel",
  "tooltip", "edgetooltip", "headtooltip", "tailtooltip", "labeltooltip",
]

// There are enough equal styles that they're written as defaults as well as on their own.
fn expect_values_round_trip(text: Str, drawn: Str) {
  var style = Style([("URL", text), ("fontname", text)])
  for name in drawn_attributes { style.set(name, text) }
  var diagram = Diagram<Int>.new(style: style)
  diagram.add_cluster("cluster", style: style)
  diagram.add_node(0, "", style)
  for n in 1..3 {
    diagram.add_node(n, "", style, inside: "cluster")
    diagram.add_edge(0, n, style: style)
  }

  drawing = read_dot(diagram.to_dot())
  expect drawing.nodes.size == 3 and drawing.subgraphs.size == 2 and drawing.arrows.size == 2
  shapes = drawing.nodes.values() + drawing.subgraphs.values()
  for settings in shapes.map(it => it.settings) + drawing.arrows.map(it => it.settings) {
    expect settings.count((name, _) => name != "label") == style.attributes.size
    for name in drawn_attributes { expect shown(settings[name]) == drawn }
    expect used(settings["URL"]) == drawn and used(settings["fontname"]) == drawn
  }
}

// A box's label and a combined edge's are made from what the user wrote.
fn expect_folded_round_trip(text: Str, drawn: Str) {
  style = Style([("tooltip", text), ("URL", text)])
  var diagram = Diagram<Int>.new()
  diagram.add_cluster(text, style: style)
  diagram.add_node(0, "")
  diagram.add_node(1, "", inside: text)
  for _ in 0..2 { diagram.add_edge(0, 1, text, style) }

  drawing = read_dot(diagram.to_folded_dot([text]))
  expect drawing.nodes.size == 2 and drawing.subgraphs.size == 1 and drawing.arrows.size == 1
  arrow = drawing.arrows[0]
  box = drawing.nodes[arrow.to]
  expect shown(box.settings["label"]) == "{drawn}\n1 node, 0 edges"
  expect shown(arrow.settings["label"]) == "{drawn} (2 edges)"
  for settings in [box.settings, arrow.settings] {
    expect shown(settings["tooltip"]) == drawn and used(settings["URL"]) == drawn
  }
}

// A highlight's shape can make a record of a node that wasn't one, or the reverse.
fn expect_highlighted_round_trip(text: Str, drawn: Str) {
  var diagram = Diagram<Int>.new()
  diagram.add_node(0, text)
  diagram.add_node(1, text, Style([("shape", "record")]))
  diagram.add_record(2, [[Field { text }]])
  for shape in ["record", "Mrecord", "box", ""] {
    highlight = Style([("shape", shape), ("xlabel", text)])
    drawing = read_dot(diagram.to_focused_dot([0, 1, 2], 0, highlight: highlight))
    expect drawing.nodes.size == 3
    for _, node in drawing.nodes {
      expect node.settings.size == 3 and node.settings["shape"] == shape
      expect shown(node.settings["xlabel"]) == drawn
      if shape.ends_with("record") {
        expect read_record(node.settings["label"]) == [:group([:cell("", drawn)])]
      } else {
        expect shown(node.settings["label"]) == drawn
      }
    }
  }
}

test "every two pieces read back from a suspect, whatever shape its highlight gives it" {
  for a in Piece.all {
    for b in Piece.all {
      expect_highlighted_round_trip(a.written + b.written, a.drawn + b.drawn)
    }
  }
}

test "every two pieces read back from each kind of attribute, and from what folding draws" {
  for a in Piece.all {
    for b in Piece.all {
      expect_values_round_trip(a.written + b.written, a.drawn + b.drawn)
      expect_folded_round_trip(a.written + b.written, a.drawn + b.drawn)
    }
  }
}

test "each control character but a new line is shown as its symbol, wherever it is" {
  drawn = "{first_symbols}␡"
  var text = ""
  for code in 0..0x20 { text.push_char(Char(u8(code))) }
  text.add("\u{7f}")
  expect_round_trip(text, drawn)
  expect_values_round_trip(text, drawn)
  expect_folded_round_trip(text, drawn)
}

test "any mix of DOT's syntax reads back as text" (pieces: List<Piece>) {
  expect_round_trip(pieces.map(it => it.written).join(""), pieces.map(it => it.drawn).join(""))
}

test "every three pieces read back as text" {
  for a in Piece.all {
    for b in Piece.all {
      for c in Piece.all {
        expect_round_trip(a.written + b.written + c.written, a.drawn + b.drawn + c.drawn)
      }
    }
  }
}

test "any text reads back" (text: Text) {
  symbols = first_symbols.char_list()
  var drawn = ""
  for char in text.chars {
    drawn.push_char(if char == '\u{7f}' { '␡' } else { symbols.get(Int(char)) else char })
  }

  expect_round_trip(text, drawn)
  expect_values_round_trip(text, drawn)
  expect_highlighted_round_trip(text, drawn)
}

test "a text that's written in several pieces reads back" {
  piece = each(Piece.all)
  expect_round_trip(piece.written.repeat(5000), piece.drawn.repeat(5000))
}

test "a very long text isn't cut short" {
  text = "0123456789".repeat(30_000)
  expect_round_trip(text, text)
  expect_values_round_trip(text, text)
  expect_folded_round_trip(text, text)
}
