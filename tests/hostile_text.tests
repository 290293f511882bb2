// Whatever a label, a name or a value holds, a drawing tool reads it back as that text.
import dotgraph { Diagram, Field, Style }
import ./reader { Part, read_dot, read_record, shown }

table Piece   | written: Str | drawn: Str {
  letter      | "n"          | "n"
  name_escape | `\N`         | `\N`
  backslash   | `\`          | `\`
  quote       | `"`          | `"`
  injection   | `"]; x [`    | `"]; x [`
  space       | " "          | " "
  newline     | "\n"         | "\n"
  nul         | "\u{0}"      | "␀"
  open        | `{`          | `{`
  close       | `}`          | `}`
  bar         | "|"          | "|"
  less        | "<"          | "<"
  greater     | ">"          | ">"
  entity      | "&lt;"       | "&lt;"
  keyword     | "Node"       | "Node"
  digit       | "1"          | "1"
  wide        | "猫"         | "猫"
}

fn expect_round_trip(text: Str, drawn: Str) {
  style = Style([("xlabel", text), (text + "!", "odd")])
  var diagram = Diagram<Int>.new(text, style)
  diagram.add_cluster(text, style: style)
  diagram.add_node(1, text, style, inside: text)
  diagram.add_record(2, [[Field { text }], [Field { text, point: text }, Field { text }]])
  diagram.add_edge(1, 2, text, style, to_point: text)

  drawing = read_dot(diagram.to_dot())
  expect drawing.nodes.size == 2 and drawing.subgraphs.size == 2 and drawing.arrows.size == 1
  arrow = drawing.arrows[0]
  node = drawing.nodes[arrow.from]
  for settings in [node.settings, arrow.settings] + drawing.subgraphs.map((_, it) => it.settings) {
    expect shown(settings.get("label") else "") == drawn and shown(settings["xlabel"]) == drawn
    expect settings.count((name, _) => name != "label") == 2
  }

  cell = Part.cell("", drawn)
  expect arrow.to_port != ""
  expect read_record(drawing.nodes[arrow.to].settings["label"])
    == [:group([cell, :group([:cell(arrow.to_port, drawn), cell])])]
}

test "any mix of DOT's syntax reads back as text" (pieces: List<Piece>) {
  expect_round_trip(pieces.map(it => it.written).join(""), pieces.map(it => it.drawn).join(""))
}

test "every three pieces read back as text" {
  for a in Piece.all {
    for b in Piece.all {
      for c in Piece.all {
        expect_round_trip(a.written + b.written + c.written, a.drawn + b.drawn + c.drawn)
      }
    }
  }
}

test "any printable text reads back" (text: Text) {
  var printable = ""
  for char in text.chars {
    if char >= ' ' { printable.push_char(char) }
  }

  expect_round_trip(printable, printable)
}

test "a text that's written in several pieces reads back" {
  piece = each(Piece.all)
  expect_round_trip(piece.written.repeat(5000), piece.drawn.repeat(5000))
}
