import dotgraph { Diagram, Field, Style }
import ./reader { Part, read_dot, read_record }

fn pair() -> List<List<Field>> {
  [
    [Field { text: "Pair<T>" }],
    [Field { text: "left", point: "n" }, Field { text: "right", point: "a: b" }],
  ]
}

test "edges attach to fields, whatever their points are named" {
  var diagram = Diagram<Int>.new()
  diagram.add_record(1, pair())
  diagram.add_record(2, [[Field { text: "", point: "n" }]], Style([("shape", "Mrecord")]))
  diagram.add_edge(1, 2, from_point: "n")
  diagram.add_edge(1, 2, from_point: "a: b", to_point: "n")
  expect diagram.to_dot().lines() == [
    `digraph {`,
    `  n0 [label="{Pair\<T\>|{<p1_0>left|<p1_1>right}}", shape=record];`,
    `  n1 [label="{<p0_0>}", shape=Mrecord];`,
    `  n0:p1_0 -> n1;`,
    `  n0:p1_1 -> n1:p0_0;`,
    `}`,
  ]
}

// Returns the text of each field that has a port, by that port.
fn texts_by_port(parts: [Part]) -> List<(Text, Text)> {
  parts.flat_map(part => match part {
    :cell(port, text) => if port == "" { [] } else { [(port, text)] }
    :group(inner) => texts_by_port(inner)
  })
}

// With more than eleven of both, (1, 11) and (11, 1) could also be confused.
test "each edge of a wide or tall record leaves and arrives at the fields that it named" {
  (height, width) = each((13, 13), (1, 300), (300, 1))
  rows = List.filled_by(height, row => {
    List.filled_by(width, column => {
      name = "{row},{column}"
      Field { text: name, point: if (row + column) % 7 == 6 { none } else { name } }
    })
  })

  names = rows.flat_map(fields => fields.filter_map(field => field.point))
  var diagram = Diagram<Int>.new(style: Style([("rankdir", each("TB", "LR"))]))
  diagram.add_record(1, rows)
  for at, name in names {
    diagram.add_edge(1, 1, from_point: name, to_point: names.reversed()[at])
  }

  drawing = read_dot(diagram.to_dot())
  texts = Map.of_pairs(texts_by_port(read_record(drawing.nodes["n0"].settings["label"])))
  expect texts.values() == names
  expect drawing.arrows.map(arrow => texts[arrow.from_port]) == names
  expect drawing.arrows.map(arrow => texts[arrow.to_port]) == names.reversed()
}

test "rows are still stacked in a graph that runs sideways" {
  var diagram = Diagram<Int>.new(style: Style([("rankdir", each("LR", "RL"))]))
  diagram.add_record(1, pair())
  expect diagram.to_dot().contains(`label="Pair\<T\>|{<p1_0>left|<p1_1>right}"`)
}

test "rows are stacked by braces in a graph that runs down or up" {
  var diagram = Diagram<Int>.new(style: Style([("rankdir", each("TB", "BT"))]))
  diagram.add_record(1, pair())
  expect diagram.to_dot().contains(`label="{Pair\<T\>|{<p1_0>left|<p1_1>right}}"`)
}

test "a record may have no rows, and a row may have no fields" {
  (rankdir, no_rows, empty_row) = each(("TB", `{}`, `{x||y}`), ("LR", "", "x||y"))
  var diagram = Diagram<Int>.new(style: Style([("rankdir", rankdir)]))
  diagram.add_record(1, [])
  diagram.add_record(2, [[Field { text: "x" }], [], [Field { text: "y" }]])
  dot = diagram.to_dot()
  expect dot.contains("n0 [label=\"{no_rows}\"];") and dot.contains("n1 [label=\"{empty_row}\"];")
}

test "a text isn't split into fields when its node has a record's shape" {
  var diagram = Diagram<Int>.new()
  diagram.add_node(1, "a|b", Style([("shape", each("record", "Mrecord"))]))
  expect diagram.to_dot().contains(`label="{a\|b}"`)
}

test "a record or an edge that couldn't be drawn as asked is refused, and changes nothing" {
  var diagram = Diagram<Int>.new()
  diagram.add_record(1, pair())
  diagram.add_node(2, "plain")
  before = diagram.to_dot()
  expect diagram.add_record(2, pair()) fails :duplicate_node
  expect diagram.add_record(3, pair(), inside: "x") fails :unknown_cluster("x")
  expect diagram.add_record(3, pair() + pair()) fails :duplicate_point("n")
  expect diagram.add_record(3, pair(), Style([("shape", "oval")])) fails :not_a_record_shape("oval")
  expect diagram.add_edge(1, 2, from_point: "left") fails :unknown_point("left")
  expect diagram.add_edge(1, 2, to_point: "n") fails :unknown_point("n")
  expect diagram.to_dot() == before

  // The next node doesn't get the points of a record that was refused.
  diagram.add_node(3, "plain")
  expect diagram.add_edge(3, 1, from_point: "n") fails :unknown_point("n")
}
