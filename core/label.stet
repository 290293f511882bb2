// A node's label, which is either a text or rows of fields.
import ./escaping { escape_field, escape_label }
import ./problem { Problem }
import ./reading { is_paired }
import ./style { Attributes }

// One cell of a label. If it names an attachment point, edges can start or end at it.
pub data Field { text: Text, point: Text? = none }

pub type Label = text(Text) | rows(List<List<Field>>)

// Where a field is in its label.
pub data Point { row: Size, column: Size }

pub fn Point.id(self) -> Text { "p{@row}_{@column}" }

// Graphviz reads the label of a node that has one of these shapes as fields, and no other label.
pub fn is_record_shape(shape: Str) -> Bool { shape == "record" or shape == "Mrecord" }

pub fn has_fields(style: Attributes) -> Bool {
  style.get("shape") is some(shape) and is_record_shape(shape)
}

// Returns the label that shows a text as it is, whichever shape the style has.
pub fn of_text(text: Str, style: Attributes) -> Label {
  if has_fields(style) { :rows([[Field { text }]]) } else { :text(text) }
}

// Returns the label that shows the same texts in another style. If its shape has no fields, each
// row becomes a line, and the attachment points are lost.
pub fn Label.fitted_to(self, style: Attributes) -> Label {
  // It's escaped as fields just if Graphviz will read it as fields.
  claim (result is :rows(_)) == has_fields(style)
  claim if (self is :rows(_)) == has_fields(style) { identical(result, self) }
  claim if self is :text(text) { result.is_just(text) }

  match self {
    :text(text) => of_text(text, style)
    :rows(_) if has_fields(style) => self
    :rows(rows) => :text(rows.map(row => row.map(field => field.text).join(" | ")).join("\n"))
  }
}

// Returns the attachment points in some rows, by name.
pub fn points_in(rows: [List<Field>]) -> Map<Text, Point> fails Problem {
  // Each name leads to the field that has it, and no field's name is left out.
  claim if succeeds {
    (every name, point in result { name_at(rows, point.row, point.column) == name })
      and every row, fields in rows {
        every column, field in fields {
          if field.point is some(name) { result.get(name) == Point { row, column } }
        }
      }
  }

  var points = Map<Text, Point>()
  for row, fields in rows {
    for column, field in fields {
      name = field.point else continue
      if points.has(name) { fail :duplicate_point(name) }
      points[name] = Point { row, column }
    }
  }

  points
}

// Returns the label as the value of an attribute, which still needs quotes.
//
// Graphviz sets a record's fields side by side, or stacks them if the graph runs sideways, and each
// pair of braces swaps the direction. Rows are to be stacked in both kinds of graph.
pub fn Label.escaped(self, is_sideways: Bool) -> Text {
  // So `quote` makes it one identifier.
  claim is_paired(result)

  match self {
    :text(text) => {
      escaped = escape_label(text)
      proof reading.values_are_paired(utf8_chars(escaped), true)
      escaped
    }
    :rows(rows) => {
      joined(List.filled_by(rows.size, row => escaped_row(row, rows[row])), not is_sideways)
    }
  }
}

fn escaped_row(row: Size, fields: [Field]) -> Text {
  claim is_paired(result)

  cells = List.filled_by(fields.size, column => escaped_cell(fields[column], Point { row, column }))
  joined(cells, cells.size > 1)
}

fn escaped_cell(field: Field, point: Point) -> Text {
  claim is_paired(result)
  claim result
    == (if field.point is none { "" } else { "<{point.id()}>" }) + escape_field(field.text)

  text = escape_field(field.text)
  proof reading.fields_are_paired(utf8_chars(text))
  proof reading.plain_is_paired("<{point.id()}>")
  proof reading.both_are_paired("<{point.id()}>", text)
  if field.point is none { text } else { "<{point.id()}>{text}" }
}

fn joined(parts: [Text], has_braces: Bool) -> Text {
  proved require every part in parts { is_paired(part) }
  claim is_paired(result)

  inside = parts.join("|")
  proof reading.all_are_paired(parts)
  proof reading.both_are_paired("\{", inside)
  if has_braces { "\{{inside}}" } else { inside }
}

// Whether the label is this text, either by itself or as a record's only field.
pub spec fn Label.is_just(self, text: Str) -> Bool {
  match self {
    :text(shown) => shown == text
    :rows(rows) => rows is [[only]] and only.text == text and only.point is none
  }
}

// The name of the attachment point of a field, if there's such a field and it has one.
pub spec fn name_at(rows: [List<Field>], row: Int, column: Int) -> Text? {
  (try (try rows.get(row)).get(column)).point
}
