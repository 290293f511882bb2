fn shaped(shape: Str) -> Attributes { Map.of_pairs([("shape", "{shape}")]) }

fn pair() -> Label {
  :rows([[Field { text: "Pair<T>" }], [Field { text: "l", point: "left" }, Field { text: "r" }]])
}

test "a label stays as it is in a shape of its own kind" {
  expect pair().fitted_to(shaped(each("record", "Mrecord"))) == pair()
  expect Label.text("a|b").fitted_to(shaped("box")) == :text("a|b")
}

test "a text becomes a record's only field, and back again" {
  record = Label.text("a|b").fitted_to(shaped(each("record", "Mrecord")))
  expect record == :rows([[Field { text: "a|b" }]])
  expect record.fitted_to(shaped("box")) == :text("a|b")
}

test "rows become lines in a shape that has no fields" {
  style = shaped(each("box", "", "Record"))
  expect pair().fitted_to(style) == :text("Pair<T>\nl | r")
  expect Label.rows([]).fitted_to(style) == :text("")
}
