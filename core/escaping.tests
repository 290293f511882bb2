test "plain words and whole numbers need no quotes" {
  text = each("red", "box3d", "_x", "12")
  expect quote(text) == text
}

test "anything else is quoted, as are DOT's keywords in any case" {
  text = each("", "a b", "3d", "1.5", "-1", "#fff", "é", "<b>", "node", "Graph", "STRICT")
  expect quote(text) == "\"{text}\""
}

expect quote(escape_label(`say "hi"`)) == `"say \"hi\""`
expect quote(escape_label(`C:\New\`)) == `"C:\\New\\"`
expect escape_label("one\ntwo") == `one\ntwo`
expect escape_label("&lt;") == "&amp;lt;"
expect escape_value("?a=1&b=2") == "?a=1&b=2"
expect escape_label("a\u{0}b\tc\r") == "a␀b␉c␍"
expect escape_field("Map<K, V> \{a|b}") == `Map\<K, V\> \{a\|b\}`
expect escape_field(" é  b ") == `\ é \ b\ `
expect escape_field(`\|`) == `\\\|`

test "a long string is written in pieces, and no escape is cut in two" {
  text = each("", "x") + each("x", "é", `\`, `"`).repeat(20_000)
  pieces = quote(escape_label(text)).split_text(`" + "`).list()
  expect pieces.all(piece => piece.size <= 4100)
  expect pieces.join("") == "\"{text.replace(`\`, `\\`).replace(`"`, `\"`)}\""
  expect not text.has('\\') or pieces.all(piece => piece.count(`\`) % 2 == 0)
}
