// How Graphviz reads text, for the claims about escaping. It shares nothing with the code that
// writes the text. Each reader takes one code point at a time, and is `lost` for good once it meets
// anything that Graphviz would take as syntax, or as something other than the text.

// What's drawn for a character that the user wrote.
pub spec fn shown(char: Int) -> Int {
  if char == 0x7f { 0x2421 } else if char < ' ' and char != '\n' { 0x2400 + char } else { char }
}

// The text that an attribute's value stands for, if it has only the escapes \\ and \n, and no
// control characters. In text that's drawn, each & also has to begin &amp;.
pub spec fn text_of(value: [Int], is_drawn: Bool) -> [Int]? {
  reader = read_value(value, is_drawn)
  if reader.place is :plain { reader.text } else { none }
}

pub spec type ValuePlace = plain | escape | entity | entity_a | entity_am | entity_amp | lost
pub spec data ValueReader { place: ValuePlace, text: List<Int> }

pub spec fn read_value(value: [Int], is_drawn: Bool) -> ValueReader {
  char = value.last() else return ValueReader { place: :plain, text: [] }
  before = read_value(value[..value.size - 1], is_drawn)
  match before.place {
    :plain if char == '\\' => ValueReader { ..before, place: :escape }
    :plain if char == '&' and is_drawn => ValueReader { ..before, place: :entity }
    :plain if char >= ' ' => ValueReader { place: :plain, text: before.text + [char] }
    :escape if char == '\\' => ValueReader { place: :plain, text: before.text + ['\\'] }
    :escape if char == 'n' => ValueReader { place: :plain, text: before.text + ['\n'] }
    :entity if char == 'a' => ValueReader { ..before, place: :entity_a }
    :entity_a if char == 'm' => ValueReader { ..before, place: :entity_am }
    :entity_am if char == 'p' => ValueReader { ..before, place: :entity_amp }
    :entity_amp if char == ';' => ValueReader { place: :plain, text: before.text + ['&'] }
    else => ValueReader { ..before, place: :lost }
  }
}

pub proof fn entity_is_read(value: [u8]) {
  require is_utf8(value), read_value(utf8_chars(value), true).place is :plain
  claim read_value(utf8_chars(value + "&amp;"), true)
    == ValueReader { place: :plain, text: read_value(utf8_chars(value), true).text + ['&'] }

  spec chars = utf8_chars(value)
  utf8_chars_join(value, "&amp;")
  prove utf8_chars("&amp;") == ['&', 'a', 'm', 'p', ';']
  prove read_value(chars + ['&'], true).place is :entity
  prove read_value(chars + ['&'] + ['a'], true).place is :entity_a
  prove read_value(chars + ['&'] + ['a'] + ['m'], true).place is :entity_am
  prove read_value(chars + ['&'] + ['a'] + ['m'] + ['p'], true).place is :entity_amp
  prove utf8_chars(value + "&amp;") == chars + ['&'] + ['a'] + ['m'] + ['p'] + [';']
}
