// How Graphviz reads text, for the claims about escaping. It shares nothing with the code that
// writes the text. Each reader takes one code point at a time, and is `lost` for good once it meets
// anything that Graphviz would take as syntax, or as something other than the text.

// What's drawn for a character that the user wrote.
pub spec fn shown(char: Int) -> Int {
  if char == 0x7f { 0x2421 } else if char < ' ' and char != '\n' { 0x2400 + char } else { char }
}

// The text that an attribute's value stands for, if it has only the escapes \\ and \n, and no
// control characters. In text that's drawn, each & also has to begin &amp;. This doesn't describe
// an attribute such as image or fontname, in which Graphviz reads no escapes.
pub spec fn text_of(value: [Int], is_drawn: Bool) -> [Int]? {
  reader = read_value(value, is_drawn)
  if reader.place is :plain { reader.text } else { none }
}

pub spec type ValuePlace = plain | escape | entity | entity_a | entity_am | entity_amp | lost
pub spec data ValueReader { place: ValuePlace, text: List<Int> }

pub spec fn read_value(value: [Int], is_drawn: Bool) -> ValueReader {
  char = value.last() else return ValueReader { place: :plain, text: [] }
  before = read_value(value[..value.size - 1], is_drawn)
  match before.place {
    :plain if char == '\\' => ValueReader { ..before, place: :escape }
    :plain if char == '&' and is_drawn => ValueReader { ..before, place: :entity }
    :plain if char >= ' ' => ValueReader { place: :plain, text: before.text + [char] }
    :escape if char == '\\' => ValueReader { place: :plain, text: before.text + ['\\'] }
    :escape if char == 'n' => ValueReader { place: :plain, text: before.text + ['\n'] }
    :entity if char == 'a' => ValueReader { ..before, place: :entity_a }
    :entity_a if char == 'm' => ValueReader { ..before, place: :entity_am }
    :entity_am if char == 'p' => ValueReader { ..before, place: :entity_amp }
    :entity_amp if char == ';' => ValueReader { place: :plain, text: before.text + ['&'] }
    else => ValueReader { ..before, place: :lost }
  }
}

// The value of one whole DOT identifier, which is a word, a number or strings joined by " + ".
pub spec fn identifier(written: [u8]) -> [Int]? {
  if is_word_or_number(written) { return utf8_chars(written) }
  lexer = lex(utf8_chars(written))
  if lexer.place is :after_string { lexer.value } else { none }
}

pub spec fn is_word_or_number(written: [u8]) -> Bool {
  first = written.first() else return false
  if first is '0'..='9' {
    return every byte in written { byte is '0'..='9' }
  }

  word = written.lower_ascii()
  (every byte in written { byte is 'a'..='z' | 'A'..='Z' | '0'..='9' | '_' })
    and word != "node"
    and word != "edge"
    and word != "graph"
    and word != "digraph"
    and word != "subgraph"
    and word != "strict"
}

pub spec type LexerPlace =
  | start
  | in_string
  | escape
  | after_string
  | before_plus
  | after_plus
  | lost

pub spec data Lexer { place: LexerPlace, value: List<Int> }

// Only the backslash before a quote is removed. One before a new line would join two lines.
pub spec fn lex(written: [Int]) -> Lexer {
  char = written.last() else return Lexer { place: :start, value: [] }
  before = lex(written[..written.size - 1])
  match before.place {
    :start if char == '"' => Lexer { ..before, place: :in_string }
    :in_string if char == '"' => Lexer { ..before, place: :after_string }
    :in_string if char == '\\' => Lexer { ..before, place: :escape }
    :in_string => Lexer { ..before, value: before.value + [char] }
    :escape if char == '"' => Lexer { place: :in_string, value: before.value + [char] }
    :escape if char != '\n' => Lexer { place: :in_string, value: before.value + ['\\', char] }
    :after_string if char == ' ' => Lexer { ..before, place: :before_plus }
    :before_plus if char == '+' => Lexer { ..before, place: :after_plus }
    :after_plus if char == ' ' => Lexer { ..before, place: :start }
    else => Lexer { ..before, place: :lost }
  }
}

pub spec type Pairing = whole | escape | lost

// A string can only hold a value whose escapes are `whole`, and aren't of a quote or a new line.
pub spec fn pairing(value: [Int]) -> Pairing {
  char = value.last() else return :whole
  match pairing(value[..value.size - 1]) {
    :whole => if char == '\\' { :escape } else { :whole }
    :escape if char != '"' and char != '\n' => :whole
    else => :lost
  }
}

pub spec fn is_paired(value: [u8]) -> Bool {
  is_utf8(value) and pairing(utf8_chars(value)) is :whole
}

pub spec data FieldReader { place: Pairing, value: List<Int> }

// Reads one field of a record, and leaves the escapes that are a label's for `text_of`. It keeps
// every space, though Graphviz drops some that aren't escaped.
pub spec fn read_field(written: [Int]) -> FieldReader {
  char = written.last() else return FieldReader { place: :whole, value: [] }
  before = read_field(written[..written.size - 1])
  is_syntax = char == '{' or char == '}' or char == '|' or char == '<' or char == '>'
  match before.place {
    :whole if char == '\\' => FieldReader { ..before, place: :escape }
    :whole if not is_syntax => FieldReader { ..before, value: before.value + [char] }
    :escape if is_syntax or char == ' ' => FieldReader {
      place: :whole,
      value: before.value + [char],
    }
    :escape if char == '\\' or char == 'n' => {
      FieldReader { place: :whole, value: before.value + ['\\', char] }
    }
    else => FieldReader { ..before, place: :lost }
  }
}

// The rest is only for the proofs.

pub proof fn fields_are_paired(written: [Int]) {
  claim read_field(written).place is :lost or pairing(written) == read_field(written).place
}

pub proof fn both_are_paired(first: [u8], second: [u8]) {
  require is_paired(first), is_paired(second)
  claim is_paired(first + second)
}

pub proof fn plain_is_paired(ascii: [u8]) {
  require every byte in ascii { byte < 128 and byte != '\\' }
  claim is_paired(ascii)
  decreases ascii.size

  if ascii.last() is some(last) {
    plain_is_paired(ascii[..ascii.size - 1])
    utf8_push(ascii[..ascii.size - 1], last)
  }
}

pub proof fn all_are_paired(parts: [[u8]]) {
  require every part in parts { is_paired(part) }
  claim is_paired(parts.join("|"))
  decreases parts.size

  if parts.size > 1 {
    spec others = parts[..parts.size - 1]
    all_are_paired(others)
    both_are_paired(others.join("|"), "|")
  }
}

pub proof fn values_are_paired(value: [Int], is_drawn: Bool) {
  claim match read_value(value, is_drawn).place {
    :lost => true
    :escape => pairing(value) is :escape
    else => pairing(value) is :whole
  }
}

pub proof fn join_is_skipped(written: [u8]) {
  require is_utf8(written)
  claim if lex(utf8_chars(written)).place is :in_string {
    lex(utf8_chars(written + `" + "`)) == lex(utf8_chars(written))
  }

  spec chars = utf8_chars(written)
  if lex(chars).place is not :in_string { return }
  prove utf8_chars(`" + "`) == ['"', ' ', '+', ' ', '"']
}

pub proof fn entity_is_read(value: [u8]) {
  require is_utf8(value), read_value(utf8_chars(value), true).place is :plain
  claim read_value(utf8_chars(value + "&amp;"), true)
    == ValueReader { place: :plain, text: read_value(utf8_chars(value), true).text + ['&'] }

  spec chars = utf8_chars(value)
  utf8_chars_join(value, "&amp;")
  prove utf8_chars("&amp;") == ['&', 'a', 'm', 'p', ';']
  prove read_value(chars + ['&'], true).place is :entity
  prove read_value(chars + ['&'] + ['a'], true).place is :entity_a
}
