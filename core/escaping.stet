// Writes any text so that Graphviz reads it as that text, and not as syntax.
//
// Graphviz unwraps a value in two stages. Its lexer removes the quotes, and then the code that uses
// the attribute reads backslash escapes and, in text that it draws, HTML entities. So a value goes
// through one of the `escape_` functions first, and through `quote` last.
import ./reading { identifier, lex, pairing, read_field, read_value, shown, text_of }

// Some releases of Graphviz reject a quoted string of more than 16 KB.
const piece_size = 4096

const keywords: List<Text> = ["node", "edge", "graph", "digraph", "subgraph", "strict"]

// Escapes the text of one field in a record's label.
pub fn escape_field(text: Str) -> Text {
  // The text stays inside its one field, and can't give that field a port.
  claim read_field(utf8_chars(result)).place is :whole
  claim text_of(read_field(utf8_chars(result)).value, true)
    == utf8_chars(text).map(char => shown(char))

  label = escape_label(text)
  var escaped = "", at = 0
  spec var done = utf8_chars("")
  for char in label.chars {
    invariant utf8_chars(label) == done + utf8_chars(_rest)
    invariant is_field_so_far(utf8_chars(escaped), done)

    spec done = done + [Int(char)]

    // A space that isn't escaped is dropped at either end of a field, or after another space.
    is_dropped = char == ' ' and (at == 0 or at == label.size - 1 or label[at - 1] == ' ')
    if is_dropped or char is '{' | '}' | '|' | '<' | '>' { escaped.push('\\') }
    escaped.push_char(char)
    at += char.utf8_size()
  }

  escaped
}

// Escapes text that's drawn, such as a label.
pub fn escape_label(text: Str) -> Text { escape(text, is_drawn: true) }

// Escapes a value in which Graphviz doesn't read entities, such as a color or a URL.
pub fn escape_value(text: Str) -> Text { escape(text, is_drawn: false) }

fn escape(text: Str, is_drawn: Bool) -> Text {
  claim text_of(utf8_chars(result), is_drawn) == utf8_chars(text).map(char => shown(char))

  var escaped = ""
  spec var done = utf8_chars("")
  for char in text.chars {
    invariant utf8_chars(text) == done + utf8_chars(_rest)
    invariant read_value(utf8_chars(escaped), is_drawn).place is :plain
    invariant read_value(utf8_chars(escaped), is_drawn).text == done.map(each => shown(each))

    spec done = done + [Int(char)]
    match char {
      '&' if is_drawn => {
        proof reading.entity_is_read(escaped)
        escaped.add("&amp;")
      }
      '\\' => escaped.add(`\\`)
      '\n' => escaped.add(`\n`)
      else => escaped.push_char(visible(char))
    }
  }

  escaped
}

// A NUL would end the text early, and most other control characters would spoil an SVG, so each is
// shown as its symbol from Unicode's Control Pictures.
fn visible(char: Char) -> Char {
  if char == '\u{7f}' { return '␡' }
  if Int(char) >= 0x20 { return char }
  Char.of(0x2400 + u32(Int(char))) else panic("every control picture is a character")
}

// Returns escaped text as one DOT identifier, which has quotes unless it's a plain word or number.
pub fn quote(escaped: Str) -> Text {
  claim if pairing(utf8_chars(escaped)) is :whole { identifier(result) == utf8_chars(escaped) }

  if escaped.size <= piece_size and needs_no_quotes(escaped) { return escaped }

  var quoted = "\"", piece_start = 0, is_in_escape = false
  spec var done = utf8_chars("")
  for char in escaped.chars {
    invariant utf8_chars(escaped) == done + utf8_chars(_rest) and quoted.starts_with("\"")
    invariant is_quoted_so_far(utf8_chars(quoted), done, is_in_escape)

    if quoted.size - piece_start > piece_size and not is_in_escape {
      proof reading.join_is_skipped(quoted)
      quoted.add(`" + "`)
      piece_start = quoted.size
    }

    prove is_quoted_so_far(utf8_chars(quoted), done, is_in_escape)
    spec done = done + [Int(char)]
    if char == '"' { quoted.push('\\') }
    quoted.push_char(char)
    is_in_escape = char == '\\' and not is_in_escape
  }

  quoted + "\""
}

fn needs_no_quotes(text: Str) -> Bool {
  claim if result { reading.is_word_or_number(text) }

  first = text.get(0) else return false
  if first.is_digit() { return text.bytes.all(byte => byte.is_digit()) }

  text.bytes.all(byte => byte.is_letter() or byte.is_digit() or byte == '_')
    and not keywords.any(keyword => text.equals_no_case_ascii(keyword))
}

// The rest is only for the proofs.

// The field has been read back as far as is done, except for a backslash at its end.
spec fn is_field_so_far(escaped: [Int], done: [Int]) -> Bool {
  reader = read_field(escaped)
  match read_value(done, true).place {
    :lost => true
    :escape => reader.place is :escape and reader.value + ['\\'] == done
    else => reader.place is :whole and reader.value == done
  }
}

// The lexer has read back what's done, except for a backslash at its end.
spec fn is_quoted_so_far(quoted: [Int], done: [Int], is_in_escape: Bool) -> Bool {
  lexer = lex(quoted)
  match pairing(done) {
    :whole => not is_in_escape and lexer.place is :in_string and lexer.value == done
    :escape => is_in_escape and lexer.place is :escape and lexer.value + ['\\'] == done
    :lost => true
  }
}
