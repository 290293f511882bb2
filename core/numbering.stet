// Gives each value of an attribute a number, which is cheap to copy and to compare however long the
// value is. The number is the value's position in a set of all the values.
import ./style { Attributes }

// A style that has each value's number in place of its text.
pub type Numbered = Map<Text, Size>

// Adds to `values` any that it doesn't have yet.
pub fn numbered(style: Attributes, edit values: Set<Text>) -> Numbered {
  claim every name: Text { result.has(name) == style.has(name) }
  claim values.size >= old values.size and has_valid_numbers(result, values.size)

  var numbers = Numbered()
  for name, value in style {
    number = values.position(value) else values.size
    if number == values.size { values.add(value) }
    numbers[name] = number
  }

  numbers
}

// Returns the style with its values as text again.
pub fn spelled_out(style: Numbered, values: Set<Text>) -> Attributes {
  proved require has_valid_numbers(style, values.size)
  claim every name: Text { result.get(name) == value_of(style, name, values) }

  var attributes = Attributes()
  for name, number in style { attributes[name] = values.key_at(number) }
  attributes
}

// Lays one style over another. An attribute that both set keeps its place, and takes the new value.
pub fn overlaid(take under: Numbered, over: Numbered) -> Numbered {
  claim every name: Text {
    result.get(name) == (over.get(name) else (old under).get(name))
  }

  for name, number in over { under[name] = number }
  under
}

// The rest is only for the claims.

pub spec fn value_of(style: Numbered, name: Text, values: Set<Text>) -> Text? {
  values.keys().get(try style.get(name))
}

// Each number in the style stands for one of the first `value_count` values.
pub spec fn has_valid_numbers(style: Numbered, value_count: Int) -> Bool {
  every _, number in style { number < value_count }
}
