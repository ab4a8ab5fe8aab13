// The parts of a setting's value: ports, addresses, and tokens such as %h.
import ./syntax { Place }

pub type Port = Int where 1 <= it <= 65535

pub fn parse_port(text: Str, place: Place) -> Port {
  if text.to_int() is some(number) and Port.of(number) is some(port) { return port }
  fail place.invalid("\"{text}\" isn't a port number from 1 to 65535")
}

// Splits `a:[::1]:b` at the colons outside brackets. Returns none if a bracket is misplaced.
pub fn split_fields(text: Str) -> List<Text>? {
  var fields = List<Text>(), rest = text
  loop {
    if rest.strip_prefix("[") is some(bracketed) {
      (field, after) = bracketed.cut(']')
      fields.push(field)
      if after == "" { return fields }
      rest = try (try after).strip_prefix(":")
    } else {
      (field, after) = rest.cut(':')
      fields.push(field)
      rest = after else return fields
    }
  }
}

// Fails if `text` has a token other than %% and those whose letters are in `allowed`.
pub fn check(text: Str, allowed: Str, place: Place) {
  for part in text.split_text("%%").list() {
    for after_percent in part.split('%').list()[1..] {
      if not (after_percent.get(0) is some(letter) and allowed.bytes.has(letter)) {
        fail place.invalid("\"{text}\" has a % token that ssh doesn't allow there")
      }
    }
  }
}

// Replaces each token for which `value_of` has a value, and leaves the others as they are.
pub fn expand(text: Str, value_of: fn(Char) -> Text?) -> Text {
  var expanded = "", is_token = false
  for char in text.chars {
    if is_token {
      expanded.add(if char == '%' { "%" } else { value_of(char) else "%{char}" })
      is_token = false
    } else if char == '%' {
      is_token = true
    } else {
      expanded.push_char(char)
    }
  }

  if is_token { expanded.push('%') }
  expanded
}

test "tokens are replaced once, and %% is a percent sign" {
  expect expand("%h.%%h.%x%", letter => if letter == 'h' { "%h1" } else { none }) == "%h1.%h.%x%"
}

test "a token that the option doesn't allow is refused" {
  place = Place { file: "config", line: 1 }
  check("%h.%%r.%%%h", "h", place)
  expect check(each("%r", "a%", "%%%r"), "h", place) fails _
}
