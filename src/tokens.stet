// The parts of a setting's value: ports, addresses, and tokens such as %h.
import addr { Addr }
import ./syntax { Place }

pub type Port = Int where 1 <= it <= 65535

pub fn parse_port(text: Str, place: Place) -> Port {
  if text.to_int() is some(number) and Port.of(number) is some(port) { return port }
  fail place.invalid("\"{text}\" isn't a port number from 1 to 65535")
}

// Reads an address as ssh's resolver does, to which `127.1` is 127.0.0.1 and `0` is 0.0.0.0.
pub fn parse_address(text: Str) -> Addr? {
  if text.has(':') { return addr.parse(text) }
  parts = text.split('.').list()
  if parts.size > 4 { return none }

  // Each part is one byte, but for the last, which fills all that are left.
  var number = 0
  for at, part in parts {
    bits = if at == parts.size - 1 { 32 - 8 * at } else { 8 }
    value = try parse_c_number(part)
    if value >= (1 << bits) { return none }
    number = (number << bits) + value
  }

  :v4(u32(number))
}

fn parse_c_number(text: Str) -> Int? {
  if text.lower_ascii().strip_prefix("0x") is some(digits) { return digits.parse_digits(16) }
  text.parse_digits(if text.starts_with("0") { 8 } else { 10 })
}

// Splits `a:[::1]:b` at the colons outside brackets. Returns none if a bracket is misplaced.
pub fn split_fields(text: Str) -> List<Text>? {
  var fields = List<Text>(), rest = text
  loop {
    if rest.strip_prefix("[") is some(bracketed) {
      (field, after) = bracketed.cut(']')
      fields.push(field)
      if after == "" { return fields }
      rest = try (try after).strip_prefix(":")
    } else {
      (field, after) = rest.cut(':')
      fields.push(field)
      rest = after else return fields
    }
  }
}

// Fails if `text` has a token other than %% and those whose letters are in `allowed`.
pub fn check(text: Str, allowed: Str, place: Place) {
  for part in text.split_text("%%").list() {
    for after_percent in part.split('%').list()[1..] {
      if not (after_percent.get(0) is some(letter) and allowed.bytes.has(letter)) {
        fail place.invalid("\"{text}\" has a % token that ssh doesn't allow there")
      }
    }
  }
}

// Replaces each token for which `value_of` has a value, and leaves the others as they are.
pub fn expand(text: Str, value_of: fn(Char) -> Text?) -> Text {
  var expanded = "", is_token = false
  for char in text.chars {
    if is_token {
      expanded.add(if char == '%' { "%" } else { value_of(char) else "%{char}" })
      is_token = false
    } else if char == '%' {
      is_token = true
    } else {
      expanded.push_char(char)
    }
  }

  if is_token { expanded.push('%') }
  expanded
}

test "an IPv4 address may be short, octal or hexadecimal" {
  loopback = each("127.0.0.1", "127.1", "127.0.1", "0177.0.0.01", "0X7f.1", "2130706433")
  expect parse_address(loopback) == :v4(0x7f00_0001)
  expect parse_address("1.16777215") == :v4(0x01ff_ffff)
}

test "what isn't a number in range is a name" {
  name = each("", "db", "1.", "1..2", "1.2.3.4.0", "256.1", "1.16777216", "08", "+1", "4294967296")
  expect parse_address(name) is none
}

test "tokens are replaced once, and %% is a percent sign" {
  expect expand("%h.%%h.%x%", letter => if letter == 'h' { "%h1" } else { none }) == "%h1.%h.%x%"
}

test "a token that the option doesn't allow is refused" {
  place = Place { file: "config", line: 1 }
  check("%h.%%r.%%%h", "h", place)
  expect check(each("%r", "a%", "%%%r"), "h", place) fails _
}
