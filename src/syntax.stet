// The line syntax of ssh_config, which the inventory and the policy share.

pub data Place { file: Text, line: Int }

pub Place is Shown {
  fn text(self) -> Text { "{@file}:{@line}" }
}

// A mistake in an input file, which stops the check.
pub data Invalid { place: Place, reason: Text }

pub fn Place.invalid(self, reason: Str) -> Invalid { Invalid { place: self, reason } }

// A keyword and its arguments.
pub data Line {
  place: Place,
  keyword: Text,
  words: List<Text>,  // The arguments, without their quotes or a comment.
  rest: Text,         // All that follows the keyword, as it's written.
  head: Text,         // All before the first blank, as it's written, such as `Port=22`.
}

const blank = ascii_set(" \t")
const term_end = ascii_set(" \t=\"")

// ssh ends a line at a NUL, and takes the others for blanks in only some places.
const misleading = ascii_set("\u{0}\u{c}\r")

// Returns the lines of a file that are neither blank nor comments.
pub fn read_lines(file: Str, contents: Str) -> List<Line> {
  var lines = List<Line>()
  for index, untrimmed in contents.lines() {
    text = untrimmed.trim()
    if text.is_empty() or text.starts_with("#") { continue }
    lines.push(read_line(Place { file, line: index + 1 }, text))
  }

  lines
}

pub fn read_line(place: Place, text: Str) -> Line {
  if text.find_in(misleading) is not none {
    fail place.invalid("the line has a NUL, a form feed or a carriage return inside it")
  }

  (keyword, rest) = cut_term(text) else fail place.invalid("a quote isn't closed")
  if keyword.is_empty() {
    fail place.invalid("the line begins with {text.char_list()[0]}")
  }

  words = split_words(rest) else fail place.invalid("a quote isn't closed")
  Line { place, keyword, words, rest, head: text[..(text.find_in(blank) else text.size)] }
}

// A keyword is a term, and so is each part of a Match line. Unlike a word, a term may end at an
// equals sign, and has no escapes or single quotes. Returns none if a quote isn't closed.
pub fn cut_term(text: Str) -> (Text, Str)? {
  end = text.find_in(term_end) else text.size
  if text[end..].strip_prefix("\"") is some(quoted) {
    (inside, after) = quoted.cut('"')
    return ("{text[..end]}{inside}", (try after).trim_start())
  }

  (text[..end], text[end..].trim_start().trim_prefix("=").trim_start())
}

// Returns the terms before any comment, or none if one is empty or a quote isn't closed.
pub fn split_terms(text: Str) -> List<Text>? {
  var terms = List<Text>(), rest = text
  while not rest.is_empty() and not rest.starts_with("#") {
    (term, after) = try cut_term(rest)
    if term.is_empty() { return none }
    terms.push(term)
    rest = after
  }

  terms
}

// Splits arguments as ssh does. Returns none if a quote isn't closed.
pub fn split_words(text: Str) -> List<Text>? { (try read_words(text)).0 }

// Also returns where the comment begins, or else the text's size.
fn read_words(text: Str) -> (List<Text>, Size)? {
  var words = List<Text>(), at: Size = text.skip(0, blank)
  while at < text.size and text[at] != '#' {
    words.push(try read_word(text, edit at))
    at = text.skip(at, blank)
  }

  (words, at)
}

fn read_word(text: [u8], edit at: Size) -> Text? {
  var word = List<u8>(), open_quote: u8? = none
  while at < text.size {
    byte = text[at]
    is_quoted = open_quote is not none
    if blank.has(byte) and not is_quoted { break }
    at += 1
    if byte == '\\' and text.get(at) is some(next) and can_escape(next, is_quoted) {
      word.push(next)
      at += 1
    } else if open_quote == byte {
      open_quote = none
    } else if byte is '"' | '\'' and not is_quoted {
      open_quote = byte
    } else {
      word.push(byte)
    }
  }

  if open_quote is not none { return none }
  word.into_text() else panic("only ASCII was removed from valid text")
}

// A backslash before any other character stands for itself.
fn can_escape(byte: u8, is_quoted: Bool) -> Bool {
  byte is '"' | '\'' | '\\' or (byte == ' ' and not is_quoted)
}

pub fn has_blank(text: Str) -> Bool { text.find_in(blank) is not none }

// The line that this one's arguments make up, without their comment. The first is its keyword.
pub fn Line.inner(self) -> Line {
  var at: Size = @rest.skip(0, blank)
  keyword = read_word(@rest, edit at) else panic("a line's quotes are closed")
  (words, end) = read_words(@rest[at..]) else panic("a line's quotes are closed")
  Line { place: @place, keyword, words, rest: @rest[at..at + end].trim(), head: @rest[..at] }
}

pub fn Line.only_word(self) -> Str {
  if @words.size != 1 { fail @place.invalid("{@keyword} takes one argument") }
  @words[0]
}

// The arguments, for a keyword that needs at least one.
pub fn Line.arguments(self) -> [Text] {
  if @words.is_empty() { fail @place.invalid("{@keyword} needs an argument") }
  @words
}

// The line without its indentation or its comment, for a report.
pub fn Line.summary(self) -> Text { "{@keyword} {@words.join(" ")}" }
