// The value that a setting has, or that a policy requires, as ssh reads it.
import ./options
import ./syntax { Line }

pub data Arguments {
  words: List<Text>,
  is_as_written: Bool = false,  // Its one word is all the rest of the line, with any quotes.
} where not words.is_empty()

pub fn split(line: Line) -> Arguments { Arguments { words: line.words } }

pub fn as_written(line: Line) -> Arguments { Arguments { words: [line.rest], is_as_written: true } }

// For an option that takes one argument.
pub fn Arguments.word(self) -> Str { @words[0] }

pub fn are_same(a: Arguments, b: Arguments) -> Bool {
  a == b or (a.flag() is some(flag) and b.flag() == flag)
}

fn Arguments.flag(self) -> Bool? {
  if @is_as_written or @words.size > 1 { none } else { options.parse_flag(@word()) }
}

pub Arguments is Shown {
  fn text(self) -> Text {
    if @is_as_written { @word() } else { @words.map(show).join(" ") }
  }
}

fn show(word: Text) -> Text {
  if syntax.has_blank(word) { "\"{word}\"" } else { word }
}
