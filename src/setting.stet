// A line of the configuration that gives an option a value.
import ./options
import ./syntax { Line, Place }
import ./tokens

pub data Setting {
  place: Place,
  option: Text,  // The manual's name for it, or the keyword in lower case if it has none.
  slot: Text?,   // See `options.slot_of`.
  value: Text,
  meaning: Meaning = :plain,
}

// What the value says, for the options that the checker has to understand.
pub type Meaning = plain | port(tokens.Port)

pub fn parse(line: Line) -> Setting {
  option = options.name_of(line.keyword) else line.keyword.lower_ascii()
  words = line.arguments()
  Setting {
    place: line.place,
    option,
    slot: options.slot_of(option, words),
    value: if options.is_command(option) { line.rest } else { words.join(" ") },
    meaning: parse_meaning(option, line),
  }
}

fn parse_meaning(option: Str, line: Line) -> Meaning {
  match option {
    "Port" => return :port(tokens.parse_port(line.only_word(), line.place))
    "HostName" => tokens.check(line.only_word(), "h", line.place)
    "User" => _ = line.only_word()
    else => {}
  }

  :plain
}

pub fn Setting.summary(self) -> Text { "{@option} {@value}" }

pub fn Setting.citation(self) -> Text { "{@summary()} ({@place})" }
