// A line of the configuration that gives an option a value.
import ./jumps { Jump }
import ./options
import ./syntax { Line, Place }
import ./tokens

pub data Setting {
  place: Place,
  option: Text,  // The manual's name for it, or the keyword in lower case if it has none.
  slot: Text?,   // See `options.slot_of`.
  arguments: Text,
  meaning: Meaning = :plain,
}

// What the arguments say, for the options that the checker has to understand.
pub type Meaning =
  | plain
  | port(tokens.Port)
  | no_proxy
  | jumps(List<Jump>)
  | unknown_proxy  // A ProxyCommand whose route can't be told.

pub fn parse(line: Line) -> Setting {
  option = options.name_of(line.keyword) else line.keyword.lower_ascii()
  words = line.arguments()
  Setting {
    place: line.place,
    option,
    slot: options.slot_of(option, words),
    arguments: if options.is_command(option) { line.rest } else { words.join(" ") },
    meaning: parse_meaning(option, line),
  }
}

fn parse_meaning(option: Str, line: Line) -> Meaning {
  match option {
    "Port" => return :port(tokens.parse_port(line.only_word(), line.place))
    "ProxyJump" | "ProxyCommand" => return parse_proxy(option, line)
    "HostName" => tokens.check(line.only_word(), "h", line.place)
    "User" => _ = line.only_word()
    else => {}
  }

  :plain
}

fn parse_proxy(option: Str, line: Line) -> Meaning {
  if line.rest.equals_no_case_ascii("none") { return :no_proxy }

  // ssh ignores whatever follows a ProxyJump's first word.
  if option == "ProxyJump" { return :jumps(jumps.parse_list(line.words[0], line.place)) }
  if jumps.from_command(line.rest) is some(jump) { :jumps([jump]) } else { :unknown_proxy }
}

pub fn Setting.summary(self) -> Text { "{@option} {@arguments}" }

pub fn Setting.citation(self) -> Text { "{@summary()} ({@place})" }
