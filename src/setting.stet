// A line of the configuration that gives an option a value.
import ./arguments { Arguments }
import ./jumps { Jump }
import ./listeners
import ./options
import ./proxy_jump { ProxyJump }
import ./ssh_command { SshCommand }
import ./syntax { Line, Place }
import ./tokens

pub data Setting {
  place: Place,
  option: Text,  // The manual's name for it, or the keyword if it has none.
  slot: Text?,   // See `options.slot_of`.
  arguments: Arguments,
  meaning: Meaning = :plain,
}

// What the arguments say, for the options that the checker has to understand.
pub type Meaning =
  | plain
  | port(tokens.Port)
  | flag(Bool)
  | count(Int)
  | forward(listeners.Forward)
  | no_proxy
  | jumps(List<Jump>)
  | ssh(SshCommand)  // A ProxyCommand that runs ssh.
  | unknown_proxy    // Any other ProxyCommand.

pub fn parse(line: Line) -> Setting {
  option = options.name_of(line.keyword) else line.keyword
  slot = options.slot_of(option, line.arguments())
  Setting {
    place: line.place,
    option,
    slot,
    arguments: read_value(option, line),
    meaning: parse_meaning(option, line),
  }
}

// A setting that has no line of its own, and follows from the one at `place`.
pub fn implied(place: Place, option: Str, word: Str, meaning: Meaning = :plain) -> Frozen<Setting> {
  Frozen.of(Setting {
    place,
    option,
    slot: options.slot_of(option, [word]),
    arguments: Arguments { words: [word] },
    meaning,
  })
}

// A policy's required value is read by this too, so that the two can be compared.
pub fn read_value(option: Str, line: Line) -> Arguments {
  require not line.words.is_empty()

  if option == "ProxyJump" { return ProxyJump(line).value() }
  if options.is_command(option) { arguments.as_written(line) } else { arguments.split(line) }
}

fn parse_meaning(option: Str, line: Line) -> Meaning {
  match option {
    "Port" => return :port(tokens.parse_port(line.only_word(), line.place))
    "ProxyJump" => return parse_proxy_jump(line)
    "ProxyCommand" => return parse_proxy_command(line)
    "LocalForward" => return :forward(listeners.parse_forward(line, has_target: true))
    "DynamicForward" => return :forward(listeners.parse_forward(line, has_target: false))
    "ClearAllForwardings" | "GatewayPorts" | "CanonicalizeFallbackLocal" =>
      return :flag(parse_flag(line))
    "AddressFamily" => check_choice(line, ["any", "inet", "inet6"])
    "CanonicalizeHostname" => check_choice(line, ["yes", "no", "true", "false", "always"])
    "CanonicalizeMaxDots" => return :count(parse_count(line))
    "HostName" => tokens.check(line.only_word(), "h", line.place)
    "User" => _ = line.only_word()
    else => {}
  }

  :plain
}

fn parse_flag(line: Line) -> Bool {
  options.parse_flag(line.only_word())
    else fail line.place.invalid("{line.keyword} takes yes or no")
}

fn parse_count(line: Line) -> Int {
  line.only_word().parse_digits(10) else fail line.place.invalid("{line.keyword} takes a number")
}

fn check_choice(line: Line, choices: [Str]) {
  if not choices.has(line.only_word().lower_ascii()) {
    fail line.place.invalid("{line.keyword} takes one of {choices.join(", ")}")
  }
}

fn parse_proxy_jump(line: Line) -> Meaning {
  if ProxyJump(line).hosts() is some(list) { :jumps(list) } else { :no_proxy }
}

fn parse_proxy_command(line: Line) -> Meaning {
  if line.rest.equals_no_case_ascii("none") { return :no_proxy }
  if ssh_command.parse(line.rest) is some(command) { :ssh(command) } else { :unknown_proxy }
}

pub fn Setting.summary(self) -> Text { "{@option} {@arguments}" }

pub fn Setting.citation(self) -> Text { "{@summary()} ({@place})" }
