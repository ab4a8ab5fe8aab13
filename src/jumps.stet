// Reads the jump hosts that ProxyJump and ProxyCommand name.
import ./options
import ./syntax { Invalid, Place }
import ./tokens { Port }

// The host and the user may hold tokens, such as %h.
pub data Jump {
  host: Text,
  user: Text? = none,
  port: Port? = none,
  settings: List<(Text, Text)> = [],  // Each option that a ProxyCommand's flags set, and its value.
  option_lines: List<Text> = [],  // What follows each of its -o flags. These may hold tokens too.
  runs_netcat: Bool = false,  // It passes the connection on by nc, and not by -W.
}

pub Jump is Shown {
  fn text(self) -> Text {
    user = @user.map(name => "{name}@") else ""
    port = @port.map(number => ":{number}") else ""
    if @host.has(':') { "{user}[{@host}]{port}" } else { "{user}{@host}{port}" }
  }
}

// Reads `[user@]host[:port]`, or the same as an ssh:// address.
pub fn parse(text: Str, place: Place) -> Jump {
  uri = text.strip_prefix("ssh://")
  (user, address) = split_user(uri?.trim_suffix("/") else text)
  fields = tokens.split_fields(address) else fail malformed(text, place)
  host = if uri is none { fields[0] } else { fields[0].trim_suffix(".") }
  if host == "" or user == "" or fields.size > 2 { fail malformed(text, place) }
  Jump { host, user, port: fields.get(1).map(port => tokens.parse_port(port, place)) }
}

pub fn malformed(text: Str, place: Place) -> Invalid {
  place.invalid("\"{text}\" isn't of the form [user@]host[:port]")
}

fn split_user(login: Str) -> (Str?, Str) {
  (before, after) = login.cut_last('@')
  if after is some(address) { (before, address) } else { (none, login) }
}

const shell_syntax = ascii_set("$`;&|<>()*?\{")
const flags_that_keep_route = ascii_set("46AaCNqTvx")

// -N and -T set nothing that -W doesn't, and a hop through nc gets the same settings.
fn setting_of(flag: u8) -> (Str, Str)? {
  match flag {
    '4' => ("AddressFamily", "inet")
    '6' => ("AddressFamily", "inet6")
    'A' => ("ForwardAgent", "yes")
    'a' => ("ForwardAgent", "no")
    'C' => ("Compression", "yes")
    'q' => ("LogLevel", "QUIET")
    'v' => ("LogLevel", "DEBUG")
    'x' => ("ForwardX11", "no")
    else => none
  }
}

// Returns the jump host of a ProxyCommand such as `ssh -W %h:%p gate` or `ssh gate nc %h %p`.
// Returns none for any other command, and for one with an option that could change the route.
pub fn from_command(written: Str) -> Jump? {
  command = without_error_redirect(written)
  if command.find_in(shell_syntax) is not none { return none }
  words = try syntax.split_words(command.trim_prefix("exec "))
  program = try words.first()
  if program != "ssh" and not program.ends_with("/ssh") { return none }

  Arguments { values, flags, option_lines, login, remote } = try parse_arguments(words[1..])
  reaches_destination = match values.get('W') {
    some(target) => target is "%h:%p" | "[%h]:%p" and remote.is_empty()
    none => is_netcat(remote.join(" ")) and not flags.has('N')  // With -N, ssh runs no command.
  }

  if not reaches_destination or not option_lines.all(can_follow) { return none }

  (user, host) = split_user(try login)
  if host.has('/') or (user is not none and values.has('l')) { return none }
  var jump = Jump {
    host,
    user: user else values.get('l'),
    option_lines,
    runs_netcat: not remote.is_empty(),
  }

  if values.get('p') is some(port) { jump.port = try Port.of(try port.to_int()) }
  if values.get('i') is some(key) { jump.settings.push(("IdentityFile", key)) }

  // Of these flags, it's the last that wins.
  for flag in flags.reversed() {
    if setting_of(flag) is some((option, value)) { jump.settings.push((option, value)) }
  }

  jump
}

// Drops a final `2>/dev/null`. The 2 has to stand alone, or it's the connection that's thrown away.
fn without_error_redirect(command: Str) -> Str {
  (before, some(target)) = command.cut_text("2>") else return command
  stands_alone = before.ends_with(" ") or before.ends_with("\t")
  if stands_alone and syntax.split_words(target) is some(["/dev/null"]) { before } else { command }
}

// Returns whether a remote command only connects to the destination, as `nc -w 30 %h %p` does.
fn is_netcat(command: Str) -> Bool {
  var words = command.words().list().reversed(), operands = List<Str>()
  program = words.pop() else return false
  if program.split('/').last() is not some("nc" | "ncat" | "netcat") { return false }
  while words.pop() is some(word) {
    if (word.strip_prefix("-w") else word.strip_prefix("-q")) is some(joined) {
      seconds = if joined.is_empty() { words.pop() else return false } else { joined }
      if seconds.to_int() is none { return false }
    } else {
      operands.push(word)
    }
  }

  operands == ["%h", "%p"]
}

fn keyword_of(option_line: Str) -> Text? { (try syntax.cut_term(option_line)).0 }

fn can_follow(option_line: Str) -> Bool {
  keyword = keyword_of(option_line) else return false
  option = options.name_of(keyword) else return options.is_obsolete(keyword)
  option is not "ProxyJump" | "ProxyCommand" | "LocalForward" | "RemoteForward" | "DynamicForward"
}

// An option is known by its letter. `flags` has those that take no value.
data Arguments {
  values: Map<u8, Text> = Map(),
  flags: List<u8> = [],
  option_lines: List<Text> = [],
  login: Text? = none,
  remote: List<Text> = [],
}

// ssh takes options on both sides of the login, up to the first word of the remote command.
fn parse_arguments(words: [Text]) -> Arguments? {
  var arguments = Arguments {}, waiting: u8? = none
  for index, word in words {
    if waiting.take() is some(letter) {
      arguments.add(letter, word)
    } else if word.starts_with("-") {
      at = word.skip(1, flags_that_keep_route)
      arguments.flags.extend(word[1..at])
      letter = word.get(at) else continue
      if letter is not 'W' | 'l' | 'p' | 'i' | 'o' or arguments.values.has(letter) { return none }
      if at + 1 == word.size { waiting = letter } else { arguments.add(letter, word[at + 1..]) }
    } else if arguments.login is none {
      arguments.login = if arguments.has_option("User") { split_user(word).1 } else { word }
    } else {
      arguments.remote = words[index..]
      break
    }
  }

  if waiting is none { arguments } else { none }
}

// The first user and the first port win, however they're given.
fn Arguments.add(edit self, letter: u8, value: Str) {
  match letter {
    'o' => @option_lines.push(value.trim())
    'l' if @has_option("User") => {}
    'p' if @has_option("Port") => {}
    else => @values[letter] = value
  }
}

fn Arguments.has_option(self, option: Str) -> Bool {
  @option_lines.filter_map(keyword_of).any(keyword => keyword.equals_no_case_ascii(option))
}
