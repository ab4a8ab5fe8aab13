// Takes apart a shell command that runs ssh. src/proxy_command.stet decides whether it's followed.
import ./jumps { Jump }
import ./options
import ./syntax
import ./tokens { Port }

pub data SshCommand {
  jump: Jump,
  relay: Relay,
  settings: List<(Text, Text)> = [],  // Each option that a flag such as -A sets, and its value.
  option_lines: List<OptionLine> = [],
  asks_for_no_session: Bool = false,  // It has -N.
}

// How the jump host is asked to pass the connection on to %h and %p: by -W, by nc, or not at all.
pub type Relay = forwarding | netcat | neither

// What follows an -o.
pub data OptionLine {
  text: Text,     // It may hold tokens.
  option: Text?,  // This is none if ssh has no such option.
}

fn OptionLine.new(text: Str) -> OptionLine { OptionLine { text, option: option_of(text) } }

fn option_of(text: Str) -> Text? {
  (keyword, _) = try syntax.cut_term(text)
  if options.name_of(keyword) is some(name) { return name }
  if options.is_obsolete(keyword) { keyword } else { none }
}

const shell_syntax = ascii_set("$`;&|<>()*?\{")
const flags_that_keep_route = ascii_set("46AaCNqTvx")

// -N and -T set nothing that -W doesn't, and a hop through nc gets the same settings.
fn setting_of(flag: u8) -> (Str, Str)? {
  match flag {
    '4' => ("AddressFamily", "inet")
    '6' => ("AddressFamily", "inet6")
    'A' => ("ForwardAgent", "yes")
    'a' => ("ForwardAgent", "no")
    'C' => ("Compression", "yes")
    'q' => ("LogLevel", "QUIET")
    'v' => ("LogLevel", "DEBUG")
    'x' => ("ForwardX11", "no")
    else => none
  }
}

// Returns none unless the command runs just ssh, with a login and flags that can be understood.
pub fn parse(written: Str) -> SshCommand? {
  command = without_error_redirect(written)
  if command.find_in(shell_syntax) is not none { return none }
  words = try syntax.split_words(command.trim_prefix("exec "))
  program = try words.first()
  if program != "ssh" and not program.ends_with("/ssh") { return none }

  parts = try sort_words(words[1..])
  SshCommand {
    jump: try parts.jump(),
    relay: parts.relay(),
    settings: parts.settings(),
    option_lines: parts.option_lines,
    asks_for_no_session: parts.flags.has('N'),
  }
}

// Drops a final `2>/dev/null`. The 2 has to stand alone, or it's the connection that's thrown away.
fn without_error_redirect(command: Str) -> Str {
  (before, some(target)) = command.cut_text("2>") else return command
  stands_alone = before.ends_with(" ") or before.ends_with("\t")
  if stands_alone and syntax.split_words(target) is some(["/dev/null"]) { before } else { command }
}

// Returns whether a remote command only connects to the destination, as `nc -w 30 %h %p` does.
fn is_netcat(command: Str) -> Bool {
  var words = command.words().list().reversed(), operands = List<Str>()
  program = words.pop() else return false
  if program.split('/').last() is not some("nc" | "ncat" | "netcat") { return false }
  while words.pop() is some(word) {
    if (word.strip_prefix("-w") else word.strip_prefix("-q")) is some(joined) {
      seconds = if joined.is_empty() { words.pop() else return false } else { joined }
      if seconds.to_int() is none { return false }
    } else {
      operands.push(word)
    }
  }

  operands == ["%h", "%p"]
}

// The words after `ssh`. An option is known by its letter, and `flags` has those with no value.
data Parts {
  values: Map<u8, Text> = Map(),
  flags: List<u8> = [],
  option_lines: List<OptionLine> = [],
  login: Text? = none,
  remote: List<Text> = [],
}

// ssh takes options on both sides of the login, up to the first word of the remote command.
fn sort_words(words: [Text]) -> Parts? {
  var parts = Parts {}, waiting: u8? = none
  for index, word in words {
    if waiting.take() is some(letter) {
      parts.add(letter, word)
    } else if word.starts_with("-") {
      at = word.skip(1, flags_that_keep_route)
      parts.flags.extend(word[1..at])
      letter = word.get(at) else continue
      if letter is not 'W' | 'l' | 'p' | 'i' | 'o' or parts.values.has(letter) { return none }
      if at + 1 == word.size { waiting = letter } else { parts.add(letter, word[at + 1..]) }
    } else if parts.login is none {
      parts.login = if parts.has_option("User") { jumps.split_user(word).1 } else { word }
    } else {
      parts.remote = words[index..]
      break
    }
  }

  if waiting is none { parts } else { none }
}

// The first user and the first port win, however they're given.
fn Parts.add(edit self, letter: u8, value: Str) {
  match letter {
    'o' => @option_lines.push(OptionLine(value.trim()))
    'l' if @has_option("User") => {}
    'p' if @has_option("Port") => {}
    else => @values[letter] = value
  }
}

fn Parts.has_option(self, option: Str) -> Bool { @option_lines.any(line => line.option == option) }

fn Parts.jump(self) -> Jump? {
  (user, host) = jumps.split_user(try @login)
  if host.has('/') or (user is not none and @values.has('l')) { return none }
  var jump = Jump { host, user: user else @values.get('l') }
  if @values.get('p') is some(port) { jump.port = try Port.of(try port.to_int()) }
  jump
}

fn Parts.relay(self) -> Relay {
  match @values.get('W') {
    some("%h:%p" | "[%h]:%p") if @remote.is_empty() => :forwarding
    none if is_netcat(@remote.join(" ")) => :netcat
    else => :neither
  }
}

fn Parts.settings(self) -> List<(Text, Text)> {
  var settings = List<(Text, Text)>()
  if @values.get('i') is some(key) { settings.push(("IdentityFile", key)) }

  // Of these flags, it's the last that wins.
  for flag in @flags.reversed() {
    if setting_of(flag) is some((option, value)) { settings.push((option, value)) }
  }

  settings
}
