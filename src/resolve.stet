// Works out the settings that one run of ssh would use.
part agreement

import ./canonical
import ./cases { Answers, Case, agree }
import ./choices { Choices }
import ./config { Block, Config, Item }
import ./criteria { Criterion, Name }
import ./jumps { Jump }
import ./patterns { Patterns }
import ./setting { Meaning, Setting, implied }
import ./syntax { Place }
import ./tokens { Port }

// One run of ssh: the host that it's given, and the settings on its command line.
pub data Request { name: Text, given: List<Frozen<Setting>> = [] }

// The run that reaches `jump` through the `earlier` jump hosts, as the line at `place` asks.
pub fn Request.for_jump(jump: Jump, earlier: List<Jump>, place: Place) -> Request {
  var given = List<Frozen<Setting>>()
  if jump.user is some(user) { given.push(implied(place, "User", user)) }
  if jump.port is some(port) { given.push(implied(place, "Port", "{port}", :port(port))) }
  if not earlier.is_empty() {
    list = earlier.map(it => "{it}").join(",")
    meaning: Meaning = if list.equals_no_case_ascii("none") { :no_proxy } else { :jumps(earlier) }
    given.push(implied(place, "ProxyJump", list, meaning))
  }

  Request { name: jump.host, given }
}

pub data Resolution {
  request: Request,
  local_user: Text,
  choices: Choices,
  matched_blocks: List<Place> = [],
  settled_name: Text? = none,  // The host name, once a second pass has begun.
}

pub fn resolve(config: Config, request: Request, answers: Answers) -> Resolution {
  claim if succeeds { identical(result.request, request) }

  var resolution = Resolution { request, local_user: config.local_user, choices: Choices() }
  for setting in request.given { resolution.choices.meet(setting) }
  resolution.read(config.items, answers)
  second_pass = config.match_final else canonical.switch(resolution.choices)?.place
  if second_pass is some(place) {
    name = canonical.complete(resolution.host_name(), resolution.choices, answers)
    resolution.settle_name(name, place)
    resolution.read(config.items, answers)
  }

  resolution
}

// Resolves a request in each of the ways that its conditions could turn out.
pub fn possible(config: Config, request: Request) -> List<Case<Resolution>> {
  claim if succeeds {
    every real: Answers {
      any case in result { agree(case.answers, real) }
    }
  }

  claim if succeeds {
    every case in result {
      resolve(config, request, case.answers) returns own and identical(own, case.outcome)
    }
  }

  cases.explore(request.name, answers => resolve(config, request, answers))
}

// A HostName that's first met in the second pass comes too late.
fn Resolution.settle_name(edit self, name: Str, place: Place) {
  if @choices.winner("HostName") is none { @choices.meet(implied(place, "HostName", name)) }
  @settled_name = name
}

fn Resolution.read(edit self, items: [Item], answers: Answers) {
  claim identical(@request, old @request)
  claim if succeeds { reads(old self, items, answers, self) }

  for at, item in items {
    invariant reads(old self, items[..at], answers, self)

    match item {
      :setting(setting) => @choices.meet(setting)
      :block(block) => if @matches(block, answers) {
        @matched_blocks.push(block.place)
        @read(block.items, answers)
      }
      :nothing_included(_, _) => {}
    }
  }
}

fn Resolution.matches(self, block: Block, answers: Answers) -> Bool {
  for criterion in block.criteria {
    if not @meets(criterion, block.place, answers) { return false }
  }

  true
}

fn Resolution.meets(self, criterion: Criterion, place: Place, answers: Answers) -> Bool {
  holds = match criterion.test {
    :all => true
    :final | :canonical => @settled_name is not none
    :name(name, patterns) => @is_named(name, patterns)
    :unknown(keyword, argument) => answers.ask(@question(keyword, argument), place)
  }

  holds != criterion.is_negated
}

// Two conditions get the same question only if they must have the same answer.
fn Resolution.question(self, keyword: Str, argument: Str) -> Text {
  // These are about one run of ssh, and not about the machine that it runs on.
  if keyword is "sessiontype" | "command" { return "{keyword} \"{argument}\" on {@name()}" }

  expanded = tokens.expand(argument, letter => match letter {
    'h' => @written_host_name()
    'k' => @choices.winner("HostKeyAlias")?.arguments.word() else @written_host_name()
    else => @token_value(letter)
  })

  "{keyword} \"{expanded}\""
}

// Each name is the one that has been found so far, so a later line can't change the answer.
fn Resolution.is_named(self, name: Name, patterns: Patterns) -> Bool {
  match name {
    :target => patterns.matches(@settled_name else @name())
    :host_name => patterns.matches(@written_host_name().lower_ascii())
    :original_host => patterns.matches(@name().lower_ascii())
    :user => patterns.matches(@user())
    :local_user => patterns.matches(@local_user)
    :tag => patterns.matches(@choices.winner("Tag")?.arguments.word() else "")
  }
}

pub fn Resolution.name(self) -> Str { @request.name }

// The name or address that ssh connects to, in one spelling for each.
pub fn Resolution.host_name(self) -> Text {
  if @settled_name is some(name) { return name }
  name = @written_host_name()
  if tokens.parse_address(name) is some(address) { "{address}" } else { name.lower_ascii() }
}

// Match sees the name as it's written, since ssh only respells it after the first pass.
fn Resolution.written_host_name(self) -> Text {
  if @settled_name is some(name) { return name }
  tokens.expand(@choices.winner("HostName")?.arguments.word() else "%h", _ => @name())
}

pub fn Resolution.user(self) -> Str { @choices.winner("User")?.arguments.word() else @local_user }

pub const default_port: Port = 22

pub fn Resolution.port(self) -> Port {
  if @choices.winner("Port")?.meaning is some(:port(port)) { port } else { default_port }
}

pub data Address { host_name: Text, port: Port }

pub fn Resolution.address(self) -> Address { Address { host_name: @host_name(), port: @port() } }

// Replaces the tokens that differ from host to host, so that two results can be compared.
pub fn Resolution.expand(self, text: Str) -> Text {
  tokens.expand(text, letter => @token_value(letter))
}

// A value that can't be worked out is stood in for by what it depends on.
fn Resolution.token_value(self, letter: Char) -> Text? {
  match letter {
    'h' => @host_name()
    'k' => @choices.winner("HostKeyAlias")?.arguments.word().lower_ascii() else @name()
    'n' => @name()
    'p' => "{@port()}"
    'r' => @user()
    'u' => @local_user
    'C' => "%C({@user()}@{@host_name()}:{@port()})"
    'd' | 'i' | 'l' | 'L' => none  // These are about the local machine.
    else => "%{letter}({@name()})"
  }
}
