// Follows jump hosts from a destination back to the engineer's own machine.
import ./cases { Answers, Case, agree, are_exclusive }
import ./config { Config }
import ./jumps { Jump }
import ./proxy_command
import ./resolve { Request, Resolution }
import ./setting { Setting }
import ./ssh_command { SshCommand }
import ./syntax { Place }

// `hops` begins with the destination, and each one is reached through the next.
pub data Route { hops: List<Resolution>, end: End } where not hops.is_empty()

// How the last of a route's hops is reached.
pub type End =
  | direct
  | unknown_proxy
  | loop_to(Size)  // Through the hop at this position, and so never.
  | own_jump_host  // Never, because ssh refuses a jump host that's spelled like the destination.
  | endless        // Never, because tokens give each jump host a longer name than the last.

// The longest name that DNS allows. Nothing else stops `ProxyJump gate-%h` in a `Host *` block.
const max_expanded_bytes = 255

// Each hop after the first is the one that the hop before it asks for.
spec fn is_chain(hops: [Resolution]) -> Bool {
  every at in 1..hops.size { next_step(hops[at - 1]) == :through(hops[at].request) }
}

pub fn follow(config: Config, destination: Str, answers: Answers) -> Route {
  follow_request(config, Request { name: destination }, answers)
}

pub fn follow_request(config: Config, first: Request, answers: Answers) -> Route {
  // A hop's settings come from its own request, and from nothing else about the route.
  claim if succeeds {
    every hop in result.hops {
      if resolve.resolve(config, hop.request, answers) returns own { own == hop }
    }
  }

  claim if succeeds { is_start(result.hops, config, first, answers) }
  claim if succeeds {
    every later, hop in result.hops {
      every earlier in 0..later { result.hops[earlier].request != hop.request }
    }
  }

  // It ends where ssh would stop, or else where ssh would repeat one of its runs, and so go round.
  claim if succeeds {
    match next_step(result.hops[result.hops.size - 1]) {
      :stop(end) => result.end == end and end is not :loop_to(_)
      :through(next) =>
        result.end is :loop_to(at) and at < result.hops.size and result.hops[at].request == next
    }
  }

  var hops = List<Resolution>(), request = first
  loop {
    invariant if hops.last() is some(last) {
      hops[0].request == first and next_step(last) == :through(request)
    } else {
      request == first
    }

    invariant every later, hop in hops {
      hop.request != request and every earlier in 0..later { hops[earlier].request != hop.request }
    }

    hop = resolve.resolve(config, request, answers)
    step = next_step(hop)
    hops.push(hop)
    match step {
      :stop(end) => return Route { hops, end }
      :through(next) => request = next
    }

    // A host may appear twice in a route that arrives, if it's asked for in two ways.
    if hops.find_where(earlier => earlier.request == request) is some(at) {
      return Route { hops, end: :loop_to(at) }
    }
  }
}

// These are the first hops of the route to `first`.
pub spec fn is_start(hops: [Resolution], config: Config, first: Request, answers: Answers) -> Bool {
  not hops.is_empty() and hops[0].request == first and is_chain(hops) and every hop in hops {
    resolve.resolve(config, hop.request, answers) returns _
      and resolve.resolve(config, hop.request, answers) returns own
      and identical(own, hop)
  }
}

// A route has the same hops in any two cases that agree.
pub proof fn starts_alike(
  config: Config,
  first: Request,
  a: Answers,
  hops: [Resolution],
  b: Answers,
  others: [Resolution],
  count: Int,
) {
  require agree(a, b) and is_start(hops, config, first, a) and is_start(others, config, first, b)
  require 0 <= count <= min(hops.size, others.size)
  claim every at in 0..count { identical(hops[at], others[at]) }

  if count > 0 {
    starts_alike(config, first, a, hops, b, others, count - 1)
    resolve.resolves_alike(config, hops[count - 1].request, a, b)
  }
}

// Follows a route in each of the ways that its conditions could turn out.
pub fn possible(config: Config, destination: Str) -> List<Case<Route>> {
  claim if succeeds {
    every real: Answers {
      any case in result { agree(case.answers, real) }
    }
  }

  claim if succeeds { are_exclusive(result) }
  claim if succeeds {
    every case in result {
      follow(config, destination, case.answers) returns route and identical(route, case.outcome)
    }
  }

  cases.explore(destination, answers => follow(config, destination, answers))
}

pub type Step = stop(End) | through(Request)

pub fn next_step(hop: Resolution) -> Step {
  proxy = hop.choices.winner("ProxyJump") else return :stop(:direct)
  match proxy.meaning {
    :no_proxy => :stop(:direct)
    :jumps(list) => step_by_list(list, hop, proxy.place)
    :ssh(command) => step_by_command(command, hop, proxy.place)
    else => :stop(:unknown_proxy)
  }
}

// ssh runs itself again for the last jump host of a list, and hands that run the rest of the
// list. So of all the hosts in a list, only the first is reached by its own ProxyJump.
fn step_by_list(list: [Jump], hop: Resolution, place: Place) -> Step {
  written = list.last() else panic("a list of jump hosts isn't empty")
  if is_spelled_like(written, hop) { return :stop(:own_jump_host) }

  expanded = list.map(jump => expand(jump, hop))
  if expanded.any(is_too_long) and expanded != list { return :stop(:endless) }

  last = expanded.size - 1
  :through(Request.for_jump(expanded[last], expanded[..last], place))
}

fn step_by_command(command: SshCommand, hop: Resolution, place: Place) -> Step {
  given = proxy_command.follow(command, hop, place) else return :stop(:unknown_proxy)
  jump = expand(command.jump, hop)
  if is_too_long(jump) or given.any(it => gives_long_name(it)) {
    has_tokens =
      jump != command.jump or command.option_lines.any(line => hop.expand(line.text) != line.text)
    if has_tokens { return :stop(:endless) }
  }

  var request = Request.for_jump(jump, [], place)
  request.given.append(given)
  :through(request)
}

// Tokens are made from these options, so they can grow from hop to hop as a name can.
fn gives_long_name(given: Setting) -> Bool {
  given.option is "HostName" | "User" | "HostKeyAlias" | "CanonicalDomains"
    and given.arguments.words.join(" ").size > max_expanded_bytes
}

fn is_too_long(jump: Jump) -> Bool {
  max(jump.host.size, (jump.user?.size else 0)) > max_expanded_bytes
}

fn is_spelled_like(jump: Jump, hop: Resolution) -> Bool {
  jump.host == hop.host_name()
    and (jump.port else resolve.default_port) == hop.port()
    and (jump.user is none or jump.user == hop.user())
}

fn expand(jump: Jump, hop: Resolution) -> Jump {
  Jump { ..jump, host: hop.expand(jump.host), user: jump.user.map(user => hop.expand(user)) }
}

pub fn Route.never_arrives(self) -> Bool { @end is :loop_to(_) | :own_jump_host | :endless }

// The ProxyJump or ProxyCommand of a hop that isn't reached directly.
pub fn Route.proxy(self, at: Size) -> read Setting {
  @hops[at].choices.winner("ProxyJump") else panic("only a direct hop can have no proxy")
}

// Returns whether the hop at `at` is a jump host that's asked to run nc.
pub fn Route.runs_netcat(self, at: Size) -> Bool {
  @hops.get(at - 1)?.choices.winner("ProxyJump")?.meaning is some(:ssh(command))
    and command.relay is :netcat
}

// ssh -W drops a jump host's tunnels, unless that host's settings say not to.
pub fn Route.opens_tunnels(self, at: Size) -> Bool {
  is_cleared = @hops[at].choices.flag("ClearAllForwardings") else (at > 0 and not @runs_netcat(at))
  not is_cleared
}

// The jump hosts in the order that a connection travels, as in `edge -> gate`.
pub fn Route.way_in(self) -> Text {
  var names = @hops[1..].map(hop => hop.name())
  match @end {
    :direct => if names.is_empty() { return "direct" }
    :unknown_proxy => names.push("an unknown command")
    :loop_to(_) | :own_jump_host => names.push("a loop")
    :endless => return "endless jump hosts"
  }

  names.reversed().join(" -> ")
}

// The way in and then the destination, as in `gate -> db`, or just `direct`.
pub fn Route.summary(self) -> Text {
  if @end is :direct and @hops.size == 1 { @way_in() } else { "{@way_in()} -> {@hops[0].name()}" }
}
