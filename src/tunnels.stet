// Finds the tunnels that compete for one local port.
import ./cases { Answers, Case }
import ./listeners { Binding, Forward, Listener }
import ./report { Finding }
import ./resolve { Resolution }
import ./routes { Route }
import ./setting { Setting }

// A login to one host of the inventory.
pub data Session {
  host: Text,
  groups: List<Int>,  // The Together lines that choose the host, by number.
  answers: Answers,   // What has to be so for this session to open the tunnel that it's part of.
}

pub data Tunnel { session: Session, setting: Frozen<Setting>, listeners: List<Listener> }

// Returns the tunnels that a login to `host` opens, by any of its possible routes.
pub fn opened_by(host: Str, groups: [Int], possible: [Case<Route>]) -> List<Tunnel> {
  by_route = possible.map(case => Case { answers: case.answers, outcome: openings(case.outcome) })
  cases.merge(by_route).map(case => Tunnel {
    session: Session { host, groups, answers: case.answers },
    setting: case.outcome.setting,
    listeners: case.outcome.listeners,
  })
}

// `hop` keeps a line apart from itself, if two hops of one route both open it.
data Opening { hop: Size, setting: Frozen<Setting>, listeners: List<Listener> }

fn openings(route: Route) -> List<Opening> {
  var found = List<Opening>()
  for at, hop in route.hops {
    // ssh drops a jump host's tunnels, unless that host's settings say not to.
    is_cleared = hop.choices.flag("ClearAllForwardings") else (at > 0)
    if is_cleared { continue }

    var seen = Set<Forward>()  // ssh ignores an exact repeat of a tunnel.
    for setting in hop.choices.met {
      if setting.meaning is :forward(forward) and seen.add(forward) {
        found.push(Opening { hop: at, setting, listeners: listeners_of(forward, hop) })
      }
    }
  }

  found
}

fn listeners_of(forward: Forward, hop: Resolution) -> List<Listener> {
  family = hop.choices.winner("AddressFamily")?.arguments else "any"
  binding = Binding {
    is_open_to_others: hop.choices.flag("GatewayPorts") else false,
    uses_v4: not family.equals_no_case_ascii("inet6"),
    uses_v6: not family.equals_no_case_ascii("inet"),
  }

  match forward.source {
    :port(address, port) => listeners.on_port(address, port, binding)
    :socket(path) => [:socket(hop.expand(path))]
  }
}

fn run_together(a: Session, b: Session) -> Bool {
  (a.host == b.host or a.groups.any(group => b.groups.has(group)))
    and a.answers.agrees_with(b.answers)
}

fn find_shared(a: Tunnel, b: Tunnel) -> Size? {
  a.listeners.find_where(first => b.listeners.any(second => listeners.overlap(first, second)))
}

spec fn clash(a: Tunnel, b: Tunnel) -> Bool {
  is_declared = any group in a.session.groups { b.session.groups.has(group) }
  overlaps = any first in a.listeners {
    any second in b.listeners { listeners.overlap(first, second) }
  }

  (is_declared or a.session.host == b.session.host)
    and a.session.answers.agrees_with(b.session.answers)
    and overlaps
}

// Returns the position of the first tunnel that the one at `at` clashes with. A report that names
// one rival for each tunnel leaves none out, and doesn't grow with the square of their number.
pub fn find_rival(tunnels: [Tunnel], at: Size) -> Size? {
  require at < tunnels.size
  claim match result {
    some(rival) => rival < tunnels.size and rival != at and clash(tunnels[at], tunnels[rival])
    none => every other in 0..tunnels.size { other == at or not clash(tunnels[at], tunnels[other]) }
  }

  tunnel = tunnels[at]
  for other_at, other in tunnels {
    if other_at != at
        and run_together(tunnel.session, other.session)
        and find_shared(tunnel, other) is not none {
      return other_at
    }
  }

  none
}

pub fn for_each_finding(tunnels: [Tunnel], handle: fn(Finding, Str)) {
  for at in 0..tunnels.size {
    rival = find_rival(tunnels, at) else continue

    // Both tunnels of a pair give the same finding, which is at the later of their lines.
    is_later = line_order(tunnels, at) > line_order(tunnels, rival)
    (later, earlier) = if is_later { (at, rival) } else { (rival, at) }
    handle(
      finding(tunnels[later], tunnels[earlier]),
      name_sessions(tunnels[later], tunnels[earlier]),
    )
  }
}

fn line_order(tunnels: [Tunnel], at: Size) -> (Str, Int, Int) {
  place = tunnels[at].setting.place
  (place.file, place.line, at)
}

fn finding(later: Tunnel, earlier: Tunnel) -> Finding {
  shared = find_shared(later, earlier) else panic("rivals share an address")
  is_same_line = later.setting.place == earlier.setting.place
  rival = if is_same_line { "this same line" } else { earlier.setting.citation() }
  Finding {
    kind: :clash,
    place: later.setting.place,
    headline: "{later.setting.summary()} competes for its local address",
    detail: "{later.listeners[shared]} is also taken by {rival}",
  }
}

fn name_sessions(later: Tunnel, earlier: Tunnel) -> Text {
  (host, other) = (later.session.host, earlier.session.host)
  names = if host == other { "{host} alone" } else { "{host} with {other}" }
  later.session.answers.joined(earlier.session.answers).qualify(names)
}
