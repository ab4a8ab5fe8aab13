// Finds the tunnels that compete for one local port.
import ./cases { Answers, Case, agree, are_exclusive, includes }
import ./listeners { Binding, Forward, Listener }
import ./report { Entry, Finding, Report }
import ./resolve { Resolution }
import ./routes { Route }
import ./scope { Scope }
import ./setting { Setting }
import ./syntax { Place }

// A login to one host of the inventory.
pub data Session {
  host: Text,
  groups: List<Int>,  // The Together lines that choose the host, by number.
  answers: Answers,   // What has to be so for this session to open the tunnel that it's part of.
}

// `hop` keeps a line apart from itself, if two hops of one route both open it.
pub data Opening { hop: Size, setting: Frozen<Setting>, listeners: List<Listener> }

pub data Tunnel { session: Session, opening: Opening }

// The setting at `at` is a tunnel, and no exact repeat of an earlier one.
spec fn opens_at(hop: Resolution, at: Int, opening: Opening) -> Bool {
  met = hop.choices.met
  0 <= at < met.size
    and met[at] == opening.setting
    and met[at].meaning is :forward(forward)
    and (every earlier in 0..at { met[earlier].meaning != :forward(forward) })
    and opening.listeners == listeners_of(forward, hop)
}

pub spec fn opens(route: Route, opening: Opening) -> Bool {
  opaque
  hop = route.hops.get(opening.hop) else return false
  keeps_tunnels = match hop.choices.flag("ClearAllForwardings") {
    some(is_cleared) => not is_cleared
    none => opening.hop == 0 or route.runs_netcat(opening.hop)
  }

  keeps_tunnels and any at in 0..hop.choices.met.size { opens_at(hop, at, opening) }
}

// Whatever one of the routes to `host` opens is listed, with conditions that hold for that route.
pub spec fn lists_all(tunnels: [Tunnel], host: Str, possible: [Case<Route>]) -> Bool {
  every case in possible {
    every opening: Opening {
      if opens(case.outcome, opening) {
        any tunnel in tunnels {
          tunnel.session.host == host
            and tunnel.opening == opening
            and includes(case.answers, tunnel.session.answers)
        }
      }
    }
  }
}

// The tunnel is opened whenever its conditions hold.
pub spec fn is_opened(tunnel: Tunnel, possible: [Case<Route>]) -> Bool {
  every case in possible {
    if agree(case.answers, tunnel.session.answers) { opens(case.outcome, tunnel.opening) }
  }
}

// No tunnel is listed twice under conditions that can both hold, so none is its own rival.
pub spec fn are_distinct(tunnels: [Tunnel]) -> Bool {
  every i, a in tunnels {
    every j, b in tunnels {
      if i != j and a.session.host == b.session.host and a.opening == b.opening {
        not agree(a.session.answers, b.session.answers)
      }
    }
  }
}

// Returns the tunnels that a login to `host` opens, by any of its possible routes.
pub fn opened_by(host: Str, groups: [Int], possible: [Case<Route>]) -> List<Tunnel> {
  proved require are_exclusive(possible)
  claim lists_all(result, host, possible)
  claim every tunnel in result {
    tunnel.session.host == host and tunnel.session.groups == groups
  }

  claim every tunnel in result { is_opened(tunnel, possible) }
  claim are_distinct(result)

  by_route = possible.map(case => Case { answers: case.answers, outcome: openings(case.outcome) })
  prove every at in 0..possible.size {
    every opening: Opening {
      by_route[at].outcome.has(opening) == opens(possible[at].outcome, opening)
    }
  }

  cases.merge(by_route).map(case => Tunnel {
    session: Session { host, groups, answers: case.answers },
    opening: case.outcome,
  })
}

fn openings(route: Route) -> List<Opening> {
  claim every opening: Opening { result.has(opening) == opens(route, opening) }

  var found = List<Opening>()
  for at, hop in route.hops {
    invariant every opening: Opening {
      found.has(opening) == (opening.hop < at and opens(route, opening))
    }

    if route.opens_tunnels(at) { found.append(openings_of_hop(hop, at)) }
  }

  found
}

fn openings_of_hop(hop: Resolution, position: Size) -> List<Opening> {
  claim every opening: Opening {
    result.has(opening)
      == (opening.hop == position
        and any at in 0..hop.choices.met.size { opens_at(hop, at, opening) })
  }

  var found = List<Opening>()
  var seen = Set<Forward>()  // ssh ignores an exact repeat of a tunnel.
  for next, setting in hop.choices.met {
    invariant every forward: Forward {
      seen.has(forward) == any at in 0..next { hop.choices.met[at].meaning == :forward(forward) }
    }

    invariant every opening: Opening {
      found.has(opening)
        == (opening.hop == position and any at in 0..next { opens_at(hop, at, opening) })
    }

    if setting.meaning is :forward(forward) and seen.add(forward) {
      found.push(Opening { hop: position, setting, listeners: listeners_of(forward, hop) })
    }
  }

  found
}

fn listeners_of(forward: Forward, hop: Resolution) -> List<Listener> {
  family = hop.choices.winner("AddressFamily")?.arguments.word() else "any"
  binding = Binding {
    is_open_to_others: hop.choices.flag("GatewayPorts") else false,
    uses_v4: not family.equals_no_case_ascii("inet6"),
    uses_v6: not family.equals_no_case_ascii("inet"),
  }

  match forward.source {
    :port(address, port) => listeners.on_port(address, port, binding)
    :socket(path) => [:socket(hop.expand(path))]
  }
}

fn run_together(a: Session, b: Session) -> Bool {
  (a.host == b.host or a.groups.any(group => b.groups.has(group)))
    and a.answers.agrees_with(b.answers)
}

fn find_shared(a: Tunnel, b: Tunnel) -> Size? {
  a.opening.listeners.find_where(
    first => b.opening.listeners.any(second => listeners.overlap(first, second))
  )
}

pub spec fn overlap(a: Opening, b: Opening) -> Bool {
  any first in a.listeners {
    any second in b.listeners { listeners.overlap(first, second) }
  }
}

pub spec fn clash(a: Tunnel, b: Tunnel) -> Bool {
  is_declared = any group in a.session.groups { b.session.groups.has(group) }
  (is_declared or a.session.host == b.session.host)
    and agree(a.session.answers, b.session.answers)
    and overlap(a.opening, b.opening)
}

// Returns the position of the first tunnel that the one at `at` clashes with. A report that names
// one rival for each tunnel leaves none out, and doesn't grow with the square of their number.
pub fn find_rival(tunnels: [Tunnel], at: Size) -> Size? {
  require at < tunnels.size
  claim match result {
    some(rival) => rival < tunnels.size and rival != at and clash(tunnels[at], tunnels[rival])
    none => every other in 0..tunnels.size { other == at or not clash(tunnels[at], tunnels[other]) }
  }

  tunnel = tunnels[at]
  for other_at, other in tunnels {
    if other_at != at
        and run_together(tunnel.session, other.session)
        and find_shared(tunnel, other) is not none {
      return other_at
    }
  }

  none
}

pub spec fn are_rivals(tunnels: [Tunnel], at: Int, other: Int) -> Bool {
  0 <= at < tunnels.size
    and 0 <= other < tunnels.size
    and at != other
    and clash(tunnels[at], tunnels[other])
}

// If the tunnel at `at` has a rival, a clash is reported at its own line or at a rival's.
pub spec fn is_told(tunnels: [Tunnel], at: Int, report: Report) -> Bool {
  if any other in 0..tunnels.size { are_rivals(tunnels, at, other) } {
    any rival in 0..tunnels.size {
      are_rivals(tunnels, at, rival)
        and (report.flags(:clash, tunnels[at].opening.setting.place)
          or report.flags(:clash, tunnels[rival].opening.setting.place))
    }
  }
}

pub spec fn has_clash_at(tunnels: [Tunnel], scope: Scope, line: Place) -> Bool {
  any at in 0..tunnels.size {
    tunnels[at].opening.setting.place == line and any rival in 0..tunnels.size {
      are_rivals(tunnels, at, rival)
        and (scope.has(tunnels[at].session.host) or scope.has(tunnels[rival].session.host))
    }
  }
}

// The entry is a clash at the line of a tunnel that has a rival, and concerns just their two hosts.
spec fn is_clash_among(tunnels: [Tunnel], entry: Entry) -> Bool {
  any at in 0..tunnels.size {
    entry.is_about(:clash, tunnels[at].opening.setting.place) and any rival in 0..tunnels.size {
      are_rivals(tunnels, at, rival) and every host in entry.hosts {
        host == tunnels[at].session.host or host == tunnels[rival].session.host
      }
    }
  }
}

pub fn find_clashes(tunnels: [Tunnel]) -> List<Entry> {
  claim every report: Report {
    every at in 0..tunnels.size {
      if report.tells(result, tunnels[at].session.host) { is_told(tunnels, at, report) }
    }
  }

  claim every entry in result { is_clash_among(tunnels, entry) }

  var entries = List<Entry>()
  for at in 0..tunnels.size {
    invariant every report: Report {
      every done in 0..at {
        if report.tells(entries, tunnels[done].session.host) { is_told(tunnels, done, report) }
      }
    }

    rival = find_rival(tunnels, at) else continue
    prove are_rivals(tunnels, at, rival) and are_rivals(tunnels, rival, at)

    // Both tunnels of a pair give the same finding, which is at the later of their lines.
    is_later = line_order(tunnels, at) > line_order(tunnels, rival)
    (later, earlier) = if is_later { (at, rival) } else { (rival, at) }
    entries.push(Entry {
      finding: finding(tunnels[later], tunnels[earlier]),
      subject: name_sessions(tunnels[later], tunnels[earlier]),
      hosts: [tunnels[at].session.host, tunnels[rival].session.host],
    })
  }

  entries
}

fn line_order(tunnels: [Tunnel], at: Size) -> (Str, Int, Int) {
  place = tunnels[at].opening.setting.place
  (place.file, place.line, at)
}

fn finding(later: Tunnel, earlier: Tunnel) -> Finding {
  shared = find_shared(later, earlier) else panic("rivals share an address")
  is_same_line = later.opening.setting.place == earlier.opening.setting.place
  rival = if is_same_line { "this same line" } else { earlier.opening.setting.citation() }
  Finding {
    kind: :clash,
    place: later.opening.setting.place,
    headline: "{later.opening.setting.summary()} competes for its local address",
    detail: "{later.opening.listeners[shared]} is also taken by {rival}",
  }
}

fn name_sessions(later: Tunnel, earlier: Tunnel) -> Text {
  (host, other) = (later.session.host, earlier.session.host)
  names = if host == other { "{host} alone" } else { "{host} with {other}" }
  later.session.answers.joined(earlier.session.answers).qualify(names)
}
