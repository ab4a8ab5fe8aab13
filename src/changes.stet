// Finds how one host's route and settings differ between the saved configuration and the present
// one.
part change_harms

import ./arguments
import ./routes { Route }
import ./values { Value }

// A comparison lists the kinds in this order.
pub type Kind = route | option

// `text` is all of a line but its hosts.
pub data Change { kind: Kind, text: Text }

// The two hops are the destinations, or else each is its route's nth jump host of one name.
spec fn are_paired(was: Route, at: Int, now: Route, other: Int) -> Bool {
  if at == 0 or other == 0 { return at == other }
  0 < at < was.hops.size
    and 0 < other < now.hops.size
    and was.end is :direct | :unknown_proxy
    and now.end is :direct | :unknown_proxy
    and was.hops[at].request.name == now.hops[other].request.name
    and occurrence(was, at) == occurrence(now, other)
}

spec fn occurrence(route: Route, at: Int) -> Int {
  require 0 < at < route.hops.size

  route.hops[1..at].count(hop => hop.request.name == route.hops[at].request.name)
}

spec fn lists_differ(was: [Value], now: [Value]) -> Bool {
  was.size != now.size
    or any at in 0..was.size { not arguments.are_same(was[at].arguments, now[at].arguments) }
}

spec fn list_of(all: [Value], keyword: Str) -> [Value] {
  all.filter(value => value.keyword == keyword)
}

spec fn option_differs(was: [Value], now: [Value], keyword: Str) -> Bool {
  lists_differ(list_of(was, keyword), list_of(now, keyword))
}

spec fn options_differ(was: [Value], now: [Value]) -> Bool {
  opaque
  any keyword: Text { option_differs(was, now, keyword) }
}

spec fn hop_differs(was: Route, at: Int, now: Route) -> Bool {
  opaque
  any other in 0..now.hops.size {
    are_paired(was, at, now, other)
      and options_differ(values.of_hop(was, at), values.of_hop(now, other))
  }
}

pub spec fn differ(was: Route, now: Route) -> Bool {
  opaque
  was.way_in() != now.way_in() or any at in 0..was.hops.size { hop_differs(was, at, now) }
}

pub fn between(was: Route, now: Route) -> List<Change> {
  claim result.is_empty() == not differ(was, now)

  var found = List<Change>()
  if was.way_in() != now.way_in() {
    found.push(Change { kind: :route, text: "route: was {was.way_in()}, now {now.way_in()}" })
  }

  for at, hop in was.hops {
    partner = find_partner(was, at, now) else continue
    suffix = if at == 0 { "" } else { " at {hop.name()}" }
    found.append(of_options(values.of_hop(was, at), values.of_hop(now, partner), suffix))
  }

  found
}

// Returns the position of the hop in `now` that the one at `at` in `was` is compared with.
fn find_partner(was: Route, at: Size, now: Route) -> Size? {
  require at < was.hops.size
  claim every other: Int {
    are_paired(was, at, now, other) == (result is some(partner) and partner == other)
  }

  if at == 0 { return 0 }
  if was.never_arrives() or now.never_arrives() { return none }
  for other in 1..now.hops.size {
    if now.hops[other].name() == was.hops[at].name()
        and count_namesakes(now, other) == count_namesakes(was, at) {
      return other
    }
  }

  none
}

// Counts the jump hosts between this one and the destination that have its name.
fn count_namesakes(route: Route, at: Size) -> Int {
  route.hops[1..at].count(hop => hop.name() == route.hops[at].name())
}

fn of_options(was: [Value], now: [Value], suffix: Str) -> List<Change> {
  claim result.is_empty() == not options_differ(was, now)

  var found = List<Change>()
  last_spellings = Map.of(was + now, value => (value.keyword, value.option))

  // The loop covers the options of both sides, and no other option can differ.
  prove (every value in was { last_spellings.has(value.keyword) })
    and every value in now { last_spellings.has(value.keyword) }
  prove every other: Text {
    last_spellings.has(other) or not option_differs(was, now, other)
  }

  for keyword, option in last_spellings {
    invariant found.is_empty()
      == every done, _ in last_spellings { _rest.has(done) or not option_differs(was, now, done) }

    before = was.filter(value => value.keyword == keyword)
    after = now.filter(value => value.keyword == keyword)
    if not are_same(before, after) {
      text = "{option}{suffix}: was {describe(before)}, now {describe(after)}"
      found.push(Change { kind: :option, text })
    }
  }

  found
}

fn are_same(was: [Value], now: [Value]) -> Bool {
  claim result == not lists_differ(was, now)

  if was.size != now.size { return false }
  for at, value in was {
    if not arguments.are_same(value.arguments, now[at].arguments) { return false }
  }

  true
}

fn describe(list: [Value]) -> Text {
  if list.is_empty() { "unset" } else { list.map(value => value.citation()).join(" and ") }
}
