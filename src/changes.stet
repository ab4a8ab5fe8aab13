// Finds how one host's route and settings differ between the saved configuration and the present
// one.
import ./options
import ./routes { Route }
import ./values { Value }

// A comparison lists the kinds in this order.
pub type Kind = route | option

// `text` is all of a line but its hosts.
pub data Change { kind: Kind, text: Text }

pub fn between(was: Route, now: Route) -> List<Change> {
  var found = List<Change>()
  if was.way_in() != now.way_in() {
    found.push(Change { kind: :route, text: "route: was {was.way_in()}, now {now.way_in()}" })
  }

  for at, hop in was.hops {
    partner = find_partner(was, at, now) else continue
    suffix = if at == 0 { "" } else { " at {hop.name()}" }
    found.append(of_options(values.of_hop(was, at), values.of_hop(now, partner), suffix))
  }

  found
}

// Returns the position of the hop in `now` that the one at `at` in `was` is compared with.
fn find_partner(was: Route, at: Size, now: Route) -> Size? {
  if at == 0 { return 0 }
  if was.never_arrives() or now.never_arrives() { return none }
  for other in 1..now.hops.size {
    if now.hops[other].name() == was.hops[at].name()
        and count_namesakes(now, other) == count_namesakes(was, at) {
      return other
    }
  }

  none
}

// Counts the jump hosts between this one and the destination that have its name.
fn count_namesakes(route: Route, at: Size) -> Int {
  route.hops[1..at].count(hop => hop.name() == route.hops[at].name())
}

fn of_options(was: [Value], now: [Value], suffix: Str) -> List<Change> {
  var found = List<Change>()
  last_spellings = Map.of(was + now, value => (value.keyword, value.option))
  for keyword, option in last_spellings {
    before = was.filter(value => value.keyword == keyword)
    after = now.filter(value => value.keyword == keyword)
    if not are_same(before, after) {
      text = "{option}{suffix}: was {describe(before)}, now {describe(after)}"
      found.push(Change { kind: :option, text })
    }
  }

  found
}

fn are_same(was: [Value], now: [Value]) -> Bool {
  if was.size != now.size { return false }
  for at, value in was {
    if not options.is_same_value(value.text, now[at].text) { return false }
  }

  true
}

fn describe(list: [Value]) -> Text {
  if list.is_empty() { "unset" } else { list.map(value => value.citation()).join(" and ") }
}
