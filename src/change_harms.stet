// What must never happen to an engineer who trusts a comparison.
part of changes

spec fn is_among(value: Value, others: [Value]) -> Bool {
  any other in others {
    other.keyword == value.keyword and arguments.are_same(value.arguments, other.arguments)
  }
}

spec fn are_among(list: [Value], others: [Value]) -> Bool {
  every value in list { is_among(value, others) }
}

// If she's shown no change, the host has neither lost nor gained a user, a key or any other value.
pub proof fn no_value_changes_unseen(was: Route, now: Route) {
  spec before = values.of_hop(was, 0)
  spec after = values.of_hop(now, 0)
  claim if between(was, now).is_empty() { are_among(before, after) and are_among(after, before) }

  if between(was, now).is_empty() {
    prove not hop_differs(was, 0, now) and are_paired(was, 0, now, 0)
    same_options_have_same_values(before, after)
  }
}

proof fn same_options_have_same_values(was: [Value], now: [Value]) {
  require not options_differ(was, now)
  claim are_among(was, now) and are_among(now, was)

  prove every value in was { is_among(value, now) } by {
    same_option_has_same_values(was, now, value)
  }

  prove every value in now { is_among(value, was) } by {
    same_option_has_same_values(was, now, value)
  }
}

proof fn same_option_has_same_values(was: [Value], now: [Value], value: Value) {
  require not option_differs(was, now, value.keyword)
  claim if was.has(value) { is_among(value, now) }
  claim if now.has(value) { is_among(value, was) }

  before = list_of(was, value.keyword)
  after = list_of(now, value.keyword)
  if before.find(value) is some(at) {
    // Its like is at the same position in the other list.
    prove now.has(after[at]) and after[at].keyword == value.keyword
  }

  if after.find(value) is some(at) {
    // The same holds the other way round.
    prove was.has(before[at]) and before[at].keyword == value.keyword
  }
}

pub proof fn no_route_differs_from_itself(route: Route) {
  claim not differ(route, route)

  prove every at in 1..route.hops.size {
    every later in at + 1..route.hops.size { not are_paired(route, at, route, later) }
  } by {
    namesakes_are_not_paired(route, at, later)
  }
}

proof fn namesakes_are_not_paired(route: Route, at: Int, later: Int) {
  require 0 < at < later < route.hops.size
  claim not are_paired(route, at, route, later)
}
