// Applies the policy's rules to a route.
import ./arguments
import ./cases { Answers }
import ./choices { Choices }
import ./config { Config }
import ./jumps { Jump }
import ./policy { Required, Rule }
import ./report { Finding, Kind }
import ./resolve { Request, Resolution }
import ./routes { Route }
import ./syntax { Place }
import ./ways { Ways, misses }

// The hop at `at` is reached just as the destination of `own` is, all the way from the start.
pub spec fn has_same_way(route: Route, at: Int, own: Route) -> Bool {
  route.end is :direct
    and own.end is :direct
    and at >= 0
    and at + own.hops.size == route.hops.size
    and every step in 0..own.hops.size {
      route.hops[at + step].host_name() == own.hops[step].host_name()
        and route.hops[at + step].port() == own.hops[step].port()
    }
}

pub spec fn counts_as(
  config: Config,
  route: Route,
  at: Int,
  gateway: Resolution,
  answers: Answers,
) -> Bool {
  opaque
  0 <= at < route.hops.size
    and route.hops[at].host_name() == gateway.host_name()
    and route.hops[at].port() == gateway.port()
    and (route.hops[at].request.name == gateway.request.name
      or (routes.follow_request(config, gateway.request, answers) returns _
        and routes.follow_request(config, gateway.request, answers) returns own
        and has_same_way(route, at, own)))
}

// The route reaches one of the gateways by the time that it gets to the hop at `at`.
pub spec fn passes(
  config: Config,
  gateways: [Jump],
  place: Place,
  route: Route,
  at: Int,
  answers: Answers,
) -> Bool {
  opaque
  any jump in gateways {
    resolve.resolve(config, Request.for_jump(jump, [], place), answers) returns _
      and resolve.resolve(config, Request.for_jump(jump, [], place), answers) returns gateway
      and any earlier in 0..route.hops.size {
        earlier >= at and counts_as(config, route, earlier, gateway, answers)
      }
  }
}

pub proof fn passes_by_either(
  config: Config,
  first: [Jump],
  second: [Jump],
  both: [Jump],
  place: Place,
  route: Route,
  at: Int,
  answers: Answers,
) {
  require every jump: Jump { both.has(jump) == (first.has(jump) or second.has(jump)) }
  claim passes(config, both, place, route, at, answers)
    == (passes(config, first, place, route, at, answers)
      or passes(config, second, place, route, at, answers))

  prove every jump in both { first.has(jump) or second.has(jump) }
}

// The option is set, and every value of it that takes effect is the required one.
pub spec fn has_value(choices: Choices, required: Required) -> Bool {
  (any setting in choices.met { choices.uses(setting) and setting.option == required.option })
    and every setting in choices.met {
      if choices.uses(setting) and setting.option == required.option {
        arguments.are_same(setting.arguments, required.value)
      }
    }
}

pub spec fn breaks(config: Config, rule: Rule, route: Route, at: Int, answers: Answers) -> Bool {
  opaque
  if not (0 <= at < route.hops.size and rule.hosts.has(route.hops[at].request.name)) {
    return false
  }

  match rule.demand {
    :value(required) => not has_value(route.hops[at].choices, required)
    :gateway(gateways) => route.end is :direct | :unknown_proxy
      and not passes(config, gateways, rule.place, route, at, answers)
  }
}

pub spec fn kind_of(rule: Rule) -> Kind {
  if rule.demand is :gateway(_) { :bypass } else { :policy }
}

// Returns how the hop at position `at` breaks a rule. A production host has to be reached through
// its gateway even when it's only a jump host on the way to another.
pub fn finding(
  config: Config,
  ways: Ways,
  rule: Rule,
  route: Route,
  at: Size,
  answers: Answers,
) -> Finding? {
  claim if succeeds and ways.are_of(config) {
    (result is not none) == breaks(config, rule, route, at, answers)
  }

  claim if succeeds and result is some(found) {
    found.kind == kind_of(rule) and found.place == rule.place
  }

  if not rule.hosts.has(route.hops[at].name()) { return none }
  match rule.demand {
    :value(required) => value_finding(required, rule.place, route.hops[at])
    :gateway(gateways) => {
      candidates = ways.candidates(rule.gateways(), route, at, answers)
      resolved = candidates.map(gateway => resolve.resolve(config, gateway, answers))
      if not is_bypass(config, route, at, resolved, answers) { return none }
      prove if ways.are_of(config) { not passes(config, gateways, rule.place, route, at, answers) }
      bypass_finding(gateways, rule.place, describe_way(route, at))
    }
  }
}

// A gateway needn't pass itself. A route that never arrives bypasses nothing, and is reported as a
// loop.
fn is_bypass(
  config: Config,
  route: Route,
  at: Size,
  gateways: [Resolution],
  answers: Answers,
) -> Bool {
  require at < route.hops.size

  // Only the host itself and the hops before it count, and not those that it leads on to.
  claim if succeeds {
    result
      == (route.end is :direct | :unknown_proxy
        and not (any earlier in at..route.hops.size {
          any gateway in gateways { counts_as(config, route, earlier, gateway, answers) }
        }))
  }

  if route.never_arrives() { return false }

  // Names go first, since following a gateway's own route may add conditions to try.
  if route.hops[at..].any(hop => gateways.any(gateway => is_named_as(hop, gateway))) {
    return false
  }

  for earlier in at..route.hops.size {
    for gateway in gateways {
      if is_reached_as(config, route, earlier, gateway, answers) { return false }
    }
  }

  true
}

fn is_named_as(hop: Resolution, gateway: Resolution) -> Bool {
  hop.name() == gateway.name() and has_same_address(hop, gateway)
}

// A private address may be another machine behind each jump host, so the whole way has to agree.
fn is_reached_as(
  config: Config,
  route: Route,
  at: Size,
  gateway: Resolution,
  answers: Answers,
) -> Bool {
  require at < route.hops.size
  claim if succeeds {
    counts_as(config, route, at, gateway, answers)
      == (result or is_named_as(route.hops[at], gateway))
  }

  way = route.hops[at..]
  if route.end is not :direct or not has_same_address(way[0], gateway) { return false }
  own = routes.follow_request(config, gateway.request, answers)
  if own.end is not :direct or own.hops.size != way.size { return false }
  for step, hop in way {
    if not has_same_address(hop, own.hops[step]) { return false }
  }

  true
}

fn has_same_address(a: Resolution, b: Resolution) -> Bool {
  a.port() == b.port() and a.host_name() == b.host_name()
}

fn bypass_finding(gateways: [Jump], place: Place, detail: Str) -> Finding {
  names = gateways.map(jump => "{jump}").join(" or ")
  Finding { kind: :bypass, place, headline: "the route must pass through {names}", detail }
}

fn describe_way(route: Route, at: Size) -> Text {
  proxy = route.hops[at].choices.winner("ProxyJump") else return "it's direct, with no ProxyJump"
  var way = route.hops[at + 1..].map(hop => "{hop.name()}")
  if route.end is :unknown_proxy { way.push("an unknown command") }
  if way.is_empty() { return "it's direct, by {proxy.citation()}" }
  "it goes through {way.reversed().join(" -> ")}, by {proxy.citation()}"
}

// An option that isn't set breaks the rule, since ssh's defaults differ from system to system.
fn value_finding(required: Required, place: Place, hop: Resolution) -> Finding? {
  claim (result is none) == has_value(hop.choices, required)

  settings = hop.choices.in_effect().filter(setting => setting.option == required.option)
  detail = if settings.is_empty() {
    "it isn't set"
  } else {
    wrong =
      try settings.first_where(setting => not arguments.are_same(setting.arguments, required.value))
    "it's {wrong.arguments} ({wrong.place})"
  }

  Finding { kind: :policy, place, headline: "{required.option} must be {required.value}", detail }
}
