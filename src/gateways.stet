// Decides whether a route passes through a gateway.
import ./cases { Answers }
import ./config { Config }
import ./jumps { Jump }
import ./resolve { Request, Resolution }
import ./routes { Route }
import ./syntax { Place }

// The hop at `at` is reached just as the destination of `own` is, all the way from the start.
pub spec fn has_same_way(route: Route, at: Int, own: Route) -> Bool {
  route.end is :direct
    and own.end is :direct
    and at >= 0
    and at + own.hops.size == route.hops.size
    and every step in 0..own.hops.size {
      route.hops[at + step].host_name() == own.hops[step].host_name()
        and route.hops[at + step].port() == own.hops[step].port()
    }
}

pub spec fn counts_as(
  config: Config,
  route: Route,
  at: Int,
  gateway: Resolution,
  answers: Answers,
) -> Bool {
  opaque
  0 <= at < route.hops.size
    and route.hops[at].host_name() == gateway.host_name()
    and route.hops[at].port() == gateway.port()
    and (route.hops[at].request.name == gateway.request.name
      or (routes.follow_request(config, gateway.request, answers) returns _
        and routes.follow_request(config, gateway.request, answers) returns own
        and has_same_way(route, at, own)))
}

// The route reaches one of the gateways by the time that it gets to the hop at `at`.
pub spec fn passes(
  config: Config,
  gateways: [Jump],
  place: Place,
  route: Route,
  at: Int,
  answers: Answers,
) -> Bool {
  opaque
  any jump in gateways {
    resolve.resolve(config, Request.for_jump(jump, [], place), answers) returns _
      and resolve.resolve(config, Request.for_jump(jump, [], place), answers) returns gateway
      and any earlier in 0..route.hops.size {
        earlier >= at and counts_as(config, route, earlier, gateway, answers)
      }
  }
}

pub proof fn passes_by_either(
  config: Config,
  first: [Jump],
  second: [Jump],
  both: [Jump],
  place: Place,
  route: Route,
  at: Int,
  answers: Answers,
) {
  require every jump: Jump { both.has(jump) == (first.has(jump) or second.has(jump)) }
  claim passes(config, both, place, route, at, answers)
    == (passes(config, first, place, route, at, answers)
      or passes(config, second, place, route, at, answers))
}

// A gateway needn't pass itself. A route that never arrives bypasses nothing, and is reported as a
// loop.
pub fn is_bypass(
  config: Config,
  route: Route,
  at: Size,
  gateways: [Resolution],
  answers: Answers,
) -> Bool {
  require at < route.hops.size

  // Only the host itself and the hops before it count, and not those that it leads on to.
  claim if succeeds {
    result
      == (route.end is :direct | :unknown_proxy
        and not (any earlier in at..route.hops.size {
          any gateway in gateways { counts_as(config, route, earlier, gateway, answers) }
        }))
  }

  if route.never_arrives() { return false }

  // Names go first, since following a gateway's own route may add conditions to try.
  if route.hops[at..].any(hop => gateways.any(gateway => is_named_as(hop, gateway))) {
    return false
  }

  for earlier in at..route.hops.size {
    for gateway in gateways {
      if is_reached_as(config, route, earlier, gateway, answers) { return false }
    }
  }

  true
}

spec fn has_name_and_address(hop: Resolution, gateway: Resolution) -> Bool {
  hop.request.name == gateway.request.name
    and hop.host_name() == gateway.host_name()
    and hop.port() == gateway.port()
}

fn is_named_as(hop: Resolution, gateway: Resolution) -> Bool {
  claim result == has_name_and_address(hop, gateway)

  hop.name() == gateway.name() and hop.address() == gateway.address()
}

// A private address may be another machine behind each jump host, so the whole way has to agree.
fn is_reached_as(
  config: Config,
  route: Route,
  at: Size,
  gateway: Resolution,
  answers: Answers,
) -> Bool {
  require at < route.hops.size
  claim if succeeds {
    counts_as(config, route, at, gateway, answers)
      == (result or has_name_and_address(route.hops[at], gateway))
  }

  way = route.hops[at..]
  if route.end is not :direct or way[0].address() != gateway.address() { return false }
  own = routes.follow_request(config, gateway.request, answers)
  if own.end is not :direct or own.hops.size != way.size { return false }
  for step, hop in way {
    if hop.address() != own.hops[step].address() { return false }
  }

  true
}
