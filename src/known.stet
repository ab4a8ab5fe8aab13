// Gathers the known hosts, by which a setting is judged to be shadowed.
import ./cases { Case }
import ./config { Config }
import ./resolve { Request, Resolution }
import ./routes { Route }
import ./shadowing { matches, wins }
import ./syntax { Place }

// She can also log in to a jump host by its name alone. So its own User still counts as taking
// effect if every ProxyJump names another.
spec fn is_on(route: Route, request: Request) -> Bool {
  any hop in route.hops {
    request == hop.request or request == Request { name: hop.request.name }
  }
}

pub spec fn is_on_any(possible: [Case<Route>], request: Request) -> Bool {
  any case in possible { is_on(case.outcome, request) }
}

pub fn add_hops(possible: [Case<Route>], edit requests: Set<Request>) {
  claim every request: Request {
    requests.has(request) == ((old requests).has(request) or is_on_any(possible, request))
  }

  for case in possible { add_route(case.outcome, edit requests) }
}

fn add_route(route: Route, edit requests: Set<Request>) {
  claim every request: Request {
    requests.has(request) == ((old requests).has(request) or is_on(route, request))
  }

  for hop in route.hops {
    requests.add(hop.request)
    requests.add(Request { name: hop.name() })
  }
}

pub spec fn may_match(config: Config, request: Request, line: Place) -> Bool {
  opaque
  resolve.possible(config, request) returns possible
    and any case in possible { matches(case.outcome.choices, line) }
}

pub spec fn may_win(config: Config, request: Request, line: Place) -> Bool {
  opaque
  resolve.possible(config, request) returns possible
    and any case in possible { wins(case.outcome.choices, line) }
}

// The line matches a hop of a route to `host`, as it's reached there.
pub spec fn may_match_on_route(config: Config, host: Str, line: Place) -> Bool {
  opaque
  routes.possible(config, host) returns possible and any case in possible {
    any hop in case.outcome.hops { matches(hop.choices, line) }
  }
}

pub fn resolve_all(config: Config, requests: Set<Request>) -> List<Resolution> {
  claim if succeeds {
    every request in requests { resolve.possible(config, request) returns _ }
  }

  claim if succeeds {
    every line: Place {
      (any host in result { matches(host.choices, line) })
        == any request in requests { may_match(config, request, line) }
    }
  }

  claim if succeeds {
    every line: Place {
      (any host in result { wins(host.choices, line) })
        == any request in requests { may_win(config, request, line) }
    }
  }

  var resolutions = List<Resolution>()
  for request in requests { resolutions.append(resolve_one(config, request)) }
  resolutions
}

fn resolve_one(config: Config, request: Request) -> List<Resolution> {
  claim if succeeds { resolve.possible(config, request) returns _ }
  claim if succeeds {
    every line: Place {
      (any host in result { matches(host.choices, line) }) == may_match(config, request, line)
    }
  }

  claim if succeeds {
    every line: Place {
      (any host in result { wins(host.choices, line) }) == may_win(config, request, line)
    }
  }

  resolve.possible(config, request).map(case => case.outcome)
}
