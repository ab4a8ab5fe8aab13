// Works out once how each of the policy's gateways could be reached. A host's check can then pass
// over those that none of its hops could count as, without trying their conditions.
import ./cases { Answers, Case, agree, includes }
import ./config { Config }
import ./gateways { counts_as, has_same_way }
import ./resolve { Address, Request, Resolution }
import ./routes { Route }

// A gateway's own route, from the gateway outward, as far as it has been followed.
data Way { addresses: List<Address>, rest: Rest }

// What comes after a way's last address. A blocked way loops, or comes to an unknown command.
type Rest = direct | blocked | untried

// Each gateway's ways, and the cases that lead to each.
pub type Ways { by_gateway: Map<Request, Map<Way, List<Case<Way>>>> }

spec fn are_first_of(addresses: [Address], hops: [Resolution]) -> Bool {
  addresses.size <= hops.size and every step in 0..addresses.size {
    addresses[step].host_name == hops[step].host_name()
      and addresses[step].port == hops[step].port()
  }
}

spec fn Way.is_of(self, direct: Route) -> Bool {
  opaque
  are_first_of(@addresses, direct.hops)
    and @rest == if @addresses.size == direct.hops.size { Rest.direct } else { Rest.untried }
}

// Nothing that the way says of the gateway is wrong under these answers.
spec fn describes(way: Way, config: Config, gateway: Request, answers: Answers) -> Bool {
  opaque
  (if resolve.resolve(config, gateway, answers) returns own and not way.addresses.is_empty() {
    way.addresses[0].host_name == own.host_name() and way.addresses[0].port == own.port()
  })
    and if routes.follow_request(config, gateway, answers) returns own and own.end is :direct {
      way.is_of(own)
    }
}

spec fn cover(known: [Case<Way>], config: Config, gateway: Request) -> Bool {
  every real: Answers {
    any case in known {
      agree(case.answers, real) and describes(case.outcome, config, gateway, real)
    }
  }
}

spec fn groups_cover(groups: Map<Way, List<Case<Way>>>, config: Config, gateway: Request) -> Bool {
  opaque
  every real: Answers {
    any way, leading_there in groups {
      describes(way, config, gateway, real)
        and any case in leading_there { agree(case.answers, real) }
    }
  }
}

// However the conditions turn out, each gateway is reached in one of its ways.
pub spec fn Ways.are_of(self, config: Config) -> Bool {
  opaque
  every gateway, groups in @by_gateway { groups_cover(groups, config, gateway) }
}

pub fn Ways.new(config: Config, gateways: [Request]) -> Ways {
  claim result.are_of(config)

  var by_gateway = Map<Request, Map<Way, List<Case<Way>>>>()
  for gateway in gateways {
    if not by_gateway.has(gateway) { by_gateway[gateway] = group(config, gateway) }
  }

  Ways { by_gateway }
}

fn group(config: Config, gateway: Request) -> Map<Way, List<Case<Way>>> {
  claim groups_cover(result, config, gateway)

  possible(config, gateway).group_by(case => case.outcome)
}

// A way that's being followed, with the request of each hop and then of any that's still untried.
data Walk { way: Way, requests: List<Frozen<Request>> }

spec fn Walk.is_along(self, direct: Route) -> Bool {
  @requests.size == min(@way.addresses.size + 1, direct.hops.size)
    and every step in 0..@requests.size { @requests[step].value == direct.hops[step].request }
}

spec fn Walk.describes(self, config: Config, gateway: Request, answers: Answers) -> Bool {
  opaque
  describes(@way, config, gateway, answers)
    and (if @way.addresses.is_empty() { @requests.size == 1 and @requests[0].value == gateway })
    and if routes.follow_request(config, gateway, answers) returns own and own.end is :direct {
      @is_along(own)
    }
}

spec fn walks_cover(walks: [Case<Walk>], config: Config, gateway: Request, real: Answers) -> Bool {
  any case in walks {
    agree(case.answers, real) and case.outcome.describes(config, gateway, real)
  }
}

// No host may need the gateway's own route, so one with too many cases isn't refused. It's followed
// for as many hops as the limit allows.
fn possible(config: Config, gateway: Request) -> List<Case<Way>> {
  claim cover(result, config, gateway)

  start = Walk { way: Way { addresses: [], rest: :untried }, requests: [Frozen.of(gateway)] }
  var walks: List<Case<Walk>> = [Case { answers: Answers {}, outcome: start }]
  while walks.any(case => case.outcome.way.rest is :untried) {
    invariant every real: Answers { walks_cover(walks, config, gateway, real) }

    walks = advance_all(config, walks) else break
  }

  cases.merge(walks.map(case => {
    found: List<Way> = [case.outcome.way]
    Case { answers: case.answers, outcome: found }
  }))
}

// Follows each walk for one more hop. Returns none if that makes too many cases.
fn advance_all(config: Config, walks: [Case<Walk>]) -> List<Case<Walk>>? {
  claim every gateway: Request {
    every real: Answers {
      if result is some(further) and walks_cover(walks, config, gateway, real) {
        walks_cover(further, config, gateway, real)
      }
    }
  }

  var advanced = List<Case<Walk>>()
  for case in walks {
    Case { answers: given, outcome: walk } = case
    name = walk.requests[0].name
    found = cases.explore(name, answers => walk.advanced(config, answers), given) catch _ {
      return none
    }

    advanced.append(found)
    if advanced.size > cases.max_cases { return none }
  }

  advanced
}

fn Walk.advanced(self, config: Config, answers: Answers) -> Walk {
  claim if succeeds {
    every gateway: Request {
      every real: Answers {
        if agree(answers, real) and @describes(config, gateway, real) {
          result.describes(config, gateway, real)
        }
      }
    }
  }

  if @way.rest is not :untried { return self }
  request = @requests[@requests.size - 1]
  hop = resolve.resolve(config, request, answers)
  further = @through(hop)
  prove every gateway: Request {
    every real: Answers {
      if agree(answers, real) and @describes(config, gateway, real) {
        further.describes(config, gateway, real)
      }
    }
  } by {
    resolve.resolves_alike(config, request, answers, real)
  }

  further
}

fn Walk.through(self, hop: Resolution) -> Walk {
  var further = copy self
  further.way.addresses.push(hop.address())
  match routes.next_step(hop) {
    :stop(:direct) => further.way.rest = :direct
    :through(next) if @requests.all(earlier => earlier.value != next) =>
      further.requests.push(Frozen.of(next))
    else => further.way.rest = :blocked
  }

  further
}

// Under these answers, neither the hop at `at` nor one before it counts as the gateway.
pub spec fn misses(
  config: Config,
  route: Route,
  at: Int,
  gateway: Request,
  answers: Answers,
) -> Bool {
  opaque
  if resolve.resolve(config, gateway, answers) returns _
      and resolve.resolve(config, gateway, answers) returns own {
    every earlier in at..route.hops.size { not counts_as(config, route, earlier, own, answers) }
  }
}

// A host's route, with its hops' addresses worked out once for all of the gateways.
type Addressed { route: read Route, addresses: List<Address> }
  claim @addresses.size == @route.hops.size and are_first_of(@addresses, @route.hops)

fn Addressed.new(route: Route) -> Addressed {
  Addressed { route, addresses: route.hops.map(hop => hop.address()) }
}

// Returns the gateways that the hop at `at`, or one before it, could count as, however the
// conditions that aren't in `answers` turn out.
pub fn Ways.candidates(
  self,
  gateways: [Request],
  route: Route,
  at: Size,
  answers: Answers,
) -> List<Request> {
  claim every gateway in result { gateways.has(gateway) }
  claim every config: Config {
    every real: Answers {
      every gateway in gateways {
        if @are_of(config) and includes(real, answers) {
          result.has(gateway) or misses(config, route, at, gateway, real)
        }
      }
    }
  }

  taken = Addressed(route)
  gateways.filter(gateway => @could_count(gateway, taken, at, answers))
}

fn Ways.could_count(self, gateway: Request, taken: Addressed, at: Size, answers: Answers) -> Bool {
  claim every config: Config {
    every real: Answers {
      if @are_of(config) and includes(real, answers) {
        result or misses(config, taken.route, at, gateway, real)
      }
    }
  }

  for way, leading_there in @by_gateway[gateway] {
    if way.fits(gateway, taken, at)
        and leading_there.any(case => case.answers.agrees_with(answers)) {
      return true
    }
  }

  false
}

fn Way.fits(self, gateway: Request, taken: Addressed, at: Size) -> Bool {
  claim every config: Config {
    every real: Answers {
      if describes(self, config, gateway, real) {
        result or misses(config, taken.route, at, gateway, real)
      }
    }
  }

  for earlier in at..taken.route.hops.size {
    if @fits_hop(gateway, taken, earlier) { return true }
  }

  false
}

fn Way.fits_hop(self, gateway: Request, taken: Addressed, at: Size) -> Bool {
  claim every config: Config {
    every real: Answers {
      if describes(self, config, gateway, real)
          and resolve.resolve(config, gateway, real) returns _
          and resolve.resolve(config, gateway, real) returns own {
        result or not counts_as(config, taken.route, at, own, real)
      }
    }
  }

  prove every own: Route {
    if has_same_way(taken.route, at, own) and @is_of(own) { @may_be(taken.addresses[at..]) }
  }

  (taken.route.hops[at].name() == gateway.name and @may_start_at(taken.addresses[at]))
    or (taken.route.end is :direct and @may_be(taken.addresses[at..]))
}

fn Way.may_start_at(self, address: Address) -> Bool {
  @addresses.is_empty() or @addresses[0] == address
}

// `whole` has the addresses of a route that can be followed to its start.
fn Way.may_be(self, whole: [Address]) -> Bool {
  match @rest {
    :direct => @addresses == whole
    :blocked => false
    :untried => @addresses.size < whole.size and @addresses == whole[..@addresses.size]
  }
}
