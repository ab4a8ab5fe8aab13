// Works out once how each of the policy's gateways could be reached. A host's check can then pass
// over those that none of its hops could count as, without trying their conditions.
import ./cases { Answers, Case, agree, includes }
import ./config { Config }
import ./gateways { counts_as, has_same_way }
import ./resolve { Address, Request, Resolution }
import ./routes { Route }

// A gateway's own route, from the gateway outward, as far as it has been followed.
data Way { addresses: List<Address>, rest: Rest }

// What comes after a way's last address. A blocked way loops, or comes to an unknown command.
type Rest = direct | blocked | untried

// Each gateway's ways, and the cases that lead to each.
pub type Ways { by_gateway: Map<Request, Map<Way, List<Case<Way>>>> }

spec fn are_first_of(addresses: [Address], hops: [Resolution]) -> Bool {
  addresses.size <= hops.size and every step in 0..addresses.size {
    addresses[step].host_name == hops[step].host_name()
      and addresses[step].port == hops[step].port()
  }
}

spec fn Way.is_of(self, direct: Route) -> Bool {
  opaque
  are_first_of(@addresses, direct.hops)
    and @rest == if @addresses.size == direct.hops.size { Rest.direct } else { Rest.untried }
}

// Nothing that the way says of the gateway is wrong under these answers.
spec fn describes(way: Way, config: Config, gateway: Request, answers: Answers) -> Bool {
  opaque
  (if resolve.resolve(config, gateway, answers) returns own and not way.addresses.is_empty() {
    way.addresses[0].host_name == own.host_name() and way.addresses[0].port == own.port()
  })
    and if routes.follow_request(config, gateway, answers) returns own and own.end is :direct {
      way.is_of(own)
    }
}

spec fn cover(known: [Case<Way>], config: Config, gateway: Request) -> Bool {
  every real: Answers {
    any case in known {
      agree(case.answers, real) and describes(case.outcome, config, gateway, real)
    }
  }
}

spec fn groups_cover(groups: Map<Way, List<Case<Way>>>, config: Config, gateway: Request) -> Bool {
  opaque
  every real: Answers {
    any way, leading_there in groups {
      describes(way, config, gateway, real)
        and any case in leading_there { agree(case.answers, real) }
    }
  }
}

// However the conditions turn out, each gateway is reached in one of its ways.
pub spec fn Ways.are_of(self, config: Config) -> Bool {
  opaque
  every gateway, groups in @by_gateway { groups_cover(groups, config, gateway) }
}

pub fn Ways.new(config: Config, gateways: [Request]) -> Ways {
  claim result.are_of(config)

  var by_gateway = Map<Request, Map<Way, List<Case<Way>>>>()
  for gateway in gateways {
    if not by_gateway.has(gateway) { by_gateway[gateway] = group(config, gateway) }
  }

  Ways { by_gateway }
}

fn group(config: Config, gateway: Request) -> Map<Way, List<Case<Way>>> {
  claim groups_cover(result, config, gateway)

  possible(config, gateway).group_by(case => case.outcome)
}

// No host may need the gateway's own route, so one with too many cases isn't refused. It's followed
// for as many hops as the limit allows.
fn possible(config: Config, gateway: Request) -> List<Case<Way>> {
  claim cover(result, config, gateway)

  var known: List<Case<Way>> = [
    Case { answers: Answers {}, outcome: Way { addresses: [], rest: :untried } },
  ]
  var more: Size = 0
  while known.any(case => case.outcome.rest is :untried) {
    known = follow_each_case(config, gateway, more) catch _ { break }
    more += 1
  }

  known
}

fn follow_each_case(config: Config, gateway: Request, more: Size) -> List<Case<Way>> {
  claim if succeeds { cover(result, config, gateway) }

  cases.merge(cases.explore(gateway.name, answers => {
    found: List<Way> = [follow(config, gateway, more, answers)]
    found
  }))
}

fn follow(config: Config, gateway: Request, more: Size, answers: Answers) -> Way {
  claim if succeeds {
    every real: Answers {
      if agree(answers, real) { describes(result, config, gateway, real) }
    }
  }

  hops = routes.follow_start(config, gateway, more, answers)
  way = Way(hops)
  prove every real: Answers {
    if agree(answers, real) { describes(way, config, gateway, real) }
  } by {
    start_describes(way, hops, config, gateway, answers, real)
  }

  way
}

fn Way.new(hops: [Resolution]) -> Way {
  rest: Rest = match routes.next_step(hops[hops.size - 1]) {
    :stop(:direct) => :direct
    :through(next) if hops.all(hop => hop.request != next) => :untried
    else => :blocked
  }

  Way { addresses: hops.map(hop => hop.address()), rest }
}

proof fn start_describes(
  way: Way,
  hops: [Resolution],
  config: Config,
  gateway: Request,
  answers: Answers,
  real: Answers,
) {
  require agree(answers, real) and routes.is_start(hops, config, gateway, answers)
  require Way(hops) returns _ and way == Way(hops)
  claim describes(way, config, gateway, real)

  resolve.resolves_alike(config, gateway, answers, real)
  prove way.addresses.size == hops.size and are_first_of(way.addresses, hops)
  if routes.follow_request(config, gateway, real) returns own and own.end is :direct {
    routes.starts_alike(
      config,
      gateway,
      answers,
      hops,
      real,
      own.hops,
      min(hops.size, own.hops.size),
    )
    prove hops.size <= own.hops.size
    prove are_first_of(way.addresses, own.hops)
    prove if hops.size == own.hops.size { way.rest == :direct }
  }
}

// Under these answers, neither the hop at `at` nor one before it counts as the gateway.
pub spec fn misses(
  config: Config,
  route: Route,
  at: Int,
  gateway: Request,
  answers: Answers,
) -> Bool {
  opaque
  if resolve.resolve(config, gateway, answers) returns _
      and resolve.resolve(config, gateway, answers) returns own {
    every earlier in at..route.hops.size { not counts_as(config, route, earlier, own, answers) }
  }
}

// A host's route, with its hops' addresses worked out once for all of the gateways.
type Addressed { route: read Route, addresses: List<Address> }
  claim @addresses.size == @route.hops.size and are_first_of(@addresses, @route.hops)

fn Addressed.new(route: Route) -> Addressed {
  Addressed { route, addresses: route.hops.map(hop => hop.address()) }
}

// Returns the gateways that the hop at `at`, or one before it, could count as, however the
// conditions that aren't in `answers` turn out.
pub fn Ways.candidates(
  self,
  gateways: [Request],
  route: Route,
  at: Size,
  answers: Answers,
) -> List<Request> {
  claim every gateway in result { gateways.has(gateway) }
  claim every config: Config {
    every real: Answers {
      every gateway in gateways {
        if @are_of(config) and includes(real, answers) {
          result.has(gateway) or misses(config, route, at, gateway, real)
        }
      }
    }
  }

  taken = Addressed(route)
  gateways.filter(gateway => @could_count(gateway, taken, at, answers))
}

fn Ways.could_count(self, gateway: Request, taken: Addressed, at: Size, answers: Answers) -> Bool {
  claim every config: Config {
    every real: Answers {
      if @are_of(config) and includes(real, answers) {
        result or misses(config, taken.route, at, gateway, real)
      }
    }
  }

  for way, leading_there in @by_gateway[gateway] {
    if way.fits(gateway, taken, at)
        and leading_there.any(case => case.answers.agrees_with(answers)) {
      return true
    }
  }

  false
}

fn Way.fits(self, gateway: Request, taken: Addressed, at: Size) -> Bool {
  claim every config: Config {
    every real: Answers {
      if describes(self, config, gateway, real) {
        result or misses(config, taken.route, at, gateway, real)
      }
    }
  }

  for earlier in at..taken.route.hops.size {
    if @fits_hop(gateway, taken, earlier) { return true }
  }

  false
}

fn Way.fits_hop(self, gateway: Request, taken: Addressed, at: Size) -> Bool {
  claim every config: Config {
    every real: Answers {
      if describes(self, config, gateway, real)
          and resolve.resolve(config, gateway, real) returns _
          and resolve.resolve(config, gateway, real) returns own {
        result or not counts_as(config, taken.route, at, own, real)
      }
    }
  }

  prove every own: Route {
    if has_same_way(taken.route, at, own) and @is_of(own) { @may_be(taken.addresses[at..]) }
  }

  (taken.route.hops[at].name() == gateway.name and @may_start_at(taken.addresses[at]))
    or (taken.route.end is :direct and @may_be(taken.addresses[at..]))
}

fn Way.may_start_at(self, address: Address) -> Bool {
  @addresses.is_empty() or @addresses[0] == address
}

// `whole` has the addresses of a route that can be followed to its start.
fn Way.may_be(self, whole: [Address]) -> Bool {
  match @rest {
    :direct => @addresses == whole
    :blocked => false
    :untried => @addresses.size < whole.size and @addresses == whole[..@addresses.size]
  }
}
