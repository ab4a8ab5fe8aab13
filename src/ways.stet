// Works out once how each of the policy's gateways could be reached. A host's check can then pass
// over those that none of its hops could count as, without trying their conditions.
import ./cases { Answers, Case }
import ./config { Config }
import ./policy { Policy }
import ./resolve { Address, Request }
import ./routes { Route }

// A gateway's own route, from the gateway outward, as far as it has been followed.
data Way { addresses: List<Address>, rest: Rest }

// What comes after a way's last address. A blocked way loops, or comes to an unknown command.
type Rest = direct | blocked | untried

// Each gateway's ways, and the cases that lead to each.
pub type Ways { by_gateway: Map<Request, Map<Way, List<Case<Way>>>> }

pub fn Ways.new(config: Config, policy: Policy) -> Ways {
  var by_gateway = Map<Request, Map<Way, List<Case<Way>>>>()
  for rule in policy.rules {
    for gateway in rule.gateways() {
      if by_gateway.has(gateway) { continue }
      by_gateway[gateway] = possible(config, gateway).group_by(case => case.outcome)
    }
  }

  Ways { by_gateway }
}

// No host may need the gateway's own route, so one with too many cases isn't refused. It's followed
// for as many hops as the limit allows.
fn possible(config: Config, gateway: Request) -> List<Case<Way>> {
  var known: List<Case<Way>> = [
    Case { answers: Answers {}, outcome: Way { addresses: [], rest: :untried } },
  ]
  var hop_count = 0
  while known.any(case => case.outcome.rest is :untried) {
    hop_count += 1
    known = follow_each_case(config, gateway, hop_count) catch _ { break }
  }

  known
}

fn follow_each_case(config: Config, gateway: Request, hop_count: Int) -> List<Case<Way>> {
  cases.merge(cases.explore(gateway.name, answers => {
    found: List<Way> = [follow(config, gateway, hop_count, answers)]
    found
  }))
}

fn follow(config: Config, gateway: Request, hop_count: Int, answers: Answers) -> Way {
  var addresses = List<Address>(), requests = List<Request>(), request = gateway
  while addresses.size < hop_count {
    hop = resolve.resolve(config, request, answers)
    addresses.push(hop.address())
    requests.push(request)
    match routes.next_step(hop) {
      :stop(:direct) => return Way { addresses, rest: :direct }
      :through(next) if not requests.has(next) => request = next
      else => return Way { addresses, rest: :blocked }
    }
  }

  Way { addresses, rest: :untried }
}

// Returns the gateways that the hop at `at`, or one before it, could count as, however the
// conditions that aren't in `answers` turn out.
pub fn Ways.candidates(
  self,
  gateways: [Request],
  route: Route,
  at: Size,
  answers: Answers,
) -> List<Request> {
  addresses = route.hops.map(hop => hop.address())
  gateways.filter(gateway => @could_count(gateway, route, addresses, at, answers))
}

fn Ways.could_count(
  self,
  gateway: Request,
  route: Route,
  addresses: [Address],
  at: Size,
  answers: Answers,
) -> Bool {
  for way, leading_there in @by_gateway[gateway] {
    for earlier in at..route.hops.size {
      has_name = route.hops[earlier].name() == gateway.name
      is_like = (has_name and way.may_start_at(addresses[earlier]))
        or (route.end is :direct and way.may_be(addresses[earlier..]))
      if is_like and leading_there.any(case => case.answers.agrees_with(answers)) { return true }
    }
  }

  false
}

fn Way.may_start_at(self, address: Address) -> Bool {
  @addresses.is_empty() or @addresses[0] == address
}

// `whole` has the addresses of a route that can be followed to its start.
fn Way.may_be(self, whole: [Address]) -> Bool {
  match @rest {
    :direct => @addresses == whole
    :blocked => false
    :untried => @addresses.size < whole.size and @addresses == whole[..@addresses.size]
  }
}
