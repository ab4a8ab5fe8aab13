// Follows every route of the inventory once, and keeps what the checks across hosts need.
import ./config { Config }
import ./inventory { Inventory }
import ./known
import ./policy { Policy }
import ./resolve { Request }
import ./routes
import ./tunnels { Tunnel }

pub data Survey { known: Set<Request>, opened: List<Tunnel> }

pub spec fn leads_to(config: Config, host: Str, request: Request) -> Bool {
  opaque
  routes.possible(config, host) returns possible and known.is_on_any(possible, request)
}

pub spec fn is_gateway(policy: Policy, request: Request) -> Bool {
  any rule in policy.rules {
    rule.demand is :gateway(gateways)
      and any gateway in gateways { request == Request { name: gateway.host } }
  }
}

pub spec fn is_known(
  config: Config,
  inventory: Inventory,
  policy: Policy,
  request: Request,
) -> Bool {
  opaque
  is_gateway(policy, request)
    or any host, _ in inventory.groups_by_host { leads_to(config, host, request) }
}

// A login to the tunnel's host opens it whenever its conditions hold.
pub spec fn is_opened(config: Config, tunnel: Tunnel) -> Bool {
  opaque
  routes.possible(config, tunnel.session.host) returns possible
    and tunnels.is_opened(tunnel, possible)
}

pub spec fn has_its_groups(policy: Policy, tunnel: Tunnel) -> Bool {
  every at: Int {
    tunnel.session.groups.has(at)
      == (0 <= at < policy.together.size and policy.together[at].has(tunnel.session.host))
  }
}

pub spec fn has_tunnels_of(config: Config, host: Str, opened: [Tunnel]) -> Bool {
  routes.possible(config, host) returns possible and tunnels.lists_all(opened, host, possible)
}

pub fn Survey.new(config: Config, inventory: Inventory, policy: Policy) -> Survey {
  claim if succeeds {
    every request: Request {
      result.known.has(request) == is_known(config, inventory, policy, request)
    }
  }

  claim if succeeds {
    every host, _ in inventory.groups_by_host { has_tunnels_of(config, host, result.opened) }
  }

  claim if succeeds { tunnels.are_distinct(result.opened) }
  claim if succeeds {
    every tunnel in result.opened {
      inventory.groups_by_host.has(tunnel.session.host)
        and is_opened(config, tunnel)
        and has_its_groups(policy, tunnel)
    }
  }

  var requests = Set<Request>(), opened = List<Tunnel>()
  for next, _ in inventory.groups_by_host {
    invariant every request: Request {
      requests.has(request) == any host, _ in inventory.groups_by_host {
        not _rest.has(host) and leads_to(config, host, request)
      }
    }

    invariant every host, _ in inventory.groups_by_host {
      _rest.has(host) or has_tunnels_of(config, host, opened)
    }

    invariant tunnels.are_distinct(opened)
    invariant every tunnel in opened { not _rest.has(tunnel.session.host) }
    invariant every tunnel in opened {
      inventory.groups_by_host.has(tunnel.session.host)
        and is_opened(config, tunnel)
        and has_its_groups(policy, tunnel)
    }

    possible = routes.possible(config, next)
    opened.append(tunnels.opened_by(next, policy.groups_of(next), possible))
    known.add_hops(possible, edit requests)
  }

  add_gateways(policy, edit requests)
  Survey { known: requests, opened }
}

fn add_gateways(policy: Policy, edit requests: Set<Request>) {
  claim every request: Request {
    requests.has(request) == ((old requests).has(request) or is_gateway(policy, request))
  }

  gateways = policy.gateways()
  prove every request: Request {
    is_gateway(policy, request)
      == (request.given.is_empty() and any gateway in gateways { gateway.name == request.name })
  }

  for gateway in gateways { requests.add(Request { name: gateway.name }) }
}
