// Runs every check over the inventory.
import ./cases { Answers }
import ./config { Config }
import ./faults
import ./inventory { Inventory }
import ./policy { Policy }
import ./report { Finding, Report }
import ./resolve { Request, Resolution }
import ./routes { Route }
import ./shadowing
import ./tunnels { Tunnel }
import ./unused

pub fn check(config: Config, inventory: Inventory, policy: Policy) -> Report {
  var report = Report(), known = Set<Request>(), opened = List<Tunnel>()
  for host in inventory.hosts() {
    faults.add_findings(config, policy, host, edit report)
    possible = cases.explore(host, answers => routes.follow(config, host, answers))
    opened.append(tunnels.opened_by(host, policy.groups_of(host), possible))
    for case in possible { add_known_hosts(case.outcome, edit known) }
  }

  for gateway in policy.gateways() { known.add(Request { name: gateway.host }) }

  tunnels.for_each_finding(opened, (finding, hosts) => report.add(finding, hosts))
  resolutions = resolve_all(config, known)
  shadowing.for_each_finding(resolutions, (finding, host) => report.add(finding, host))
  unused.add_notes(config.items, resolutions, edit report)
  report
}

// She can also log in to a jump host by its name alone. So its own User still counts as taking
// effect if every ProxyJump names another.
fn add_known_hosts(route: Route, edit known: Set<Request>) {
  for hop in route.hops {
    known.add(hop.request)
    known.add(Request { name: hop.name() })
  }
}

fn resolve_all(config: Config, requests: Set<Request>) -> List<Resolution> {
  var resolutions = List<Resolution>()
  for request in requests {
    possible = cases.explore(request.name, answers => resolve.resolve(config, request, answers))
    for case in take possible { resolutions.push(case.outcome) }
  }

  resolutions
}
