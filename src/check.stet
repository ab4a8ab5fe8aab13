// Runs every check over the inventory.
import ./config { Config }
import ./faults
import ./inventory { Inventory }
import ./known
import ./policy { Policy }
import ./report { Kind, Report }
import ./resolve { Request }
import ./routes
import ./shadowing
import ./tunnels { Tunnel }
import ./unused

pub fn check(config: Config, inventory: Inventory, policy: Policy) -> Report {
  var report = Report(), requests = Set<Request>(), opened = List<Tunnel>()
  for host in inventory.hosts() {
    faults.add_findings(config, policy, host, edit report)
    possible = routes.possible(config, host)
    opened.append(tunnels.opened_by(host, policy.groups_of(host), possible))
    known.add_hops(possible, edit requests)
  }

  for gateway in policy.gateways() { requests.add(Request { name: gateway.host }) }

  tunnels.add_findings(opened, edit report)
  resolutions = known.resolve_all(config, requests)
  shadowing.add_findings(resolutions, edit report)
  unused.add_notes(config.items, resolutions, edit report)
  report
}
