// Runs every check over the inventory.
import ./config { Config }
import ./enforce
import ./inventory { Inventory }
import ./loops
import ./policy { Policy }
import ./report { Report }
import ./resolve { Request, Resolution }
import ./routes
import ./shadowing
import ./tunnels { Session, Tunnel }

pub fn check(config: Config, inventory: Inventory, policy: Policy) -> Report {
  var report = Report(), known = KnownHosts {}, opened = List<Tunnel>()
  for host in inventory.hosts() {
    route = routes.follow(config, host)
    if loops.finding(route) is some(finding) { report.add(finding, host) }
    opened.append(tunnels.opened_by(Session { host, groups: policy.groups_of(host) }, route))
    for at, hop in route.hops {
      known.add(config, hop)
      for rule in policy.rules {
        if enforce.finding(config, rule, route, at) is some(finding) {
          report.add(finding, hop.name())
        }
      }
    }
  }

  tunnels.for_each_finding(opened, (finding, hosts) => report.add(finding, hosts))
  shadowing.for_each_finding(known.resolutions, (finding, host) => report.add(finding, host))
  report
}

// The inventory's hosts, and the jump hosts that their routes pass through.
type KnownHosts { resolutions: List<Resolution> = [], requests: Set<Request> = Set() }

// She can also log in to a jump host by its name alone. So its own User still counts as taking
// effect if every ProxyJump names another.
fn KnownHosts.add(edit self, config: Config, hop: Resolution) {
  if @requests.add(hop.request) { @resolutions.push(hop) }
  by_name = Request { name: hop.name() }
  if @requests.add(by_name) { @resolutions.push(resolve.resolve(config, by_name)) }
}
