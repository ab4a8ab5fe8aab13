// Runs every check over the inventory.
import ./config { Config }
import ./inventory { Inventory }
import ./report { Report }
import ./resolve
import ./shadowing

pub fn check(config: Config, inventory: Inventory) -> Report {
  var report = Report()
  known = inventory.hosts().map(host => resolve.resolve(config, resolve.Request { name: host }))
  shadowing.for_each_finding(known, (finding, host) => report.add(finding, host))
  report
}
