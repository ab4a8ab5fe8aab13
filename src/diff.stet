// Compares the present configuration with a saved copy, for every host of the inventory.
import ./cases { Answers }
import ./changes { Change }
import ./config { Config }
import ./inventory { Inventory }
import ./report
import ./routes

pub type Comparison {
  changed: Set<Text> = Set(),
  hosts_by_change: Map<Change, List<Text>> = Map(),  // Each host comes with its conditions.
}

pub fn compare(saved: Config, present: Config, inventory: Inventory) -> Comparison {
  var comparison = Comparison {}
  for host, _ in inventory.groups_by_host { comparison.add_host(saved, present, host) }
  comparison
}

fn Comparison.add_host(edit self, saved: Config, present: Config, host: Str) {
  possible = cases.explore(host, answers => find(saved, present, host, answers))
  merged = cases.merge(possible)
  if not merged.is_empty() { @changed.add(host) }
  for case in merged {
    @hosts_by_change.get_or_insert(case.outcome, []).push(case.answers.qualify(host))
  }
}

fn find(saved: Config, present: Config, host: Str, answers: Answers) -> List<Change> {
  changes.between(routes.follow(saved, host, answers), routes.follow(present, host, answers))
}

pub fn Comparison.changed_count(self) -> Int { @changed.size }

pub fn Comparison.lines(self, host_count: Int, names_every_host: Bool) -> List<Text> {
  ranked = @hosts_by_change.map((change, hosts) => {
    (Int(change.kind), "{change.text}, for {report.list_hosts(hosts, names_every_host)}")
  })

  var lines = ranked.sorted().map(((_, line)) => line)
  compared = host_count.with_noun("host", "hosts")
  lines.push("Compared {compared}: {@changed_count().with_commas()} changed.")
  lines
}
