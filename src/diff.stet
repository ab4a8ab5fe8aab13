// Compares the present configuration with a saved copy, for each host in scope.
import ./cases { Answers, agree }
import ./changes { Change }
import ./config { Config }
import ./inventory { Inventory }
import ./report
import ./routes
import ./scope { Scope }

pub type Comparison {
  changed: Set<Text> = Set(),
  hosts_by_change: Map<Change, List<Text>> = Map(),  // Each host comes with its conditions.
}

// Under these answers both routes can be worked out, and `is_changed` says whether they differ.
spec fn turns_out(
  saved: Config,
  present: Config,
  host: Str,
  answers: Answers,
  is_changed: Bool,
) -> Bool {
  opaque
  routes.follow(saved, host, answers) returns was
    and routes.follow(present, host, answers) returns now
    and changes.differ(was, now) == is_changed
}

spec fn may_change(saved: Config, present: Config, host: Str) -> Bool {
  opaque
  any answers: Answers { turns_out(saved, present, host, answers, is_changed: true) }
}

spec fn never_changes(saved: Config, present: Config, host: Str) -> Bool {
  opaque
  every real: Answers {
    any answers: Answers {
      agree(answers, real) and turns_out(saved, present, host, answers, is_changed: false)
    }
  }
}

pub fn compare(saved: Config, present: Config, inventory: Inventory, scope: Scope) -> Comparison {
  // Rule 10: a host counts as changed exactly when it differs in some case.
  claim if succeeds {
    every host in result.changed {
      inventory.groups_by_host.has(host) and scope.has(host) and may_change(saved, present, host)
    }
  }

  claim if succeeds {
    every host, _ in inventory.groups_by_host {
      if scope.has(host) {
        result.changed.has(host) or never_changes(saved, present, host)
      }
    }
  }

  var comparison = Comparison {}
  for host, _ in inventory.groups_by_host {
    if scope.has(host) { comparison.add_host(saved, present, host) }
  }

  comparison
}

fn Comparison.add_host(edit self, saved: Config, present: Config, host: Str) {
  claim every other in old @changed { @changed.has(other) }
  claim if succeeds { @changed.has(host) or never_changes(saved, present, host) }
  claim every other in @changed {
    (old @changed).has(other) or (other == host and may_change(saved, present, host))
  }

  possible = cases.explore(host, answers => find(saved, present, host, answers))
  merged = cases.merge(possible)
  if not merged.is_empty() { @changed.add(host) }
  for case in merged {
    @hosts_by_change.get_or_insert(case.outcome, []).push(case.answers.qualify(host))
  }
}

fn find(saved: Config, present: Config, host: Str, answers: Answers) -> List<Change> {
  claim if succeeds {
    turns_out(saved, present, host, answers, is_changed: not result.is_empty())
  }

  changes.between(routes.follow(saved, host, answers), routes.follow(present, host, answers))
}

pub fn Comparison.changed_count(self) -> Int { @changed.size }

pub fn Comparison.lines(self, host_count: Str, names_every_host: Bool) -> List<Text> {
  ranked = @hosts_by_change.map((change, hosts) => {
    (Int(change.kind), "{change.text}, for {report.list_hosts(hosts, names_every_host)}")
  })

  var lines = ranked.sorted().map(((_, line)) => line)
  lines.push("Compared {host_count}: {@changed_count().with_commas()} changed.")
  lines
}

// She's never told that a host changed if she changed nothing.
pub proof fn no_change_is_made_up(config: Config, inventory: Inventory, scope: Scope) {
  claim if compare(config, config, inventory, scope) returns comparison {
    comparison.changed_count() == 0
  }

  prove every route: routes.Route { not changes.differ(route, route) } by {
    changes.no_route_differs_from_itself(route)
  }
}
