// Reports what's wrong with one host's route: a loop, a bypassed gateway or a broken Require.
import ./cases { Answers, Case, agree }
import ./config { Config }
import ./enforce { Enforcer, breaks, kind_of }
import ./loops
import ./policy { Policy, Rule }
import ./report { Entry, Finding, Kind, Report }
import ./routes { Route }
import ./syntax { Place }

spec fn is_breach(
  config: Config,
  rules: [Rule],
  route: Route,
  at: Int,
  answers: Answers,
  kind: Kind,
  line: Place,
) -> Bool {
  any rule in rules {
    kind_of(rule) == kind and rule.place == line and breaks(config, rule, route, at, answers)
  }
}

spec fn is_about(finding: Finding?, kind: Kind, line: Place) -> Bool {
  finding is some(found) and found.kind == kind and found.place == line
}

// The route to `host` has a fault of this kind, which belongs at this line.
pub spec fn has_fault(
  config: Config,
  policy: Policy,
  host: Str,
  answers: Answers,
  kind: Kind,
  line: Place,
) -> Bool {
  opaque

  claim if result { kind is :loop | :unfollowed | :bypass | :policy }

  routes.follow(config, host, answers) returns route
    and (is_about(loops.finding(route), kind, line) or any at in 0..route.hops.size {
      is_breach(config, policy.rules, route, at, answers, kind, line)
    })
}

// The route to `host` can be worked out, and the report has each of its faults.
pub spec fn is_told(
  config: Config,
  policy: Policy,
  host: Str,
  answers: Answers,
  report: Report,
) -> Bool {
  // Only `returns _` rules out a panic, which a proof needs before it can use `follow`'s claims.
  routes.follow(config, host, answers) returns _
    and routes.follow(config, host, answers) returns route
    and (not route.never_arrives() or any line: Place { report.flags(:loop, line) })
    and every kind: Kind {
      every line: Place {
        if has_fault(config, policy, host, answers, kind, line) { report.flags(kind, line) }
      }
    }
}

// However the conditions really turn out, the report has each of the host's faults.
pub spec fn are_told(config: Config, policy: Policy, host: Str, report: Report) -> Bool {
  every real: Answers {
    any answers: Answers {
      agree(answers, real) and is_told(config, policy, host, answers, report)
    }
  }
}

spec fn is_fault_of(config: Config, policy: Policy, host: Str, entry: Entry) -> Bool {
  entry.hosts is [only] and only == host and any answers: Answers {
    has_fault(config, policy, host, answers, entry.finding.kind, entry.finding.place)
  }
}

pub fn of_host(enforcer: Enforcer, host: Str) -> List<Entry> {
  spec config = enforcer.config
  spec policy = enforcer.policy
  claim if succeeds {
    every report: Report {
      if report.tells(result, host) { are_told(config, policy, host, report) }
    }
  }

  claim if succeeds {
    every entry in result { is_fault_of(config, policy, host, entry) }
  }

  possible = cases.explore(host, answers => find(enforcer, host, answers))
  entries = cases.merge(possible).map(case => {
    (finding, name) = case.outcome
    Entry { finding, subject: case.answers.qualify(name), hosts: [host] }
  })

  prove every case in possible {
    every kind: Kind {
      every line: Place {
        if lists(case.outcome, kind, line) {
          any entry in entries { entry.is_about(kind, line) and entry.hosts.has(host) }
        }
      }
    }
  }

  entries
}

spec fn lists(findings: [(Finding, Text)], kind: Kind, line: Place) -> Bool {
  any (finding, _) in findings { finding.kind == kind and finding.place == line }
}

// Returns each finding with the name of the host that it's about.
fn find(enforcer: Enforcer, host: Str, answers: Answers) -> List<(Finding, Text)> {
  spec config = enforcer.config
  spec policy = enforcer.policy
  claim if succeeds { routes.follow(config, host, answers) returns _ }
  claim if succeeds {
    routes.follow(config, host, answers) returns route
      and (not route.never_arrives() or any line: Place { lists(result, :loop, line) })
  }

  claim if succeeds {
    every kind: Kind {
      every line: Place {
        lists(result, kind, line) == has_fault(config, policy, host, answers, kind, line)
      }
    }
  }

  route = routes.follow(enforcer.config, host, answers)
  var findings = List<(Finding, Text)>()
  if loops.finding(route) is some(finding) { findings.push((finding, host)) }
  for next in 0..route.hops.size {
    invariant every kind: Kind {
      every line: Place {
        lists(findings, kind, line)
          == (is_about(loops.finding(route), kind, line) or any at in 0..next {
            is_breach(config, policy.rules, route, at, answers, kind, line)
          })
      }
    }

    add_breaches(enforcer, route, next, answers, edit findings)
  }

  findings
}

fn add_breaches(
  enforcer: Enforcer,
  route: Route,
  at: Size,
  answers: Answers,
  edit findings: List<(Finding, Text)>,
) {
  claim if succeeds {
    every kind: Kind {
      every line: Place {
        lists(findings, kind, line)
          == (lists(old findings, kind, line)
            or is_breach(enforcer.config, enforcer.policy.rules, route, at, answers, kind, line))
      }
    }
  }

  rules = enforcer.policy.rules
  for next, rule in rules {
    invariant every kind: Kind {
      every line: Place {
        lists(findings, kind, line)
          == (lists(old findings, kind, line)
            or is_breach(enforcer.config, rules[..next], route, at, answers, kind, line))
      }
    }

    if enforcer.finding(rule, route, at, answers) is some(finding) {
      findings.push((finding, route.hops[at].name()))
    }
  }
}
