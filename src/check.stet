// Runs every check over the whole inventory, and shows what concerns the hosts in scope.
part harms

import ./cases { Answers, Case, agree, includes }
import ./config { Config }
import ./enforce { Enforcer }
import ./faults { has_fault }
import ./gateways { counts_as, passes, passes_by_either }
import ./inventory { Inventory }
import ./jumps { Jump }
import ./known { may_match, may_match_on_route, may_win }
import ./policy { Policy, Rule }
import ./report { Kind, Report }
import ./resolve { Request, Resolution }
import ./routes { Route }
import ./scope { Scope, choose }
import ./shadowing
import ./survey { Survey, is_known }
import ./syntax { Place }
import ./tunnels { Opening, Tunnel }
import ./unused

// However the conditions really turn out, the report has every fault of every route in scope.
spec fn tells_faults(
  config: Config,
  inventory: Inventory,
  policy: Policy,
  scope: Scope,
  report: Report,
) -> Bool {
  every host, _ in inventory.groups_by_host {
    if scope.has(host) {
      every real: Answers {
        any answers: Answers {
          agree(answers, real) and faults.is_told(config, policy, host, answers, report)
        }
      }
    }
  }
}

spec fn may_have_fault(
  config: Config,
  inventory: Inventory,
  policy: Policy,
  scope: Scope,
  kind: Kind,
  line: Place,
) -> Bool {
  any host, _ in inventory.groups_by_host {
    scope.has(host)
      and any answers: Answers { has_fault(config, policy, host, answers, kind, line) }
  }
}

spec fn concerns(config: Config, scope: Scope, line: Place) -> Bool {
  :only(hosts) = scope else return true
  any host in hosts { may_match_on_route(config, host, line) }
}

pub fn check(config: Config, inventory: Inventory, policy: Policy, scope: Scope) -> Report {
  claim if succeeds { tells_faults(config, inventory, policy, scope, result) }
  claim if succeeds {
    every kind: Kind {
      every line: Place {
        if kind is :loop | :bypass | :policy and result.flags(kind, line) {
          may_have_fault(config, inventory, policy, scope, kind, line)
        }
      }
    }
  }

  claim if succeeds {
    every line: Place {
      result.flags(:shadowed, line)
        == ((any request: Request {
          is_known(config, inventory, policy, request) and may_match(config, request, line)
        })
          and not (any request: Request {
            is_known(config, inventory, policy, request) and may_win(config, request, line)
          })
          and concerns(config, scope, line))
    }
  }

  claim if succeeds {
    Survey(config, inventory, policy) returns survey
      and (every at in 0..survey.opened.size {
        if scope.has(survey.opened[at].session.host) { tunnels.is_told(survey.opened, at, result) }
      })
      and every line: Place {
        if result.flags(:clash, line) { tunnels.has_clash_at(survey.opened, scope, line) }
      }
  }

  var report = check_routes(config, inventory, policy, scope)
  survey = Survey(config, inventory, policy)
  tunnels.add_findings(survey.opened, scope, edit report)
  resolutions = known.resolve_all(config, survey.known)
  check_shadowing(config, resolutions, scope, edit report)
  unused.add_notes(config.items, resolutions, edit report)
  report
}

fn check_routes(config: Config, inventory: Inventory, policy: Policy, scope: Scope) -> Report {
  claim if succeeds { tells_faults(config, inventory, policy, scope, result) }
  claim if succeeds {
    every kind: Kind {
      every line: Place {
        if result.flags(kind, line) { may_have_fault(config, inventory, policy, scope, kind, line) }
      }
    }
  }

  enforcer = Enforcer(config, policy)
  var report = Report()
  for host, _ in inventory.groups_by_host {
    invariant every done, _ in inventory.groups_by_host {
      if not _rest.has(done) and scope.has(done) {
        every real: Answers {
          any answers: Answers {
            agree(answers, real) and faults.is_told(config, policy, done, answers, report)
          }
        }
      }
    }

    faults.add_findings(enforcer, host, scope.has(host), edit report)
  }

  report
}

// Every known host has a say in whether a line is shadowed, or deleting it could change one that's
// out of scope.
fn check_shadowing(config: Config, resolutions: [Resolution], scope: Scope, edit report: Report) {
  claim if succeeds {
    every kind: Kind {
      every line: Place {
        report.flags(kind, line)
          == ((old report).flags(kind, line)
            or (kind == :shadowed
              and shadowing.is_shadowed(resolutions, line)
              and concerns(config, scope, line)))
      }
    }
  }

  shadowed = shadowing.find_shadowed(resolutions)
  shadowing.add_findings(resolutions, shadowed, is_shown: scope is :every_host, edit report)
  :only(hosts) = scope else return
  for next in hosts {
    invariant every kind: Kind {
      every line: Place {
        report.flags(kind, line)
          == ((old report).flags(kind, line)
            or (kind == :shadowed and shadowed.has(line) and any host in hosts {
              not _rest.has(host) and may_match_on_route(config, host, line)
            }))
      }
    }

    show_shadowed_on_routes(config, next, shadowed, edit report)
  }
}

fn show_shadowed_on_routes(config: Config, host: Str, shadowed: Set<Place>, edit report: Report) {
  claim if succeeds {
    every kind: Kind {
      every line: Place {
        report.flags(kind, line)
          == ((old report).flags(kind, line)
            or (kind == :shadowed
              and shadowed.has(line)
              and may_match_on_route(config, host, line)))
      }
    }
  }

  possible = routes.possible(config, host)
  for at, next in possible {
    invariant every kind: Kind {
      every line: Place {
        report.flags(kind, line)
          == ((old report).flags(kind, line)
            or (kind == :shadowed and shadowed.has(line) and any case in possible[..at] {
              any hop in case.outcome.hops { shadowing.matches(hop.choices, line) }
            }))
      }
    }

    shadowing.add_findings(next.outcome.hops, shadowed, is_shown: true, edit report)
  }
}
