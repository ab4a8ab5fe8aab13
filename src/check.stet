// Runs every check over the whole inventory, and shows what concerns the hosts in scope.
part harms

import ./cases { Answers, Case, agree, includes }
import ./config { Config }
import ./enforce { Enforcer }
import ./faults { has_fault }
import ./gateways { counts_as, passes, passes_by_either }
import ./inventory { Inventory }
import ./jumps { Jump }
import ./known { may_match, may_match_on_route, may_win }
import ./policy { Policy, Rule }
import ./report { Entry, Kind, Report }
import ./resolve { Request, Resolution }
import ./routes { Route }
import ./scope { Scope, choose }
import ./shadowing
import ./survey { Survey, is_known }
import ./syntax { Place }
import ./tunnels { Opening, Tunnel }
import ./unused

// However the conditions really turn out, the report has every fault of every route in scope.
spec fn tells_faults(
  config: Config,
  inventory: Inventory,
  policy: Policy,
  scope: Scope,
  report: Report,
) -> Bool {
  every host, _ in inventory.groups_by_host {
    if scope.has(host) {
      every real: Answers {
        any answers: Answers {
          agree(answers, real) and faults.is_told(config, policy, host, answers, report)
        }
      }
    }
  }
}

spec fn may_have_fault(
  config: Config,
  inventory: Inventory,
  policy: Policy,
  scope: Scope,
  kind: Kind,
  line: Place,
) -> Bool {
  any host, _ in inventory.groups_by_host {
    scope.has(host)
      and any answers: Answers { has_fault(config, policy, host, answers, kind, line) }
  }
}

spec fn concerns(config: Config, scope: Scope, line: Place) -> Bool {
  :only(hosts) = scope else return true
  any host in hosts { may_match_on_route(config, host, line) }
}

pub fn check(config: Config, inventory: Inventory, policy: Policy, scope: Scope) -> Report {
  claim if succeeds { tells_faults(config, inventory, policy, scope, result) }
  claim if succeeds {
    every kind: Kind {
      every line: Place {
        if kind is :loop | :bypass | :policy and result.flags(kind, line) {
          may_have_fault(config, inventory, policy, scope, kind, line)
        }
      }
    }
  }

  claim if succeeds {
    every line: Place {
      result.flags(:shadowed, line)
        == ((any request: Request {
          is_known(config, inventory, policy, request) and may_match(config, request, line)
        })
          and not (any request: Request {
            is_known(config, inventory, policy, request) and may_win(config, request, line)
          })
          and concerns(config, scope, line))
    }
  }

  claim if succeeds { Survey(config, inventory, policy) returns _ }
  claim if succeeds {
    Survey(config, inventory, policy) returns survey
      and (every at in 0..survey.opened.size {
        if scope.has(survey.opened[at].session.host) { tunnels.is_told(survey.opened, at, result) }
      })
      and every line: Place {
        if result.flags(:clash, line) { tunnels.has_clash_at(survey.opened, scope, line) }
      }
  }

  var reports = check_routes(config, inventory, policy, scope.singled_out())
  survey = Survey(config, inventory, policy)
  clashes = tunnels.find_clashes(survey.opened)
  reports.add(clashes)
  report = finish(reports, config, known.resolve_all(config, survey.known), scope)
  prove every host: Text {
    if scope.has(host) { report.tells(clashes, host) }
  }

  report
}

// The whole report is made even if --only wants just a part of it, since it gives that its order.
data Reports { whole: Report, part: Report, part_scope: Scope }

fn Reports.add(edit self, entries: [Entry]) {
  @whole.add_in_scope(entries, :whole)
  @part.add_in_scope(entries, @part_scope)
}

spec fn tells_just_faults(
  config: Config,
  inventory: Inventory,
  policy: Policy,
  scope: Scope,
  report: Report,
) -> Bool {
  every kind: Kind {
    every line: Place {
      if report.flags(kind, line) { may_have_fault(config, inventory, policy, scope, kind, line) }
    }
  }
}

fn check_routes(
  config: Config,
  inventory: Inventory,
  policy: Policy,
  part_scope: Scope,
) -> Reports {
  claim if succeeds { identical(result.part_scope, part_scope) }
  claim if succeeds {
    tells_faults(config, inventory, policy, :whole, result.whole)
  }

  claim if succeeds {
    tells_faults(config, inventory, policy, part_scope, result.part)
  }

  claim if succeeds {
    tells_just_faults(config, inventory, policy, :whole, result.whole)
  }

  claim if succeeds {
    tells_just_faults(config, inventory, policy, part_scope, result.part)
  }

  enforcer = Enforcer(config, policy)
  var reports = Reports { whole: Report(), part: Report(), part_scope }
  for host, _ in inventory.groups_by_host {
    invariant identical(reports.part_scope, part_scope)
    invariant every done, _ in inventory.groups_by_host {
      _rest.has(done) or faults.are_told(config, policy, done, reports.whole)
    }

    invariant every done, _ in inventory.groups_by_host {
      if not _rest.has(done) and part_scope.has(done) {
        faults.are_told(config, policy, done, reports.part)
      }
    }

    invariant tells_just_faults(config, inventory, policy, :whole, reports.whole)
    invariant tells_just_faults(config, inventory, policy, part_scope, reports.part)

    entries = faults.of_host(enforcer, host)
    reports.add(entries)
    prove reports.whole.tells(entries, host)
    prove if part_scope.has(host) { reports.part.tells(entries, host) }
  }

  reports
}

// Adds the shadowed lines and the notes, and returns the report that the scope asks for.
fn finish(
  take reports: Reports,
  config: Config,
  resolutions: [Resolution],
  scope: Scope,
) -> Report {
  claim if succeeds {
    every kind: Kind {
      every line: Place {
        if kind is not :unmatched | :ignored {
          result.flags(kind, line)
            == ((if scope is :only(_) {
              (old reports).part.flags(kind, line)
            } else {
              (old reports).whole.flags(kind, line)
            })
              or (kind == :shadowed
                and shadowing.is_shadowed(resolutions, line)
                and concerns(config, scope, line)))
        }
      }
    }
  }

  // Every known host has a say in whether a line is shadowed, or deleting it could change one
  // that's out of scope.
  shadowed = shadowing.find_shadowed(resolutions)
  var whole = take reports.whole, part = take reports.part
  shadowing.add_findings(resolutions, shadowed, edit whole)
  unused.add_notes(config.items, resolutions, edit whole)
  match scope {
    :whole => whole
    :every_host => whole.without_notes_about_no_host()
    :only(hosts) => {
      add_shadowed_on_routes(config, hosts, shadowed, edit part)
      part.in_order_of(whole)
    }
  }
}

// A jump host counts only as these hosts' routes reach it.
fn add_shadowed_on_routes(
  config: Config,
  hosts: Set<Text>,
  shadowed: Set<Place>,
  edit report: Report,
) {
  claim if succeeds {
    every kind: Kind {
      every line: Place {
        report.flags(kind, line)
          == ((old report).flags(kind, line)
            or (kind == :shadowed
              and shadowed.has(line)
              and any host in hosts { may_match_on_route(config, host, line) }))
      }
    }
  }

  for next in hosts {
    invariant every kind: Kind {
      every line: Place {
        report.flags(kind, line)
          == ((old report).flags(kind, line)
            or (kind == :shadowed and shadowed.has(line) and any host in hosts {
              not _rest.has(host) and may_match_on_route(config, host, line)
            }))
      }
    }

    add_shadowed_for_host(config, next, shadowed, edit report)
  }
}

fn add_shadowed_for_host(config: Config, host: Str, shadowed: Set<Place>, edit report: Report) {
  claim if succeeds {
    every kind: Kind {
      every line: Place {
        report.flags(kind, line)
          == ((old report).flags(kind, line)
            or (kind == :shadowed
              and shadowed.has(line)
              and may_match_on_route(config, host, line)))
      }
    }
  }

  possible = routes.possible(config, host)
  for at, next in possible {
    invariant every kind: Kind {
      every line: Place {
        report.flags(kind, line)
          == ((old report).flags(kind, line)
            or (kind == :shadowed and shadowed.has(line) and any case in possible[..at] {
              any hop in case.outcome.hops { shadowing.matches(hop.choices, line) }
            }))
      }
    }

    shadowing.add_findings(next.outcome.hops, shadowed, edit report)
  }
}
