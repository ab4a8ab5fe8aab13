// Runs every check over the inventory.
part harms

import ./cases { Answers, Case, agree, includes }
import ./config { Config }
import ./enforce
import ./faults { has_fault }
import ./inventory { Inventory }
import ./known { may_match, may_win }
import ./policy { Policy, Rule }
import ./report { Kind, Report }
import ./resolve { Request }
import ./routes { Route }
import ./shadowing
import ./survey { Survey, is_known }
import ./syntax { Place }
import ./tunnels { Opening, Tunnel }
import ./unused

// However the conditions really turn out, the report has every fault of every host's route.
spec fn tells_faults(config: Config, inventory: Inventory, policy: Policy, report: Report) -> Bool {
  every host, _ in inventory.groups_by_host {
    every real: Answers {
      any answers: Answers {
        agree(answers, real) and faults.is_told(config, policy, host, answers, report)
      }
    }
  }
}

spec fn may_have_fault(
  config: Config,
  inventory: Inventory,
  policy: Policy,
  kind: Kind,
  line: Place,
) -> Bool {
  any host, _ in inventory.groups_by_host {
    any answers: Answers { has_fault(config, policy, host, answers, kind, line) }
  }
}

pub fn check(config: Config, inventory: Inventory, policy: Policy) -> Report {
  claim if succeeds { tells_faults(config, inventory, policy, result) }
  claim if succeeds {
    every kind: Kind {
      every line: Place {
        if kind is :loop | :bypass | :policy and result.flags(kind, line) {
          may_have_fault(config, inventory, policy, kind, line)
        }
      }
    }
  }

  claim if succeeds {
    every line: Place {
      result.flags(:shadowed, line)
        == ((any request: Request {
          is_known(config, inventory, policy, request) and may_match(config, request, line)
        })
          and not (any request: Request {
            is_known(config, inventory, policy, request) and may_win(config, request, line)
          }))
    }
  }

  claim if succeeds {
    Survey(config, inventory, policy) returns survey
      and (every at in 0..survey.opened.size { tunnels.is_told(survey.opened, at, result) })
      and every line: Place {
        if result.flags(:clash, line) { tunnels.has_clash_at(survey.opened, line) }
      }
  }

  var report = check_routes(config, inventory, policy)
  survey = Survey(config, inventory, policy)
  tunnels.add_findings(survey.opened, edit report)
  resolutions = known.resolve_all(config, survey.known)
  shadowing.add_findings(resolutions, edit report)
  unused.add_notes(config.items, resolutions, edit report)
  report
}

fn check_routes(config: Config, inventory: Inventory, policy: Policy) -> Report {
  claim if succeeds { tells_faults(config, inventory, policy, result) }
  claim if succeeds {
    every kind: Kind {
      every line: Place {
        if result.flags(kind, line) { may_have_fault(config, inventory, policy, kind, line) }
      }
    }
  }

  var report = Report()
  for host, _ in inventory.groups_by_host { faults.add_findings(config, policy, host, edit report) }
  report
}
