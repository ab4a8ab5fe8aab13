// What must never happen to an engineer who trusts a report. These follow from the claims on
// `check`.
part of check

spec fn arrives_by_gateways(
  config: Config,
  policy: Policy,
  host: Str,
  route: Route,
  answers: Answers,
) -> Bool {
  not route.never_arrives() and every rule in policy.rules {
    if rule.hosts.has(host) and rule.demand is :gateway(gateways) {
      passes(config, gateways, rule.place, route, 0, answers)
    }
  }
}

// Rules 4 and 5: a check doesn't pass while a chosen host's route loops or avoids its gateway.
pub proof fn no_unsafe_route_passes(
  config: Config,
  inventory: Inventory,
  policy: Policy,
  scope: Scope,
  host: Text,
  real: Answers,
) {
  require inventory.groups_by_host.has(host) and scope.has(host)
  claim if check(config, inventory, policy, scope) returns report and report.problem_count() == 0 {
    any answers: Answers {
      agree(answers, real)
        and routes.follow(config, host, answers) returns route
        and arrives_by_gateways(config, policy, host, route, answers)
    }
  }

  if check(config, inventory, policy, scope) returns report and report.problem_count() == 0 {
    prove every answers: Answers {
      if faults.is_told(config, policy, host, answers, report)
          and routes.follow(config, host, answers) returns route {
        arrives_by_gateways(config, policy, host, route, answers)
      }
    } by {
      if routes.follow(config, host, answers) returns taken {
        prove every rule in policy.rules {
          not enforce.breaks(config, rule, taken, 0, answers)
        } by {
          if enforce.breaks(config, rule, taken, 0, answers) {
            prove has_fault(config, policy, host, answers, enforce.kind_of(rule), rule.place)
          }
        }
      }
    }
  }
}

// The route never names the gateway, and misses a machine on the gateway's own way in.
spec fn goes_elsewhere(config: Config, route: Route, gateway: Request, answers: Answers) -> Bool {
  opaque
  (every hop in route.hops { hop.request.name != gateway.name })
    and routes.follow_request(config, gateway, answers) returns own
    and any missed in own.hops {
      every hop in route.hops { hop.host_name() != missed.host_name() }
    }
}

// Rule 5: such a route is a bypass, whatever addresses its hops have.
pub proof fn no_lookalike_passes(enforcer: Enforcer, rule: Rule, route: Route, answers: Answers) {
  spec config = enforcer.config

  require rule.hosts.has(route.hops[0].request.name) and not route.never_arrives()
  require rule.demand is :gateway(gateways) and every jump in gateways {
    goes_elsewhere(config, route, Request.for_jump(jump, [], rule.place), answers)
  }

  claim if enforcer.finding(rule, route, 0, answers) returns found {
    found is some(finding) and finding.kind == :bypass
  }

  prove every gateway: resolve.Resolution {
    every at in 0..route.hops.size {
      if goes_elsewhere(config, route, gateway.request, answers) {
        not counts_as(config, route, at, gateway, answers)
      }
    }
  }
}

// `more` is the same Gateway line as `fewer`, with `added` anywhere among its gateways.
spec fn adds(fewer: Rule, added: Jump, more: Rule) -> Bool {
  identical(more, Rule { ..fewer, demand: more.demand })
    and fewer.demand is :gateway(before)
    and more.demand is :gateway(after)
    and every jump: Jump { after.has(jump) == (before.has(jump) or jump == added) }
}

// Rule 9: another gateway never makes a bypass, and hides one only if a hop counts as it.
pub proof fn another_gateway_does_no_harm(
  fewer: Rule,
  of_fewer: Enforcer,
  added: Jump,
  more: Rule,
  of_more: Enforcer,
  route: Route,
  at: Size,
  answers: Answers,
) {
  spec config = of_fewer.config

  require adds(fewer, added, more) and identical(of_more.config, config)
  require at < route.hops.size

  claim if of_fewer.finding(fewer, route, at, answers) returns was
      and of_more.finding(more, route, at, answers) returns now {
    (now is none) == (was is none or passes(config, [added], more.place, route, at, answers))
  }

  if fewer.demand is :gateway(before) and more.demand is :gateway(after) {
    passes_by_either(config, before, [added], after, more.place, route, at, answers)
  }
}

// It's one of the routes that a login to `host` may take.
spec fn may_take(config: Config, host: Str, route: Case<Route>) -> Bool {
  routes.possible(config, host) returns possible and any case in possible { identical(case, route) }
}

// Rule 2: she isn't told to delete a line that any hop of any of her routes gets a value from,
// whether or not its host is in scope.
pub proof fn no_used_line_is_shadowed(
  config: Config,
  inventory: Inventory,
  policy: Policy,
  scope: Scope,
  host: Text,
  route: Case<Route>,
  hop: Request,
  slot: Text,
) {
  require inventory.groups_by_host.has(host) and may_take(config, host, route)
  require any each in route.outcome.hops { each.request == hop }
  claim if check(config, inventory, policy, scope) returns report
      and resolve.possible(config, hop) returns ways {
    every way in ways {
      if way.outcome.choices.winner(slot) is some(used) { not report.flags(:shadowed, used.place) }
    }
  }

  prove is_known(config, inventory, policy, hop)

  if resolve.possible(config, hop) returns ways {
    prove every way in ways {
      if way.outcome.choices.winner(slot) is some(used) {
        shadowing.wins(way.outcome.choices, used.place)
      }
    }
  }
}

// These are two tunnels, of sessions that run together, that would take the same connection.
spec fn compete(policy: Policy, a: Text, first: Opening, b: Text, second: Opening) -> Bool {
  (a != b or first != second)
    and (a == b or any hosts in policy.together { hosts.has(a) and hosts.has(b) })
    and tunnels.overlap(first, second)
}

// Rule 6: if two logins that can both happen open tunnels that compete, she's told of a clash.
pub proof fn no_clash_is_missed(
  config: Config,
  inventory: Inventory,
  policy: Policy,
  scope: Scope,
  a: Text,
  x: Case<Route>,
  first: Opening,
  b: Text,
  y: Case<Route>,
  second: Opening,
) {
  require inventory.groups_by_host.has(a) and inventory.groups_by_host.has(b)
  require scope.has(a) or scope.has(b)
  require may_take(config, a, x) and may_take(config, b, y) and agree(x.answers, y.answers)
  require tunnels.opens(x.outcome, first) and tunnels.opens(y.outcome, second)
  require compete(policy, a, first, b, second)
  claim if check(config, inventory, policy, scope) returns report {
    any line: Place { report.flags(:clash, line) }
  }

  if check(config, inventory, policy, scope) returns _
      and Survey(config, inventory, policy) returns found {
    prove any at in 0..found.opened.size { stands_for(found.opened[at], a, x.answers, first) }
    prove any at in 0..found.opened.size { stands_for(found.opened[at], b, y.answers, second) }
    prove every at in 0..found.opened.size {
      every other in 0..found.opened.size {
        if stands_for(found.opened[at], a, x.answers, first)
            and stands_for(found.opened[other], b, y.answers, second) {
          tunnels.are_rivals(found.opened, at, other)
        }
      }
    }
  }
}

spec fn stands_for(tunnel: Tunnel, host: Str, answers: Answers, opening: Opening) -> Bool {
  tunnel.session.host == host
    and tunnel.opening == opening
    and includes(answers, tunnel.session.answers)
}

// Rule 6: a line is only said to clash if there are conditions under which it would.
pub proof fn no_clash_is_made_up(
  config: Config,
  inventory: Inventory,
  policy: Policy,
  scope: Scope,
  line: Place,
) {
  claim if check(config, inventory, policy, scope) returns report and report.flags(:clash, line) {
    any a: Tunnel {
      any b: Tunnel {
        a.opening.setting.place == line
          and inventory.groups_by_host.has(a.session.host)
          and inventory.groups_by_host.has(b.session.host)
          and (scope.has(a.session.host) or scope.has(b.session.host))
          and survey.is_opened(config, a)
          and survey.is_opened(config, b)
          and agree(a.session.answers, b.session.answers)
          and compete(policy, a.session.host, a.opening, b.session.host, b.opening)
      }
    }
  }
}

// Rule 12: choosing every host hides no problem, and adds none.
pub proof fn choosing_every_host_changes_no_problem(
  config: Config,
  inventory: Inventory,
  policy: Policy,
  words: List<Text>,
) {
  require every host, _ in inventory.groups_by_host { inventory.is_chosen(host, words) }
  claim if choose(words, inventory) returns scope
      and check(config, inventory, policy, :whole) returns whole {
    check(config, inventory, policy, scope) returns report
      and identical(report, whole.without_notes_about_no_host())
      and report.agrees_on_hosts(whole)
  }

  unfold check
  unfold finish
}
