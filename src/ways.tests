import ./enforce { Enforcer }
import ./gateways { gateway_report }
import ./helpers { config_of, report_of }
import ./jumps { Jump }
import ./policy { Policy, Rule }
import ./syntax { Place }

const lookups = "Host *; CanonicalizeHostname yes; CanonicalDomains a.example b.example c.example"
const seven_gateways = "Hosts @prod; Gateway gate1 gate2 gate3 gate4 gate5 gate6 gate7"

test "allowing more gateways doesn't get a sound configuration refused" {
  hosts = List.filled_by(50, n => "db{n + 1}.prod prod").join(";")
  expect report_of("Host *.prod; ProxyJump gate1; {lookups}", hosts, seven_gateways)
    == "Checked 50 hosts: 0 problems."
}

test "a host that bypasses many gateways is reported, and not refused" {
  config = "Host db1.prod; ProxyJump gate7; Host db2.prod; ProxyJump other; {lookups}"
  expect report_of(config, "db1.prod prod; db2.prod prod", seven_gateways) == """
    policy:2: bypass: the route must pass through gate1 or gate2 or gate3 or gate4 or gate5 or gate6 or gate7
      it goes through other, by ProxyJump other (config:4), for db2.prod
    Checked 2 hosts: 1 problem.
    """
}

test "gateways that only share a hop's address don't get a configuration refused" {
  var config = "Host db1; ProxyJump edge7,10.0.0.5; Host db2; ProxyJump side,10.0.0.5"
  for n in 1..=7 {
    config.add("; Host gate{n}; HostName 10.0.0.5; ProxyJump edge{n}")
  }

  expect report_of("{config}; {lookups}", "db1 prod; db2 prod", seven_gateways).ends_with(
    "gate7\n  it goes through side -> 10.0.0.5, by ProxyJump side,10.0.0.5 (config:4), for db2\nChecked 2 hosts: 1 problem."
  )
}

test "a gateway whose own route has too many cases is ruled out by the start of that route" {
  var config = "Host db; ProxyJump {each("other", "alias", "side,alias")}; "
    + "Host alias gate; HostName 10.0.0.5; Host gate; ProxyJump far,edge"
  for n in 0..13 { config.add("; Match host far exec test{n}") }
  expect gateway_report(config).starts_with("policy:2: bypass")
}

test "a gateway's own route is followed only as far as 4,096 cases allow" {
  var config = "Host db; ProxyJump side,edge,alias; Host alias gate; HostName 10.0.0.5; "
    + "Host gate; ProxyJump far,edge; Match originalhost gate exec away"
  for n in 0..11 { config.add("; Match host far exec test{n}") }
  expect gateway_report(config).starts_with("policy:2: bypass")
  expect gateway_report("{config}; Match host far exec last") fails syntax.Invalid { .. }
}

type Machine = db | alias | gate | spare | edge

table Condition | text: Str {
  always        | ""
  on_vpn        | "exec vpn"
  off_vpn       | "!exec vpn"
  if_up         | "exec up-%n"
  as_bo         | "user bo"
}

table Change | text: Str {
  private    | "HostName 10.0.0.5"
  as_gate    | "HostName gate"
  port       | "Port 2"
  direct     | "ProxyJump none"
  by_alias   | "ProxyJump alias"
  by_gate    | "ProxyJump gate"
  by_edge    | "ProxyJump edge"
  by_list    | "ProxyJump edge,bo@alias"
  by_command | "ProxyCommand connect %h"
  lookup     | "CanonicalizeHostname always; CanonicalDomains lab"
}

type Blocks = List<(Machine?, Condition, Change)> where it.size <= 8

// Unless the drawn blocks say otherwise, db goes through a machine with both gateways' address.
fn drawn_config(blocks: Blocks) -> Config {
  lines = blocks.map(((machine, condition, change)) => {
    "Match originalhost {machine?.name else "*"} {condition.text}; {change.text}"
  })

  rest =
    "Host db; ProxyJump alias; Host alias gate spare; HostName 10.0.0.5; Host spare; ProxyJump edge"
  config_of("{lines.join(";")}; {rest}")
}

fn way_of(hops: [Resolution]) -> List<Text> { hops.map(hop => "{hop.host_name()}:{hop.port()}") }

// A slow model of README.md's rule, which works out both routes in full, in every case.
fn model_passes(config: Config, gateway: Jump) -> List<Case<Bool>> {
  request = Request.for_jump(gateway, [], Place { file: "policy", line: 2 })
  cases.explore("db", answers => {
    route = routes.follow(config, "db", answers)
    own = routes.follow_request(config, request, answers)
    for at, hop in route.hops {
      is_named = hop.name() == gateway.host and way_of(route.hops)[at] == way_of(own.hops)[0]
      are_followed = route.end is :direct and own.end is :direct
      if is_named or (are_followed and way_of(route.hops[at..]) == way_of(own.hops)) { return true }
    }

    false
  })
}

// Each case of db's, and whether it's reported as a bypass, unless its route loops.
fn bypasses(config: Config, gateways: [Jump]) -> List<Case<Bool?>> {
  place = Place { file: "policy", line: 2 }
  rule = Rule { place, hosts: Set.of(["db"]), demand: :gateway(gateways) }
  policy = Policy { rules: [copy rule] }
  enforcer = Enforcer(config, policy)
  cases.explore("db", answers => {
    route = routes.follow(config, "db", answers)
    found = enforcer.finding(rule, route, 0, answers)
    if route.never_arrives() { none } else { some(found is not none) }
  })
}

test "a gateway that no hop could count as adds no case, and each case is judged rightly" (
  blocks: Blocks,
) {
  config = drawn_config(blocks)
  gateways: List<Jump> = [
    Jump { host: "spare" },
    Jump { host: "gate", port: 2 },
    Jump { host: "gate" },
    Jump { host: "edge", user: "bo" },
  ]
  judged = bypasses(config, gateways)
  useful = gateways.filter(gateway => model_passes(config, gateway).any(case => case.outcome))
  expect judged == bypasses(config, useful)

  models = useful.map(gateway => model_passes(config, gateway))
  for case in judged {
    is_bypass = case.outcome else continue
    verdicts = models.map(model => model.filter(it => it.answers.agrees_with(case.answers)))
    if is_bypass {
      expect verdicts.all(list => list.all(it => not it.outcome))
    } else {
      expect verdicts.any(list => list.all(it => it.outcome))
    }
  }
}
