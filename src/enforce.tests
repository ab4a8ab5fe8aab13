import ./cases { Case }
import ./helpers { config_of, report_of }
import ./resolve { Request }

const clean = "Checked 1 host: 0 problems."

fn gateway_report(config: Str) -> Text { report_of(config, "db prod", "Hosts @prod; Gateway gate") }

fn bypass(detail: Str) -> Text {
  """
    policy:2: bypass: the route must pass through gate
      {detail}, for db
    Checked 1 host: 1 problem.
    """
}

test "the gateway may be anywhere on the route, and under an alias with the same way in" {
  route = each(
    "ProxyJump gate",
    "ProxyJump outer,bo@gate,inner",
    "ProxyJump inner; Host inner; ProxyJump gate",
    "ProxyJump GATE.example",
    "ProxyJump alias; Host alias; HostName gate.example",
    "ProxyCommand ssh -W %h:%p gate",
  )
  expect gateway_report("Host gate; HostName gate.example; Host db; {route}") == clean
}

test "a gateway's address may be spelled in any way" {
  config = "Host gate; HostName 10.0.0.1; Host db; ProxyJump"
  expect gateway_report("{config} 10.1") == clean
  expect gateway_report("{config} 010.0.0.1").starts_with("policy:2: bypass")  // This is 8.0.0.1.
}

test "a bypass names the line that causes it" {
  expect gateway_report("") == bypass("it's direct, with no ProxyJump")
  expect gateway_report("Host db; ProxyJump none")
    == bypass("it's direct, by ProxyJump none (config:2)")
  expect gateway_report("Host db; ProxyJump a,b")
    == bypass("it goes through a -> b, by ProxyJump a,b (config:2)")
}

test "a later jump host's own ProxyJump doesn't count, since ssh doesn't use it" {
  expect gateway_report("Host db; ProxyJump a,b; Host b; ProxyJump gate")
    == bypass("it goes through a -> b, by ProxyJump a,b (config:2)")
}

test "another port may be another machine" {
  expect gateway_report("Host db; ProxyJump gate:2")
    == bypass("it goes through gate, by ProxyJump gate:2 (config:2)")
  expect report_of("Host db; ProxyJump gate:2", "db", "Hosts db; Gateway gate gate:2") == clean
}

test "a route that can't be followed to the gateway, or that loops, doesn't pass" {
  expect gateway_report("Host db; ProxyCommand nc -x gate %h %p")
    .contains("it goes through an unknown command, by ProxyCommand nc -x gate %h %p (config:2)")
  expect gateway_report("ProxyJump other").ends_with("1 problem.")
}

test "a production host that's used as a jump host needs its gateway too" {
  config = "Host db; ProxyJump gate; Host lab; ProxyJump side,db,gate"
  expect report_of(config, "db prod; lab", "Hosts @prod; Gateway gate") == """
    policy:2: bypass: the route must pass through gate
      it goes through side, by ProxyJump side (config:4), for db
    Checked 2 hosts: 1 problem.
    """
}

test "a gateway needn't pass itself, and other hosts needn't pass it" {
  expect report_of("", "gate prod; lab", "Hosts @prod; Gateway gate")
    == "Checked 2 hosts: 0 problems."
}

test "each Gateway line has to be met" {
  report = report_of("Host db; ProxyJump gate", "db", "Hosts db; Gateway gate; Gateway inner")
  expect report.starts_with("policy:3: bypass") and report.ends_with("1 problem.")
}

test "a required value is compared as it's written, unless it's yes or no" {
  expect report_of("User Ops", "db", "Hosts db; Require User ops").ends_with("1 problem.")
  expect report_of("Compression TRUE", "db", "Hosts db; Require Compression yes") == clean
}

test "a required value may have several words" {
  policy = "Hosts db; Require RekeyLimit 1G 1h"
  expect report_of("RekeyLimit 1G 1h", "db", policy) == clean
  expect report_of("RekeyLimit 1G", "db", policy).ends_with("1 problem.")
}

test "a required option has to be set, to that value and no other" {
  config = "Host a; ForwardAgent False; Host b; ForwardAgent yes; Host d; ForwardAgent /agent; "
    + "Host b d; ForwardAgent no"
  expect report_of(config, "a; b; c; d", "Hosts *; Require ForwardAgent no") == """
    policy:2: policy: ForwardAgent must be no
      it's yes (config:4), for b
      it isn't set, for c
      it's /agent (config:6), for d
    Checked 4 hosts: 1 problem.
    """
}

test "a Match line's single quotes are part of its pattern, so the host goes direct" {
  expect gateway_report("Match host 'db'; ProxyJump gate").starts_with("policy:2: bypass")
  expect gateway_report(`Match host "db"; ProxyJump gate`) == clean
}

test "a flag in a ProxyCommand can break a jump host's rule" {
  config = "Host db; ProxyCommand ssh -A -W %h:%p gate; Host *; ForwardAgent no"
  expect report_of(config, "db; gate", "Hosts *; Require ForwardAgent no") == """
    policy:2: policy: ForwardAgent must be no
      it's yes (config:2), for gate
    Checked 2 hosts: 1 problem.
    """
}

test "an -o can break a jump host's rule, or take it away from the gateway" {
  command = "ssh -o BatchMode=yes -oForwardAgent=yes -o ForwardAgent=no -W %h:%p gate"
  config = "Host db; ProxyCommand {command}; Host *; ForwardAgent no"
  expect report_of(config, "db; gate", "Hosts *; Gateway gate; Require ForwardAgent no") == """
    policy:3: policy: ForwardAgent must be no
      it's yes (config:2), for gate
    Checked 2 hosts: 1 problem.
    """
  expect gateway_report(
    "Host db; ProxyCommand ssh -W %h:%p -o {each("HostName=other", "Port=2")} gate"
  ).starts_with("policy:2: bypass")
}

test "a character that can't be seen doesn't hide a bypass" {
  config =
    each("Host db\u{0}; ProxyJump none; Host db; ProxyJump gate", "Host \u{c}db; ProxyJump gate")
  expect report_of(config, "db", "Hosts db; Gateway gate") fails syntax.Invalid { .. }
}

const two_sites = """
  Host gate-eu; HostName 10.0.0.5; ProxyJump edge-eu
  Host gate-us; HostName 10.0.0.5; ProxyJump edge-us
  """

test "a machine at the gateway's address, behind another jump host, isn't the gateway" {
  config = "Host db1; ProxyJump gate-us; Host db2; ProxyJump edge-eu,10.0.0.5; "
    + "Host db3; ProxyJump spare-eu,gate-eu; {two_sites}"
  expect report_of(config, "db1; db2; db3", "Hosts db*; Gateway gate-eu") == """
    policy:2: bypass: the route must pass through gate-eu
      it goes through edge-us -> gate-us, by ProxyJump gate-us (config:2), for db1
    Checked 3 hosts: 1 problem.
    """
}

fn passes_eu(config: Str, gateways: Str = "gate-eu") -> Bool {
  not report_of("Host db; {config}; {two_sites}", "db", "Hosts db; Gateway {gateways}")
    .contains("bypass")
}

test "under another name, a hop needs the gateway's whole way in, by HostName and port" {
  expect passes_eu("ProxyJump bo@alias,10.5; Host alias; HostName EDGE-eu")
  expect passes_eu("ProxyJump 10.5; Host 10.5; ProxyCommand ssh edge-eu nc %h %p")
  for way in ["", "edge-eu:2,", "outer,edge-eu,", "edge-eu,inner,"] {
    expect not passes_eu("ProxyJump {way}10.0.0.5")
  }

  expect not passes_eu("ProxyJump b,a,10.0.0.5; Host gate-eu; ProxyJump a,b")
  expect not passes_eu("HostName 10.0.0.5; ProxyJump edge-us")
  expect passes_eu("HostName 10.0.0.5; ProxyJump edge-eu")
}

test "only the gateway's name will do if either way in can't be followed to its start" {
  start = each(
    "Host edge-eu; ProxyCommand connect %h",
    "Match user bo; ProxyCommand connect %h",
    "Match host edge-eu user ann; ProxyCommand connect %h",
    "Match host edge-eu user ann; ProxyJump edge-eu",
  )
  expect not passes_eu("ProxyJump bo@edge-eu,10.0.0.5; {start}")
  expect passes_eu("ProxyJump bo@edge-eu,gate-eu; {start}")
}

test "a name counts only with its own gateway's address" {
  expect passes_eu("ProxyJump gate-us", "gate-eu gate-us")
  expect not passes_eu("ProxyJump gate-us", "gate-eu gate-us:2")
}

test "a gateway's own way in is that of the user that the policy gives it" {
  config = "ProxyJump gate-us; Match user bo; ProxyJump edge-us"
  expect passes_eu(config, "bo@gate-eu") and not passes_eu(config)
}

test "the two ways in are compared under the same conditions" {
  config = "Host db; ProxyJump alias; Host alias; HostName gate; Match exec away originalhost"
  expect gateway_report("{config} gate,alias; ProxyJump edge") == clean
  expect gateway_report("{config} gate; ProxyJump edge")
    .contains("for db (if exec \"away\" succeeds)\n")
}

test "a gateway's own route isn't tried if a hop has its name" {
  var config =
    "Host db; ProxyJump side,gate,inner,alias; Host alias; HostName gate; Host gate; ProxyJump edge"
  for n in 0..13 { config.add("; Match host edge exec test{n}") }
  expect gateway_report(config).ends_with("0 problems, 13 notes.")
}

test "two files don't meet a rule that requires one with a blank in its name" {
  config = "Host db1; UserKnownHostsFile '/home/Ann Lee/known_hosts'; "
    + "Host db2; UserKnownHostsFile /home/Ann Lee/known_hosts"
  policy = `Hosts @prod; Require UserKnownHostsFile "/home/Ann Lee/known_hosts"`
  expect report_of(config, "db1 prod; db2 prod", policy) == """
    policy:2: policy: UserKnownHostsFile must be "/home/Ann Lee/known_hosts"
      it's /home/Ann Lee/known_hosts (config:4), for db2
    Checked 2 hosts: 1 problem.
    """
}

test "a required command keeps its quotes" {
  config = """
    Host db1; ProxyCommand sh -c "aws ssm start-session --target %h"
    Host db2; ProxyCommand sh -c aws ssm start-session --target %h
    Host *; RemoteCommand tmux new -s "ops #1"
    """
  policy = """
    Hosts @prod
    Require ProxyCommand sh -c "aws ssm start-session --target %h"   # No open ports.
    Require RemoteCommand tmux new -s "ops #1"
    """
  expect report_of(config, "db1 prod; db2 prod", policy) == """
    policy:2: policy: ProxyCommand must be sh -c "aws ssm start-session --target %h"
      it's sh -c aws ssm start-session --target %h (config:4), for db2
    config:2: unfollowed: a route is only followed up to this command
      by ProxyCommand sh -c "aws ssm start-session --target %h" (config:2), for db1
    config:4: unfollowed: a route is only followed up to this command
      by ProxyCommand sh -c aws ssm start-session --target %h (config:4), for db2
    Checked 2 hosts: 1 problem, 2 notes.
    """
}

test "a required command is met by just that text, up to the policy's comment" {
  option = each("ProxyCommand", "RemoteCommand", "LocalCommand", "KnownHostsCommand")
  (start, end) = each(
    ("Require {option} ", ""),
    ("require=\"{option.lower_ascii()}\" \t ", " \t # it's \"so"),
    ("Require '{option}'\t", "\t#"),
  )
  commands = [
    "a",
    "a b",
    "a  b",
    "a\tb",
    `a\ b`,
    `a "b"`,
    `a 'b'`,
    `"a b"`,
    `a ""`,
    "a#b",
    `a\ #b`,
    `a "b #c"`,
    `a 'b #c' d`,
    `a "b\" #c"`,
    `a "it's #c"`,
    `é \"b`,
    "none",
    `"none"`,
    "true",
    "yes",
  ]
  for required in commands {
    for command in commands {
      report = report_of("{option} {command}", "db", "Hosts db; {start}{required}{end}")
      if command == required {
        expect not report.contains(": policy: ")
      } else {
        expect report.contains("{option} must be {required}\n  it's {command} (config:1)")
      }
    }
  }
}

const lookups = "Host *; CanonicalizeHostname yes; CanonicalDomains a.example b.example c.example"
const seven_gateways = "Hosts @prod; Gateway gate1 gate2 gate3 gate4 gate5 gate6 gate7"

test "allowing more gateways doesn't get a sound configuration refused" {
  hosts = List.filled_by(50, n => "db{n + 1}.prod prod").join(";")
  expect report_of("Host *.prod; ProxyJump gate1; {lookups}", hosts, seven_gateways)
    == "Checked 50 hosts: 0 problems."
}

test "a host that bypasses many gateways is reported, and not refused" {
  config = "Host db1.prod; ProxyJump gate7; Host db2.prod; ProxyJump other; {lookups}"
  expect report_of(config, "db1.prod prod; db2.prod prod", seven_gateways) == """
    policy:2: bypass: the route must pass through gate1 or gate2 or gate3 or gate4 or gate5 or gate6 or gate7
      it goes through other, by ProxyJump other (config:4), for db2.prod
    Checked 2 hosts: 1 problem.
    """
}

test "gateways that only share a hop's address don't get a configuration refused" {
  var config = "Host db1; ProxyJump edge7,10.0.0.5; Host db2; ProxyJump side,10.0.0.5"
  for n in 1..=7 {
    config.add("; Host gate{n}; HostName 10.0.0.5; ProxyJump edge{n}")
  }

  expect report_of("{config}; {lookups}", "db1 prod; db2 prod", seven_gateways).ends_with(
    "gate7\n  it goes through side -> 10.0.0.5, by ProxyJump side,10.0.0.5 (config:4), for db2\nChecked 2 hosts: 1 problem."
  )
}

test "a gateway whose own route has too many cases is ruled out by the start of that route" {
  var config = "Host db; ProxyJump {each("other", "alias", "side,alias")}; "
    + "Host alias gate; HostName 10.0.0.5; Host gate; ProxyJump far,edge"
  for n in 0..13 { config.add("; Match host far exec test{n}") }
  expect gateway_report(config).starts_with("policy:2: bypass")
}

type Machine = db | alias | gate | spare | edge

table Condition | text: Str {
  always        | ""
  on_vpn        | "exec vpn"
  off_vpn       | "!exec vpn"
  if_up         | "exec up-%n"
  as_bo         | "user bo"
}

table Change | text: Str {
  private    | "HostName 10.0.0.5"
  as_gate    | "HostName gate"
  port       | "Port 2"
  direct     | "ProxyJump none"
  by_alias   | "ProxyJump alias"
  by_gate    | "ProxyJump gate"
  by_edge    | "ProxyJump edge"
  by_list    | "ProxyJump edge,bo@alias"
  by_command | "ProxyCommand connect %h"
  lookup     | "CanonicalizeHostname always; CanonicalDomains lab"
}

type Blocks = List<(Machine?, Condition, Change)> where it.size <= 8

// Unless the drawn blocks say otherwise, db goes through a machine with both gateways' address.
fn drawn_config(blocks: Blocks) -> Config {
  lines = blocks.map(((machine, condition, change)) => {
    "Match originalhost {machine?.name else "*"} {condition.text}; {change.text}"
  })

  rest =
    "Host db; ProxyJump alias; Host alias gate spare; HostName 10.0.0.5; Host spare; ProxyJump edge"
  config_of("{lines.join(";")}; {rest}")
}

fn way_of(hops: [Resolution]) -> List<Text> { hops.map(hop => "{hop.host_name()}:{hop.port()}") }

// A slow model of README.md's rule, which works out both routes in full, in every case.
fn model_passes(config: Config, gateway: Jump) -> List<Case<Bool>> {
  request = Request.for_jump(gateway, [], Place { file: "policy", line: 2 })
  cases.explore("db", answers => {
    route = routes.follow(config, "db", answers)
    own = routes.follow_request(config, request, answers)
    for at, hop in route.hops {
      is_named = hop.name() == gateway.host and way_of(route.hops)[at] == way_of(own.hops)[0]
      are_followed = route.end is :direct and own.end is :direct
      if is_named or (are_followed and way_of(route.hops[at..]) == way_of(own.hops)) { return true }
    }

    false
  })
}

// Each case of db's, and whether it's reported as a bypass, unless its route loops.
fn bypasses(config: Config, gateways: [Jump]) -> List<Case<Bool?>> {
  place = Place { file: "policy", line: 2 }
  rule = Rule { place, hosts: Set.of(["db"]), demand: :gateway(gateways) }
  policy = Policy { rules: [copy rule] }
  enforcer = Enforcer(config, policy)
  cases.explore("db", answers => {
    route = routes.follow(config, "db", answers)
    found = enforcer.finding(rule, route, 0, answers)
    if route.never_arrives() { none } else { some(found is not none) }
  })
}

test "a gateway that no hop could count as adds no case, and each case is judged rightly" (
  blocks: Blocks,
) {
  config = drawn_config(blocks)
  gateways: List<Jump> = [
    Jump { host: "spare" },
    Jump { host: "gate", port: 2 },
    Jump { host: "gate" },
    Jump { host: "edge", user: "bo" },
  ]
  judged = bypasses(config, gateways)
  useful = gateways.filter(gateway => model_passes(config, gateway).any(case => case.outcome))
  expect judged == bypasses(config, useful)

  models = useful.map(gateway => model_passes(config, gateway))
  for case in judged {
    is_bypass = case.outcome else continue
    verdicts = models.map(model => model.filter(it => it.answers.agrees_with(case.answers)))
    if is_bypass {
      expect verdicts.all(list => list.all(it => not it.outcome))
    } else {
      expect verdicts.any(list => list.all(it => it.outcome))
    }
  }
}

test "a gateway's own route is followed only as far as 4,096 cases allow" {
  var config = "Host db; ProxyJump side,edge,alias; Host alias gate; HostName 10.0.0.5; "
    + "Host gate; ProxyJump far,edge; Match originalhost gate exec away"
  for n in 0..11 { config.add("; Match host far exec test{n}") }
  expect gateway_report(config).starts_with("policy:2: bypass")
  expect gateway_report("{config}; Match host far exec last") fails syntax.Invalid { .. }
}
