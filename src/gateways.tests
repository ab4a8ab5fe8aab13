import ./helpers { clean, report_of }

pub fn gateway_report(config: Str) -> Text {
  report_of(config, "db prod", "Hosts @prod; Gateway gate")
}

fn bypass(detail: Str) -> Text {
  """
    policy:2: bypass: the route must pass through gate
      {detail}, for db
    Checked 1 host: 1 problem.
    """
}

test "the gateway may be anywhere on the route, and under an alias with the same way in" {
  route = each(
    "ProxyJump gate",
    "ProxyJump outer,bo@gate,inner",
    "ProxyJump inner; Host inner; ProxyJump gate",
    "ProxyJump GATE.example",
    "ProxyJump alias; Host alias; HostName gate.example",
    "ProxyCommand ssh -W %h:%p gate",
  )
  expect gateway_report("Host gate; HostName gate.example; Host db; {route}") == clean
}

test "a gateway's address may be spelled in any way" {
  config = "Host gate; HostName 10.0.0.1; Host db; ProxyJump"
  expect gateway_report("{config} 10.1") == clean
  expect gateway_report("{config} 010.0.0.1").starts_with("policy:2: bypass")  // This is 8.0.0.1.
}

test "another port may be another machine" {
  expect gateway_report("Host db; ProxyJump gate:2")
    == bypass("it goes through gate, by ProxyJump gate:2 (config:2)")
  expect report_of("Host db; ProxyJump gate:2", "db", "Hosts db; Gateway gate gate:2") == clean
}

test "a gateway needn't pass itself, and other hosts needn't pass it" {
  expect report_of("", "gate prod; lab", "Hosts @prod; Gateway gate")
    == "Checked 2 hosts: 0 problems."
}

test "each Gateway line has to be met" {
  report = report_of("Host db; ProxyJump gate", "db", "Hosts db; Gateway gate; Gateway inner")
  expect report.starts_with("policy:3: bypass") and report.ends_with("1 problem.")
}

test "a production host that's used as a jump host needs its gateway too" {
  config = "Host db; ProxyJump gate; Host lab; ProxyJump side,db,gate"
  expect report_of(config, "db prod; lab", "Hosts @prod; Gateway gate") == """
    policy:2: bypass: the route must pass through gate
      it goes through side, by ProxyJump side (config:4), for db
    Checked 2 hosts: 1 problem.
    """
}

test "a bypass names the line that causes it" {
  expect gateway_report("") == bypass("it's direct, with no ProxyJump")
  expect gateway_report("Host db; ProxyJump none")
    == bypass("it's direct, by ProxyJump none (config:2)")
  expect gateway_report("Host db; ProxyJump a,b")
    == bypass("it goes through a -> b, by ProxyJump a,b (config:2)")
}

test "a later jump host's own ProxyJump doesn't count, since ssh doesn't use it" {
  expect gateway_report("Host db; ProxyJump a,b; Host b; ProxyJump gate")
    == bypass("it goes through a -> b, by ProxyJump a,b (config:2)")
}

test "a route that can't be followed to the gateway, or that loops, doesn't pass" {
  expect gateway_report("Host db; ProxyCommand nc -x gate %h %p")
    .contains("it goes through an unknown command, by ProxyCommand nc -x gate %h %p (config:2)")
  expect gateway_report("ProxyJump other").ends_with("1 problem.")
}

test "a Match line's single quotes are part of its pattern, so the host goes direct" {
  expect gateway_report("Match host 'db'; ProxyJump gate").starts_with("policy:2: bypass")
  expect gateway_report(`Match host "db"; ProxyJump gate`) == clean
}

test "a character that can't be seen doesn't hide a bypass" {
  config =
    each("Host db\u{0}; ProxyJump none; Host db; ProxyJump gate", "Host \u{c}db; ProxyJump gate")
  expect report_of(config, "db", "Hosts db; Gateway gate") fails syntax.Invalid { .. }
}

const two_sites = """
  Host gate-eu; HostName 10.0.0.5; ProxyJump edge-eu
  Host gate-us; HostName 10.0.0.5; ProxyJump edge-us
  """

test "a machine at the gateway's address, behind another jump host, isn't the gateway" {
  config = "Host db1; ProxyJump gate-us; Host db2; ProxyJump edge-eu,10.0.0.5; "
    + "Host db3; ProxyJump spare-eu,gate-eu; {two_sites}"
  expect report_of(config, "db1; db2; db3", "Hosts db*; Gateway gate-eu") == """
    policy:2: bypass: the route must pass through gate-eu
      it goes through edge-us -> gate-us, by ProxyJump gate-us (config:2), for db1
    Checked 3 hosts: 1 problem.
    """
}

fn passes_eu(config: Str, gateways: Str = "gate-eu") -> Bool {
  not report_of("Host db; {config}; {two_sites}", "db", "Hosts db; Gateway {gateways}")
    .contains("bypass")
}

test "under another name, a hop needs the gateway's whole way in, by HostName and port" {
  expect passes_eu("ProxyJump bo@alias,10.5; Host alias; HostName EDGE-eu")
  expect passes_eu("ProxyJump 10.5; Host 10.5; ProxyCommand ssh edge-eu nc %h %p")
  for way in ["", "edge-eu:2,", "outer,edge-eu,", "edge-eu,inner,"] {
    expect not passes_eu("ProxyJump {way}10.0.0.5")
  }

  expect not passes_eu("ProxyJump b,a,10.0.0.5; Host gate-eu; ProxyJump a,b")
  expect not passes_eu("HostName 10.0.0.5; ProxyJump edge-us")
  expect passes_eu("HostName 10.0.0.5; ProxyJump edge-eu")
}

test "only the gateway's name will do if either way in can't be followed to its start" {
  start = each(
    "Host edge-eu; ProxyCommand connect %h",
    "Match user bo; ProxyCommand connect %h",
    "Match host edge-eu user ann; ProxyCommand connect %h",
    "Match host edge-eu user ann; ProxyJump edge-eu",
  )
  expect not passes_eu("ProxyJump bo@edge-eu,10.0.0.5; {start}")
  expect passes_eu("ProxyJump bo@edge-eu,gate-eu; {start}")
}

test "a name counts only with its own gateway's address" {
  expect passes_eu("ProxyJump gate-us", "gate-eu gate-us")
  expect not passes_eu("ProxyJump gate-us", "gate-eu gate-us:2")
}

test "a gateway's own way in is that of the user that the policy gives it" {
  config = "ProxyJump gate-us; Match user bo; ProxyJump edge-us"
  expect passes_eu(config, "bo@gate-eu") and not passes_eu(config)
}

test "the two ways in are compared under the same conditions" {
  config = "Host db; ProxyJump alias; Host alias; HostName gate; Match exec away originalhost"
  expect gateway_report("{config} gate,alias; ProxyJump edge") == clean
  expect gateway_report("{config} gate; ProxyJump edge")
    .contains("for db (if exec \"away\" succeeds)\n")
}

test "a gateway's own route isn't tried if a hop has its name" {
  var config =
    "Host db; ProxyJump side,gate,inner,alias; Host alias; HostName gate; Host gate; ProxyJump edge"
  for n in 0..13 { config.add("; Match host edge exec test{n}") }
  expect gateway_report(config).ends_with("0 problems, 13 notes.")
}
