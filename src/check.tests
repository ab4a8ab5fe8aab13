import tasks
import ./helpers { report_of }

test "a loop is reported once, wherever routes enter it" {
  config = "Host db; ProxyJump b; Host web; ProxyJump a; Host a; ProxyJump b; Host b; ProxyJump a"
  expect report_of(config, "db; web; a; mail") == """
    config:6: loop: a needs b needs a
      by ProxyJump b (config:6) and ProxyJump a (config:8), for db, web, a
    Checked 4 hosts: 1 problem.
    """
}

test "a gateway that's let off too late loops, and the line that lets it off is shadowed" {
  expect report_of("Host *; ProxyJump gate; Host gate; ProxyJump none", "db") == """
    config:2: loop: gate is its own jump host
      by ProxyJump gate (config:2), for db
    config:4: shadowed: ProxyJump none never takes effect
      loses to ProxyJump gate (config:2), for gate
    Checked 1 host: 2 problems.
    """
}

test "names that keep growing are one finding" {
  expect report_of("ProxyJump gate-%h", "db; web") == """
    config:1: loop: each jump host needs another, with a longer name
      by ProxyJump gate-%h (config:1), for db, web
    Checked 2 hosts: 1 problem.
    """
}

test "a command that can't be followed gets a note" {
  expect report_of("ProxyCommand nc %h %p", "db") == """
    config:1: unfollowed: a route is only followed up to this command
      by ProxyCommand nc %h %p (config:1), for db
    Checked 1 host: 0 problems, 1 note.
    """
}

test "a setting that wins only for a jump host isn't shadowed" {
  jump = each("gate", "bo@gate")
  expect report_of("Host db; User dba; ProxyJump {jump}; Host *; User ops", "db")
    == "Checked 1 host: 0 problems."
}

test "a setting that wins only for a jump host as it's reached isn't shadowed" {
  gate = "Match originalhost gate !user ops; Port 2; Host gate; Port 3"
  jump = each("ProxyJump ops@gate", "ProxyJump ops@gate,b", "ProxyCommand ssh -W %h:%p -l ops gate")
  expect report_of("Host db; {jump}; {gate}", "db") == "Checked 1 host: 0 problems."
  expect report_of("Host db; ProxyJump gate; {gate}", "db")
    .starts_with("config:6: shadowed: Port 3")
}

test "a setting that wins only for a jump host by its name alone isn't shadowed" {
  config = "Host db; ProxyJump a,bo@gate:2; Host gate; User ops; Port 3; ProxyJump none"
  expect report_of(config, "db") == "Checked 1 host: 0 problems."
}

test "a jump host is known if any one of the cases reaches it" {
  condition = each("exec on-vpn", "!exec on-vpn")
  config = "Match host db {condition}; ProxyJump gate; Host db; User dba; Host *; User ops"
  expect report_of(config, "db") == "Checked 1 host: 0 problems."
}

test "each of a policy's gateways is known, even if no route uses it" {
  config = "Host db; ProxyJump gate; Host db gate; User dba; Host *; User ops"
  policy = each("Gateway gate spare", "Gateway spare gate", "Gateway gate; Gateway gate spare")
  expect report_of(config, "db", "Hosts db; {policy}") == "Checked 1 host: 0 problems."
  expect report_of(config, "db", "Hosts db; Gateway gate").starts_with("config:6: shadowed")
}

test "a setting that wins one of the ways that a command can end isn't shadowed" {
  config = "Match exec on-vpn; User a; Host *; User b"
  expect report_of(config, "db") == "Checked 1 host: 0 problems."
  expect report_of("Match !exec on-vpn; User c; {config}", "db") == """
    config:6: shadowed: User b never takes effect
      loses to User a (config:4), for db
      loses to User c (config:2), for db
    Checked 1 host: 1 problem.
    """
}

test "a finding that depends on a command says so, and one that doesn't is plain" {
  config = "Match exec 'ping %h' host db; ProxyJump none; Host db; ProxyJump gate"
  expect report_of(config, "db; web", "Hosts *; Gateway gate; Hosts db; Require User a") == """
    policy:2: bypass: the route must pass through gate
      it's direct, by ProxyJump none (config:2), for db (if exec "ping db" succeeds)
      it's direct, with no ProxyJump, for web
    policy:4: policy: User must be a
      it isn't set, for db
    Checked 2 hosts: 2 problems.
    """
}

test "tunnels that need opposite answers never clash" {
  first = "Match host a exec on-vpn; DynamicForward 80"
  second = "Match host b !exec on-vpn; DynamicForward 80"
  expect report_of("{first}; {second}", "a; b", "Together *") == "Checked 2 hosts: 0 problems."
  expect report_of("{first}; Host b; DynamicForward 80", "a; b", "Together *")
    .contains(`for b with a (if exec "on-vpn" succeeds)`)
}

test "a clash names the conditions of both of its tunnels" {
  first = "Match host a !exec at-home; DynamicForward 80"
  second = "Match host b exec on-vpn; DynamicForward 80"
  expect report_of("{first}; {second}", "a; b", "Together *")
    .contains(`for b with a (if exec "on-vpn" succeeds and exec "at-home" fails)`)
}

test "a command may end differently for each host, if it's told the host" {
  command = each("up-%h", "up-%C", "up-%j")
  config = "Match host a exec {command}; DynamicForward 80; Match host b !exec {command}; DynamicForward 80"
  expect report_of(config, "a; b", "Together *").ends_with("1 problem.")
}

test "a command that isn't told the host ends the same way for all" {
  command = each("up-%d", "up-%i%l%L%u", "up-%%")
  first = "Match host a exec {command}; DynamicForward 80"
  second = "Match host b !exec {command}; DynamicForward 80"
  expect report_of("{first}; {second}", "a; b", "Together *") == "Checked 2 hosts: 0 problems."
}

test "a command may end differently once a line has changed what it's told" {
  (token, change) = each(("%C", "User bo"), ("%k", "HostKeyAlias key"), ("%k", "HostName sql"))
  condition = "Match exec up-{token}"
  config = "{condition}; Compression yes; Host *; {change}; {condition}; Compression no"
  expect report_of(config, "db") == "Checked 1 host: 0 problems."
}

test "each run of ssh has its own session type and command" {
  condition = each("sessiontype shell", "command backup")
  first = "Match host a {condition}; DynamicForward 80"
  second = "Match host b !{condition}; DynamicForward 80"
  expect report_of("{first}; {second}", "a; b", "Together *").ends_with("1 problem.")
}

const busy_config = """
  CanonicalizeHostname yes; CanonicalDomains é.example; Host db? !db2; HostName %h.é
  ProxyJump bo@[::1]:2,ssh://%r@gate; LocalForward [::]:80 "/run/é"; DynamicForward *:80
  Match final !exec 'up %h' user=ann,bo; Port 2; ProxyCommand ssh -qW %h:%p -lé -p2 db2
  Host gate; ProxyJump none; GatewayPorts yes
  Host db3; ProxyCommand ssh -oPort=%p -o 'User é%r' gate nc -w1 %h %p 2>/dev/null
  """

// A panic or a hang fails this. Refusing the input doesn't.
test "a damaged configuration is checked or refused" (edits: List<(u16, u8)>) {
  var bytes = copy busy_config.bytes
  for (position, byte) in edits.first_items(3) { bytes[Int(position) % bytes.size] = byte }
  _ = tasks.isolated(limits: tasks.Limits { cpu: :total(5s), memory: 1 << 28 }, () => {
    report_of(bytes.utf8_lossy(), "db1; db2; db3", "Hosts *; Gateway gate; Together *") catch _ {
      ""
    }
  })
}

expect report_of(busy_config, "db1; db2").contains("clash")

test "a Match line that matches nothing is shown with its quotes" {
  expect report_of("Match host 'db'", "db").contains("unmatched: Match host 'db' matches no")
}

test "a loop through nc is reported" {
  expect report_of("Host *; ProxyCommand ssh gate nc %h %p", "db") == """
    config:2: loop: gate needs gate
      by ProxyCommand ssh gate nc %h %p (config:2), for db
    Checked 1 host: 1 problem.
    """
}

test "a jump host that runs nc is known, and may be the gateway" {
  config = "Host db; User dba; ProxyCommand ssh -q gate /usr/bin/ncat -w 30 %h %p; Host *; User ops"
  expect report_of(config, "db", each("", "Hosts db; Gateway gate"))
    == "Checked 1 host: 0 problems."
}

test "a gateway that's told not to run nc isn't passed" {
  config = "Host db; ProxyCommand ssh -N gate nc %h %p; Host web; ProxyCommand ssh -N -W %h:%p gate"
  expect report_of(config, "db; web", "Hosts db web; Gateway gate") == """
    policy:2: bypass: the route must pass through gate
      it goes through an unknown command, by ProxyCommand ssh -N gate nc %h %p (config:2), for db
    config:2: unfollowed: a route is only followed up to this command
      by ProxyCommand ssh -N gate nc %h %p (config:2), for db
    Checked 2 hosts: 1 problem, 1 note.
    """
}

test "a gateway that's asked for no session isn't passed by nc" {
  config = "Host db1; ProxyCommand ssh -o SessionType=none gate nc %h %p; "
    + "Host db2; ProxyCommand ssh -o SessionType=none -W %h:%p gate"
  expect report_of(config, "db1; db2", "Hosts *; Gateway gate") == """
    policy:2: bypass: the route must pass through gate
      it goes through an unknown command, by ProxyCommand ssh -o SessionType=none gate nc %h %p (config:2), for db1
    config:2: unfollowed: a route is only followed up to this command
      by ProxyCommand ssh -o SessionType=none gate nc %h %p (config:2), for db1
    Checked 2 hosts: 1 problem, 1 note.
    """
}

type Host = a | b | c | d

table Flags | text: Str {
  bare      | ""
  agent     | "-A"
  quiet     | "-qaT -i key"
  login     | "-l ops -p2"
  options   | "-o HostName=10.0.0.5 -oForwardAgent=yes"
}

table Netcat | text: Str {
  nc         | "nc %h %p"
  ncat       | "/usr/bin/ncat -w 30 %h %p"
  netcat     | "netcat -q0 -w 5 %h %p"
  quoted     | "'nc %h %p'"
}

table Own  | text: Str {
  user     | "User ops"
  port     | "Port 2"
  address  | "HostName 10.0.0.5"
  no_agent | "ForwardAgent no"
  direct   | "ProxyJump none"
}

type Sample = heading(Host?) | setting(Own) | proxy(Flags, Host, Netcat)

// The commands that the report quotes are left out of it.
fn report_by_form(samples: [Sample], uses_netcat: Bool) -> Text {
  lines = samples.map(sample => match sample {
    :heading(host) => "Host {host?.name else "*"}"
    :setting(own) => "{own.text}"
    :proxy(flags, host, remote) => {
      form = if uses_netcat { remote.text } else { "-W %h:%p" }
      "ProxyCommand ssh {flags.text} {host.name} {form}"
    }
  })

  config = "Host d; ProxyJump none; Host a; {lines.join(";")}"
  var text = report_of(config, "a; b", "Hosts *; Gateway c; Require ForwardAgent no")
  for remote in Netcat.all { text = text.replace(" {remote.text}", "") }
  text.replace(" -W %h:%p", "")
}

test "with no tunnels, hops through nc get the same report as hops through -W" (
  samples: List<Sample>,
) {
  expect report_by_form(samples, uses_netcat: true) == report_by_form(samples, uses_netcat: false)
}
