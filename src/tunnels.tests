import ./helpers { report_of }

const clean = "Checked 3 hosts: 0 problems."

fn report(config: Str, policy: Str) -> Text { report_of(config, "a; b; c", policy) }

test "two tunnels on one port clash only if their sessions are declared together" {
  config = "Host a; LocalForward 80 x:1; Host b; DynamicForward *:80"
  expect report(config, each("", "Together a c", "Together a c; Together c b")) == clean
  expect report(config, each("Together a b", "Together *; Together b a")) == """
    config:4: clash: DynamicForward *:80 competes for its local address
      0.0.0.0:80 is also taken by LocalForward 80 x:1 (config:2), for b with a
    Checked 3 hosts: 1 problem.
    """
}

test "sessions that run together may use other ports, other addresses or remote ports" {
  second = each("LocalForward 81 x:1", "LocalForward 127.0.0.2:80 x:1", "RemoteForward 80 x:1")
  expect report("Host a; LocalForward 80 x:1; Host b; {second}", "Together a b") == clean
}

test "one line clashes with itself if it matches sessions that run together" {
  expect report("LocalForward 80 x:1", "Together *") == """
    config:1: clash: LocalForward 80 x:1 competes for its local address
      127.0.0.1:80 is also taken by this same line, for b with a, c with a
    Checked 3 hosts: 1 problem.
    """
}

test "a session's own tunnels clash, unless one is an exact repeat" {
  expect report("Host a; LocalForward 80 x:1; LocalForward 80 {each("[x]:1", "x:01")}", "") == clean
  expect report("Host a; LocalForward 80 x:1; LocalForward 80 y:1", "").contains("for a alone")
}

test "each session's own GatewayPorts and AddressFamily count" {
  config = "Host a; LocalForward 10.0.0.1:80 x:1; Host b; LocalForward 80 x:1"
  expect report("Host a; GatewayPorts yes; {config}", "Together a b") == clean
  expect report("Host b; GatewayPorts yes; {config}", "Together a b").contains("for b with a")
  expect report("Host b; GatewayPorts yes; AddressFamily inet6; {config}", "Together a b") == clean
}

test "sessions that keep to different families don't clash, however they spell them" {
  expect report(
    "DynamicForward 80; Host a; AddressFamily INET; Host b; AddressFamily Inet6",
    "Together a b",
  ) == clean
}

test "a cleared tunnel takes no port" {
  expect report("LocalForward 80 x:1; Host a; ClearAllForwardings yes", "Together a b") == clean
}

test "a jump host's tunnels are opened only if it says so" {
  config = "Host a b; ProxyJump gate; Host gate; DynamicForward 1080"
  expect report(config, "Together a b") == clean
  expect report("{config}; ClearAllForwardings no", "Together a b").contains("for b with a")
}

test "a jump host that runs nc opens its tunnels, unless it says not to" {
  config = "Host a b; ProxyCommand ssh gate nc %h %p; Host c; ProxyJump gate; Host gate; DynamicForward 1080"
  expect report(config, "Together *").contains("this same line, for b with a\n")
  expect report("{config}; ClearAllForwardings yes", "Together *") == clean
}

test "of the sessions that share a gateway, only those through nc clash on its tunnel" {
  config = "Host db1 db2; ProxyCommand ssh gate nc %h %p; "
    + "Host web; ProxyCommand ssh -W %h:%p gate 2> /dev/null; Host gate; DynamicForward 1080"
  expect report_of(config, "db1; db2; web", "Hosts *; Gateway gate; Together *") == """
    config:6: clash: DynamicForward 1080 competes for its local address
      127.0.0.1:1080 is also taken by this same line, for db2 with db1
    Checked 3 hosts: 1 problem.
    """
}

test "only the hop that runs nc opens its tunnels" {
  config = "Host a b; ProxyJump inner; Host inner; ProxyCommand ssh gate nc %h %p; Host gate; ProxyJump outer"
  hop = each("inner", "gate", "outer")
  expect report("{config}; Host {hop}; DynamicForward 1080", "Together a b").contains("clash")
    == (hop == "gate")
}

test "an -o decides whether a jump host's tunnels are opened" {
  config = "Host gate; DynamicForward 1080; Host a b; ProxyCommand ssh gate -o ClearAllForwardings"
  expect report("{config}=yes nc %h %p", "Together a b") == clean
  expect report("{config}=no -W %h:%p", "Together a b").contains("for b with a")
}

test "sockets clash if their paths are the same once tokens are replaced" {
  expect report("LocalForward /run/%h x:1", "Together a b") == clean
  expect report("LocalForward /run/%r x:1", "Together a b").contains("/run/ann is also taken")
}

test "a socket that's named by %C or %k is shared only by hosts that agree on those" {
  expect report("LocalForward /run/{each("%C", "%k")} x:1", "Together *") == clean
  expect report("HostName sql; LocalForward /run/%k x:1", "Together *") == clean
  expect report("HostName sql; LocalForward /run/%C x:1", "Together a b").contains("for b with a")
  expect report("HostKeyAlias K; LocalForward /run/%k x:1", "Together a b")
    .contains("/run/k is also")
  own = each("User bo", "Port 2")
  expect report("HostName sql; LocalForward /run/%C x:1; Host a; {own}", "Together a b") == clean
}

test "a socket that's named by the local user is the same for every host" {
  config = "Host a; LocalForward %d/%u x:1; Host b; LocalForward %d/ann x:1"
  expect report(config, "Together a b").contains("%d/ann is also taken")
}

test "a Together line ends the Hosts block above it" {
  expect report("", "Hosts a; Gateway gate; Together a b; Gateway gate") fails _
}

// Each address's bits are the targets that it takes: 127.0.0.1, 127.0.0.2, ::1 and another for
// IPv6.
table Bind | text: Str    | targets: u8 {
  unnamed  | ""           | 0b0101
  first    | "127.0.0.1:" | 0b0001
  second   | "127.0.0.2:" | 0b0010
  loopback | "[::1]:"     | 0b0100
  every_v4 | "0.0.0.0:"   | 0b0011
  every_v6 | "[::]:"      | 0b1100
  star     | "*:"         | 0b1111
}

type Host = a | b | c
data Sample { host: Host, bind: Bind, is_high: Bool }

fn should_clash(x: Sample, y: Sample, pairs: [(Host, Host)]) -> Bool {
  is_together = x.host == y.host or pairs.has((x.host, y.host)) or pairs.has((y.host, x.host))
  is_together and x.is_high == y.is_high and (x.bind.targets & y.bind.targets) != 0
}

test "a report names just the tunnels that clash" (
  samples: List<Sample>,
  pairs: List<(Host, Host)>,
) {
  var config = ""
  for at, sample in samples {
    port = if sample.is_high { 81 } else { 80 }
    config.add("Host {sample.host.name}; LocalForward {sample.bind.text}{port} target{at}:1;")
  }

  text = report(config, pairs.map(((x, y)) => "Together {x.name} {y.name}").join(";"))
  for at, sample in samples {
    rivals = samples.count(other => should_clash(sample, other, pairs)) - 1
    expect text.contains(" target{at}:1 ") == (rivals > 0)
  }
}
