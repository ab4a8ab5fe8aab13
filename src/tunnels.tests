import ./helpers { report_of }

const clean = "Checked 3 hosts: 0 problems."

fn report(config: Str, policy: Str) -> Text { report_of(config, "a; b; c", policy) }

test "two tunnels on one port clash only if their sessions are declared together" {
  config = "Host a; LocalForward 80 x:1; Host b; DynamicForward *:80"
  expect report(config, each("", "Together a c", "Together a c; Together c b")) == clean
  expect report(config, each("Together a b", "Together *; Together b a")) == """
    config:4: clash: DynamicForward *:80 competes for its local address
      0.0.0.0:80 is also taken by LocalForward 80 x:1 (config:2), for b with a
    Checked 3 hosts: 1 problem.
    """
}

test "sessions that run together may use other ports, other addresses or remote ports" {
  second = each("LocalForward 81 x:1", "LocalForward 127.0.0.2:80 x:1", "RemoteForward 80 x:1")
  expect report("Host a; LocalForward 80 x:1; Host b; {second}", "Together a b") == clean
}

test "one line clashes with itself if it matches sessions that run together" {
  expect report("LocalForward 80 x:1", "Together *") == """
    config:1: clash: LocalForward 80 x:1 competes for its local address
      127.0.0.1:80 is also taken by this same line, for b with a, c with a
    Checked 3 hosts: 1 problem.
    """
}

test "a session's own tunnels clash, unless one is an exact repeat" {
  expect report("Host a; LocalForward 80 x:1; LocalForward 80 [x]:1", "") == clean
  expect report("Host a; LocalForward 80 x:1; LocalForward 80 y:1", "").contains("for a alone")
}

test "each session's own GatewayPorts and AddressFamily count" {
  config = "Host a; LocalForward 10.0.0.1:80 x:1; Host b; LocalForward 80 x:1"
  expect report("Host a; GatewayPorts yes; {config}", "Together a b") == clean
  expect report("Host b; GatewayPorts yes; {config}", "Together a b").contains("for b with a")
  expect report("Host b; GatewayPorts yes; AddressFamily inet6; {config}", "Together a b") == clean
}

test "a cleared tunnel takes no port" {
  expect report("LocalForward 80 x:1; Host a; ClearAllForwardings yes", "Together a b") == clean
}

test "a jump host's tunnels are opened only if it says so" {
  config = "Host a b; ProxyJump gate; Host gate; DynamicForward 1080"
  expect report(config, "Together a b") == clean
  expect report("{config}; ClearAllForwardings no", "Together a b").contains("for b with a")
}

test "sockets clash if their paths are the same once tokens are replaced" {
  expect report("LocalForward /run/%h x:1", "Together a b") == clean
  expect report("LocalForward /run/%r x:1", "Together a b").contains("/run/ann is also taken")
}

test "a Together line ends the Hosts block above it" {
  expect report("", "Hosts a; Together a b; Gateway gate") fails _
}
