import ./helpers { lines_of }

fn forward(arguments: Str) -> Forward {
  parse_forward(lines_of("config", "LocalForward {arguments}")[0], true)
}

fn listeners(source: Str, binding: Binding = Binding {}) -> List<Listener> {
  match forward("{source} db:1").source {
    :port(address, port) => on_port(address, port, binding)
    :socket(path) => [:socket(path)]
  }
}

fn shown(source: Str, binding: Binding) -> Text {
  listeners(source, binding).map(listener => "{listener}").join(" ")
}

fn sources_overlap(a: Str, b: Str) -> Bool {
  listeners(a).any(first => listeners(b).any(second => overlap(first, second)))
}

test "addresses overlap by what they are, and not by how they're spelled" {
  (a, b) = each(
    ("80", "080"),
    ("80", "LocalHost:80"),
    ("80", "127.0.0.1:80"),
    ("80", "[0:0::1]:80"),
    (":80", "[2001:db8::1]:80"),
    ("*:80", "laptop:80"),
    ("0.0.0.0:80", "127.0.0.2:80"),
    ("[::]:80", "80"),
    ("0:80", "80"),
    ("127.1:80", "80"),
    ("[fe80::1%eth0]:80", "[::]:80"),
    ("/run/db", "/run/db"),
    ("[/run/db]", "/run/db"),
    ("/run/db:1", "[/run/db:1]"),
  )
  expect sources_overlap(a, b) and sources_overlap(b, a)
}

test "another port, address or family doesn't overlap" {
  (a, b) = each(
    ("*:80", "*:81"),
    ("80", "127.0.0.2:80"),
    ("127.0.0.1:80", "[::1]:80"),
    ("0.0.0.0:80", "[::]:80"),
    ("laptop:80", "80"),
    ("[fe80::1%eth0]:80", "[fe80::1%eth1]:80"),
    ("[fe80::1%eth0]:80", "0.0.0.0:80"),
    ("/run/db", "/run/web"),
  )
  expect not sources_overlap(a, b) and not sources_overlap(b, a)
}

test "GatewayPorts widens only a port with no address, and AddressFamily narrows any" {
  expect shown("80", Binding {}) == "127.0.0.1:80 [::1]:80"
  expect shown("80", Binding { is_open_to_others: true }) == "0.0.0.0:80 [::]:80"
  expect shown("localhost:80", Binding { is_open_to_others: true, uses_v4: false }) == "[::1]:80"
}

test "an address that isn't looked up is shown as it's written" {
  source = each("laptop:80", "[fe80::1%eth0]:80")
  expect shown(source, Binding {}) == source
}

test "a malformed tunnel is refused" {
  expect forward(each("80", "0 a:1", "65536 a:1", "::1:80 a:1", "80 [a:1", "80 a:1 b")) fails _
}
