import ./helpers { config_of, resolved }
import ./syntax { Invalid }

fn settings_of(text: Str, host: Str) -> Text {
  resolved(config_of(text), host).choices.in_effect().map(setting => setting.summary()).join("; ")
}

test "the first value wins, however exact a later block is" {
  text = "Host *.prod; User ops; Host db.prod; user dba; Port 2222; Host *; Port 22"
  expect settings_of(text, "db.prod") == "User ops; Port 2222"
  expect settings_of(text, "db.test") == "Port 22"
}

test "settings above the first block are for every host" {
  expect settings_of("User ops; Host db; User dba", each("db", "web")) == "User ops"
}

test "keys and tunnels add up" {
  expect settings_of("IdentityFile a; IdentityFile b", "db") == "IdentityFile a; IdentityFile b"
}

test "an option competes under its old name too" {
  expect settings_of("KeepAlive no; TCPKeepAlive yes", "db") == "TCPKeepAlive no"
}

test "ProxyCommand and ProxyJump compete" {
  expect settings_of("ProxyCommand nc 'a' # b; ProxyJump gate", "db") == "ProxyCommand nc 'a' # b"
  expect settings_of("ProxyJump none; ProxyCommand nc", "db") == "ProxyJump none"
}

test "a line that ssh would refuse is refused, even in a block that matches nothing" {
  line = each("Port 0", "Port 65536", "Port 1 2", "User", "User a b", "HostName %r", "Host")
  expect config_of("Host other; {line}") fails Invalid { .. }
  expect config_of(each("GatewayPorts maybe", "AddressFamily ipv4")) fails Invalid { .. }
}

test "Match tests the names that have been found so far" {
  matching = each(
    "all",
    "host SQL.*,other",
    "host=sql.db",
    "host = sql.db originalhost DB",
    "!host db user dba",
    "localuser ann tagged prod",
  )
  failing =
    each("host db", "host sql.*,!*.db", "host sql.db user ann", "user DBA", "!all", "canonical")
  text = "HostName sql.%h; User dba; Tag prod; Match {failing}; Port 1; Match {matching}; Port 2"
  expect resolved(config_of(text), "db").port() == 2
  expect resolved(config_of("Match host sql; Port 1; Host *; HostName sql"), "db").port() == 22
}

test "Match sees an address as it's written, until the second pass" {
  (written, plain) = each(("10.1", "10.0.0.1"), ("0:0::A", "::a"))
  text = "HostName {written}; Match host {plain}; Port 1; User a; Match host {written}; Port 2"
  hop = resolved(config_of("{text}; Match final"), "db")
  expect (hop.host_name(), hop.port(), hop.user()) == (plain, 2, "a")
}

test "Match final starts a second pass, in which Host lines test the HostName" {
  text = "Host sql; User dba; Host db; HostName SQL; IdentityFile a"
  expect settings_of(text, "db") == "HostName SQL; IdentityFile a"
  expect settings_of("{text}; Match final host other", "db")
    == "HostName SQL; IdentityFile a; User dba"
}

test "the second pass comes after all of the first, and can't change the host name" {
  hop = resolved(config_of("Match final; HostName late; Port 1; User a; Host *; Port 2"), "db")
  expect (hop.host_name(), hop.port(), hop.user()) == ("db", 2, "a")
}

test "Match ignores the case of the name that's given, and Host doesn't" {
  expect resolved(config_of("Host db; Port 1; Match originalhost db; Port 2"), "DB").port() == 2
}

test "a command isn't tried for a host that the rest of its Match rules out" {
  expect resolved(config_of("Match exec on-vpn host other; Port 1"), "db").port() == 22
}

test "a host with no Tag has an empty one" {
  expect resolved(config_of("Match tagged prod; Port 1; Match !tagged prod; Port 2"), "db").port()
    == 2
}

test "a malformed Match is refused" {
  expect config_of(each("Match", "Match host", "Match host =", "Match hots db")) fails Invalid {
    ..,
  }
}

test "any earlier IgnoreUnknown line lets an option through, whichever block it's in" {
  earlier = each(
    "Host other; IgnoreUnknown VENDOR*",
    "IgnoreUnknown other; IgnoreUnknown vendor?ode",
    "IgnoreUnknown vendormode; IgnoreUnknown *,!vendormode",
  )
  expect settings_of("{earlier}; Host db; VendorMode fast", "db").ends_with("VendorMode fast")
}

test "an obsolete option, or another version's, needs no IgnoreUnknown" {
  line = each("Protocol 2", "UseKeychain yes", "WarnWeakCrypto no")
  expect settings_of(line, "db") == line
}
