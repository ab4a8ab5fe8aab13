import ./helpers { config_of, resolved }
import ./syntax { Invalid }

fn settings_of(text: Str, host: Str) -> Text {
  resolved(config_of(text), host).choices.in_effect().map(setting => setting.summary()).join("; ")
}

test "the first value wins, however exact a later block is" {
  text = "Host *.prod; User ops; Host db.prod; user dba; Port 2222; Host *; Port 22"
  expect settings_of(text, "db.prod") == "User ops; Port 2222"
  expect settings_of(text, "db.test") == "Port 22"
}

test "settings above the first block are for every host" {
  expect settings_of("User ops; Host db; User dba", each("db", "web")) == "User ops"
}

test "keys and tunnels add up" {
  expect settings_of("IdentityFile a; IdentityFile b", "db") == "IdentityFile a; IdentityFile b"
}

test "an option competes under its old name too" {
  expect settings_of("KeepAlive no; TCPKeepAlive yes", "db") == "TCPKeepAlive no"
}

test "ProxyCommand and ProxyJump compete" {
  expect settings_of("ProxyCommand nc 'a' # b; ProxyJump gate", "db") == "ProxyCommand nc 'a' # b"
  expect settings_of("ProxyJump none; ProxyCommand nc", "db") == "ProxyJump none"
}

test "a line that ssh would refuse is refused, even in a block that matches nothing" {
  line = each("Port 0", "Port 65536", "Port 1 2", "User", "User a b", "HostName %r", "Host")
  expect config_of("Host other; {line}") fails Invalid { .. }
  expect config_of(each("GatewayPorts maybe", "AddressFamily ipv4")) fails Invalid { .. }
}
