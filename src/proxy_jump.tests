import ./helpers { config_of, lines_of }

fn hosts_of(value: Str) -> List<Jump>? {
  lines = lines_of("config", "ProxyJump {value}")
  ProxyJump(lines[0]).hosts()
}

test "a list of jump hosts, in each of its forms" {
  expect hosts_of("a,ann@b:2222,ssh://bo@c:22/,a@b@[::1]:3") == [
    Jump { host: "a" },
    Jump { host: "b", user: "ann", port: 2222 },
    Jump { host: "c", user: "bo", port: 22 },
    Jump { host: "::1", user: "a@b", port: 3 },
  ]
}

test "a malformed jump host is refused" {
  expect hosts_of(each("", "a,", "@a", "a@", "a:0", "a:1:2", "[a", "[a]b", "%x")) fails _
}

test "a ProxyJump that ssh would take apart at the wrong comma is refused" {
  expect config_of("ProxyJump {each("gate # old, retired", "outer ,gate", `"outer,gate"`)}") fails _
}
