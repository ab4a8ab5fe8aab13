import ./helpers { diff_of, unchanged }
import ./syntax { Invalid }

test "a route is worded as explain words it, without the host" {
  (config, way) = each(
    ("Host db; ProxyJump edge,gate", "edge -> gate"),
    ("Host db; ProxyJump db", "a loop"),
    ("ProxyJump gate", "a loop -> gate"),
    ("ProxyJump gate-%h", "endless jump hosts"),
    ("ProxyCommand nc %h %p", "an unknown command"),
    ("Host db; ProxyJump gate; Host gate; ProxyCommand nc %h %p", "an unknown command -> gate"),
  )
  expect diff_of("", config, "db").starts_with("route: was direct, now {way}, for db\n")
  expect diff_of(config, "", "db").starts_with("route: was {way}, now direct, for db\n")
  expect diff_of(config, "# moved down; {config}", "db") == unchanged
}

test "hosts share a line in the inventory's order, and whole lines are sorted" {
  config = "Host web db; ProxyJump a; Host ci; ProxyJump a,b"
  compared = diff_of("", config, "web; lab; db; ci; web")
  expect compared.lines()[..2]
    == ["route: was direct, now a -> b, for ci", "route: was direct, now a, for web, db"]
  expect compared.ends_with("\nCompared 4 hosts: 3 changed.")
}

test "a condition has the same answer in both configurations" {
  saved = "Match exec vpn; ProxyJump none; Host db; ProxyJump gate"
  present = "Match !exec vpn host db; ProxyJump gate; Host db; ProxyJump none"
  expect diff_of(saved, present, "db") == unchanged
}

test "a host that changes in several cases counts once, with the conditions that matter" {
  saved = "Match exec idle; Match exec vpn host db; ProxyJump gate"
  compared = diff_of(saved, "Match exec home host db; ProxyJump gate", "db")
  expect compared.lines()[..2] == [
    `route: was direct, now gate, for db (if exec "vpn" fails and exec "home" succeeds)`,
    `route: was gate, now direct, for db (if exec "vpn" succeeds and exec "home" fails)`,
  ]
  expect compared.ends_with("\nCompared 1 host: 1 changed.")
}

fn conditions(first: Int, count: Size) -> Text {
  List.filled_by(count, n => "Match exec test-{first + n}").join(";")
}

test "the limit on a host's cases covers both configurations, and a shared condition once" {
  expect diff_of(conditions(0, 7), conditions(5, 7), "db") == unchanged
  expect diff_of(conditions(0, 7), conditions(6, 7), "db") fails Invalid { .. }
}
