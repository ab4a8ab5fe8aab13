import ./helpers { config_of }

// Each hop as user@host:port, from the destination outward.
pub fn logins(route: Route) -> List<Text> {
  route.hops.map(hop => "{hop.user()}@{hop.host_name()}:{hop.port()}")
}

pub fn route_to_db(text: Str) -> Route { follow(config_of(text), "db", Answers {}) }

test "a hop gets its own settings, and none of the destination's" {
  route = route_to_db("Host db; User dba; Port 2; ProxyJump gate; Host gate; HostName %h.EXAMPLE")
  expect logins(route) == ["dba@db:2", "ann@gate.example:22"] and route.end == :direct
}

test "a user and a port in ProxyJump come before the hop's own" {
  route = route_to_db("Host db; ProxyJump bo@gate:3; Host gate; User ops; Port 4")
  expect logins(route) == ["ann@db:22", "bo@gate:3"]
}

test "of a list, only the first host is reached by its own ProxyJump" {
  route = route_to_db("Host db; ProxyJump a,b,c; Host a; ProxyJump outer; Host b c; ProxyJump db")
  expect route.summary() == "outer -> a -> b -> c -> db"
}

test "a comment may follow a jump host with no space" {
  expect route_to_db("Host db; ProxyJump gate#old").summary() == "gate -> db"
}

test "tokens in a jump host are the destination's" {
  route = route_to_db("Host db; HostName sql; User dba; ProxyJump %r@%n-%h-%p")
  expect logins(route) == ["dba@sql:22", "dba@db-sql-22:22"]
}

test "ssh -W is followed, and another command ends what's known" {
  route = route_to_db("Host db; ProxyCommand ssh -W %h:%p gate; Host gate; ProxyCommand nc %h %p")
  expect route.summary() == "an unknown command -> gate -> db" and not route.never_arrives()
}

test "a gateway that matches the wildcard that names it loops, unless it's let off first" {
  rule = "Host *; ProxyJump gate"
  expect route_to_db(rule).end == :own_jump_host
  expect route_to_db("HostName %h.example; {rule}").end == :loop_to(1)
  expect route_to_db("{rule}; Host gate; ProxyJump none").never_arrives()
  expect route_to_db("Host gate; ProxyJump none; {rule}").summary() == "gate -> db"
}

test "passing a host twice isn't a loop if the route arrives" {
  expect route_to_db("Host db; ProxyJump a,b,a").summary() == "a -> b -> a -> db"
  expect route_to_db("Host db; ProxyJump a,db,b").summary() == "a -> db -> b -> db"
}

test "ssh refuses a jump host that's spelled like the destination, on the same port" {
  expect route_to_db("Host db; HostName gate; ProxyJump gate").end == :own_jump_host
  expect route_to_db("Host db; HostName gate; Port 2; ProxyJump gate").end == :direct
  expect route_to_db("Host db; HostName gate; ProxyJump bo@gate").end == :direct
  expect route_to_db("Host db; HostName gate; ProxyJump gate:2").end == :direct
  expect route_to_db("Host db; HostName gate; Port 2; ProxyJump ann@gate:2").end == :own_jump_host
}

test "ssh doesn't look for its own name in a ProxyCommand" {
  expect route_to_db("Host db; HostName gate; ProxyCommand ssh -W %h:%p gate").end == :direct
}

test "a name that tokens grow is followed up to 255 bytes" {
  expect route_to_db("Host db; ProxyJump {"x".repeat(253)}%h").end == :direct
  expect route_to_db("Host db; ProxyJump {"x".repeat(254)}%h").end == :endless
  expect route_to_db("Host db; ProxyJump {"x".repeat(300)}").end == :direct
}

test "names that grow without end are a loop, and a long chain is not" {
  growing = each("gate-%h", "%h%h", "x%r@gate", "x%h,gate")
  expect route_to_db("ProxyJump {growing}").end == :endless
  var chain = "Host db; ProxyJump hop0"
  for n in 0..300 { chain.add("; Host hop{n}; ProxyJump hop{n + 1}") }
  expect route_to_db(chain).end == :direct
}

type Host = a | b | c | d
data Rule { host: Host?, first: Host?, last: Host }

// Counts the runs of ssh that it takes to reach a host, and gives up at `budget`.
fn runs_to_reach(host: Host, given: [Host], rules: [Rule], budget: Int) -> Int? {
  if budget == 0 { return none }
  var list = copy given
  if list.is_empty() and rules.first_where(rule => (rule.host else host) == host) is some(rule) {
    if rule.first is some(first) { list.push(first) }
    list.push(rule.last)
  }

  last = list.pop() else return 1
  1 + try runs_to_reach(last, list, rules, budget - 1)
}

test "a route loops just when following it one run at a time never ends" (rules: List<Rule>) {
  var text = "HostName %h.example"
  for rule in rules {
    first = rule.first.map(host => "{host.name},") else ""
    text.add("; Host {rule.host?.name else "*"}; ProxyJump {first}{rule.last.name}")
  }

  route = follow(config_of(text), "a", Answers {})
  match runs_to_reach(:a, [], rules, 100) {
    some(runs) => expect route.end == :direct and route.hops.size == runs
    none => expect route.never_arrives()
  }
}

test "Match sees the user that a ProxyJump gives a hop" {
  text = "Match user bo; ProxyJump none; Host db; ProxyJump bo@gate; Host gate; ProxyJump db"
  expect route_to_db(text).summary() == "gate -> db"
}

test "a list that begins with none reaches the next host directly" {
  expect route_to_db("Host db; ProxyJump none,b; Host none b; ProxyJump gate").summary()
    == "b -> db"
}
