import ./helpers { lines_of }
import ./syntax { Invalid }

fn policy_of(text: Str) -> Policy {
  hosts = lines_of("hosts", "db prod sql; web prod; gate prod; db.test sql")
  parse("policy", lines_of("policy", text), inventory.parse("hosts", hosts))
}

fn selected(words: Str) -> List<Text> {
  policy_of("Hosts {words}; Gateway g").rules[0].hosts.keys()
}

test "hosts are chosen by group and by pattern" {
  expect selected("@prod") == ["db", "web", "gate"]
  expect selected("!gate @prod !retired") == ["db", "web"]
  expect selected("db* web !@prod *.test") == ["db.test"]
}

test "each rule is for the Hosts line above it" {
  policy = policy_of("hosts db; gateway a b:2; HOSTS web; require forwardagent no")
  expect policy.rules.map(rule => rule.hosts.keys()) == [["db"], ["web"]]
  expect policy.rules[0].demand == :gateway([Jump { host: "a" }, Jump { host: "b", port: 2 }])
  expect policy.rules[1].demand
    == :value(Required { option: "ForwardAgent", value: Arguments { words: ["no"] } })
}

test "a slip that would switch a rule off is refused" {
  text = each(
    "Hosts @prdo; Gateway gate",
    "Hosts db wbe; Gateway gate",
    "Hosts * !@tset; Gateway gate",
    "Hosts !db; Gateway gate",
    "Hosts; Gateway gate",
    "Gateway gate",
    "Hosts db; Gatewya gate",
    "Hosts db; Gateway",
    "Hosts db; Gateway a,b",
    "Hosts db; Require ForwardAgnet no",
    "Hosts db; Require ForwardAgent",
  )
  expect policy_of(text) fails Invalid { .. }
}

test "a Hosts line with no rule is refused at that line, whatever follows it" {
  rest = each("", "# Gateway g", "HOSTS db; Gateway g", "together db; Gateway g")
  expect policy_of("Hosts db; Gateway g; hosts web; {rest}") fails Invalid {
    place: Place { line: 3, .. },
    ..,
  }
}
