// The engineer's policies: what her hosts must go through and be set to, and which run together.
import ./arguments { Arguments }
import ./inventory { Inventory }
import ./jumps { Jump }
import ./options
import ./resolve { Request }
import ./setting
import ./syntax { Line, Place }

pub data Policy {
  rules: List<Rule> = [],
  together: List<Set<Text>> = [],  // Each is a set of hosts whose sessions run at the same time.
}

pub data Rule { place: Place, hosts: Set<Text>, demand: Demand }

pub type Demand =
  | gateway(List<Jump>)  // Any one of them will do.
  | value(Required)

pub data Required { option: Text, value: Arguments }

spec fn is_hosts(line: Line) -> Bool { line.keyword.equals_no_case_ascii("hosts") }
spec fn is_together(line: Line) -> Bool { line.keyword.equals_no_case_ascii("together") }
spec fn is_rule(line: Line) -> Bool { not is_hosts(line) and not is_together(line) }

spec fn chooses(line: Line, inventory: Inventory, hosts: Set<Text>) -> Bool {
  every host: Text { hosts.has(host) == inventory.is_chosen(host, line.words) }
}

// These are the hosts of the Hosts line above `at`, with nothing but rules in between.
spec fn are_in_force(hosts: Set<Text>, lines: [Line], at: Int, inventory: Inventory) -> Bool {
  if at <= 0 or at > lines.size { return false }
  above = lines[at - 1]
  if is_rule(above) { return are_in_force(hosts, lines, at - 1, inventory) }
  is_hosts(above) and chooses(above, inventory, hosts)
}

spec fn is_read_from(rule: Rule, lines: [Line], at: Int, inventory: Inventory) -> Bool {
  0 <= at < lines.size
    and is_rule(lines[at])
    and rule.place == lines[at].place
    and (parse_demand(lines[at]) returns demand and rule.demand == demand)
    and are_in_force(rule.hosts, lines, at, inventory)
}

pub fn parse(file: Str, lines: [Line], inventory: Inventory) -> Policy {
  // Each line has its rule or its set of hosts.
  claim if succeeds {
    every at, line in lines {
      if is_rule(line) {
        any rule in result.rules { is_read_from(rule, lines, at, inventory) }
      }
    }
  }

  claim if succeeds {
    every line in lines {
      if is_together(line) {
        any hosts in result.together { chooses(line, inventory, hosts) }
      }
    }
  }

  // It demands something, and so does each Hosts line.
  claim if succeeds {
    not result.rules.is_empty() or not result.together.is_empty()
  }

  claim if succeeds {
    every line in lines {
      if is_hosts(line) {
        any rule in result.rules { chooses(line, inventory, rule.hosts) }
      }
    }
  }

  // There are no others.
  claim if succeeds {
    every rule in result.rules {
      any at in 0..lines.size { is_read_from(rule, lines, at, inventory) }
    }
  }

  claim if succeeds {
    every hosts in result.together {
      any line in lines { is_together(line) and chooses(line, inventory, hosts) }
    }
  }

  if lines.is_empty() {
    fail Place { file, line: 1 }.invalid("the policy demands nothing")
  }

  var policy = Policy {}, selected: Set<Text>? = none
  for next, line in lines {
    invariant if selected is some(hosts) { are_in_force(hosts, lines, next, inventory) }
    invariant every at in 0..next {
      if is_hosts(lines[at]) { at + 1 < lines.size and is_rule(lines[at + 1]) }
    }

    if line.keyword.equals_no_case_ascii("hosts") {
      selected = inventory.hosts_of_policy_line(line)
      if ends_block(lines.get(next + 1)?.keyword) {
        fail line.place.invalid("{line.keyword} needs a Gateway or a Require line under it")
      }
    } else if line.keyword.equals_no_case_ascii("together") {
      policy.together.push(inventory.hosts_of_policy_line(line))
      selected = none
    } else {
      demand = parse_demand(line)
      hosts = selected else fail line.place.invalid("{line.keyword} needs a Hosts line above it")
      policy.rules.push(Rule { place: line.place, hosts, demand })
    }
  }

  policy
}

// The end of the file has no keyword.
fn ends_block(keyword: Str?) -> Bool {
  word = keyword else return true
  word.equals_no_case_ascii("hosts") or word.equals_no_case_ascii("together")
}

// The runs of ssh that reach a rule's gateways, if it has any.
pub fn Rule.gateways(self) -> List<Request> {
  :gateway(gateways) = @demand else return []
  gateways.map(jump => Request.for_jump(jump, [], @place))
}

// The same for all of the rules.
pub fn Policy.gateways(self) -> List<Request> {
  claim every gateway: Request {
    result.has(gateway) == any rule in @rules {
      rule.demand is :gateway(listed)
        and any jump in listed { gateway == Request.for_jump(jump, [], rule.place) }
    }
  }

  claim every name: Text {
    (any gateway in result { gateway.name == name }) == any rule in @rules {
      rule.demand is :gateway(listed) and any jump in listed { jump.host == name }
    }
  }

  var found = List<Request>()
  for rule in @rules { found.append(rule.gateways()) }
  found
}

// Returns the positions in `together` of the sets that have this host.
pub fn Policy.groups_of(self, host: Str) -> List<Int> {
  claim every at: Int {
    result.has(at) == (0 <= at < @together.size and @together[at].has(host))
  }

  var groups = List<Int>()
  for at, hosts in @together {
    if hosts.has(host) { groups.push(at) }
  }

  groups
}

fn parse_demand(line: Line) -> Demand {
  match line.keyword.lower_ascii() {
    "gateway" => :gateway(line.arguments().map(word => parse_gateway(word, line.place)))
    "require" => :value(parse_required(line))
    else =>
      fail line.place.invalid("expected Hosts, Gateway, Require or Together, not {line.keyword}")
  }
}

fn parse_gateway(word: Str, place: Place) -> Jump {
  if word.has(',') { fail place.invalid("separate gateways with spaces") }
  jumps.parse(word, place)
}

fn parse_required(line: Line) -> Required {
  [keyword, _, ..] = line.words else fail line.place.invalid("Require takes an option and a value")
  option = options.name_of(keyword) else fail line.place.invalid("ssh has no option {keyword}")
  Required { option, value: setting.read_value(option, line.inner()) }
}
