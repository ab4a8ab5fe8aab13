// The engineer's policies: what her hosts must go through and be set to, and which run together.
import ./inventory { Inventory }
import ./jumps { Jump }
import ./options
import ./syntax { Line, Place }

pub data Policy {
  rules: List<Rule> = [],
  together: List<Set<Text>> = [],  // Each is a set of hosts whose sessions run at the same time.
}

pub data Rule { place: Place, hosts: Set<Text>, demand: Demand }

pub type Demand =
  | gateway(List<Jump>)  // Any one of them will do.
  | value(Required)

pub data Required { option: Text, value: Text }

pub fn parse(lines: [Line], inventory: Inventory) -> Policy {
  var policy = Policy {}, selected: Set<Text>? = none
  for line in lines {
    if line.keyword.equals_no_case_ascii("hosts") {
      selected = inventory.select(line)
    } else if line.keyword.equals_no_case_ascii("together") {
      policy.together.push(inventory.select(line))
      selected = none
    } else {
      demand = parse_demand(line)
      hosts = selected else fail line.place.invalid("{line.keyword} needs a Hosts line above it")
      policy.rules.push(Rule { place: line.place, hosts, demand })
    }
  }

  policy
}

pub fn Policy.gateways(self) -> List<Jump> {
  var found = List<Jump>()
  for rule in @rules {
    if rule.demand is :gateway(gateways) { found.extend(gateways) }
  }

  found
}

// Returns the positions in `together` of the sets that have this host.
pub fn Policy.groups_of(self, host: Str) -> List<Int> {
  claim every at: Int {
    result.has(at) == (0 <= at < @together.size and @together[at].has(host))
  }

  var groups = List<Int>()
  for at, hosts in @together {
    if hosts.has(host) { groups.push(at) }
  }

  groups
}

fn parse_demand(line: Line) -> Demand {
  match line.keyword.lower_ascii() {
    "gateway" => :gateway(line.arguments().map(word => parse_gateway(word, line.place)))
    "require" => :value(parse_required(line))
    else =>
      fail line.place.invalid("expected Hosts, Gateway, Require or Together, not {line.keyword}")
  }
}

fn parse_gateway(word: Str, place: Place) -> Jump {
  if word.has(',') { fail place.invalid("separate gateways with spaces") }
  jumps.parse(word, place)
}

fn parse_required(line: Line) -> Required {
  [keyword, _, ..] = line.words else fail line.place.invalid("Require takes an option and a value")
  option = options.name_of(keyword) else fail line.place.invalid("ssh has no option {keyword}")
  Required { option, value: line.words[1..].join(" ") }
}
