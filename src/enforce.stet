// Applies the policy's rules to a route.
import ./arguments
import ./cases { Answers }
import ./choices { Choices }
import ./config { Config }
import ./gateways { is_bypass, passes }
import ./jumps { Jump }
import ./policy { Policy, Required, Rule }
import ./report { Finding, Kind }
import ./resolve { Resolution }
import ./routes { Route }
import ./syntax { Place }
import ./ways { Ways }

// A policy that's ready to be applied to the routes of one configuration.
pub type Enforcer { pub readonly config: read Config, pub readonly policy: read Policy, ways: Ways }
  claim @ways.are_of(@config)

pub fn Enforcer.new(config: Config, policy: Policy) -> Enforcer {
  claim identical(result.config, config) and identical(result.policy, policy)

  Enforcer { config, policy, ways: Ways(config, policy.gateways()) }
}

// The option is set, and every value of it that takes effect is the required one.
pub spec fn has_value(choices: Choices, required: Required) -> Bool {
  (any setting in choices.met { choices.uses(setting) and setting.option == required.option })
    and every setting in choices.met {
      if choices.uses(setting) and setting.option == required.option {
        arguments.are_same(setting.arguments, required.value)
      }
    }
}

pub spec fn breaks(config: Config, rule: Rule, route: Route, at: Int, answers: Answers) -> Bool {
  opaque
  if not (0 <= at < route.hops.size and rule.hosts.has(route.hops[at].request.name)) {
    return false
  }

  match rule.demand {
    :value(required) => not has_value(route.hops[at].choices, required)
    :gateway(gateways) => route.end is :direct | :unknown_proxy
      and not passes(config, gateways, rule.place, route, at, answers)
  }
}

pub spec fn kind_of(rule: Rule) -> Kind {
  if rule.demand is :gateway(_) { :bypass } else { :policy }
}

// Returns how the hop at position `at` breaks a rule. A production host has to be reached through
// its gateway even when it's only a jump host on the way to another.
pub fn Enforcer.finding(self, rule: Rule, route: Route, at: Size, answers: Answers) -> Finding? {
  claim if succeeds {
    (result is not none) == breaks(@config, rule, route, at, answers)
  }

  claim if succeeds and result is some(found) {
    found.kind == kind_of(rule) and found.place == rule.place
  }

  if not rule.hosts.has(route.hops[at].name()) { return none }
  match rule.demand {
    :value(required) => value_finding(required, rule.place, route.hops[at])
    :gateway(gateways) => {
      candidates = @ways.candidates(rule.gateways(), route, at, answers)
      resolved = candidates.map(gateway => resolve.resolve(@config, gateway, answers))
      if not is_bypass(@config, route, at, resolved, answers) { return none }
      prove not passes(@config, gateways, rule.place, route, at, answers)
      bypass_finding(gateways, rule.place, describe_way(route, at))
    }
  }
}

fn bypass_finding(gateways: [Jump], place: Place, detail: Str) -> Finding {
  names = gateways.map(jump => "{jump}").join(" or ")
  Finding { kind: :bypass, place, headline: "the route must pass through {names}", detail }
}

fn describe_way(route: Route, at: Size) -> Text {
  proxy = route.hops[at].choices.winner("ProxyJump") else return "it's direct, with no ProxyJump"
  var way = route.hops[at + 1..].map(hop => "{hop.name()}")
  if route.end is :unknown_proxy { way.push("an unknown command") }
  if way.is_empty() { return "it's direct, by {proxy.citation()}" }
  "it goes through {way.reversed().join(" -> ")}, by {proxy.citation()}"
}

// An option that isn't set breaks the rule, since ssh's defaults differ from system to system.
fn value_finding(required: Required, place: Place, hop: Resolution) -> Finding? {
  claim (result is none) == has_value(hop.choices, required)

  settings = hop.choices.in_effect().filter(setting => setting.option == required.option)
  detail = if settings.is_empty() {
    "it isn't set"
  } else {
    wrong =
      try settings.first_where(setting => not arguments.are_same(setting.arguments, required.value))
    "it's {wrong.arguments} ({wrong.place})"
  }

  Finding { kind: :policy, place, headline: "{required.option} must be {required.value}", detail }
}
