// Shows what ssh would do for one host, and which line decides each thing.
import ./config { Config }
import ./resolve { Resolution }
import ./routes { Route }

pub fn explain(config: Config, host: Str) -> List<Text> {
  var lines = List<Text>()
  for case in routes.possible(config, host) {
    if not lines.is_empty() { lines.push("") }
    lines.push("{case.answers.qualify("Route")}: {case.outcome.summary()}")
    lines.append(describe_hops(case.outcome))
  }

  lines
}

fn describe_hops(route: Route) -> List<Text> {
  shown = if route.end is :endless { 1 } else { route.hops.size }
  route.hops[..shown].flat_map(describe)
}

fn describe(hop: Resolution) -> List<Text> {
  var lines: List<Text> = ["{hop.name()} is {hop.user()}@{hop.host_name()}, port {hop.port()}"]
  for setting in hop.choices.in_effect() { lines.push("  {setting.citation()}") }
  lines
}
