// Shows what ssh would do for one host, and which line decides each thing.
import ./config { Config }
import ./resolve { Resolution }
import ./routes

pub fn explain(config: Config, host: Str) -> List<Text> {
  route = routes.follow(config, host)
  var lines: List<Text> = ["Route: {route.summary()}"]
  shown = if route.end is :endless { 1 } else { route.hops.size }
  for hop in route.hops[..shown] { lines.append(describe(hop)) }
  lines
}

fn describe(hop: Resolution) -> List<Text> {
  var lines: List<Text> = ["{hop.name()} is {hop.user()}@{hop.host_name()}, port {hop.port()}"]
  for setting in hop.choices.in_effect() { lines.push("  {setting.citation()}") }
  lines
}
