// Words the findings for a route that never arrives, or that can't be followed to its start.
import ./report { Finding, Kind }
import ./routes { Route }
import ./syntax { Place }

pub fn finding(route: Route) -> Finding? {
  claim match route.end {
    :direct => result is none
    :unknown_proxy => result is some(note) and note.kind == :unfollowed
    else => result is some(problem) and problem.kind == :loop
  }

  last = route.hops.size - 1
  name = route.hops[last].name()
  match route.end {
    :direct => none
    :loop_to(first) => cycle_finding(route, first)
    :own_jump_host => at_last_hop(route, :loop, "{name} is its own jump host")
    :endless => at_last_hop(route, :loop, "each jump host needs another, with a longer name")
    :unknown_proxy => at_last_hop(route, :unfollowed, "a route is only followed up to this command")
  }
}

fn at_last_hop(route: Route, kind: Kind, headline: Str) -> Finding {
  proxy = route.proxy(route.hops.size - 1)
  Finding { kind, place: proxy.place, headline, detail: "by {proxy.citation()}" }
}

// The cycle is told from the same hop wherever a route enters it, so that it's reported once.
fn cycle_finding(route: Route, first: Size) -> Finding {
  var cycle = List<Size>()
  for at in first..route.hops.size { cycle.push(at) }
  start = cycle.find_min_by(at => {
    place = route.proxy(at).place
    (copy place.file, place.line, "{route.hops[at].name()}")
  }) else panic("a cycle has a hop")

  ordered = cycle[start..] + cycle[..start]

  names = ordered.map(at => route.hops[at].name())
  var lines = List<Text>(), places = Set<Place>()
  for at in ordered {
    proxy = route.proxy(at)
    if places.add(proxy.place) { lines.push(proxy.citation()) }
  }

  Finding {
    kind: :loop,
    place: route.proxy(ordered[0]).place,
    headline: "{names.join(" needs ")} needs {names[0]}",
    detail: "by {lines.join(" and ")}",
  }
}
