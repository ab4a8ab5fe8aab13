// Finds how one host's route and settings differ between the saved configuration and the present
// one.
import ./options
import ./routes { Route }
import ./values { Value }

// A comparison lists the kinds in this order.
pub type Kind = route | option

// `text` is all of a line but its hosts.
pub data Change { kind: Kind, text: Text }

pub fn between(was: Route, now: Route) -> List<Change> {
  var found = List<Change>()
  if was.way_in() != now.way_in() {
    found.push(Change { kind: :route, text: "route: was {was.way_in()}, now {now.way_in()}" })
  }

  found.append(of_options(values.of_hop(was, 0), values.of_hop(now, 0)))
  found
}

fn of_options(was: [Value], now: [Value]) -> List<Change> {
  var found = List<Change>()
  last_spellings = Map.of(was + now, value => (value.keyword, value.option))
  for keyword, option in last_spellings {
    before = was.filter(value => value.keyword == keyword)
    after = now.filter(value => value.keyword == keyword)
    if not are_same(before, after) {
      text = "{option}: was {describe(before)}, now {describe(after)}"
      found.push(Change { kind: :option, text })
    }
  }

  found
}

fn are_same(was: [Value], now: [Value]) -> Bool {
  if was.size != now.size { return false }
  for at, value in was {
    if not options.is_same_value(value.text, now[at].text) { return false }
  }

  true
}

fn describe(list: [Value]) -> Text {
  if list.is_empty() { "unset" } else { list.map(value => value.citation()).join(" and ") }
}
