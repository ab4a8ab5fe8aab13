// Finds how one host's route differs between the saved configuration and the present one.
import ./routes { Route }

// A comparison lists the kinds in this order.
pub type Kind = route | option

// `text` is all of a line but its hosts.
pub data Change { kind: Kind, text: Text }

pub fn between(was: Route, now: Route) -> List<Change> {
  var found = List<Change>()
  if was.way_in() != now.way_in() {
    found.push(Change { kind: :route, text: "route: was {was.way_in()}, now {now.way_in()}" })
  }

  found
}
