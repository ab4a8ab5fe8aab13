// The values that a comparison looks at, for one hop of a route.
import ./options
import ./resolve { Resolution }
import ./routes { Route }
import ./setting { Setting }
import ./syntax { Place }

pub data Value {
  option: Text,
  // The option in lower case, since one that isn't in the manual keeps its spelling.
  keyword: Text,
  text: Text,
  place: Place?,
}

fn Value.new(option: Str, text: Str, take place: Place?) -> Value {
  Value { option, keyword: option.lower_ascii(), text, place }
}

pub fn Value.citation(self) -> Text {
  if @place is some(place) { "{@text} ({place})" } else { @text }
}

pub fn of_hop(route: Route, at: Size) -> List<Value> {
  hop = route.hops[at]
  var found = heading(hop)
  in_effect = hop.choices.in_effect()
  for index, setting in in_effect {
    if setting.option is "HostName" | "User" | "Port" { continue }
    if options.is_tunnel(setting.option) and not route.opens_tunnels(at) { continue }
    if is_ignored_repeat(setting, in_effect[..index]) { continue }
    found.push(Value(setting.option, setting.arguments, setting.place))
  }

  found
}

// These options have a value even if no line sets them.
fn heading(hop: Resolution) -> List<Value> {
  [("HostName", hop.host_name()), ("User", "{hop.user()}"), ("Port", "{hop.port()}")].map(
    ((option, text)) => Value(option, text, hop.choices.winner(option)?.place)
  )
}

// ssh ignores an exact repeat of a key, a certificate or a tunnel.
fn is_ignored_repeat(setting: Setting, earlier: [Frozen<Setting>]) -> Bool {
  match setting.option {
    "LocalForward" | "DynamicForward" => earlier.any(it => it.meaning == setting.meaning)
    "IdentityFile" | "CertificateFile" | "RemoteForward" =>
      earlier.any(it => it.option == setting.option and it.arguments == setting.arguments)
    else => false
  }
}
