// The values that a comparison looks at, for one hop of a route.
import ./arguments { Arguments }
import ./options
import ./resolve { Resolution }
import ./routes { Route }
import ./setting { Setting }
import ./syntax { Place }

pub data Value {
  option: Text,
  // The option in lower case, since one that isn't in the manual keeps its spelling.
  keyword: Text,
  arguments: Arguments,
  place: Place?,
}

fn Value.new(option: Str, take arguments: Arguments, take place: Place?) -> Value {
  Value { option, keyword: option.lower_ascii(), arguments, place }
}

pub fn Value.citation(self) -> Text {
  if @place is some(place) { "{@arguments} ({place})" } else { "{@arguments}" }
}

spec fn repeats(later: Setting, earlier: Setting) -> Bool {
  if later.option is "LocalForward" | "DynamicForward" { return later.meaning == earlier.meaning }
  later.option is "IdentityFile" | "CertificateFile" | "RemoteForward"
    and later.option == earlier.option
    and later.arguments == earlier.arguments
}

// The setting at `index` is compared by its own arguments, and `value` stands for it.
spec fn gives(in_effect: [Frozen<Setting>], index: Int, opens_tunnels: Bool, value: Value) -> Bool {
  opaque
  setting = in_effect.get(index) else return false
  setting.option is not "HostName" | "User" | "Port"
    and (opens_tunnels or setting.option is not "LocalForward" | "RemoteForward" | "DynamicForward")
    and (every earlier in 0..index { not repeats(setting, in_effect[earlier]) })
    and value == Value(setting.option, setting.arguments, setting.place)
}

pub fn of_hop(route: Route, at: Size) -> List<Value> {
  require at < route.hops.size
  spec own = route.hops[at]
  spec listed = own.choices.in_effect()
  claim every value: Value {
    result.has(value)
      == (heading(own).has(value)
        or any index in 0..listed.size { gives(listed, index, route.opens_tunnels(at), value) })
  }

  hop = route.hops[at]
  var found = heading(hop)
  in_effect = hop.choices.in_effect()
  for index, setting in in_effect {
    invariant every value: Value {
      found.has(value)
        == (heading(hop).has(value)
          or any done in 0..index { gives(in_effect, done, route.opens_tunnels(at), value) })
    }

    if setting.option is "HostName" | "User" | "Port" { continue }
    if options.is_tunnel(setting.option) and not route.opens_tunnels(at) { continue }
    if is_ignored_repeat(setting, in_effect[..index]) { continue }
    found.push(Value(setting.option, setting.arguments, setting.place))
  }

  found
}

// These options have a value even if no line sets them.
fn heading(hop: Resolution) -> List<Value> {
  [("HostName", hop.host_name()), ("User", "{hop.user()}"), ("Port", "{hop.port()}")].map(
    ((option, text)) => Value(
      option,
      Arguments { words: [text] },
      hop.choices.winner(option)?.place,
    )
  )
}

// ssh ignores an exact repeat of a key, a certificate or a tunnel.
fn is_ignored_repeat(setting: Setting, earlier: [Frozen<Setting>]) -> Bool {
  match setting.option {
    "LocalForward" | "DynamicForward" => earlier.any(it => it.meaning == setting.meaning)
    "IdentityFile" | "CertificateFile" | "RemoteForward" =>
      earlier.any(it => it.option == setting.option and it.arguments == setting.arguments)
    else => false
  }
}
