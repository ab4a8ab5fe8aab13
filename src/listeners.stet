// Where a tunnel listens on the engineer's own machine, and when two such places overlap.
import addr { Addr }
import ./syntax { Line }
import ./tokens { Port }

// A LocalForward or a DynamicForward, as it's written.
pub data Forward { source: Source, target: List<Text> }

pub type Source = port(address: Text?, Port) | socket(Text)

pub fn parse_forward(line: Line, has_target: Bool) -> Forward {
  if not has_target {
    return Forward { source: parse_source(line.only_word(), line), target: [] }
  }

  [source, target] = line.words else fail line.place.invalid("{line.keyword} takes two arguments")
  fields =
    tokens.split_fields(target) else fail line.place.invalid("\"{target}\" has a stray bracket")
  Forward { source: parse_source(source, line), target: with_plain_port(fields) }
}

// To ssh, a tunnel to `db:080` repeats one to `db:80`.
fn with_plain_port(target: [Text]) -> List<Text> {
  if target is [host, port] and port.to_int() is some(number) { [host, "{number}"] } else { target }
}

fn parse_source(text: Str, line: Line) -> Source {
  match tokens.split_fields(text) else [] {
    [path] if path.has('/') => :socket(path)
    _ if text.has('/') => :socket(text)
    [port] => :port(none, tokens.parse_port(port, line.place))
    [address, port] => :port(address, tokens.parse_port(port, line.place))
    else => fail line.place.invalid("\"{text}\" isn't of the form [address:]port")
  }
}

// ssh opens a socket for each family of addresses, and one for IPv6 takes no IPv4 connections.
pub type Listener = tcp(Address, Port) | socket(Text)

// A name isn't looked up. It's taken for an IPv4 address that has no other spelling.
pub type Address =
  | every_v4
  | every_v6
  | one(Addr)
  | named(Text)
  | with_zone(Text)  // An IPv6 address on one interface, such as fe80::1%eth0.

fn Address.is_v6(self) -> Bool { self is :every_v6 | :one(:v6(_, _)) | :with_zone(_) }

pub Listener is Shown {
  fn text(self) -> Text {
    match self {
      :tcp(:every_v4, port) => "0.0.0.0:{port}"
      :tcp(:every_v6, port) => "[::]:{port}"
      :tcp(:one(address), port) => addr.join_host_port("{address}", u16(port))
      :tcp(:named(name), port) => "{name}:{port}"
      :tcp(:with_zone(address), port) => "[{address}]:{port}"
      :socket(path) => path
    }
  }
}

// The session's GatewayPorts and AddressFamily.
pub data Binding { is_open_to_others: Bool = false, uses_v4: Bool = true, uses_v6: Bool = true }

pub fn on_port(written: Str?, port: Port, binding: Binding) -> List<Listener> {
  addresses(written else if binding.is_open_to_others { "*" } else { "localhost" })
    .filter(address => if address.is_v6() { binding.uses_v6 } else { binding.uses_v4 })
    .map(address => Listener.tcp(address, port))
}

fn addresses(written: Str) -> List<Address> {
  name = written.lower_ascii()
  if name is "" | "*" { return [:every_v4, :every_v6] }
  if name == "localhost" { return [:one(:v4(0x7f00_0001)), :one(:v6(0, 1))] }
  match tokens.parse_address(name) {
    some(:v4(0)) => [:every_v4]
    some(:v6(0, 0)) => [:every_v6]
    some(address) => [:one(address)]
    none => if name.has(':') { [:with_zone(name)] } else { [:named(name)] }
  }
}

// Returns whether a listener would take a connection to `target`, which is one address or socket.
spec fn takes(listener: Listener, target: Listener) -> Bool {
  match (listener, target) {
    (_, :tcp(:every_v4 | :every_v6, _)) => false
    (:tcp(:every_v4, port), :tcp(:one(:v4(_)) | :named(_), wanted)) => port == wanted
    (:tcp(:every_v6, port), :tcp(:one(:v6(_, _)) | :with_zone(_), wanted)) => port == wanted
    else => listener == target
  }
}

spec fn some_target(listener: Listener) -> Listener {
  match listener {
    :tcp(:every_v4, port) => :tcp(:one(:v4(1)), port)
    :tcp(:every_v6, port) => :tcp(:one(:v6(0, 1)), port)
    else => listener
  }
}

pub fn overlap(a: Listener, b: Listener) -> Bool {
  claim result == any target: Listener { takes(a, target) and takes(b, target) }

  prove takes(a, some_target(a)) and takes(b, some_target(b))
  match (a, b) {
    (:tcp(first, port), :tcp(second, other_port)) =>
      port == other_port and (covers(first, second) or covers(second, first))
    else => a == b
  }
}

fn covers(wide: Address, narrow: Address) -> Bool {
  match wide {
    :every_v4 => not narrow.is_v6()
    :every_v6 => narrow.is_v6()
    :one(_) | :named(_) | :with_zone(_) => wide == narrow
  }
}
