// A jump host, as a ProxyJump, a ProxyCommand or a policy's Gateway line names it.
import ./syntax { Invalid, Place }
import ./tokens { Port }

// The host and the user may hold tokens, such as %h.
pub data Jump { host: Text, user: Text? = none, port: Port? = none }

pub Jump is Shown {
  fn text(self) -> Text {
    user = @user.map(name => "{name}@") else ""
    port = @port.map(number => ":{number}") else ""
    if @host.has(':') { "{user}[{@host}]{port}" } else { "{user}{@host}{port}" }
  }
}

// Reads `[user@]host[:port]`, or the same as an ssh:// address.
pub fn parse(text: Str, place: Place) -> Jump {
  uri = text.strip_prefix("ssh://")
  (user, address) = split_user(uri?.trim_suffix("/") else text)
  fields = tokens.split_fields(address) else fail malformed(text, place)
  host = if uri is none { fields[0] } else { fields[0].trim_suffix(".") }
  if host == "" or user == "" or fields.size > 2 { fail malformed(text, place) }
  Jump { host, user, port: fields.get(1).map(port => tokens.parse_port(port, place)) }
}

pub fn malformed(text: Str, place: Place) -> Invalid {
  place.invalid("\"{text}\" isn't of the form [user@]host[:port]")
}

pub fn split_user(login: Str) -> (Str?, Str) {
  (before, after) = login.cut_last('@')
  if after is some(address) { (before, address) } else { (none, login) }
}
