// These also test src/ssh_command.stet, by the commands that are followed.
import ./helpers { config_of, here, resolved }
import ./jumps { Jump }
import ./routes { Route, logins, route_to_db }

// Returns what's read of db's command, if it's followed.
fn followed(written: Str) -> SshCommand? {
  command = try ssh_command.parse(written)
  _ = try follow(command, resolved(config_of(""), "db"), here())
  command
}

test "ssh -W as a ProxyCommand names a jump host" {
  command = each("ssh -W %h:%p -p 2222 ann@gate", "ssh gate -l ann -p2222 -W '[%h]:%p' # old style")
  expect followed(command)
    == SshCommand { jump: Jump { host: "gate", user: "ann", port: 2222 }, relay: :forwarding }
}

test "a ProxyCommand's flags are settings of its jump host, the last one first" {
  expect followed("exec /usr/bin/ssh -qW %h:%p -i ~/key -A -p 2222 ann@gate") == SshCommand {
    jump: Jump { host: "gate", user: "ann", port: 2222 },
    relay: :forwarding,
    settings: [("IdentityFile", "~/key"), ("ForwardAgent", "yes"), ("LogLevel", "QUIET")],
  }
}

test "ssh with nc names a jump host, and nc's options aren't ssh's" {
  program = each("nc", "ncat", "netcat", "/usr/bin/nc", "bin/ncat")
  arguments = each("%h %p", "-w 30 %h %p", "-q 0 -w5 %h %p", "-q -1 %h %p", "%h %p -w 1")
  quote = each("", "'")
  expect followed("ssh -p 2 gate -l ann {quote}{program} {arguments}{quote}")
    == SshCommand { jump: Jump { host: "gate", user: "ann", port: 2 }, relay: :netcat }
}

test "-N keeps nc from running, wherever it stands, and makes no difference to -W" {
  login = each("-N gate", "gate -N", "-qNT gate", "-Np 2 gate")
  expect followed("ssh {login} nc %h %p") is none
  expect followed("ssh {login} -W %h:%p")?.jump.host == "gate"
}

test "an N in a flag's value isn't -N" {
  expect followed("ssh {each("-lN", "-i -N")} gate nc %h %p")?.jump.host == "gate"
}

test "a command that might go elsewhere names none" {
  command = each(
    "nc -x gate:1080 %h %p",
    "ssh gate nc other %p",
    "ssh gate nc %p %h",
    "ssh gate nc %h %p 2",
    "ssh gate nc -x relay %h %p",
    "ssh gate nc -w %h %p",
    "ssh gate nc -w soon %h %p",
    "ssh gate nc %h %p -q",
    "ssh gate nc %h %p -A",
    "ssh gate sync %h %p",
    "ssh gate sudo nc %h %p",
    "ssh gate ssh relay nc %h %p",
    "ssh -W %h:%p gate nc %h %p",
    "ssh nc %h %p",
    "ssh -W other:22 gate",
    "ssh -W %h:%p -F other gate",
    "ssh -W %h:%p -J other gate",
    "ssh -W %h:%p -p 2 -p 3 gate",
    "ssh -W %h:%p -l ann bo@gate",
    "ssh -W %h:%p ssh://gate:2",
    "ssh -W %h:%p gate other",
    "ssh -W %h:2 gate",
    "ssh gate",
    "fakessh -W %h:%p gate",
    "ssh -W %h:%p $GATE",
    "ssh -W %h:%p gate||nc",
    "ssh -W %h:%p gate -p",
    "",
  )
  expect followed(command) is none
}

test "a command may end by throwing its errors away, and have no other redirection" {
  command = each("ssh -W %h:%p gate", "ssh gate nc %h %p")
  for end in [" 2>/dev/null", " 2> /dev/null", "\t2>/dev/null # too noisy"] {
    expect followed("{command}{end}") == followed(command)
  }

  others = ["2>/dev/null", " 12>/dev/null", " 2 >/dev/null", " >/dev/null", " 2>log", " 2>&1"]
  for end in others { expect followed("{command}{end}") is none }
  expect followed("{command} 2>/dev/null {each("-p 2", "| nc", ">/dev/null")}") is none
}

test "a ProxyCommand's flags come before the hop's own settings, and its key adds to theirs" {
  gate = "Host gate; ForwardAgent no; IdentityFile own"
  hop = route_to_db("Host db; ProxyCommand ssh -aA -i given -W %h:%p gate; {gate}").hops[1]
  expect hop.choices.in_effect().map(setting => setting.summary())
    == ["IdentityFile given", "ForwardAgent yes", "IdentityFile own"]
}

// The route through gate, in each of the two forms.
fn route_with(flags: Str, config: Str = "") -> Route {
  route_to_db("Host db; ProxyCommand ssh {flags} gate {each("-W %h:%p", "nc %h %p")}; {config}")
}

test "an -o comes before the hop's own settings, and the first user and port win" {
  (flags, login) = each(
    ("-o HostName=other -oport=2 -qo 'User bo'", "bo@other:2"),
    ("-o User=bo -l cy -o Port=2 -p 3", "bo@own:2"),
    ("-l cy -o User=bo -p 3 -o Port=2", "cy@own:3"),
    ("-o Port=2 -o Port=3 -o Protocol=2", "ops@own:2"),
  )
  expect logins(route_with(flags, "Host gate; User ops; HostName own; Port 4"))
    == ["ann@db:22", login]
}

test "tokens in an -o are the destination's, unless they're doubled" {
  route = route_with("-o HostName=%%h.%h -o User=%r -o Port=%p", "User dba; Port 2")
  expect logins(route) == ["dba@db:2", "dba@gate.db:2"]
}

test "an -o for a proxy, a tunnel or an unknown option isn't followed, nor is a malformed one" {
  option = each(
    "ProxyJump=other",
    "proxyjump=none",
    "ProxyCommand=none",
    "'LocalForward 80 db:80'",
    "'RemoteForward=80 db:80'",
    "DynamicForward=80",
    "ProxyJmp=other",
    "Include=other",
    "Host=gate",
    "Port=ssh2",
    "BatchMode",
    "''",
    "=yes",
  )
  expect route_with("-o BatchMode=yes -o {option}").summary() == "an unknown command -> db"
}

test "an -o for no session or a subsystem keeps nc from running, and makes no difference to -W" {
  (flags, way) = each(
    ("-o SessionType=none", "an unknown command"),
    ("-qosessiontype=Subsystem", "an unknown command"),
    (`-o BatchMode=yes -o 'SessionType "NONE"'`, "an unknown command"),
    ("-o SessionType=none -o SessionType=default", "an unknown command"),
    ("-o SessionType=default -o SessionType=none", "gate"),
    ("-o EscapeChar=none", "gate"),
  )
  command = "Host db; ProxyCommand ssh {each("{flags} gate", "gate {flags}")}"
  expect route_to_db("{command} nc %h %p").way_in() == way
  expect route_to_db("{command} -W %h:%p").way_in() == "gate"
}

test "names that an -o grows without end are a loop, and a long value is not" {
  growing = each(
    "HostName=x%h",
    "User=%r%r",
    "HostKeyAlias=x%k",
    "CanonicalDomains=%h -o CanonicalizeHostname=always -o CanonicalizeFallbackLocal=no",
  )
  expect route_to_db("ProxyCommand ssh -o {growing} gate nc %h %p").end == :endless
  expect route_with("-o SetEnv=TO=%h{"x".repeat(300)}").end == :direct
}
