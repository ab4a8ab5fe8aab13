// These also test src/ssh_command.stet, by the commands that are followed.
import ./helpers { config_of, here, resolved }
import ./jumps { Jump }

// Returns what's read of db's command, if it's followed.
fn followed(written: Str) -> SshCommand? {
  command = try ssh_command.parse(written)
  _ = try follow(command, resolved(config_of(""), "db"), here())
  command
}

test "ssh -W as a ProxyCommand names a jump host" {
  command = each("ssh -W %h:%p -p 2222 ann@gate", "ssh gate -l ann -p2222 -W '[%h]:%p' # old style")
  expect followed(command)
    == SshCommand { jump: Jump { host: "gate", user: "ann", port: 2222 }, relay: :forwarding }
}

test "a ProxyCommand's flags are settings of its jump host, the last one first" {
  expect followed("exec /usr/bin/ssh -qW %h:%p -i ~/key -A -p 2222 ann@gate") == SshCommand {
    jump: Jump { host: "gate", user: "ann", port: 2222 },
    relay: :forwarding,
    settings: [("IdentityFile", "~/key"), ("ForwardAgent", "yes"), ("LogLevel", "QUIET")],
  }
}

test "ssh with nc names a jump host, and nc's options aren't ssh's" {
  program = each("nc", "ncat", "netcat", "/usr/bin/nc", "bin/ncat")
  arguments = each("%h %p", "-w 30 %h %p", "-q 0 -w5 %h %p", "-q -1 %h %p", "%h %p -w 1")
  quote = each("", "'")
  expect followed("ssh -p 2 gate -l ann {quote}{program} {arguments}{quote}")
    == SshCommand { jump: Jump { host: "gate", user: "ann", port: 2 }, relay: :netcat }
}

test "-N keeps nc from running, wherever it stands, and makes no difference to -W" {
  login = each("-N gate", "gate -N", "-qNT gate", "-Np 2 gate")
  expect followed("ssh {login} nc %h %p") is none
  expect followed("ssh {login} -W %h:%p")?.jump.host == "gate"
}

test "an N in a flag's value isn't -N" {
  expect followed("ssh {each("-lN", "-i -N")} gate nc %h %p")?.jump.host == "gate"
}

test "a command that might go elsewhere names none" {
  command = each(
    "nc -x gate:1080 %h %p",
    "ssh gate nc other %p",
    "ssh gate nc %p %h",
    "ssh gate nc %h %p 2",
    "ssh gate nc -x relay %h %p",
    "ssh gate nc -w %h %p",
    "ssh gate nc -w soon %h %p",
    "ssh gate nc %h %p -q",
    "ssh gate nc %h %p -A",
    "ssh gate sync %h %p",
    "ssh gate sudo nc %h %p",
    "ssh gate ssh relay nc %h %p",
    "ssh -W %h:%p gate nc %h %p",
    "ssh nc %h %p",
    "ssh -W other:22 gate",
    "ssh -W %h:%p -F other gate",
    "ssh -W %h:%p -J other gate",
    "ssh -W %h:%p -p 2 -p 3 gate",
    "ssh -W %h:%p -l ann bo@gate",
    "ssh -W %h:%p ssh://gate:2",
    "ssh -W %h:%p gate other",
    "ssh -W %h:2 gate",
    "ssh gate",
    "fakessh -W %h:%p gate",
    "ssh -W %h:%p $GATE",
    "ssh -W %h:%p gate||nc",
    "ssh -W %h:%p gate -p",
    "",
  )
  expect followed(command) is none
}

test "a command may end by throwing its errors away, and have no other redirection" {
  command = each("ssh -W %h:%p gate", "ssh gate nc %h %p")
  for end in [" 2>/dev/null", " 2> /dev/null", "\t2>/dev/null # too noisy"] {
    expect followed("{command}{end}") == followed(command)
  }

  others = ["2>/dev/null", " 12>/dev/null", " 2 >/dev/null", " >/dev/null", " 2>log", " 2>&1"]
  for end in others { expect followed("{command}{end}") is none }
  expect followed("{command} 2>/dev/null {each("-p 2", "| nc", ">/dev/null")}") is none
}
