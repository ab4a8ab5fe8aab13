// These test Require lines. Gateway lines have gateways.tests and ways.tests.
import ./gateways { gateway_report }
import ./helpers { clean, report_of }

test "a required option has to be set, to that value and no other" {
  config = "Host a; ForwardAgent False; Host b; ForwardAgent yes; Host d; ForwardAgent /agent; "
    + "Host b d; ForwardAgent no"
  expect report_of(config, "a; b; c; d", "Hosts *; Require ForwardAgent no") == """
    policy:2: policy: ForwardAgent must be no
      it's yes (config:4), for b
      it isn't set, for c
      it's /agent (config:6), for d
    Checked 4 hosts: 1 problem.
    """
}

test "the case of a required value counts, but yes is true in any case" {
  expect report_of("User Ops", "db", "Hosts db; Require User ops").ends_with("1 problem.")
  expect report_of("Compression TRUE", "db", "Hosts db; Require Compression yes") == clean
}

test "a required value may have several words" {
  policy = "Hosts db; Require RekeyLimit 1G 1h"
  expect report_of("RekeyLimit 1G 1h", "db", policy) == clean
  expect report_of("RekeyLimit 1G", "db", policy).ends_with("1 problem.")
}

test "two files don't meet a rule that requires one with a blank in its name" {
  config = "Host db1; UserKnownHostsFile '/home/Ann Lee/known_hosts'; "
    + "Host db2; UserKnownHostsFile /home/Ann Lee/known_hosts"
  policy = `Hosts @prod; Require UserKnownHostsFile "/home/Ann Lee/known_hosts"`
  expect report_of(config, "db1 prod; db2 prod", policy) == """
    policy:2: policy: UserKnownHostsFile must be "/home/Ann Lee/known_hosts"
      it's /home/Ann Lee/known_hosts (config:4), for db2
    Checked 2 hosts: 1 problem.
    """
}

test "a required command keeps its quotes" {
  config = """
    Host db1; ProxyCommand sh -c "aws ssm start-session --target %h"
    Host db2; ProxyCommand sh -c aws ssm start-session --target %h
    Host *; RemoteCommand tmux new -s "ops #1"
    """
  policy = """
    Hosts @prod
    Require ProxyCommand sh -c "aws ssm start-session --target %h"   # No open ports.
    Require RemoteCommand tmux new -s "ops #1"
    """
  expect report_of(config, "db1 prod; db2 prod", policy) == """
    policy:2: policy: ProxyCommand must be sh -c "aws ssm start-session --target %h"
      it's sh -c aws ssm start-session --target %h (config:4), for db2
    config:2: unfollowed: a route is only followed up to this command
      by ProxyCommand sh -c "aws ssm start-session --target %h" (config:2), for db1
    config:4: unfollowed: a route is only followed up to this command
      by ProxyCommand sh -c aws ssm start-session --target %h (config:4), for db2
    Checked 2 hosts: 1 problem, 2 notes.
    """
}

test "a required command is met by just that text, up to the policy's comment" {
  option = each("ProxyCommand", "RemoteCommand", "LocalCommand", "KnownHostsCommand")
  (start, end) = each(
    ("Require {option} ", ""),
    ("require=\"{option.lower_ascii()}\" \t ", " \t # it's \"so"),
    ("Require '{option}'\t", "\t#"),
  )
  commands = [
    "a",
    "a b",
    "a  b",
    "a\tb",
    `a\ b`,
    `a "b"`,
    `a 'b'`,
    `"a b"`,
    `a ""`,
    "a#b",
    `a\ #b`,
    `a "b #c"`,
    `a 'b #c' d`,
    `a "b\" #c"`,
    `a "it's #c"`,
    `é \"b`,
    "none",
    `"none"`,
    "true",
    "yes",
  ]
  for required in commands {
    for command in commands {
      report = report_of("{option} {command}", "db", "Hosts db; {start}{required}{end}")
      if command == required {
        expect not report.contains(": policy: ")
      } else {
        expect report.contains("{option} must be {required}\n  it's {command} (config:1)")
      }
    }
  }
}

test "a flag in a ProxyCommand can break a jump host's rule" {
  config = "Host db; ProxyCommand ssh -A -W %h:%p gate; Host *; ForwardAgent no"
  expect report_of(config, "db; gate", "Hosts *; Require ForwardAgent no") == """
    policy:2: policy: ForwardAgent must be no
      it's yes (config:2), for gate
    Checked 2 hosts: 1 problem.
    """
}

test "an -o can break a jump host's rule, or take it away from the gateway" {
  command = "ssh -o BatchMode=yes -oForwardAgent=yes -o ForwardAgent=no -W %h:%p gate"
  config = "Host db; ProxyCommand {command}; Host *; ForwardAgent no"
  expect report_of(config, "db; gate", "Hosts *; Gateway gate; Require ForwardAgent no") == """
    policy:3: policy: ForwardAgent must be no
      it's yes (config:2), for gate
    Checked 2 hosts: 1 problem.
    """
  expect gateway_report(
    "Host db; ProxyCommand ssh -W %h:%p -o {each("HostName=other", "Port=2")} gate"
  ).starts_with("policy:2: bypass")
}
