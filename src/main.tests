// These tests run the real main on a simulated machine. So do those of Include, --only and explain,
// in load.tests, scope.tests and explain.tests.
import server/scenarios { CommandResult, run_command, write_file }

// Each file is a path and its lines, where a semicolon stands for a line break.
pub fn with_files(files: [(Str, Str)], scene: fn()) {
  scenarios.run(main, autostart: false, settings: ["HOME=home", "USER=ann"], () => {
    for (path, lines) in files { write_file(path, lines.replace(";", "\n")) }
    scene()
  })
}

pub fn printing(text: Str, exit_code: u8 = 0) -> CommandResult {
  CommandResult { exit_code, stdout: "{text}\n" }
}

pub fn refusal(message: Str) -> CommandResult {
  CommandResult { exit_code: 2, stderr: "hostcheck: {message}\n" }
}

test "the configuration is ~/.ssh/config unless another is named" with scenarios {
  with_files([("home/.ssh/config", "User ops")], () => {
    expect run_command("explain db").stdout.contains("User ops (home/.ssh/config:1)")
  })
}

test "a missing or broken configuration is refused" with scenarios {
  with_files([("config", "Host db; Port ssh2")], () => {
    expect run_command("-F other explain db") == refusal("other: no such file or folder")
    expect run_command("-F config explain db")
      == refusal(`config:2: "ssh2" isn't a port number from 1 to 65535`)
  })
}

test "an unknown option is refused, even in a block that matches nothing" with scenarios {
  config = "IgnoreUnknown other,vendor*; Host db; VendorMode fast; Host retired; ProxyJmp gate"
  with_files([("config", config), ("hosts", "db")], () => {
    expect run_command("-F config {each("check hosts", "explain db")}")
      == refusal("config:5: ssh has no option ProxyJmp")
  })
}

test "a second policy or configuration is refused, and doesn't replace the first" with scenarios {
  files = [
    ("direct", ""),
    ("sound", "Host db; ProxyJump gate"),
    ("hosts", "db"),
    ("gateways", "Hosts db; Gateway gate"),
    ("sessions", "Together db"),
  ]
  with_files(files, () => {
    expect run_command("-F direct check hosts -p gateways --policy sessions")
      == refusal("--policy was given twice (see --help)")
    expect run_command("-F direct --config sound check hosts -p gateways")
      == refusal("--config was given twice (see --help)")
    expect run_command("-F direct check hosts -p gateways --config sound")
      == refusal("--config was given twice (see --help)")
  })
}

test "a capital letter doesn't take a host out of production" with scenarios {
  files = [
    ("config", "Host db1; ProxyJump gate"),
    ("hosts", "db1 prod; db2 Prod"),
    ("policy", "Hosts @prod; Gateway gate"),
  ]
  with_files(files, () => {
    expect run_command("-F config check hosts --policy policy")
      == refusal("hosts:2: the groups prod and Prod differ only in case")
  })
}

test "a host can't be given by its ssh:// address, but a jump host or a gateway can"
    with scenarios {
  files = [
    ("config", "Host db* gate; ProxyJump none; Host *; ProxyJump ssh://gate:2"),
    ("hosts", "web1.prod prod; ssh://db1.prod:2222 prod"),
    ("web", "web1.prod prod"),
    ("policy", "Hosts @prod; Gateway ssh://gate:2"),
  ]
  with_files(files, () => {
    expect run_command("-F config {each("check hosts --policy policy", "diff config hosts")}")
      == refusal(`hosts:2: "ssh://db1.prod:2222" isn't the name of one host`)
    explained = run_command("-F config explain ssh://db1.prod:2222")
    expect explained.exit_code == 2 and explained.stdout == ""
    expect run_command("-F config check web --policy policy")
      == printing("Checked 1 host: 0 problems.")
  })
}

test "the policy is applied, and one with a mistake is refused" with scenarios {
  files = [
    ("config", "Host db; ProxyJump gate"),
    ("hosts", "db prod; web prod"),
    ("policy", "Hosts @prod; Gateway gate"),
    ("typo", "Hosts @prdo; Gateway gate"),
  ]
  with_files(files, () => {
    expected = """
      policy:2: bypass: the route must pass through gate
        it's direct, with no ProxyJump, for web
      Checked 2 hosts: 1 problem.
      """
    expect run_command("-F config check hosts --policy policy") == printing(expected, 1)
    expect run_command("-F config check hosts --policy typo")
      == refusal("typo:1: @prdo matches no host in the inventory")
  })
}

test "a policy that demands nothing is refused, and no policy is fine" with scenarios {
  (policy, message) = each(
    ("Hosts db; Hosts web; Gateway gate", "Hosts needs a Gateway or a Require line under it"),
    ("", "the policy demands nothing"),
    ("# Hosts db;;  # Gateway gate", "the policy demands nothing"),
  )
  with_files(
    [("config", "Host web; ProxyJump gate"), ("hosts", "db; web"), ("policy", policy)],
    () => {
      expect run_command("-F config check hosts --policy policy") == refusal("policy:1: {message}")
      expect run_command("-F config check hosts") == printing("Checked 2 hosts: 0 problems.")
    },
  )
}

test "a problem of any kind fails the check" with scenarios {
  (config, policy, kind) = each(
    ("ProxyJump db", "Together db", "loop"),
    ("", "Hosts db; Gateway gate", "bypass"),
    ("", "Hosts db; Require User ops", "policy"),
    ("DynamicForward 80; DynamicForward *:80", "Together db", "clash"),
    ("User a; User b", "Together db", "shadowed"),
  )
  with_files([("config", config), ("hosts", "db"), ("policy", policy)], () => {
    checked = run_command("-F config check hosts --policy policy")
    expect checked.exit_code == 1 and checked.stdout.contains(": {kind}: ")
    expect checked.stdout.ends_with("1 problem.\n")
  })
}

test "a shadowed setting is reported once, with what it loses to" with scenarios {
  files = [
    ("config", "Host web*; User www; Host db; User dba; Host *; User ops"),
    ("hosts", "db; web1; web2; web3; web4; web5; web6"),
    ("more", "db; web1; mail"),
  ]
  with_files(files, () => {
    expected = """
      config:6: shadowed: User ops never takes effect
        loses to User dba (config:4), for db
        loses to User www (config:2), for web1, web2, web3, web4, web5 and 1 more
      Checked 7 hosts: 1 problem.
      """
    expect run_command("-F config check hosts") == printing(expected, 1)
    expect run_command("-F config check hosts -v").stdout.contains("web5, web6\n")
    expect run_command("-F config check more") == printing("Checked 3 hosts: 0 problems.")
  })
}

test "lines that do nothing get notes, which don't fail the check" with scenarios {
  config = "Include gone/*; Protocol 2; IgnoreUnknown *; ProxyJmp a; ProxyJmp b; Host old; Cipher des; Host db"
  with_files([("config", config), ("hosts", "db")], () => {
    expect run_command("-F config check hosts") == printing("""
      config:1: unmatched: gone/* matches no file
      config:6: unmatched: Host old matches no known host
      config:2: ignored: ssh no longer uses Protocol
      config:4: ignored: ProxyJmp isn't a known option
      config:5: ignored: ProxyJmp isn't a known option
      Checked 1 host: 0 problems, 5 notes.
      """)
  })
}

test "diff exits with 1 if a host changed, and names five hosts without -v" with scenarios {
  files = [
    ("old/config", "Host web*; ProxyJump gate"),
    ("config", "Host *; ProxyJump gate"),
    ("hosts", "web1; web2; web3; web4; web5; web6"),
  ]
  with_files(files, () => {
    expected = """
      route: was gate, now a loop -> gate, for web1, web2, web3, web4, web5 and 1 more
      Compared 6 hosts: 6 changed.
      """
    expect run_command("-F config diff old/config hosts") == printing(expected, 1)
    expect run_command("-F config diff old/config hosts -v").stdout.contains("web5, web6\n")
  })
}

test "diff exits with 0 if no host changed, whatever check would find" with scenarios {
  config = "ProxyJump gate; User a; User b"
  with_files([("saved", config), ("home/.ssh/config", config), ("hosts", "db")], () => {
    expect run_command("diff saved hosts") == printing("Compared 1 host: 0 changed.")
  })
}

test "diff refuses a missing or malformed input, old or present" with scenarios {
  files = [
    ("old/config", "Host db; ProxyJmp gate"),
    ("config", "Host db; ProxyJump gate"),
    ("hosts", "db"),
    ("empty", ""),
  ]
  (command, message) = each(
    ("-F config diff old/config hosts", "old/config:2: ssh has no option ProxyJmp"),
    ("-F old/config diff config hosts", "old/config:2: ssh has no option ProxyJmp"),
    ("-F config diff config empty", "empty:1: the inventory lists no host"),
    ("-F config diff gone hosts", "gone: no such file or folder"),
    ("-F gone diff config hosts", "gone: no such file or folder"),
    ("-F config diff config gone", "gone: no such file or folder"),
  )
  with_files(files, () => { expect run_command(command) == refusal(message) })
}

test "a value can't send escape codes to the terminal" with scenarios {
  with_files([("config", "User \u{1b}[2J")], () => {
    expect run_command("-F config explain db").stdout.contains("User \u{fffd}[2J")
  })
}
