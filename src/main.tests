// These tests run the real main on a simulated machine.
import server/scenarios { CommandResult, run_command, write_file }

// Each file is a path and its lines, where a semicolon stands for a line break.
pub fn with_files(files: [(Str, Str)], scene: fn()) {
  scenarios.run(main, autostart: false, settings: ["HOME=home", "USER=ann"], () => {
    for (path, lines) in files { write_file(path, lines.replace(";", "\n")) }
    scene()
  })
}

pub fn printing(text: Str, exit_code: u8 = 0) -> CommandResult {
  CommandResult { exit_code, stdout: "{text}\n" }
}

pub fn refusal(message: Str) -> CommandResult {
  CommandResult { exit_code: 2, stderr: "hostcheck: {message}\n" }
}

test "explain shows each hop's settings in effect, and their lines" with scenarios {
  with_files([("config", "Host db; User dba; ProxyJump gate; Host *; User ops; Port 2222")], () => {
    expect run_command("-F config explain db") == printing("""
      Route: gate -> db
      db is dba@db, port 2222
        User dba (config:2)
        ProxyJump gate (config:3)
        Port 2222 (config:6)
      gate is ops@gate, port 2222
        User ops (config:5)
        Port 2222 (config:6)
      """)
  })
}

test "the configuration is ~/.ssh/config unless another is named" with scenarios {
  with_files([("home/.ssh/config", "User ops")], () => {
    expect run_command("explain db").stdout.contains("User ops (home/.ssh/config:1)")
  })
}

test "a missing or broken configuration is refused" with scenarios {
  with_files([("config", "Host db; Port ssh2")], () => {
    expect run_command("-F other explain db") == refusal("other: no such file or folder")
    expect run_command("-F config explain db")
      == refusal(`config:2: "ssh2" isn't a port number from 1 to 65535`)
  })
}

test "a value can't send escape codes to the terminal" with scenarios {
  with_files([("config", "User \u{1b}[2J")], () => {
    expect run_command("-F config explain db").stdout.contains("User \u{fffd}[2J")
  })
}

test "a shadowed setting is reported once, with what it loses to" with scenarios {
  files = [
    ("config", "Host web*; User www; Host db; User dba; Host *; User ops"),
    ("hosts", "db; web1; web2; web3; web4; web5; web6"),
    ("more", "db; web1; mail"),
  ]
  with_files(files, () => {
    expected = """
      config:6: shadowed: User ops never takes effect
        loses to User dba (config:4), for db
        loses to User www (config:2), for web1, web2, web3, web4, web5 and 1 more
      Checked 7 hosts: 1 problem.
      """
    expect run_command("-F config check hosts") == printing(expected, 1)
    expect run_command("-F config check hosts -v").stdout.contains("web5, web6\n")
    expect run_command("-F config check more") == printing("Checked 3 hosts: 0 problems.")
  })
}

test "the policy is applied, and one with a mistake is refused" with scenarios {
  files = [
    ("config", "Host db; ProxyJump gate"),
    ("hosts", "db prod; web prod"),
    ("policy", "Hosts @prod; Gateway gate"),
    ("typo", "Hosts @prdo; Gateway gate"),
  ]
  with_files(files, () => {
    expected = """
      policy:2: bypass: the route must pass through gate
        it's direct, with no ProxyJump, for web
      Checked 2 hosts: 1 problem.
      """
    expect run_command("-F config check hosts --policy policy") == printing(expected, 1)
    expect run_command("-F config check hosts --policy typo")
      == refusal("typo:1: @prdo matches no host in the inventory")
  })
}

test "explain shows each way that a command could end" with scenarios {
  with_files([("config", "Match exec on-vpn; Port 2")], () => {
    expect run_command("-F config explain db") == printing("""
      Route (if exec "on-vpn" succeeds): direct
      db is ann@db, port 2
        Port 2 (config:2)

      Route (if exec "on-vpn" fails): direct
      db is ann@db, port 22
      """)
  })
}

test "lines that do nothing get notes, which don't fail the check" with scenarios {
  config = "Include gone/*; Protocol 2; IgnoreUnknown *; ProxyJmp a; ProxyJmp b; Host old; Cipher des; Host db"
  with_files([("config", config), ("hosts", "db")], () => {
    expect run_command("-F config check hosts") == printing("""
      config:1: unmatched: gone/* matches no file
      config:6: unmatched: Host old matches no known host
      config:2: ignored: ssh no longer uses Protocol
      config:4: ignored: ProxyJmp isn't a known option
      config:5: ignored: ProxyJmp isn't a known option
      Checked 1 host: 0 problems, 5 notes.
      """)
  })
}

test "explain takes a host's name, and not a login or a pattern" with scenarios {
  with_files([("config", "User ops")], () => {
    expect run_command("-F config explain {each("bo@db", "'db*'")}").exit_code == 2
  })
}

test "explain says when a route never arrives" with scenarios {
  with_files([("config", "Host db; ProxyJump db; Host *; ProxyJump gate-%h")], () => {
    expect run_command("-F config explain db").stdout.starts_with("Route: a loop -> db\n")
    expect run_command("-F config explain web") == printing("""
      Route: endless jump hosts -> web
      web is ann@web, port 22
        ProxyJump gate-%h (config:4)
      """)
  })
}

test "a problem of any kind fails the check" with scenarios {
  (config, policy, kind) = each(
    ("ProxyJump db", "Together db", "loop"),
    ("", "Hosts db; Gateway gate", "bypass"),
    ("", "Hosts db; Require User ops", "policy"),
    ("DynamicForward 80; DynamicForward *:80", "Together db", "clash"),
    ("User a; User b", "Together db", "shadowed"),
  )
  with_files([("config", config), ("hosts", "db"), ("policy", policy)], () => {
    checked = run_command("-F config check hosts --policy policy")
    expect checked.exit_code == 1 and checked.stdout.contains(": {kind}: ")
    expect checked.stdout.ends_with("1 problem.\n")
  })
}

test "a second policy or configuration is refused, and doesn't replace the first" with scenarios {
  files = [
    ("direct", ""),
    ("sound", "Host db; ProxyJump gate"),
    ("hosts", "db"),
    ("gateways", "Hosts db; Gateway gate"),
    ("sessions", "Together db"),
  ]
  with_files(files, () => {
    expect run_command("-F direct check hosts -p gateways --policy sessions")
      == refusal("--policy was given twice (see --help)")
    expect run_command("-F direct --config sound check hosts -p gateways")
      == refusal("--config was given twice (see --help)")
    expect run_command("-F direct check hosts -p gateways --config sound")
      == refusal("--config was given twice (see --help)")
  })
}

test "a policy that demands nothing is refused, and no policy is fine" with scenarios {
  (policy, message) = each(
    ("Hosts db; Hosts web; Gateway gate", "Hosts needs a Gateway or a Require line under it"),
    ("", "the policy demands nothing"),
    ("# Hosts db;;  # Gateway gate", "the policy demands nothing"),
  )
  with_files(
    [("config", "Host web; ProxyJump gate"), ("hosts", "db; web"), ("policy", policy)],
    () => {
      expect run_command("-F config check hosts --policy policy") == refusal("policy:1: {message}")
      expect run_command("-F config check hosts") == printing("Checked 2 hosts: 0 problems.")
    },
  )
}

test "a capital letter doesn't take a host out of production" with scenarios {
  files = [
    ("config", "Host db1; ProxyJump gate"),
    ("hosts", "db1 prod; db2 Prod"),
    ("policy", "Hosts @prod; Gateway gate"),
  ]
  with_files(files, () => {
    expect run_command("-F config check hosts --policy policy")
      == refusal("hosts:2: the groups prod and Prod differ only in case")
  })
}

test "an unknown option is refused, even in a block that matches nothing" with scenarios {
  config = "IgnoreUnknown other,vendor*; Host db; VendorMode fast; Host retired; ProxyJmp gate"
  with_files([("config", config), ("hosts", "db")], () => {
    expect run_command("-F config {each("check hosts", "explain db")}")
      == refusal("config:5: ssh has no option ProxyJmp")
  })
}

test "diff exits with 1 if a host changed, and names five hosts without -v" with scenarios {
  files = [
    ("old/config", "Host web*; ProxyJump gate"),
    ("config", "Host *; ProxyJump gate"),
    ("hosts", "web1; web2; web3; web4; web5; web6"),
  ]
  with_files(files, () => {
    expected = """
      route: was gate, now a loop -> gate, for web1, web2, web3, web4, web5 and 1 more
      Compared 6 hosts: 6 changed.
      """
    expect run_command("-F config diff old/config hosts") == printing(expected, 1)
    expect run_command("-F config diff old/config hosts -v").stdout.contains("web5, web6\n")
  })
}

test "diff exits with 0 if no host changed, whatever check would find" with scenarios {
  config = "ProxyJump gate; User a; User b"
  with_files([("saved", config), ("home/.ssh/config", config), ("hosts", "db")], () => {
    expect run_command("diff saved hosts") == printing("Compared 1 host: 0 changed.")
  })
}

test "diff refuses a missing or malformed input, old or present" with scenarios {
  files = [
    ("old/config", "Host db; ProxyJmp gate"),
    ("config", "Host db; ProxyJump gate"),
    ("hosts", "db"),
    ("empty", ""),
  ]
  (command, message) = each(
    ("-F config diff old/config hosts", "old/config:2: ssh has no option ProxyJmp"),
    ("-F old/config diff config hosts", "old/config:2: ssh has no option ProxyJmp"),
    ("-F config diff config empty", "empty:1: the inventory lists no host"),
    ("-F config diff gone hosts", "gone: no such file or folder"),
    ("-F gone diff config hosts", "gone: no such file or folder"),
    ("-F config diff config gone", "gone: no such file or folder"),
  )
  with_files(files, () => { expect run_command(command) == refusal(message) })
}

test "diff --only compares just the chosen hosts" with scenarios {
  files = [
    ("old/config", "Host db1 web; User ops"),
    ("config", "Host db1 web; User admin; Host web; Port 2222"),
    ("hosts", "db1 databases; db2 databases; web"),
    ("one", "db2"),
  ]
  with_files(files, () => {
    expected = """
      User: was ops (old/config:2), now admin (config:2), for db1
      Compared 2 of 3 hosts: 1 changed.
      """
    expect run_command("-F config diff old/config hosts --only @databases") == printing(expected, 1)
    expect run_command("-F config diff old/config hosts --only db2,db2")
      == printing("Compared 1 of 3 hosts: 0 changed.")
    expect run_command("-F config diff old/config one --only db2")
      == printing("Compared 1 of 1 host: 0 changed.")
  })
}

test "--only is refused if a word is empty or misspelled, or no host is left" with scenarios {
  (list, reason) = each(
    ("@databases,wbe*", `"wbe*" matches no host in the inventory`),
    ("db1, web", `" web" matches no host in the inventory`),
    (
      "gate,*,!@prdo",
      `"gate" matches no host in the inventory; "!@prdo" matches no host in the inventory`,
    ),
    ("db1,!@prod", "db1,!@prod chooses no host"),
    ("!retired", "!retired chooses no host"),
    ("", "a word is empty"),
    ("db1,", "a word is empty"),
    ("db1,,web", "a word is empty"),
  )
  files = [("config", "Host db1; ProxyJump gate"), ("hosts", "db1 prod databases; web prod")]
  command = each("check hosts", "diff config hosts")
  with_files(files, () => {
    expect run_command("-F config {command} --only '{list}'") == refusal("--only: {reason}")
  })
}

fn check_only(list: Str) -> CommandResult {
  run_command("-F config check hosts --policy policy --only '{list}'")
}

test "check --only leaves out other hosts' findings, and the notes about no host" with scenarios {
  config = "Host db2 web2; ProxyJump none; Host db* web*; ProxyJump gate; "
    + "Host ci relay; ProxyJump relay; Host retired; User old"
  files: List<(Str, Str)> = [
    ("config", config),
    ("hosts", "db1 prod databases; db2 prod databases; web1 prod; web2 prod; ci lab"),
    ("policy", "Hosts @prod; Gateway gate; Hosts @lab; Require ForwardAgent no"),
  ]
  with_files(files, () => {
    expected = """
      policy:2: bypass: the route must pass through gate
        it's direct, by ProxyJump none (config:2), for db2
      Checked 2 of 5 hosts: 1 problem.
      """
    expect check_only("@databases") == printing(expected, 1)
    expect check_only("@databases,web*,!*2") == printing("Checked 2 of 5 hosts: 0 problems.")
  })
}

test "the limit of five hosts counts those that remain" with scenarios {
  files = [
    ("config", "Host *; User ops; Host db*; User dba; Host web; User www"),
    ("hosts", "db1; db2; db3; db4; db5; db6; db7; db8; web"),
  ]
  with_files(files, () => {
    expected = """
      config:4: shadowed: User dba never takes effect
        loses to User ops (config:2), for db1, db3, db4, db5, db6 and 2 more
      Checked 7 of 9 hosts: 1 problem.
      """
    expect run_command("-F config check hosts --only 'db*,!db2'") == printing(expected, 1)
  })
}

test "a chosen host's jump hosts and clashes concern it" with scenarios {
  config = "Host db*; ProxyJump gate; LocalForward 5432 localhost:5432; ForwardAgent no; "
    + "Host web*; LocalForward 8080 localhost:80; Host gate web*; ForwardAgent yes"
  files: List<(Str, Str)> = [
    ("config", config),
    ("hosts", "db1; db2; web1; web2; gate"),
    ("policy", "Hosts *; Require ForwardAgent no; Together db*; Together web*"),
  ]
  with_files(files, () => {
    expected = """
      policy:2: policy: ForwardAgent must be no
        it's yes (config:8), for gate
      config:3: clash: LocalForward 5432 localhost:5432 competes for its local address
        127.0.0.1:5432 is also taken by this same line, for db2 with db1
      Checked 2 of 5 hosts: 2 problems.
      """
    expect check_only("db2,db1") == printing(expected, 1)
  })
}

test "a clash is shown if either of its sessions is chosen" with scenarios {
  (list, pairs) =
    each(("a", "b with a, c with a"), ("c", "c with a"), ("c,b", "b with a, c with a"))
  with_files(
    [("config", "DynamicForward 80"), ("hosts", "a; b; c"), ("policy", "Together *")],
    () => { expect check_only(list).stdout.contains(", for {pairs}\n") },
  )
}

test "a line that wins only for another host, or its jump host or gateway, isn't shadowed"
    with scenarios {
  config =
    "Host web; ProxyJump gate; Host * !{each("web", "gate", "spare")}; User a; Host *; User b"
  files: List<(Str, Str)> = [
    ("config", config),
    ("hosts", "db; web"),
    ("policy", "Hosts web; Gateway gate spare"),
  ]
  with_files(files, () => {
    expect check_only("db") == printing("Checked 1 of 2 hosts: 0 problems.")
  })
}

test "a jump host counts only as a chosen host's route reaches it" with scenarios {
  config = "Host db; ProxyJump bo@gate; Host web; ProxyJump cy@gate; Host gate; User ops; User late"
  files: List<(Str, Str)> = [
    ("config", config),
    ("hosts", "db; web; gate"),
    ("policy", "Hosts gate; Require User jump"),
  ]
  (host, user) = each(("db", "bo (config:2)"), ("web", "cy (config:4)"), ("gate", "ops (config:6)"))
  with_files(files, () => {
    expected = """
      policy:2: policy: User must be jump
        it's {user}, for gate
      config:7: shadowed: User late never takes effect
        loses to User {user}, for gate
      Checked 1 of 3 hosts: 2 problems.
      """
    expect check_only(host) == printing(expected, 1)
  })
}

test "a jump host counts only under the conditions that lead to it" with scenarios {
  config = "Match host db !exec vpn; ProxyJump gate; Host web; ProxyJump gate; "
    + "Match host gate exec vpn; User a; User b"
  with_files([("config", config), ("hosts", "db; web"), ("policy", "Together *")], () => {
    expect check_only("db") == printing("Checked 1 of 2 hosts: 0 problems.")
    expect check_only("web").stdout.starts_with("config:7: shadowed")
  })
}

test "what remains of a report keeps its order" with scenarios {
  files = [
    ("config", "Host a c; User x; Host b; User y"),
    ("hosts", "a; b; c"),
    ("policy", "Hosts *; Require User ops"),
  ]
  with_files(files, () => {
    expect check_only("b,c").stdout.contains("x (config:2), for c\n  it's y (config:4), for b\n")
  })
}

test "choosing every host gives every problem, even one that's on nobody's route" with scenarios {
  files = [
    ("config", "Protocol 2; Host spare; User a; User b; Host web; ProxyCommand nc %h %p; Host old"),
    ("hosts", "gate; web"),
    ("policy", "Hosts gate; Gateway gate spare"),
  ]
  with_files(files, () => {
    expected = """
      config:4: shadowed: User b never takes effect
        loses to User a (config:3), for spare
      config:6: unfollowed: a route is only followed up to this command
        by ProxyCommand nc %h %p (config:6), for web
      Checked 2 of 2 hosts: 1 problem, 1 note.
      """
    expect check_only(each("*", "web,gate")) == printing(expected, 1)
    expect check_only("gate") == printing("Checked 1 of 2 hosts: 0 problems.")
    expect check_only("web").stdout
      .ends_with("for web\nChecked 1 of 2 hosts: 0 problems, 1 note.\n")
  })
}

test "a host can't be given by its ssh:// address, but a jump host or a gateway can"
    with scenarios {
  files = [
    ("config", "Host db* gate; ProxyJump none; Host *; ProxyJump ssh://gate:2"),
    ("hosts", "web1.prod prod; ssh://db1.prod:2222 prod"),
    ("web", "web1.prod prod"),
    ("policy", "Hosts @prod; Gateway ssh://gate:2"),
  ]
  with_files(files, () => {
    expect run_command("-F config {each("check hosts --policy policy", "diff config hosts")}")
      == refusal(`hosts:2: "ssh://db1.prod:2222" isn't the name of one host`)
    explained = run_command("-F config explain ssh://db1.prod:2222")
    expect explained.exit_code == 2 and explained.stdout == ""
    expect run_command("-F config check web --policy policy")
      == printing("Checked 1 host: 0 problems.")
  })
}

test "an argument with a blank is shown in double quotes, and a command as it's written"
    with scenarios {
  files: List<(Str, Str)> = [
    ("old/config", "Host db; User Ann"),
    (
      "config",
      `Host db; User Ann\ Lee; ProxyCommand ssh -i 'my key' -o 'SetEnv A="1 2" B=3' -W %h:%p gate; `
        + `User 'Bo Day'; LocalForward '/my pg' "x:1"; DynamicForward '/my pg'`,
    ),
    ("hosts", "db"),
  ]
  with_files(files, () => {
    expect run_command("-F config explain db") == printing("""
      Route: gate -> db
      db is Ann Lee@db, port 22
        User "Ann Lee" (config:2)
        ProxyCommand ssh -i 'my key' -o 'SetEnv A="1 2" B=3' -W %h:%p gate (config:3)
        LocalForward "/my pg" x:1 (config:5)
        DynamicForward "/my pg" (config:6)
      gate is ann@gate, port 22
        IdentityFile "my key" (config:3)
        SetEnv "A=1 2" B=3 (config:3)
      """)
    expect run_command("-F config check hosts").stdout == """
      config:6: clash: DynamicForward "/my pg" competes for its local address
        /my pg is also taken by LocalForward "/my pg" x:1 (config:5), for db alone
      config:4: shadowed: User "Bo Day" never takes effect
        loses to User "Ann Lee" (config:2), for db
      Checked 1 host: 2 problems.\n
      """
    expect run_command("-F config diff old/config hosts").stdout
      .contains(`User: was Ann (old/config:2), now "Ann Lee" (config:2), for db`)
  })
}
