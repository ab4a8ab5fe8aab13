import server/scenarios { CommandResult, run_command }
import ./helpers { lines_of }
import ./inventory
import ./main { printing, refusal, with_files }

table Word       | text: Str {
  anything       | "*"
  databases      | "db?"
  first          | "db1"
  web            | "web"
  group          | "@prod"
  not_second     | "!*2"
  not_group      | "!@prod"
  not_retired    | "!retired"
  misspelled     | "wbe"
  capitals       | "DB1"
  not_misspelled | "!@prdo"
  bare_negation  | "!"
  bare_group     | "@"
}

test "words choose the hosts that a Hosts line would, and are refused if it would be" {
  hosts = inventory.parse("hosts", lines_of("hosts", "db1 prod; db2; web prod"))
  words: List<Text> = [each(Word.all).text, each(Word.all).text]
  line = lines_of("policy", "Hosts {words.join(" ")}")[0]
  expected = hosts.hosts_of_policy_line(line) catch _ {
    expect choose(words, hosts) fails InvalidList { .. }
    return
  }

  expect choose(words, hosts) == if expected.size == 3 { :every_host } else { :only(expected) }
}

test "--only is refused if a word is empty or misspelled, or no host is left" with scenarios {
  (list, reason) = each(
    ("@databases,wbe*", `"wbe*" matches no host in the inventory`),
    ("db1, web", `" web" matches no host in the inventory`),
    (
      "gate,*,!@prdo",
      `"gate" matches no host in the inventory; "!@prdo" matches no host in the inventory`,
    ),
    ("db1,!@prod", "db1,!@prod chooses no host"),
    ("!retired", "!retired chooses no host"),
    ("", "a word is empty"),
    ("db1,", "a word is empty"),
    ("db1,,web", "a word is empty"),
  )
  files = [("config", "Host db1; ProxyJump gate"), ("hosts", "db1 prod databases; web prod")]
  command = each("check hosts", "diff config hosts")
  with_files(files, () => {
    expect run_command("-F config {command} --only '{list}'") == refusal("--only: {reason}")
  })
}

test "diff --only compares just the chosen hosts" with scenarios {
  files = [
    ("old/config", "Host db1 web; User ops"),
    ("config", "Host db1 web; User admin; Host web; Port 2222"),
    ("hosts", "db1 databases; db2 databases; web"),
    ("one", "db2"),
  ]
  with_files(files, () => {
    expected = """
      User: was ops (old/config:2), now admin (config:2), for db1
      Compared 2 of 3 hosts: 1 changed.
      """
    expect run_command("-F config diff old/config hosts --only @databases") == printing(expected, 1)
    expect run_command("-F config diff old/config hosts --only db2,db2")
      == printing("Compared 1 of 3 hosts: 0 changed.")
    expect run_command("-F config diff old/config one --only db2")
      == printing("Compared 1 of 1 host: 0 changed.")
  })
}

fn check_only(list: Str) -> CommandResult {
  run_command("-F config check hosts --policy policy --only '{list}'")
}

test "check --only leaves out other hosts' findings, and the notes about no host" with scenarios {
  config = "Host db2 web2; ProxyJump none; Host db* web*; ProxyJump gate; "
    + "Host ci relay; ProxyJump relay; Host retired; User old"
  files: List<(Str, Str)> = [
    ("config", config),
    ("hosts", "db1 prod databases; db2 prod databases; web1 prod; web2 prod; ci lab"),
    ("policy", "Hosts @prod; Gateway gate; Hosts @lab; Require ForwardAgent no"),
  ]
  with_files(files, () => {
    expected = """
      policy:2: bypass: the route must pass through gate
        it's direct, by ProxyJump none (config:2), for db2
      Checked 2 of 5 hosts: 1 problem.
      """
    expect check_only("@databases") == printing(expected, 1)
    expect check_only("@databases,web*,!*2") == printing("Checked 2 of 5 hosts: 0 problems.")
  })
}

test "choosing every host gives every problem, even one that's on nobody's route" with scenarios {
  files = [
    ("config", "Protocol 2; Host spare; User a; User b; Host web; ProxyCommand nc %h %p; Host old"),
    ("hosts", "gate; web"),
    ("policy", "Hosts gate; Gateway gate spare"),
  ]
  with_files(files, () => {
    expected = """
      config:4: shadowed: User b never takes effect
        loses to User a (config:3), for spare
      config:6: unfollowed: a route is only followed up to this command
        by ProxyCommand nc %h %p (config:6), for web
      Checked 2 of 2 hosts: 1 problem, 1 note.
      """
    expect check_only(each("*", "web,gate")) == printing(expected, 1)
    expect check_only("gate") == printing("Checked 1 of 2 hosts: 0 problems.")
    expect check_only("web").stdout
      .ends_with("for web\nChecked 1 of 2 hosts: 0 problems, 1 note.\n")
  })
}

test "the limit of five hosts counts those that remain" with scenarios {
  files = [
    ("config", "Host *; User ops; Host db*; User dba; Host web; User www"),
    ("hosts", "db1; db2; db3; db4; db5; db6; db7; db8; web"),
  ]
  with_files(files, () => {
    expected = """
      config:4: shadowed: User dba never takes effect
        loses to User ops (config:2), for db1, db3, db4, db5, db6 and 2 more
      Checked 7 of 9 hosts: 1 problem.
      """
    expect run_command("-F config check hosts --only 'db*,!db2'") == printing(expected, 1)
  })
}

test "what remains of a report keeps its order" with scenarios {
  files = [
    ("config", "Host a c; User x; Host b; User y"),
    ("hosts", "a; b; c"),
    ("policy", "Hosts *; Require User ops"),
  ]
  with_files(files, () => {
    expect check_only("b,c").stdout.contains("x (config:2), for c\n  it's y (config:4), for b\n")
  })
}

test "a chosen host's jump hosts and clashes concern it" with scenarios {
  config = "Host db*; ProxyJump gate; LocalForward 5432 localhost:5432; ForwardAgent no; "
    + "Host web*; LocalForward 8080 localhost:80; Host gate web*; ForwardAgent yes"
  files: List<(Str, Str)> = [
    ("config", config),
    ("hosts", "db1; db2; web1; web2; gate"),
    ("policy", "Hosts *; Require ForwardAgent no; Together db*; Together web*"),
  ]
  with_files(files, () => {
    expected = """
      policy:2: policy: ForwardAgent must be no
        it's yes (config:8), for gate
      config:3: clash: LocalForward 5432 localhost:5432 competes for its local address
        127.0.0.1:5432 is also taken by this same line, for db2 with db1
      Checked 2 of 5 hosts: 2 problems.
      """
    expect check_only("db2,db1") == printing(expected, 1)
  })
}

test "a clash is shown if either of its sessions is chosen" with scenarios {
  (list, pairs) =
    each(("a", "b with a, c with a"), ("c", "c with a"), ("c,b", "b with a, c with a"))
  with_files(
    [("config", "DynamicForward 80"), ("hosts", "a; b; c"), ("policy", "Together *")],
    () => { expect check_only(list).stdout.contains(", for {pairs}\n") },
  )
}

test "a jump host counts only as a chosen host's route reaches it" with scenarios {
  config = "Host db; ProxyJump bo@gate; Host web; ProxyJump cy@gate; Host gate; User ops; User late"
  files: List<(Str, Str)> = [
    ("config", config),
    ("hosts", "db; web; gate"),
    ("policy", "Hosts gate; Require User jump"),
  ]
  (host, user) = each(("db", "bo (config:2)"), ("web", "cy (config:4)"), ("gate", "ops (config:6)"))
  with_files(files, () => {
    expected = """
      policy:2: policy: User must be jump
        it's {user}, for gate
      config:7: shadowed: User late never takes effect
        loses to User {user}, for gate
      Checked 1 of 3 hosts: 2 problems.
      """
    expect check_only(host) == printing(expected, 1)
  })
}

test "a jump host counts only under the conditions that lead to it" with scenarios {
  config = "Match host db !exec vpn; ProxyJump gate; Host web; ProxyJump gate; "
    + "Match host gate exec vpn; User a; User b"
  with_files([("config", config), ("hosts", "db; web"), ("policy", "Together *")], () => {
    expect check_only("db") == printing("Checked 1 of 2 hosts: 0 problems.")
    expect check_only("web").stdout.starts_with("config:7: shadowed")
  })
}

test "a line that wins only for another host, or its jump host or gateway, isn't shadowed"
    with scenarios {
  config =
    "Host web; ProxyJump gate; Host * !{each("web", "gate", "spare")}; User a; Host *; User b"
  files: List<(Str, Str)> = [
    ("config", config),
    ("hosts", "db; web"),
    ("policy", "Hosts web; Gateway gate spare"),
  ]
  with_files(files, () => {
    expect check_only("db") == printing("Checked 1 of 2 hosts: 0 problems.")
  })
}
