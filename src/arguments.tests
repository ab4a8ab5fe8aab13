import server/scenarios { run_command }
import ./helpers { diff_of, report_of, unchanged }
import ./main { printing, with_files }

test "losing a pair of quotes changes a value, if ssh then splits it" {
  saved = `Host db1; SetEnv OPTS="-x TERM=xterm"; Host db2; User "ops"; SetEnv OPTS="-x -y"`
  present = `Host db1; SetEnv OPTS=-x TERM=xterm; Host db2; User ops; SetEnv 'OPTS=-x -y'`
  expect diff_of(saved, present, "db1; db2") == """
    SetEnv: was "OPTS=-x TERM=xterm" (old/config:2), now OPTS=-x TERM=xterm (config:2), for db1
    Compared 2 hosts: 1 changed.
    """
}

// Returns whether diff takes two values for the same, once Require is seen to agree.
fn count_as_same(option: Str, a: Str, b: Str) -> Bool {
  is_unchanged = diff_of("Host db; {option} {a}", "Host db; {option} {b}", "db") == unchanged
  report = report_of("Host db; {option} {b}", "db", "Hosts db; Require {option} {a}")
  expect report.contains(": policy: ") == not is_unchanged
  is_unchanged
}

type Quoting = double | single | escaped | piecemeal

fn Quoting.spell(self, argument: Str) -> Text {
  if argument.is_empty() { return "''" }
  safe = argument.replace(`"`, `\"`)
  match self {
    :double => "\"{safe}\""
    :single => "'{argument}'"
    :escaped => safe.replace(" ", `\ `).replace("\t", "'\t'").replace("#", `""#`)
    :piecemeal => argument.char_list().map(char => "'{char}'").join("")
  }
}

test "two spellings are the same value just when they have the same arguments" {
  option = each("SetEnv", "UserKnownHostsFile", "SendEnv", "IdentityFile", "RemoteForward")
  lists: List<List<Str>> = [
    ["a"],
    ["a", ""],
    ["a", "#b"],
    ["ab"],
    ["a", "b"],
    ["a b"],
    ["a  b"],
    ["a\tb"],
    [`"a`, `b"`],
    ["a b", "c"],
    ["a", "b c"],
  ]
  spellings = lists.flat_map(
    list => Quoting.all.map(quoting => (copy list, list.map(it => quoting.spell(it)).join(" ")))
  )
  for (first, a) in spellings {
    for (second, b) in spellings { expect count_as_same(option, a, b) == (first == second) }
  }
}

test "a ProxyJump's quotes count just where ssh sees them before a shell removes them" {
  for quoted in [`"gate"`, `"bo"@'gate':2`, `"bo@edge",gate`, `"none",gate`, `bo@"none"`] {
    expect count_as_same("ProxyJump", quoted, quoted.replace(`"`, "").replace("'", ""))
  }

  for quoted in [`"none"`, `"NONE"`, `"bo@gate"`, `"gate:2"`, `gate:"2"`, `"ssh://gate"`] {
    expect count_as_same("ProxyJump", quoted, quoted)
    expect not count_as_same("ProxyJump", quoted, quoted.replace(`"`, ""))
    expect not count_as_same("ProxyJump", quoted.replace(`"`, ""), quoted)
  }
}

test "an argument with a blank is shown in double quotes, and a command as it's written"
    with scenarios {
  files: List<(Str, Str)> = [
    ("old/config", "Host db; User Ann"),
    (
      "config",
      `Host db; User Ann\ Lee; ProxyCommand ssh -i 'my key' -o 'SetEnv A="1 2" B=3' -W %h:%p gate; `
        + `User 'Bo Day'; LocalForward '/my pg' "x:1"; DynamicForward '/my pg'`,
    ),
    ("hosts", "db"),
  ]
  with_files(files, () => {
    expect run_command("-F config explain db") == printing("""
      Route: gate -> db
      db is Ann Lee@db, port 22
        User "Ann Lee" (config:2)
        ProxyCommand ssh -i 'my key' -o 'SetEnv A="1 2" B=3' -W %h:%p gate (config:3)
        LocalForward "/my pg" x:1 (config:5)
        DynamicForward "/my pg" (config:6)
      gate is ann@gate, port 22
        IdentityFile "my key" (config:3)
        SetEnv "A=1 2" B=3 (config:3)
      """)
    expect run_command("-F config check hosts").stdout == """
      config:6: clash: DynamicForward "/my pg" competes for its local address
        /my pg is also taken by LocalForward "/my pg" x:1 (config:5), for db alone
      config:4: shadowed: User "Bo Day" never takes effect
        loses to User "Ann Lee" (config:2), for db
      Checked 1 host: 2 problems.\n
      """
    expect run_command("-F config diff old/config hosts").stdout
      .contains(`User: was Ann (old/config:2), now "Ann Lee" (config:2), for db`)
  })
}
