import ./helpers { diff_of, report_of }

const unchanged = "Compared 1 host: 0 changed."

test "HostName, User and Port have the values in explain's heading" {
  expect diff_of(
    "",
    each("HostName %h", "HostName DB", "User ann", "Port 022", "Match final"),
    "db",
  ) == unchanged
  expect diff_of("Port 22", "HostName %h.Example; User bo; Port 2", "db") == """
    HostName: was db, now db.example (config:1), for db
    Port: was 22 (old/config:1), now 2 (config:3), for db
    User: was ann, now bo (config:2), for db
    Compared 1 host: 1 changed.
    """
}

test "a name that DNS may complete cites the line that explain cites" {
  lookup = "CanonicalizeHostname yes; CanonicalDomains lab"
  expect diff_of("", lookup, "db")
    .contains("HostName: was db, now db.lab (config:1), for db (if looking up db.lab succeeds)\n")
}

test "an exact repeat of a key, a certificate or a tunnel is dropped, and the first is cited" {
  (option, a, b) = each(
    ("IdentityFile", "/a", "/b"),
    ("CertificateFile", "/a", "/b"),
    ("LocalForward", "80 x:1", "80 y:1"),
    ("RemoteForward", "80 x:1", "80 y:1"),
    ("DynamicForward", "80", "81"),
  )
  (first, second) = ("{option} {a}", "{option} {b}")
  expect diff_of("{first}; {second}; {first}", "{first}; {second}; {second}", "db") == unchanged
  expect diff_of("{first}; {second}; {first}", "{second}; {first}", "db") == """
    {option}: was {a} (old/config:1) and {b} (old/config:2), now {b} (config:1) and {a} (config:2), for db
    Compared 1 host: 1 changed.
    """
}

test "a local tunnel is a repeat if it's one for clashes" {
  repeat = each("80 [x]:1", "080 x:01")
  expect diff_of("LocalForward 80 x:1; LocalForward {repeat}", "LocalForward 80 x:1", "db")
    == unchanged
}

test "other repeats count, and so does the same value for another option" {
  (first, second) = each(
    ("SendEnv A", "SendEnv A"),
    ("IdentityFile /a", "CertificateFile /a"),
    ("IdentityFile yes", "IdentityFile true"),
    ("LocalForward 80 x:1", "RemoteForward 80 x:1"),
    ("RemoteForward 80", "DynamicForward 80"),
  )
  expect diff_of(first, "{first}; {second}", "db") != unchanged
}

test "a line that's met again in a second pass counts once" {
  expect diff_of("SendEnv A", "SendEnv A; Match final", "db") == unchanged
}

test "a cleared tunnel doesn't count" {
  tunnel = each("LocalForward 80 x:1", "RemoteForward 80 x:1", "DynamicForward 80")
  expect diff_of("ClearAllForwardings yes", "{tunnel}; ClearAllForwardings yes", "db") == unchanged
  expect diff_of(tunnel, "{tunnel}; ClearAllForwardings yes", "db")
    .contains("(old/config:1), now unset")
}

test "losing a pair of quotes changes a value, if ssh then splits it" {
  saved = `Host db1; SetEnv OPTS="-x TERM=xterm"; Host db2; User "ops"; SetEnv OPTS="-x -y"`
  present = `Host db1; SetEnv OPTS=-x TERM=xterm; Host db2; User ops; SetEnv 'OPTS=-x -y'`
  expect diff_of(saved, present, "db1; db2") == """
    SetEnv: was "OPTS=-x TERM=xterm" (old/config:2), now OPTS=-x TERM=xterm (config:2), for db1
    Compared 2 hosts: 1 changed.
    """
}

// Returns whether diff takes two values for the same, once Require is seen to agree.
fn are_same(option: Str, a: Str, b: Str) -> Bool {
  is_unchanged = diff_of("Host db; {option} {a}", "Host db; {option} {b}", "db") == unchanged
  report = report_of("Host db; {option} {b}", "db", "Hosts db; Require {option} {a}")
  expect report.contains(": policy: ") == not is_unchanged
  is_unchanged
}

type Quoting = double | single | escaped | piecemeal

fn Quoting.spell(self, argument: Str) -> Text {
  if argument.is_empty() { return "''" }
  safe = argument.replace(`"`, `\"`)
  match self {
    :double => "\"{safe}\""
    :single => "'{argument}'"
    :escaped => safe.replace(" ", `\ `).replace("\t", "'\t'").replace("#", `""#`)
    :piecemeal => argument.char_list().map(char => "'{char}'").join("")
  }
}

test "two spellings are the same value just when they have the same arguments" {
  option = each("SetEnv", "UserKnownHostsFile", "SendEnv", "IdentityFile", "RemoteForward")
  lists: List<List<Str>> = [
    ["a"],
    ["a", ""],
    ["a", "#b"],
    ["ab"],
    ["a", "b"],
    ["a b"],
    ["a  b"],
    ["a\tb"],
    [`"a`, `b"`],
    ["a b", "c"],
    ["a", "b c"],
  ]
  spellings = lists.flat_map(
    list => Quoting.all.map(quoting => (copy list, list.map(it => quoting.spell(it)).join(" ")))
  )
  for (first, a) in spellings {
    for (second, b) in spellings { expect are_same(option, a, b) == (first == second) }
  }
}

test "a ProxyJump's quotes count just where ssh sees them before a shell removes them" {
  for quoted in [`"gate"`, `"bo"@'gate':2`, `"bo@edge",gate`, `"none",gate`, `bo@"none"`] {
    expect are_same("ProxyJump", quoted, quoted.replace(`"`, "").replace("'", ""))
  }

  for quoted in [`"none"`, `"NONE"`, `"bo@gate"`, `"gate:2"`, `gate:"2"`, `"ssh://gate"`] {
    expect are_same("ProxyJump", quoted, quoted)
    expect not are_same("ProxyJump", quoted, quoted.replace(`"`, ""))
    expect not are_same("ProxyJump", quoted.replace(`"`, ""), quoted)
  }
}
