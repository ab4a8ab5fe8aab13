import ./helpers { diff_of, unchanged }

test "moving a block changes the user, and the order of the keys" {
  prod = "Host *.prod; User ops; IdentityFile /keys/prod"
  db = "Host db*; User dba; IdentityFile /keys/db"
  hosts = "dbproxy.prod; web.prod; db1.prod; db2.prod; db3.prod; db4.prod; db5.prod; db.lab"
  listed = "dbproxy.prod, db1.prod, db2.prod, db3.prod, db4.prod and 1 more"
  expect diff_of("{prod}; {db}", "{db}; {prod}", hosts) == """
    IdentityFile: was /keys/prod (old/config:3) and /keys/db (old/config:6), now /keys/db (config:3) and /keys/prod (config:6), for {listed}
    User: was ops (old/config:2), now dba (config:2), for {listed}
    Compared 8 hosts: 6 changed.
    """
}

test "a change that depends on a command says so" {
  rest = "ProxyJump none; Host db web; ProxyJump gate"
  (saved, present) = ("Match exec vpn host db; {rest}", "Match exec vpn host db,web; {rest}")
  expect diff_of(saved, present, "db; web") == """
    route: was gate, now direct, for web (if exec "vpn" succeeds)
    ProxyJump: was gate (old/config:4), now none (config:2), for web (if exec "vpn" succeeds)
    Compared 2 hosts: 1 changed.
    """
}

test "values are compared as Require compares them" {
  expect diff_of("Compression no; BatchMode YES", "batchmode true; Compression=False", "db")
    == unchanged
  expect diff_of("KeepAlive no", `TCPKeepAlive "no" # renamed`, "db") == unchanged
  expect diff_of("LogLevel ERROR", "LogLevel error", "db") != unchanged
  expect diff_of("IdentityFile /%h", "IdentityFile /db", "db") != unchanged
}

test "an option with no line is unset, whatever ssh's default" {
  expect diff_of("ProxyJump none", "Compression no", "db") == """
    Compression: was unset, now no (config:1), for db
    ProxyJump: was none (old/config:1), now unset, for db
    Compared 1 host: 1 changed.
    """
}

test "hosts don't share a line if they get the same value from different lines" {
  expect diff_of("", "Host web; Port 2; Host db; Port 2", "db; web") == """
    Port: was 22, now 2 (config:2), for web
    Port: was 22, now 2 (config:4), for db
    Compared 2 hosts: 2 changed.
    """
}

test "an unknown or obsolete keyword is one option in any case, and is never taken for the route" {
  saved = "IgnoreUnknown *; Protocol 2; Route a"
  expect diff_of(saved, "IgnoreUnknown *; protocol 2; ROUTE a", "db") == unchanged
  expect diff_of(saved, "IgnoreUnknown *; ROUTE b; route a", "db") == """
    Protocol: was 2 (old/config:2), now unset, for db
    route: was a (old/config:3), now b (config:2) and a (config:3), for db
    Compared 1 host: 1 changed.
    """
}

test "a configuration that's only tidied changes no host" {
  saved = """
    Host db; HostName db.example; ForwardAgent no; IdentityFile /k; ProxyJump gate
    Host gate; LocalForward 8080 web:80
    Host d*; ForwardAgent yes; IdentityFile /k
    """
  present = """
    Host db; ProxyJump gate; IdentityFile /k; forwardagent False
    HostName %h.example; User ann; Port 22
    """
  expect diff_of(saved, present, "db") == unchanged
}

test "a jump host on both routes is compared as it's reached" {
  saved = "Host db web; ProxyJump gate; Host ci; ProxyJump ops@gate; Host gate; User jump"
  present = "Host db; ProxyJump gate; Host ci; ProxyJump ops@gate; Host gate; User hop; Port 2222"
  expect diff_of(saved, present, "db; web; ci; lab") == """
    route: was gate, now direct, for web
    Port at gate: was 22, now 2222 (config:7), for db, ci
    ProxyJump: was gate (old/config:2), now unset, for web
    User at gate: was jump (old/config:6), now hop (config:6), for db
    Compared 4 hosts: 3 changed.
    """
}

test "a jump host's tunnels count once it runs nc" {
  rest = "Host gate; LocalForward 8080 wiki:80; Host web; RemoteForward 9000 localhost:9000"
  present = "Host db; ProxyCommand ssh gate nc %h %p; {rest}; ClearAllForwardings yes"
  expect diff_of("Host db; ProxyJump gate; {rest}", present, "db; web") == """
    ClearAllForwardings: was unset, now yes (config:7), for web
    LocalForward at gate: was unset, now 8080 wiki:80 (config:4), for db
    ProxyCommand: was unset, now ssh gate nc %h %p (config:2), for db
    ProxyJump: was gate (old/config:2), now unset, for db
    RemoteForward: was 9000 localhost:9000 (old/config:6), now unset, for web
    Compared 2 hosts: 2 changed.
    """
}

// Returns the lines about ports, when db is reached through each list of jump hosts.
fn port_changes(was: Str, now: Str) -> List<Text> {
  db = "Match originalhost db !user bo"
  compared = diff_of("{db}; ProxyJump {was}", "{db}; ProxyJump {now}", "db")
  plain = compared.replace(" (old/config:2)", "").replace(" (config:2), for db", "")
  plain.lines().filter(line => line.starts_with("Port")).map(line => "{line}")
}

test "jump hosts are paired by name, wherever they stand" {
  expect port_changes("a:1,b:2,c:3", "b:4,a:5,d:6")
    == ["Port at a: was 1, now 5", "Port at b: was 2, now 4"]
}

test "a name that repeats is paired from the host outward, and never with the host itself" {
  expect port_changes("a:1,b,a:2", "a:3") == ["Port at a: was 2, now 3"]
  expect port_changes("a:3,b", "a:1,a:2") == ["Port at a: was 3, now 2"]
  expect port_changes("a:1,a:2", "a:5,a:3,b,a:4")
    == ["Port at a: was 1, now 3", "Port at a: was 2, now 4"]
  expect port_changes("a:1,b,a:1", "a:2,b,a:2") == ["Port at a: was 1, now 2"]
  expect port_changes("bo@db:1", "bo@db:2") == ["Port at db: was 1, now 2"]
  expect port_changes("bo@db:1", "a") == []
}

test "no jump host is compared if either route loops, but the host itself is" {
  sound = "Host db; ProxyJump gate; Host gate; ProxyCommand nc %h %p"
  looping = "Port 2; Host db; ProxyJump gate; Host *; ProxyJump {each("gate", "db", "x%h")}"
  for compared in [diff_of(sound, looping, "db"), diff_of(looping, sound, "db")] {
    expect compared.contains("Port: was") and not compared.contains(" at gate")
  }

  expect diff_of(sound, "Port 2; {sound}", "db").contains("Port at gate: was 22, now 2")
}
