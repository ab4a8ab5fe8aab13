import ./helpers { diff_of }

const unchanged = "Compared 1 host: 0 changed."

test "moving a block changes the user, and the order of the keys" {
  prod = "Host *.prod; User ops; IdentityFile /keys/prod"
  db = "Host db*; User dba; IdentityFile /keys/db"
  hosts = "dbproxy.prod; web.prod; db1.prod; db2.prod; db3.prod; db4.prod; db5.prod; db.lab"
  listed = "dbproxy.prod, db1.prod, db2.prod, db3.prod, db4.prod and 1 more"
  expect diff_of("{prod}; {db}", "{db}; {prod}", hosts) == """
    IdentityFile: was /keys/prod (old/config:3) and /keys/db (old/config:6), now /keys/db (config:3) and /keys/prod (config:6), for {listed}
    User: was ops (old/config:2), now dba (config:2), for {listed}
    Compared 8 hosts: 6 changed.
    """
}

test "a change that depends on a command says so" {
  rest = "ProxyJump none; Host db web; ProxyJump gate"
  (saved, present) = ("Match exec vpn host db; {rest}", "Match exec vpn host db,web; {rest}")
  expect diff_of(saved, present, "db; web") == """
    route: was gate, now direct, for web (if exec "vpn" succeeds)
    ProxyJump: was gate (old/config:4), now none (config:2), for web (if exec "vpn" succeeds)
    Compared 2 hosts: 1 changed.
    """
}

test "values are compared as Require compares them" {
  expect diff_of("Compression no; BatchMode YES", "batchmode true; Compression=False", "db")
    == unchanged
  expect diff_of("KeepAlive no", `TCPKeepAlive "no" # renamed`, "db") == unchanged
  expect diff_of("LogLevel ERROR", "LogLevel error", "db") != unchanged
  expect diff_of("IdentityFile /%h", "IdentityFile /db", "db") != unchanged
}

test "an option with no line is unset, whatever ssh's default" {
  expect diff_of("ProxyJump none", "Compression no", "db") == """
    Compression: was unset, now no (config:1), for db
    ProxyJump: was none (old/config:1), now unset, for db
    Compared 1 host: 1 changed.
    """
}

test "hosts don't share a line if they get the same value from different lines" {
  expect diff_of("", "Host web; Port 2; Host db; Port 2", "db; web") == """
    Port: was 22, now 2 (config:2), for web
    Port: was 22, now 2 (config:4), for db
    Compared 2 hosts: 2 changed.
    """
}

test "an unknown or obsolete keyword is one option in any case, and is never taken for the route" {
  saved = "IgnoreUnknown *; Protocol 2; Route a"
  expect diff_of(saved, "IgnoreUnknown *; protocol 2; ROUTE a", "db") == unchanged
  expect diff_of(saved, "IgnoreUnknown *; ROUTE b; route a", "db") == """
    Protocol: was 2 (old/config:2), now unset, for db
    route: was a (old/config:3), now b (config:2) and a (config:3), for db
    Compared 1 host: 1 changed.
    """
}
