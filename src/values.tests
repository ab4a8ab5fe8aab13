import ./helpers { diff_of, unchanged }

test "HostName, User and Port have the values in explain's heading" {
  expect diff_of(
    "",
    each("HostName %h", "HostName DB", "User ann", "Port 022", "Match final"),
    "db",
  ) == unchanged
  expect diff_of("Port 22", "HostName %h.Example; User bo; Port 2", "db") == """
    HostName: was db, now db.example (config:1), for db
    Port: was 22 (old/config:1), now 2 (config:3), for db
    User: was ann, now bo (config:2), for db
    Compared 1 host: 1 changed.
    """
}

test "a name that DNS may complete cites the line that explain cites" {
  lookup = "CanonicalizeHostname yes; CanonicalDomains lab"
  expect diff_of("", lookup, "db")
    .contains("HostName: was db, now db.lab (config:1), for db (if looking up db.lab succeeds)\n")
}

test "an exact repeat of a key, a certificate or a tunnel is dropped, and the first is cited" {
  (option, a, b) = each(
    ("IdentityFile", "/a", "/b"),
    ("CertificateFile", "/a", "/b"),
    ("LocalForward", "80 x:1", "80 y:1"),
    ("RemoteForward", "80 x:1", "80 y:1"),
    ("DynamicForward", "80", "81"),
  )
  (first, second) = ("{option} {a}", "{option} {b}")
  expect diff_of("{first}; {second}; {first}", "{first}; {second}; {second}", "db") == unchanged
  expect diff_of("{first}; {second}; {first}", "{second}; {first}", "db") == """
    {option}: was {a} (old/config:1) and {b} (old/config:2), now {b} (config:1) and {a} (config:2), for db
    Compared 1 host: 1 changed.
    """
}

test "a local tunnel is a repeat if it's one for clashes" {
  repeat = each("80 [x]:1", "080 x:01")
  expect diff_of("LocalForward 80 x:1; LocalForward {repeat}", "LocalForward 80 x:1", "db")
    == unchanged
}

test "other repeats count, and so does the same value for another option" {
  (first, second) = each(
    ("SendEnv A", "SendEnv A"),
    ("IdentityFile /a", "CertificateFile /a"),
    ("IdentityFile yes", "IdentityFile true"),
    ("LocalForward 80 x:1", "RemoteForward 80 x:1"),
    ("RemoteForward 80", "DynamicForward 80"),
  )
  expect diff_of(first, "{first}; {second}", "db") != unchanged
}

test "a line that's met again in a second pass counts once" {
  expect diff_of("SendEnv A", "SendEnv A; Match final", "db") == unchanged
}

test "a cleared tunnel doesn't count" {
  tunnel = each("LocalForward 80 x:1", "RemoteForward 80 x:1", "DynamicForward 80")
  expect diff_of("ClearAllForwardings yes", "{tunnel}; ClearAllForwardings yes", "db") == unchanged
  expect diff_of(tunnel, "{tunnel}; ClearAllForwardings yes", "db")
    .contains("(old/config:1), now unset")
}
