import ./helpers { diff_of }

const unchanged = "Compared 1 host: 0 changed."

test "HostName, User and Port have the values in explain's heading" {
  expect diff_of(
    "",
    each("HostName %h", "HostName DB", "User ann", "Port 022", "Match final"),
    "db",
  ) == unchanged
  expect diff_of("Port 22", "HostName %h.Example; User bo; Port 2", "db") == """
    HostName: was db, now db.example (config:1), for db
    Port: was 22 (old/config:1), now 2 (config:3), for db
    User: was ann, now bo (config:2), for db
    Compared 1 host: 1 changed.
    """
}

test "a name that DNS may complete cites the line that explain cites" {
  lookup = "CanonicalizeHostname yes; CanonicalDomains lab"
  expect diff_of("", lookup, "db")
    .contains("HostName: was db, now db.lab (config:1), for db (if looking up db.lab succeeds)\n")
}
