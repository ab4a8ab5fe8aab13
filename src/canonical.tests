import ./helpers { config_of }
import ./resolve { Request }

// Each host name and port that could be used.
fn outcomes(text: Str, name: Str = "db") -> List<Text> {
  config = config_of("{text}; CanonicalDomains a.example B.example.; Host *.b.example; Port 2")
  possible = cases.explore(name, answers => resolve.resolve(config, Request { name }, answers))
  possible.map(case => "{case.outcome.host_name()}:{case.outcome.port()}")
}

test "each domain is tried, and the completed name gets its own settings" {
  expect outcomes("CanonicalizeHostname yes") == ["db.a.example:22", "db.b.example:2", "db:22"]
  expect outcomes("CanonicalizeHostname always; ProxyJump gate; CanonicalizeFallbackLocal no")
    == ["db.a.example:22", "db.b.example:2"]
}

test "a name is left alone if it's proxied, an address or long enough" {
  expect outcomes(each("CanonicalizeHostname no", "CanonicalizeHostname yes; ProxyJump gate"))
    == ["db:22"]
  expect outcomes("CanonicalizeHostname yes", "10.1") == ["10.0.0.1:22"]
  expect outcomes("CanonicalizeHostname yes; CanonicalDomains none") == ["db:22"]
  expect outcomes("CanonicalizeHostname yes", "::1") == ["::1:22"]
  expect outcomes("CanonicalizeHostname yes; CanonicalizeMaxDots 0", "db.x") == ["db.x:22"]
}

test "the second pass happens even if the name is left alone" {
  expect outcomes("CanonicalizeHostname yes; HostName %h.b.example") == ["db.b.example:2"]
}

test "a name that ends in a dot is already complete" {
  anchored = "CanonicalizeHostname yes; HostName %h.b.example."
  expect outcomes(anchored) == ["db.b.example:2", "db.b.example.:22"]
  expect outcomes("{anchored}; CanonicalizeFallbackLocal no") == ["db.b.example:2"]
}

test "ProxyJump none counts as a proxy here, and ProxyCommand none doesn't" {
  sure = "CanonicalizeHostname yes; CanonicalizeFallbackLocal no"
  expect outcomes("{sure}; ProxyJump none") == ["db:22"]
  expect outcomes("{sure}; ProxyCommand none") == ["db.a.example:22", "db.b.example:2"]
}

test "a name keeps the dot at its end if it isn't found" {
  expect outcomes("CanonicalizeHostname always; ProxyJump gate; HostName %h.b.example.")
    == ["db.b.example:2", "db.b.example.:22"]
}
