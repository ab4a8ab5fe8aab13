import ./helpers { config_of, resolved }

fn shadowed_lines(text: Str, hosts: [Str]) -> List<Int> {
  config = config_of(text)
  find_shadowed(hosts.map(host => resolved(config, host))).map(place => place.line).sorted()
}

test "a setting that wins for one known host isn't shadowed" {
  text = "Host db1; User a; Host db*; User b"
  expect shadowed_lines(text, ["db1"]) == [4]
  expect shadowed_lines(text, ["db1", "db2"]) == [] and shadowed_lines(text, ["db2", "db1"]) == []
}

test "several earlier blocks can shadow a setting between them" {
  expect shadowed_lines("Host a; Port 1; Host b; Port 2; Host *; Port 3", ["a", "b"]) == [6]
}

test "a setting that matches no known host isn't shadowed" {
  expect shadowed_lines("User a; Host retired; User b", ["db"]) == []
}

test "repeating the winner's value is still losing, and adding a key is not" {
  expect shadowed_lines("User a; User a; IdentityFile a; IdentityFile b", ["db"]) == [2]
}

table Heading | text: Str {
  every_host  | "Host *"
  databases   | "Host db?"
  first_db    | "Host db1"
  all_but_one | "Host * !db2"
}

type Sample = heading(Heading) | user(Bool) | port(Bool) | key(Bool)

fn Sample.text(self) -> Text {
  match self {
    :heading(heading) => heading.text
    :user(which) => "User {which}"
    :port(which) => if which { "Port 1" } else { "Port 2" }
    :key(which) => "IdentityFile {which}"
  }
}

test "the shadowed lines are those that match a host and can be deleted unnoticed" (
  samples: List<Sample>,
) {
  hosts: List<Str> = ["db1", "db2", "web"]
  lines = samples.map(sample => sample.text())
  config = config_of(lines.join(";"))
  shadowed = shadowed_lines(lines.join(";"), hosts)
  for index, sample in samples {
    if sample is :heading(_) { continue }
    var others = copy lines
    others[index] = "# deleted"
    shorter = config_of(others.join(";"))
    var is_noticed = false, is_matched = false
    for host in hosts {
      (before, after) = (resolved(config, host), resolved(shorter, host))
      is_noticed = is_noticed or before.choices.in_effect() != after.choices.in_effect()
      is_matched = is_matched or before.choices.met.size != after.choices.met.size
    }

    expect shadowed.has(index + 1) == (is_matched and not is_noticed)
  }
}

test "a setting doesn't shadow itself in the second pass" {
  expect shadowed_lines("User a; Match final; User b; Port 1; HostName c", ["db"]) == [3, 5]
}
