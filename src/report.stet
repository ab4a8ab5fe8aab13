// Collects findings, and words them so that one mistake is told once, however many hosts it has.
import ./syntax { Place }

// A report lists the kinds in this order. Only a problem fails the check.
pub table Kind | is_problem: Bool {
  loop         | true
  bypass       | true
  policy       | true
  clash        | true
  shadowed     | true
  unmatched    | false
  ignored      | false
  unfollowed   | false
}

pub data Finding {
  kind: Kind,
  place: Place,
  headline: Text,
  detail: Text,  // The part that may differ from host to host.
}

data Heading { kind: Kind, place: Place, text: Text }

// What isn't shown still holds its place, so that --only never changes the order of the rest.
pub type Report {
  // For each heading, the hosts that each of its details is true of, and whether each is shown.
  entries: Map<Heading, Map<Text, Map<Text, Bool>>> = Map(),
  shown: Set<Heading> = Set(),
}

const hosts_in_short_list = 5

// The report has something of this kind to say about a line.
pub spec fn Report.flags(self, kind: Kind, line: Place) -> Bool {
  opaque
  any heading in @shown { heading.kind == kind and heading.place == line }
}

// The report is `before` with one more thing in it.
pub spec fn Report.extends(self, before: Report, added: Kind, place: Place) -> Bool {
  every kind: Kind {
    every line: Place {
      @flags(kind, line) == (before.flags(kind, line) or (kind == added and line == place))
    }
  }
}

pub spec fn Report.keeps(self, before: Report) -> Bool {
  every kind: Kind {
    every line: Place {
      if before.flags(kind, line) { @flags(kind, line) }
    }
  }
}

pub spec fn Report.has_same_problems(self, before: Report) -> Bool {
  every kind: Kind {
    every line: Place {
      if kind.is_problem { @flags(kind, line) == before.flags(kind, line) }
    }
  }
}

pub fn Report.new() -> Report {
  claim every kind: Kind {
    every line: Place { not result.flags(kind, line) }
  }

  Report {}
}

// An entry that's added several times is shown if any of them says so.
pub fn Report.add(edit self, finding: Finding, host: Str, is_shown: Bool) {
  claim if is_shown {
    @extends(old self, finding.kind, finding.place)
  } else {
    @keeps(old self) and (old self).keeps(self)
  }

  heading = Heading { kind: finding.kind, place: finding.place, text: finding.headline }
  edit hosts = @entries.get_or_insert(heading, Map()).get_or_insert(finding.detail, Map())
  if is_shown or not hosts.has(host) { hosts[host] = is_shown }
  if is_shown { @shown.add(heading) }
}

// Adds something that's true of a line, whatever the host.
pub fn Report.note(edit self, kind: Kind, place: Place, text: Str) {
  claim @extends(old self, kind, place)

  heading = Heading { kind, place, text }
  @entries[heading] = Map()
  @shown.add(heading)
}

pub fn Report.hide_notes_about_no_host(edit self) {
  claim @has_same_problems(old self)

  @shown.retain(heading => heading.kind is not :unmatched | :ignored)
}

pub fn Report.problem_count(self) -> Int {
  claim (result > 0) == any kind: Kind {
    kind.is_problem and any line: Place { @flags(kind, line) }
  }

  @shown.count(heading => heading.kind.is_problem)
}

pub fn Report.lines(self, host_count: Str, names_every_host: Bool) -> List<Text> {
  var lines = List<Text>()
  headings = @entries.keys().sorted_by(it => (Int(it.kind), it.place.file[..], it.place.line))
  for heading in headings {
    if not @shown.has(heading) { continue }
    lines.push("{heading.place}: {heading.kind.name}: {heading.text}")
    for detail, hosts in @entries[heading] {
      names = hosts.keys().filter(host => hosts[host])
      if not names.is_empty() {
        lines.push("  {detail}, for {list_hosts(names, names_every_host)}")
      }
    }
  }

  problems = @problem_count().with_noun("problem", "problems")
  note_count = @shown.size - @problem_count()
  notes = if note_count == 0 { "" } else { ", {note_count.with_noun("note", "notes")}" }
  lines.push("Checked {host_count}: {problems}{notes}.")
  lines
}

pub fn list_hosts(hosts: [Text], names_every_host: Bool) -> Text {
  if names_every_host or hosts.size <= hosts_in_short_list { return hosts.join(", ") }
  "{hosts[..hosts_in_short_list].join(", ")} and {hosts.size - hosts_in_short_list} more"
}
