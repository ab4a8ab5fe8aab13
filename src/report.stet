// Collects findings, and words them so that one mistake is told once, however many hosts it has.
import ./scope { Scope }
import ./syntax { Place }

// A report lists the kinds in this order. Only a problem fails the check.
pub table Kind | is_problem: Bool | is_about_hosts: Bool {
  loop         | true             | true
  bypass       | true             | true
  policy       | true             | true
  clash        | true             | true
  shadowed     | true             | true
  unmatched    | false            | false
  ignored      | false            | false
  unfollowed   | false            | true
}

pub data Finding {
  kind: Kind,
  place: Place,
  headline: Text,
  detail: Text,  // The part that may differ from host to host.
}

// A finding about the login to a host of the inventory, or about the logins to two.
pub data Entry {
  finding: Finding,
  subject: Text,      // How the report names them, or their jump host, with any conditions.
  hosts: List<Text>,  // It's reported if one of these is in scope.
}

data Heading { kind: Kind, place: Place, text: Text }

pub type Report {
  // For each heading, the subjects that each of its details is true of.
  sections: Map<Heading, Map<Text, Set<Text>>> = Map(),
}

const hosts_in_short_list = 5

// The report has something of this kind to say about a line.
pub spec fn Report.flags(self, kind: Kind, line: Place) -> Bool {
  opaque
  any heading, _ in @sections { heading.kind == kind and heading.place == line }
}

// The report is `before` with one more thing in it.
pub spec fn Report.extends(self, before: Report, added: Kind, place: Place) -> Bool {
  every kind: Kind {
    every line: Place {
      @flags(kind, line) == (before.flags(kind, line) or (kind == added and line == place))
    }
  }
}

pub spec fn Report.keeps(self, before: Report) -> Bool {
  every kind: Kind {
    every line: Place {
      if before.flags(kind, line) { @flags(kind, line) }
    }
  }
}

// They have the same problems, and the same notes about hosts.
pub spec fn Report.agrees_on_hosts(self, other: Report) -> Bool {
  every kind: Kind {
    every line: Place {
      if kind is not :unmatched | :ignored { @flags(kind, line) == other.flags(kind, line) }
    }
  }
}

pub spec fn Entry.is_about(self, kind: Kind, line: Place) -> Bool {
  @finding.kind == kind and @finding.place == line
}

// The report has each of these entries that concerns the host.
pub spec fn Report.tells(self, entries: [Entry], host: Str) -> Bool {
  every entry in entries {
    if entry.hosts.has(host) { @flags(entry.finding.kind, entry.finding.place) }
  }
}

spec fn has_entry(entries: [Entry], scope: Scope, kind: Kind, line: Place) -> Bool {
  any entry in entries {
    entry.is_about(kind, line) and any host in entry.hosts { scope.has(host) }
  }
}

pub fn Report.new() -> Report {
  claim every kind: Kind {
    every line: Place { not result.flags(kind, line) }
  }

  Report {}
}

pub fn Report.add_in_scope(edit self, entries: [Entry], scope: Scope) {
  claim every kind: Kind {
    every line: Place {
      @flags(kind, line) == ((old self).flags(kind, line) or has_entry(entries, scope, kind, line))
    }
  }

  for entry in entries {
    if entry.hosts.any(host => scope.has(host)) { @add(entry.finding, entry.subject) }
  }
}

pub fn Report.add(edit self, finding: Finding, subject: Str) {
  claim @extends(old self, finding.kind, finding.place)

  heading = Heading { kind: finding.kind, place: finding.place, text: finding.headline }
  @sections.get_or_insert(heading, Map()).get_or_insert(finding.detail, Set()).add(subject)
}

// Adds something that's true of a line, whatever the host.
pub fn Report.note(edit self, kind: Kind, place: Place, text: Str) {
  claim @extends(old self, kind, place)

  @sections[Heading { kind, place, text }] = Map()
}

// Returns what this report says, in the order that it has in a report that says all that and more.
pub fn Report.in_order_of(self, take whole: Report) -> Report {
  require @sections.all((heading, _) => whole.sections.has(heading))
  claim result.keeps(self) and @keeps(result)

  whole.sections.retain((heading, _) => @sections.has(heading))
  for heading, details in @sections {
    edit kept = whole.sections[heading]
    kept.retain((detail, _) => details.has(detail))
    for detail, subjects in details { kept[detail].retain_all(subjects) }
  }

  whole
}

pub fn Report.without_notes_about_no_host(take self) -> Report {
  claim result.agrees_on_hosts(old self)

  @sections.retain((heading, _) => heading.kind.is_about_hosts)
  self
}

pub fn Report.problem_count(self) -> Int {
  claim (result > 0) == any kind: Kind {
    kind.is_problem and any line: Place { @flags(kind, line) }
  }

  @sections.count((heading, _) => heading.kind.is_problem)
}

pub fn Report.lines(self, host_count: Str, names_every_host: Bool) -> List<Text> {
  var lines = List<Text>()
  headings = @sections.keys().sorted_by(it => (Int(it.kind), it.place.file[..], it.place.line))
  for heading in headings {
    lines.push("{heading.place}: {heading.kind.name}: {heading.text}")
    for detail, subjects in @sections[heading] {
      lines.push("  {detail}, for {list_hosts(subjects.keys(), names_every_host)}")
    }
  }

  problems = @problem_count().with_noun("problem", "problems")
  note_count = @sections.size - @problem_count()
  notes = if note_count == 0 { "" } else { ", {note_count.with_noun("note", "notes")}" }
  lines.push("Checked {host_count}: {problems}{notes}.")
  lines
}

pub fn list_hosts(hosts: [Text], names_every_host: Bool) -> Text {
  if names_every_host or hosts.size <= hosts_in_short_list { return hosts.join(", ") }
  "{hosts[..hosts_in_short_list].join(", ")} and {hosts.size - hosts_in_short_list} more"
}
