// Finds the settings that lose for every known host that they match.
import ./choices { Choices }
import ./report { Finding, Kind, Report }
import ./resolve { Resolution }
import ./syntax { Place }

pub spec fn wins(choices: Choices, line: Place) -> Bool {
  any at in 0..choices.met.size { choices.met[at].place == line and not choices.loses(at) }
}

pub spec fn matches(choices: Choices, line: Place) -> Bool {
  any at in 0..choices.met.size { choices.met[at].place == line }
}

pub spec fn is_shadowed(known: [Resolution], line: Place) -> Bool {
  (any host in known { matches(host.choices, line) })
    and not (any host in known { wins(host.choices, line) })
}

// Returns the lines of the shadowed settings.
pub fn find_shadowed(known: [Resolution]) -> Set<Place> {
  claim every line: Place { result.has(line) == is_shadowed(known, line) }

  // Every value that a known host uses comes from a line that she isn't told to delete.
  claim every host in known {
    every slot: Text {
      if host.choices.winner(slot) is some(used) { not result.has(used.place) }
    }
  }

  var matched = Set<Place>(), winners = Set<Place>()
  for at, next in known {
    invariant every line: Place {
      matched.has(line) == any host in known[..at] { matches(host.choices, line) }
    }

    invariant every line: Place {
      winners.has(line) == any host in known[..at] { wins(host.choices, line) }
    }

    tally(next.choices, edit matched, edit winners)
  }

  matched.difference(winners)
}

fn tally(choices: Choices, edit matched: Set<Place>, edit winners: Set<Place>) {
  claim every line: Place {
    matched.has(line) == ((old matched).has(line) or matches(choices, line))
  }

  claim every line: Place {
    winners.has(line) == ((old winners).has(line) or wins(choices, line))
  }

  for at, setting in choices.met {
    matched.add(setting.place)
    if choices.find_winner_over(at) is none { winners.add(setting.place) }
  }
}

// Says what each shadowed setting loses to, for each of these hosts that it matches.
pub fn add_findings(known: [Resolution], shadowed: Set<Place>, edit report: Report) {
  claim every kind: Kind {
    every line: Place {
      report.flags(kind, line)
        == ((old report).flags(kind, line)
          or (kind == :shadowed
            and shadowed.has(line)
            and any host in known { matches(host.choices, line) }))
    }
  }

  for next in known { add_losses(next, shadowed, edit report) }
}

fn add_losses(host: Resolution, shadowed: Set<Place>, edit report: Report) {
  claim every kind: Kind {
    every line: Place {
      report.flags(kind, line)
        == ((old report).flags(kind, line)
          or (kind == :shadowed and shadowed.has(line) and matches(host.choices, line)))
    }
  }

  for at, setting in host.choices.met {
    invariant every kind: Kind {
      every line: Place {
        report.flags(kind, line)
          == ((old report).flags(kind, line)
            or (kind == :shadowed
              and shadowed.has(line)
              and any done in 0..at { host.choices.met[done].place == line }))
      }
    }

    if not shadowed.has(setting.place) { continue }
    winner = host.choices.find_winner_over(at) else panic("a shadowed setting always loses")
    finding = Finding {
      kind: :shadowed,
      place: setting.place,
      headline: "{setting.summary()} never takes effect",
      detail: "loses to {host.choices.met[winner].citation()}",
    }

    report.add(finding, host.name())
  }
}
