// Finds the settings that lose for every known host that they match.
import ./choices { Choices }
import ./report { Finding }
import ./resolve { Resolution }
import ./syntax { Place }

// Returns the lines of the shadowed settings.
pub fn find_shadowed(known: [Resolution]) -> Set<Place> {
  var losers = Set<Place>(), winners = Set<Place>()
  for host in known { tally(host.choices, edit losers, edit winners) }
  losers.difference(winners)
}

fn tally(choices: Choices, edit losers: Set<Place>, edit winners: Set<Place>) {
  for at, setting in choices.met {
    if choices.find_winner_over(at) is none {
      winners.add(setting.place)
    } else {
      losers.add(setting.place)
    }
  }
}

// Says what each shadowed setting loses to, for each host that it matches.
pub fn for_each_finding(known: [Resolution], handle: fn(Finding, Str)) {
  shadowed = find_shadowed(known)
  for host in known {
    for at, setting in host.choices.met {
      if not shadowed.has(setting.place) { continue }
      winner = host.choices.find_winner_over(at) else panic("a shadowed setting always loses")
      finding = Finding {
        kind: :shadowed,
        place: setting.place,
        headline: "{setting.summary()} never takes effect",
        detail: "loses to {host.choices.met[winner].citation()}",
      }

      handle(finding, host.name())
    }
  }
}
