// The hosts that a command reports on, which --only can narrow.
import ./inventory { Inventory }

pub type Scope =
  | whole       // There's no --only.
  | every_host  // It chose them all.
  | only(Set<Text>)

pub data InvalidList { reason: Text }

// The words choose hosts as those of a policy's Hosts line do.
pub fn choose(words: [Text], inventory: Inventory) -> Scope {
  claim if succeeds {
    every host, _ in inventory.groups_by_host {
      result.has(host) == inventory.is_chosen(host, words)
    }
  }

  // Rule 12 relies on this, since `check` leaves no problem out for that scope.
  claim if succeeds {
    (result is :every_host)
      == every host, _ in inventory.groups_by_host { inventory.is_chosen(host, words) }
  }

  // A check of nothing would pass.
  claim if succeeds {
    any host, _ in inventory.groups_by_host { result.has(host) }
  }

  selection = inventory.match_words(words)
  if not selection.misspelled.is_empty() {
    fail InvalidList { reason: selection.misspelled.map(word => describe_mistake(word)).join("; ") }
  }

  if selection.hosts.is_empty() {
    fail InvalidList { reason: "{words.join(",")} chooses no host" }
  }

  if inventory.groups_by_host.all((host, _) => selection.hosts.has(host)) { return :every_host }
  :only(selection.hosts)
}

fn describe_mistake(word: Str) -> Text {
  if word.is_empty() { "a word is empty" } else { "\"{word}\" matches no host in the inventory" }
}

pub fn Scope.has(self, host: Str) -> Bool {
  match self {
    :whole | :every_host => true
    :only(hosts) => hosts.has(host)
  }
}

// The hosts that --only chose, unless it left none out.
pub fn Scope.singled_out(self) -> Scope {
  if self is :only(_) { self } else { :only(Set()) }
}

// For a command's last line. With --only it gives both numbers, even if they're equal.
pub fn Scope.host_count(self, inventory: Inventory) -> Text {
  if self is :whole { return inventory.host_count() }
  chosen = inventory.groups_by_host.count((host, _) => @has(host))
  "{chosen.with_commas()} of {inventory.host_count()}"
}
