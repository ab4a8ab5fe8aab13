// The hosts to check. Each line has a name, as it's given to ssh, and then the host's groups.
import unicode
import ./patterns { Patterns }
import ./syntax { Line, Place }

pub data Inventory { groups_by_host: Map<Text, List<Text>> }

const joiners = ascii_set("-_.:=/+%~^")

// Other punctuation would make it a pattern, a list or a login, or join a comment to it. That, or
// a character that can't be seen, would quietly keep a host from the policy that's meant for it.
fn is_name(text: Str) -> Bool { not text.is_empty() and text.char_list().all(is_in_names) }

fn is_in_names(char: Char) -> Bool {
  if unicode.is_punctuation_or_symbol(char) {
    return u8.of(Int(char)) is some(byte) and joiners.has(byte)
  }

  unicode.is_printable(char) and char != ' ' and not unicode.is_default_ignorable(char)
}

// ssh would take the others for a flag, or for the address of a host with another name.
pub fn is_host_name(text: Str) -> Bool {
  is_name(text) and not text.starts_with("-") and not text.starts_with("ssh://")
}

pub fn parse(file: Str, lines: [Line]) -> Inventory {
  // Every line counts, with all of its groups.
  claim if succeeds {
    every line in lines {
      result.groups_by_host.get(line.keyword) is some(groups)
        and every group in line.words { groups.has(group) }
    }
  }

  // A check of nothing would pass, and hide whatever emptied the file.
  if lines.is_empty() {
    fail Place { file, line: 1 }.invalid("the inventory lists no host")
  }

  var groups_by_host = Map<Text, List<Text>>(), first_spellings = Map<Text, Text>()
  for line in lines {
    // A keyword ends early at an equals sign or a quote, and would then name another host.
    if line.keyword != line.head or not is_host_name(line.keyword) {
      fail line.place.invalid("\"{line.head}\" isn't the name of one host")
    }

    if line.words.first_where(word => not is_name(word)) is some(word) {
      fail line.place.invalid("\"{word}\" isn't the name of one group")
    }

    check_spellings(line, edit first_spellings)
    groups_by_host.get_or_insert(line.keyword, []).extend(line.words)
  }

  Inventory { groups_by_host }
}

// A host in `Prod` would quietly escape the rules for @prod.
fn check_spellings(line: Line, edit first_spellings: Map<Text, Text>) {
  for group in line.words {
    first = first_spellings.get_or_insert(unicode.fold_simple(group), group)
    if first != group {
      fail line.place.invalid("the groups {first} and {group} differ only in case")
    }
  }
}

pub fn Inventory.hosts(self) -> List<Text> { @groups_by_host.keys() }

pub fn Inventory.host_count(self) -> Text { @groups_by_host.size.with_noun("host", "hosts") }

spec fn Inventory.is_named(self, host: Str, name: Str) -> Bool {
  opaque
  groups = @groups_by_host.get(host) else return false
  if name.strip_prefix("@") is some(group) { return groups.has(group) }
  Patterns([name]).matches(host)
}

spec fn Inventory.is_included(self, host: Str, words: [Text]) -> Bool {
  any word in words { not word.starts_with("!") and @is_named(host, word) }
}

spec fn Inventory.is_excluded(self, host: Str, words: [Text]) -> Bool {
  any word in words {
    word.strip_prefix("!") is some(name) and @is_named(host, name)
  }
}

pub spec fn Inventory.is_chosen(self, host: Str, words: [Text]) -> Bool {
  @is_included(host, words) and not @is_excluded(host, words)
}

pub data Selection {
  hosts: Set<Text>,
  misspelled: List<Text>,  // The words that match no host, other than negated patterns.
}

// Each word is a pattern or a @group, and one that begins with ! takes hosts away.
pub fn Inventory.match_words(self, words: [Text]) -> Selection {
  claim every host: Text { result.hosts.has(host) == @is_chosen(host, words) }

  var chosen = Set<Text>(), excluded = Set<Text>(), misspelled = List<Text>()
  for at, word in words {
    invariant every host: Text { chosen.has(host) == @is_included(host, words[..at]) }
    invariant every host: Text { excluded.has(host) == @is_excluded(host, words[..at]) }

    name = word.trim_prefix("!")
    hosts = @hosts_named(name)
    is_excluded = word.starts_with("!")
    if hosts.is_empty() and (not is_excluded or name.starts_with("@")) { misspelled.push(word) }
    if is_excluded { excluded.extend(hosts) } else { chosen.extend(hosts) }
  }

  chosen.remove_all(excluded)
  Selection { hosts: chosen, misspelled }
}

// Returns the hosts that a policy's line chooses. A misspelled word is refused, since it would
// leave hosts out.
pub fn Inventory.hosts_of_policy_line(self, line: Line) -> Set<Text> {
  claim if succeeds {
    every host: Text { result.has(host) == @is_chosen(host, line.words) }
  }

  Selection { hosts, misspelled } = @match_words(line.arguments())
  if misspelled.first() is some(word) {
    fail line.place.invalid("{word.trim_prefix("!")} matches no host in the inventory")
  }

  if hosts.is_empty() { fail line.place.invalid("this line chooses no host") }
  hosts
}

fn Inventory.hosts_named(self, name: Str) -> List<Text> {
  claim every host: Text { result.has(host) == @is_named(host, name) }

  if name.strip_prefix("@") is some(group) {
    return @hosts().filter(host => @groups_by_host[host].has(group))
  }

  patterns = Patterns([name])
  @hosts().filter(host => patterns.matches(host))
}

test "a host that's listed twice is one host, in all the groups" {
  inventory = parse("hosts", syntax.read_lines("hosts", "db prod # main\nweb\ndb sql"))
  expect inventory.hosts() == ["db", "web"] and inventory.groups_by_host["db"] == ["prod", "sql"]
}

test "an inventory has at least one host, and no patterns" {
  expect parse("hosts", syntax.read_lines("hosts", each("# none", "db*", "[prod]", "a@b"))) fails _
}
