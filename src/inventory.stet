// The hosts to check. Each line has a name, as it's given to ssh, and then the host's groups.
import ./syntax { Line, Place }

pub data Inventory { groups_by_host: Map<Text, List<Text>> }

// These would make it a pattern, a list, a login or a line of some other format.
const not_in_names = ascii_set(`*?!,@[]"'`)

pub fn parse(file: Str, lines: [Line]) -> Inventory {
  // A check of nothing would pass, and hide whatever emptied the file.
  if lines.is_empty() {
    fail Place { file, line: 1 }.invalid("the inventory lists no host")
  }

  var groups_by_host = Map<Text, List<Text>>()
  for line in lines {
    if line.keyword.find_in(not_in_names) is not none or line.keyword.starts_with("-") {
      fail line.place.invalid("\"{line.keyword}\" isn't the name of one host")
    }

    groups_by_host.get_or_insert(line.keyword, []).extend(line.words)
  }

  Inventory { groups_by_host }
}

pub fn Inventory.hosts(self) -> List<Text> { @groups_by_host.keys() }

test "a host that's listed twice is one host, in all the groups" {
  inventory = parse("hosts", syntax.read_lines("hosts", "db prod # main\nweb\ndb sql"))
  expect inventory.hosts() == ["db", "web"] and inventory.groups_by_host["db"] == ["prod", "sql"]
}

test "an inventory has at least one host, and no patterns" {
  expect parse("hosts", syntax.read_lines("hosts", each("# none", "db*", "[prod]", "a@b"))) fails _
}
