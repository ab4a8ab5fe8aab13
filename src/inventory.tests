import unicode
import ./helpers { report_of }
import ./syntax { Invalid }

test "a slip that would take a host out of its group is refused" {
  line = each("db prod,sql", "db prod#main", "db @prod", "db\u{a0}prod", "db prod\u{200b}")
  expect report_of(
    "Host web; ProxyJump gate",
    "web prod; {line}",
    "Hosts @prod; Gateway gate",
  ) fails Invalid { .. }
}

// A reader would take `prod{char}sql` for one name.
fn joins_a_name(char: Char) -> Bool {
  is_written = unicode.category(char).label[0] is 'L' | 'M' | 'N'
  (is_written and not unicode.is_default_ignorable(char)) or "-_.:=/+%~^".char_list().has(char)
}

test "a character is part of a name just when it looks so, and never hides a host or a group" {
  for code in 0..0x10000 {
    char = Char.of(u32(code)) else continue
    if char is ' ' | '\t' | '\n' | '=' { continue }  // These may end a word.
    name = "prod{char}sql"
    as_host = parse("hosts", syntax.read_lines("hosts", name)).hosts() catch _ { [] }
    as_group = parse(
      "hosts",
      syntax.read_lines("hosts", "db {name}"),
    ).groups_by_host["db"] catch _ {
      []
    }

    expected: List<Text> = if joins_a_name(char) { [name] } else { [] }
    expect as_host == expected and as_group == expected
  }
}

expect parse("hosts", syntax.read_lines("hosts", "db env=prod")).groups_by_host["db"]
  == ["env=prod"]

test "a host isn't checked as another, whose name it begins with" {
  expect report_of(
    "Host db; ProxyJump gate",
    "db=2 prod",
    "Hosts @prod; Gateway gate",
  ) fails Invalid { reason: `"db=2" isn't the name of one host`, .. }
}

test "a host is all of its line's first word, or else the line is refused" {
  for first in u8('!')..=u8('~') {
    for second in u8('!')..=u8('~') {
      name = "a{Char(first)}b{Char(second)}c"
      hosts = parse("hosts", syntax.read_lines("hosts", "{name} prod")).hosts() catch _ { [] }
      is_whole = [first, second].all(byte => byte != '=' and joins_a_name(Char(byte)))
      expected: List<Text> = if is_whole { [name] } else { [] }
      expect hosts == expected
    }
  }
}

table Group      | text: Str | word: Int {
  lower          | "prod"    | 0
  title          | "Prod"    | 0
  mixed          | "prOD"    | 0
  longer         | "prod2"   | 1
  plain          | "ete"     | 2
  accented       | "été"     | 3
  accented_upper | "Été"     | 3
  greek          | "οδος"    | 4
  greek_upper    | "ΟΔΟΣ"    | 4
}

// Returns the number of the first line by which some word has been spelled in two ways.
fn first_respelling(rows: [List<Group>]) -> Int? {
  for count in 1..=rows.size {
    groups = rows[..count].flat_map(row => row)
    if groups.any(a => groups.any(b => a != b and a.word == b.word)) { return count }
  }

  none
}

test "an inventory is refused just where a group is first spelled in a second case" (
  rows: List<List<Group>>,
) {
  // A host's name isn't a group, whatever its case.
  text = rows.map(row => "PROD {row.map(group => group.text).join(" ")}\n").join("") + "db"
  var refused_at: Int? = none
  _ = parse("hosts", syntax.read_lines("hosts", text)) catch e { refused_at = e.place.line }
  expect refused_at == first_respelling(rows)
}
