import ./helpers { lines_of }
import ./inventory

table Word       | text: Str {
  anything       | "*"
  databases      | "db?"
  first          | "db1"
  web            | "web"
  group          | "@prod"
  not_second     | "!*2"
  not_group      | "!@prod"
  not_retired    | "!retired"
  misspelled     | "wbe"
  capitals       | "DB1"
  not_misspelled | "!@prdo"
  bare_negation  | "!"
  bare_group     | "@"
}

test "words choose the hosts that a Hosts line would, and are refused if it would be" {
  hosts = inventory.parse("hosts", lines_of("hosts", "db1 prod; db2; web prod"))
  words: List<Text> = [each(Word.all).text, each(Word.all).text]
  line = lines_of("policy", "Hosts {words.join(" ")}")[0]
  expected = hosts.hosts_of_policy_line(line) catch _ {
    expect choose(words, hosts) fails InvalidList { .. }
    return
  }

  expect choose(words, hosts) == if expected.size == 3 { :every_host } else { :only(expected) }
}
