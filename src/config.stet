// A configuration, as a tree of blocks and settings.
import ./criteria { Criterion }
import ./options
import ./patterns { Patterns }
import ./setting { Setting }
import ./syntax { Line, Place }

pub data Config {
  items: List<Item>,
  local_user: Text,
  match_final: Place?,  // The first `Match final`. Wherever it is, every host gets a second pass.
}

pub fn Config.new(take items: List<Item>, local_user: Str) -> Config {
  match_final = find_match_final(items)
  Config { items, local_user, match_final }
}

fn find_match_final(items: [Item]) -> Place? {
  for item in items {
    :block(block) = item else continue
    if block.criteria.any(criterion => criterion.test is :final) { return block.place }
    if find_match_final(block.items) is some(place) { return place }
  }

  none
}

pub type Item = setting(Frozen<Setting>) | block(Block) | nothing_included(Place, pattern: Text)

// A Host or Match line, and all that follows it up to the next.
pub data Block { place: Place, heading: Text, criteria: List<Criterion>, items: List<Item> = [] }

// Parses one file. `include` returns the items of the files that an Include line names. They go
// inside the block that holds that line, so they apply only where it does, and it goes on after.
// `ignored` has the list of each IgnoreUnknown line that has been read so far, in any file.
pub fn parse<E>(
  lines: [Line],
  edit ignored: List<Patterns>,
  include: fn(Line, edit List<Patterns>) -> List<Item> fails E,
) -> List<Item> {
  var items = List<Item>(), open: Block? = none
  for line in lines {
    keyword = line.keyword.lower_ascii()
    if keyword is "host" | "match" {
      if open.take() is some(finished) { items.push(:block(finished)) }
      open = parse_heading(line)
      continue
    }

    added: List<Item> = match keyword {
      "include" => include(line, edit ignored)
      else => [:setting(Frozen.of(parse_setting(line, edit ignored)))]
    }

    if edit open is some(block) { block.items.append(added) } else { items.append(added) }
  }

  if open is some(finished) { items.push(:block(finished)) }
  items
}

fn parse_setting(line: Line, edit ignored: List<Patterns>) -> Setting {
  keyword = line.keyword.lower_ascii()
  is_known = options.name_of(keyword) is not none or options.is_obsolete(keyword)
  if not is_known and not ignored.any(list => list.matches(keyword)) {
    fail line.place.invalid("ssh has no option {line.keyword}")
  }

  if keyword == "ignoreunknown" {
    ignored.push(criteria.comma_list(line.only_word().lower_ascii()))
  }

  setting.parse(line)
}

// A Match line is shown with its quotes, since they may be why it doesn't match.
fn parse_heading(line: Line) -> Block {
  if line.keyword.equals_no_case_ascii("host") {
    return Block { place: line.place, heading: line.summary(), criteria: criteria.parse_host(line) }
  }

  heading = "{line.keyword} {line.rest}"
  Block { place: line.place, heading, criteria: criteria.parse_match(line) }
}
