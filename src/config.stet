// A configuration, as a tree of blocks and settings.
import ./patterns { Patterns }
import ./setting { Setting }
import ./syntax { Line, Place }

pub data Config { items: List<Item>, local_user: Text }

pub type Item = setting(Frozen<Setting>) | block(Block)

// A Host line, and all that follows it up to the next.
pub data Block { place: Place, heading: Text, hosts: Patterns, items: List<Item> = [] }

// Parses one file. `include` returns the items of the files that an Include line names. They go
// inside the block that holds that line, so they apply only where it does, and it goes on after.
pub fn parse<E>(lines: [Line], include: fn(Line) -> List<Item> fails E) -> List<Item> {
  var items = List<Item>(), open: Block? = none
  for line in lines {
    keyword = line.keyword.lower_ascii()
    if keyword == "host" {
      if open.take() is some(finished) { items.push(:block(finished)) }
      open = Block { place: line.place, heading: line.summary(), hosts: Patterns(line.arguments()) }
      continue
    }

    added: List<Item> = match keyword {
      "include" => include(line)
      else => [:setting(Frozen.of(setting.parse(line)))]
    }

    if edit open is some(block) { block.items.append(added) } else { items.append(added) }
  }

  if open is some(finished) { items.push(:block(finished)) }
  items
}
