// A configuration, as a tree of blocks and settings.
import ./patterns { Patterns }
import ./setting { Setting }
import ./syntax { Line, Place }

pub data Config { items: List<Item> }

pub type Item = setting(Frozen<Setting>) | block(Block)

// A Host line, and all that follows it up to the next.
pub data Block { place: Place, heading: Text, hosts: Patterns, items: List<Item> = [] }

pub fn parse(lines: [Line]) -> List<Item> {
  var items = List<Item>(), open: Block? = none
  for line in lines {
    if line.keyword.equals_no_case_ascii("host") {
      if open.take() is some(finished) { items.push(:block(finished)) }
      open = Block { place: line.place, heading: line.summary(), hosts: Patterns(line.arguments()) }
      continue
    }

    item = Item.setting(Frozen.of(setting.parse(line)))
    if edit open is some(block) { block.items.push(item) } else { items.push(item) }
  }

  if open is some(finished) { items.push(:block(finished)) }
  items
}
