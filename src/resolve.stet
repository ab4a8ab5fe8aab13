// Works out the settings that one run of ssh would use.
import ./choices { Choices }
import ./config { Config, Item }

pub data Resolution { name: Text, choices: Choices }

pub fn resolve(config: Config, name: Str) -> Resolution {
  var resolution = Resolution { name, choices: Choices() }
  resolution.read(config.items)
  resolution
}

fn Resolution.read(edit self, items: [Item]) {
  for item in items {
    match item {
      :setting(setting) => @choices.meet(setting)
      :block(block) => if block.hosts.matches(@name) { @read(block.items) }
    }
  }
}
