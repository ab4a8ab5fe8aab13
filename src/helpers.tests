import ./config { Config }
import ./resolve { Request, Resolution }
import ./syntax

// Parses a configuration that includes no files. A semicolon stands for a line break.
pub fn config_of(text: Str) -> Config {
  lines = syntax.read_lines("config", text.replace(";", "\n"))
  Config { items: config.parse(lines, _ => []), local_user: "ann" }
}

pub fn resolved(config: Config, name: Str) -> Resolution {
  resolve.resolve(config, Request { name })
}
