import ./config { Config }
import ./syntax

// Parses a configuration that includes no files. A semicolon stands for a line break.
pub fn config_of(text: Str) -> Config {
  Config { items: config.parse(syntax.read_lines("config", text.replace(";", "\n"))) }
}
