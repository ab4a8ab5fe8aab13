// In the texts that these take, a semicolon stands for a line break.
import ./cases { Answers }
import ./check
import ./config { Config }
import ./diff
import ./inventory
import ./patterns { Patterns }
import ./policy { Policy }
import ./resolve { Request, Resolution }
import ./syntax { Line, Place }

pub fn here() -> Place { Place { file: "config", line: 1 } }

pub fn lines_of(file: Str, text: Str) -> List<Line> {
  syntax.read_lines(file, text.replace(";", "\n"))
}

// Parses a configuration that includes no files.
pub fn config_of(text: Str, file: Str = "config") -> Config {
  var ignored = List<Patterns>()
  Config(config.parse(lines_of(file, text), edit ignored, (_, edit _ignored) => []), "ann")
}

pub fn resolved(config: Config, name: Str) -> Resolution {
  resolve.resolve(config, Request { name }, Answers {})
}

pub const clean = "Checked 1 host: 0 problems."

pub fn report_of(config_text: Str, hosts: Str, policy_text: Str = "") -> Text {
  inventory = inventory.parse("hosts", lines_of("hosts", hosts))
  policy = match policy_text {
    "" => Policy {}
    else => policy.parse("policy", lines_of("policy", policy_text), inventory)
  }

  report = check.check(config_of(config_text), inventory, policy, :whole)
  report.lines(inventory.host_count(), false).join("\n")
}

pub const unchanged = "Compared 1 host: 0 changed."

pub fn diff_of(saved: Str, present: Str, hosts: Str) -> Text {
  inventory = inventory.parse("hosts", lines_of("hosts", hosts))
  comparison = diff.compare(config_of(saved, "old/config"), config_of(present), inventory, :whole)
  comparison.lines(inventory.host_count(), false).join("\n")
}
