// Shows what ssh would do for one host, and which line decides each thing.
import ./config { Config }
import ./resolve { Resolution }

pub fn explain(config: Config, host: Str) -> List<Text> { describe(resolve.resolve(config, host)) }

fn describe(resolution: Resolution) -> List<Text> {
  var lines: List<Text> = [resolution.name]
  for setting in resolution.choices.in_effect() {
    lines.push("  {setting.summary()}  ({setting.place})")
  }

  lines
}
