// The command line, and the exit codes.
import cli
import io
import printf
import settings
import system
import unix { Process }
import ./check
import ./config { Config }
import ./diff
import ./explain
import ./inventory { Inventory }
import ./load
import ./policy { Policy }
import ./scope { InvalidList, Scope, choose }
import ./syntax

// Checks an ssh configuration without opening any connection.
data Options {
  config: cli.File?,   // the configuration, in place of ~/.ssh/config
  ssh_dir: cli.File?,  // stands for ~/.ssh in an Include that's relative or begins with ~/.ssh/
  local_user: Text?,   // who runs ssh, in place of $USER
  command: Command,
}

type Command =
  | check(inventory: cli.File, CheckOptions)  // check every host in an inventory
  | explain(host: HostName)  // show one host's route, and each hop's settings
  | diff(old: cli.File, inventory: cli.File, DiffOptions)  // show what changed since a saved copy

type HostName = Text where inventory.is_host_name(it), "has to be the name of one host"

data CheckOptions {
  policy: cli.File?,  // gateways, required values and sessions that run together
  only: Text?,        // report on just these hosts, as in '@databases,web*,!web9'
  verbose: Bool,      // name every host, and not just the first few of each finding
}

data DiffOptions {
  only: Text?,    // compare just these hosts, as in '@databases,web*,!web9'
  verbose: Bool,  // name every host, and not just the first few of each change
}

Options is cli.Cli {
  config as "-F --config FILE",
  ssh_dir as "--ssh-dir DIR",
  local_user as "--local-user NAME",
  command as "COMMAND"
}

CheckOptions is cli.Cli {
  policy as "-p --policy FILE", only as "--only LIST", verbose as "-v --verbose"
}

DiffOptions is cli.Cli { only as "--only LIST", verbose as "-v --verbose" }

const exit_findings: u8 = 1  // There's a problem, or a host has changed.
const exit_bad_input: u8 = 2
const exit_output_lost: u8 = 3

data Outcome { lines: List<Text>, has_findings: Bool = false }

fn run(options: Options) -> Outcome {
  config = read_config(options)
  match options.command {
    :check(inventory_file, check_options) => run_check(config, inventory_file.path(), check_options)
    :explain(host) => Outcome { lines: explain.explain(config, host) }
    :diff(saved_file, inventory_file, diff_options) =>
      run_diff(config, saved_file, inventory_file.path(), diff_options)
  }
}

fn read_config(options: Options) -> Config {
  path = options.config?.path()
    else settings.path("HOME/.ssh/config")
    else fail settings.invalid("HOME", "it isn't set")
  home = settings.path("HOME")
  ssh_folder = options.ssh_dir?.path() else settings.path("HOME/.ssh")
  local_user = options.local_user
    else Env.get("USER").map(name => "{name}")
    else load.account_name(Process.user())
    else fail settings.invalid("USER", "it isn't set, so give --local-user")
  load.read_config(path, load.Folders { home, ssh_folder }, local_user)
}

fn read_inventory(path: Path) -> Inventory {
  inventory.parse(path.display(), load.read_lines(path))
}

fn read_scope(only: Str?, inventory: Inventory) -> Scope {
  list = only else return :whole
  choose(list.split(',').map(word => "{word}"), inventory)
}

fn run_check(config: Config, inventory_path: Path, options: CheckOptions) -> Outcome {
  inventory = read_inventory(inventory_path)
  policy = match options.policy?.path() {
    some(path) => policy.parse(path.display(), load.read_lines(path), inventory)
    none => Policy {}
  }

  scope = read_scope(options.only, inventory)
  report = check.check(config, inventory, policy, scope)
  Outcome {
    lines: report.lines(scope.host_count(inventory), options.verbose),
    has_findings: report.problem_count() > 0,
  }
}

fn run_diff(
  present: Config,
  saved_file: cli.File,
  inventory_path: Path,
  options: DiffOptions,
) -> Outcome {
  saved = read_saved_config(saved_file, present.local_user)
  inventory = read_inventory(inventory_path)
  scope = read_scope(options.only, inventory)
  comparison = diff.compare(saved, present, inventory, scope)
  Outcome {
    lines: comparison.lines(scope.host_count(inventory), options.verbose),
    has_findings: comparison.changed_count() > 0,
  }
}

fn read_saved_config(file: cli.File, local_user: Str) -> Config {
  folder: Path = "{file.setting().parent_folder()}"
  folders = load.Folders { home: settings.path("HOME"), ssh_folder: folder }
  load.read_config(file.path(), folders, local_user)
}

fn print(lines: [Text]) {
  io.with_stdout(add => for line in lines { add("{printf.replace_control_chars(line)}\n") })
}

fn report_error(exit_code: u8, message: Str) -> u8 {
  io.report(exit_code, "hostcheck: {system.unquoted_line(message)}")
}

fn main() -> u8 {
  options = cli.read<Options>("hostcheck", reject_repeats: true) catch e { return cli.report(e) }
  outcome = run(options) catch e {
    message = match e {
      syntax.Invalid(invalid) => "{invalid.place}: {invalid.reason}"
      InvalidList(invalid) => "--only: {invalid.reason}"
      io.Error(error) => error.unquoted()
      settings.Invalid(error) => "{error}"
    }

    return report_error(exit_bad_input, message)
  }

  print(outcome.lines) catch e {
    return report_error(exit_output_lost, "the output is incomplete: {e}")
  }

  if outcome.has_findings { exit_findings } else { 0 }
}
