// The command line, and the exit codes.
import cli
import io
import printf
import settings
import system
import ./explain
import ./load
import ./syntax

// Checks an ssh configuration without opening any connection.
data Options {
  config: cli.File?,   // the configuration, in place of ~/.ssh/config
  ssh_dir: cli.File?,  // where a relative Include starts, in place of ~/.ssh
  command: Command,
}

type Command =
  | explain(host: Text)  // show the settings that one host gets

Options is cli.Cli {
  config as "-F --config FILE", ssh_dir as "--ssh-dir DIR", command as "COMMAND"
}

const exit_bad_input: u8 = 2
const exit_output_lost: u8 = 3

fn run(options: Options) -> List<Text> {
  path = options.config?.path()
    else settings.path("HOME/.ssh/config")
    else fail settings.invalid("HOME", "it isn't set")
  home = settings.path("HOME")
  ssh_folder = options.ssh_dir?.path() else settings.path("HOME/.ssh")
  config = load.read_config(path, load.Folders { home, ssh_folder })
  match options.command {
    :explain(host) => explain.explain(config, host)
  }
}

fn print(lines: [Text]) {
  io.with_stdout(add => for line in lines { add("{printf.replace_control_chars(line)}\n") })
}

fn report_error(exit_code: u8, message: Str) -> u8 {
  io.report(exit_code, "hostcheck: {system.unquoted_line(message)}")
}

fn main() -> u8 {
  options = cli.read<Options>("hostcheck") catch e { return cli.report(e) }
  lines = run(options) catch e {
    message = match e {
      syntax.Invalid(invalid) => "{invalid.place}: {invalid.reason}"
      io.Error(error) => error.unquoted()
      settings.Invalid(error) => "{error}"
    }

    return report_error(exit_bad_input, message)
  }

  print(lines) catch e {
    return report_error(exit_output_lost, "the output is incomplete: {e}")
  }

  0
}
