// Decides whether a route is followed through a ProxyCommand that runs ssh. That can differ from
// host to host, since an -o can only be read once its tokens are replaced.
import ./options
import ./resolve { Resolution }
import ./setting { Setting }
import ./ssh_command { OptionLine, SshCommand }
import ./syntax { Place }

// Returns the settings that `hop`'s command gives its jump host, besides the login's user and port.
// Returns none if the command might not reach `hop`, or has an -o that can't be followed.
pub fn follow(command: SshCommand, hop: Resolution, place: Place) -> List<Frozen<Setting>>? {
  needs_session = match command.relay {
    :forwarding => false
    :netcat => true
    :neither => return none
  }

  if needs_session and command.asks_for_no_session { return none }
  by_options = try read_options(command.option_lines, hop, place)
  if needs_session and runs_no_command(by_options) { return none }

  // A flag such as -A wins over an -o on either side of it.
  var given = command.settings.map(((option, value)) => setting.implied(place, option, value))
  given.append(by_options)
  given
}

// Returns none if an -o is malformed, or could change the route or its tunnels.
fn read_options(lines: [OptionLine], hop: Resolution, place: Place) -> List<Frozen<Setting>>? {
  if not lines.all(can_follow) { return none }
  lines.map(line => {
    expanded = syntax.read_line(place, hop.expand(line.text))
    Frozen.of(setting.parse(expanded))
  }) catch _ {
    return none
  }
}

fn can_follow(line: OptionLine) -> Bool {
  option = line.option else return false
  option is not "ProxyJump" | "ProxyCommand" and not options.is_tunnel(option)
}

fn runs_no_command(given: [Frozen<Setting>]) -> Bool {
  session_type = given.first_where(it => it.option == "SessionType") else return false
  session_type.arguments.word().lower_ascii() is "none" | "subsystem"
}
