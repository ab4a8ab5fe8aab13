// Reads the input files, and follows Include lines.
import glob
import io
import system
import ./config { Config, Item }
import ./patterns { Patterns }
import ./syntax { Line, Place }

const max_include_depth = 16  // This is ssh's own limit.

// What an Include's path starts from, if it begins with ~ or is relative.
pub data Folders {
  home: Path?,
  ssh_folder: Path?,  // It stands for ~/.ssh, whether or not the path spells that out.
}

pub fn read_lines(path: Path) -> List<Line> { read_lines_as(path.display(), path) }

// ssh doesn't mind a comment in another encoding, so bytes that aren't UTF-8 aren't an error.
fn read_lines_as(name: Str, path: Path) -> List<Line> {
  syntax.read_lines(name, io.read(path).utf8_lossy())
}

// A container or a scheduled job often has no $USER.
pub fn account_name(user_id: Int) -> Text? {
  accounts = io.read("/etc/passwd") catch io.Error { reason: :missing, .. } { return none }
  text = accounts.utf8_lossy()
  account = try text.lines().first_where(line => line.split(':').get(2)?.to_int() == user_id)
  account.cut(':').0
}

pub fn read_config(path: Path, folders: Folders, local_user: Str) -> Config {
  var loader = Loader { folders }, ignored = List<Patterns>()
  Config(loader.read_file(path, 0, edit ignored), local_user)
}

type Loader {
  folders: Folders,

  // The first name that each file was read by, under its device and inode. However often a file
  // is included, and by whatever names, each of its lines then has one Place.
  names: Map<(Int, Int), Text> = Map(),
}

fn Loader.read_file(edit self, path: Path, depth: Int, edit ignored: List<Patterns>) -> List<Item> {
  stat = io.stat(path) else fail io.error(path, :missing)
  name = copy @names.get_or_insert((stat.device, stat.inode), path.display())
  config.parse(
    read_lines_as(name, path),
    edit ignored,
    (line, edit so_far) => @include(line, depth + 1, edit so_far),
  )
}

fn Loader.include(edit self, line: Line, depth: Int, edit ignored: List<Patterns>) -> List<Item> {
  var items = List<Item>()
  for pattern in line.arguments() {
    files = @find_files(pattern, line.place)
    if files.is_empty() { items.push(:nothing_included(line.place, pattern)) }
    for file in files {
      if depth > max_include_depth {
        fail line.place.invalid("includes nest more than {max_include_depth} deep, or in a loop")
      }

      items.append(@read_file(named_by_include(file), depth, edit ignored))
    }
  }

  items
}

// Returns the files that a pattern matches, in the order in which ssh reads them.
fn Loader.find_files(self, pattern: Str, place: Place) -> List<Text> {
  (start, below) = @split_start(pattern, place)
  if below.ends_with("/") { return [] }  // It matches only folders.
  var paths: List<Text> = [start]
  for name in below.split('/') {
    if not name.is_empty() {
      paths = paths.flat_map(folder => find_in(folder, name, place))
    }
  }

  paths
    .filter(path => io.stat(named_by_include(path)) is some(stat) and stat.kind != :folder)
    .sorted()
}

// Returns the folder that a pattern starts in, with no slash at its end, and the rest of it.
fn Loader.split_start(self, pattern: Str, place: Place) -> (Text, Text) {
  if pattern.starts_with("/") { return ("", pattern) }
  if pattern.strip_prefix("~/.ssh/") is some(below) and @folders.ssh_folder is some(folder) {
    return (folder.display().trim_suffix("/"), below)
  }

  if pattern.strip_prefix("~/") is some(below) {
    home = @folders.home else fail place.invalid("HOME isn't set, so ~ has no meaning")
    return (home.display().trim_suffix("/"), below)
  }

  if pattern.starts_with("~") {
    fail place.invalid("write {pattern} as a whole path, or with ~/")
  }

  folder = @folders.ssh_folder else fail place.invalid("HOME isn't set, so give --ssh-dir")
  (folder.display().trim_suffix("/"), pattern)
}

const wildcards = ascii_set(`*?[\`)

fn find_in(folder: Str, pattern: Str, place: Place) -> List<Text> {
  if pattern.find_in(wildcards) is none { return ["{folder}/{pattern}"] }
  names = io.list_names(named_by_include("{folder}/")) catch io.Error {
    reason: :missing | :not_folder,
    ..,
  } {
    []
  }

  (names + [".", ".."]).filter(name => matches(pattern, name, place)).map(name => "{folder}/{name}")
}

fn matches(pattern: Str, name: Str, place: Place) -> Bool {
  escaped = pattern.replace("[^", `[\^`)  // To ssh, only ! negates a set.
  glob.fnmatch(escaped, name, glob.Options { literal_leading_dot: true }) catch e {
    fail place.invalid("{pattern}: {e}")
  }
}

// ssh lets an Include name any file that its user can read, so the checker has to as well.
fn named_by_include(path: Str) -> Path { system.any_path(path) }
