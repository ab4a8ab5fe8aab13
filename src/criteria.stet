// What a Host or a Match line asks of a connection.
import ./patterns { Patterns }
import ./syntax { Line, Place }

pub data Criterion { test: Test, is_negated: Bool = false }

pub type Test =
  | all
  | final      // It holds in the second pass over the configuration, and asks for one.
  | canonical  // It holds in the second pass, if there is one.
  | name(Name, Patterns)
  | unknown(keyword: Text, argument: Text)  // It depends on more than the configuration.

// `target` is what a Host line tests: the name as it was given, or the HostName in a second pass.
pub type Name = target | host_name | original_host | user | local_user | tag

pub fn parse_host(line: Line) -> List<Criterion> {
  [Criterion { test: :name(:target, Patterns(line.arguments())) }]
}

// ssh 9.2 splits the line into terms. Later versions split it into words, and so take some lines
// that 9.2 refuses, such as `Match exec 'ping %h'`.
pub fn parse_match(line: Line) -> List<Criterion> {
  words = line.arguments()
  terms = syntax.split_terms(line.rest) else return parse_criteria(words, line.place)
  parse_criteria(terms, line.place) catch _ { parse_criteria(words, line.place) }
}

fn parse_criteria(arguments: [Text], place: Place) -> List<Criterion> {
  var criteria = List<Criterion>(), words = arguments.reversed()
  while words.pop() is some(word) {
    (attribute, joined) = word.cut('=')
    keyword = attribute.trim_prefix("!").lower_ascii()
    test: Test = match keyword {
      "all" => :all
      "final" => :final
      "canonical" => :canonical
      else => {
        argument = take_argument(joined, edit words)
          else fail place.invalid("Match {keyword} needs an argument")
        parse_test(keyword, argument) else fail place.invalid("Match has no criterion {keyword}")
      }
    }

    criteria.push(Criterion { test, is_negated: attribute.starts_with("!") })
  }

  // These go last, so that they aren't tried for a host that the others rule out.
  criteria.sorted_by(criterion => criterion.test is :unknown(_, _))
}

// The argument is the next word, or else `joined`, which follows an equals sign in the same word.
fn take_argument(joined: Str?, edit words: List<Text>) -> Text? {
  if joined is some(argument) and not argument.is_empty() { return argument }
  next = try words.pop()
  if joined is none and next.strip_prefix("=") is some(rest) {
    take_argument(rest, edit words)
  } else {
    next
  }
}

fn parse_test(keyword: Str, argument: Str) -> Test? {
  match keyword {
    "host" => :name(:host_name, comma_list(argument.lower_ascii()))
    "originalhost" => :name(:original_host, comma_list(argument.lower_ascii()))
    "user" => :name(:user, comma_list(argument))
    "localuser" => :name(:local_user, comma_list(argument))
    "tagged" => :name(:tag, comma_list(argument))
    "exec" | "localnetwork" | "version" | "sessiontype" | "command" => :unknown(keyword, argument)
    else => none
  }
}

pub fn comma_list(text: Str) -> Patterns { Patterns(text.split(',').map(part => "{part}")) }
