// Reads a ProxyJump line. ssh takes one apart before a shell removes any quotes.
import ./arguments { Arguments }
import ./jumps { Jump }
import ./syntax { Line }
import ./tokens

pub type ProxyJump {
  line: read Line,
  list: Str,
  parts: List<Str>,  // Each jump host of the list, with its quotes.
  ignored: Str,      // What follows the list.
}

const list_end = ascii_set(" \t#")

pub fn ProxyJump.new(line: Line) -> ProxyJump {
  end = line.rest.find_in(list_end) else line.rest.size
  list = line.rest[..end]
  ProxyJump { line, list, parts: list.split(',').list(), ignored: line.rest[end..] }
}

fn ProxyJump.is_none(self) -> Bool { @line.rest.equals_no_case_ascii("none") }

// Returns the jump hosts in the order that a connection travels, or none for `ProxyJump none`.
pub fn ProxyJump.hosts(self) -> List<Jump>? {
  if @is_none() { return none }
  place = @line.place
  if @ignored.has(',') {
    fail place.invalid("ssh misreads a ProxyJump that has a comma after a space or in a comment")
  }

  tokens.check(@list, "hnpr", place)
  @parts.map(part => {
    some([word]) = syntax.split_words(part) else fail jumps.malformed(part, place)
    jumps.parse(word, place)
  })
}

// The value to compare and to show, which even a malformed line has.
pub fn ProxyJump.value(self) -> Arguments {
  if @means_its_words() { arguments.split(@line) } else { arguments.as_written(@line) }
}

// ssh looks for none, for ports and for the last host's user with the quotes still there. So it
// doesn't take `"none"` for none, or `"bo@gate"` for bo@gate.
fn ProxyJump.means_its_words(self) -> Bool {
  if @line.words is [word] and word.equals_no_case_ascii("none") { return @is_none() }
  quoted = @parts.map(part => jumps.parse(part, @line.place)) catch _ { return false }
  syntax.split_words(quoted[quoted.size - 1].host) is not none
}
