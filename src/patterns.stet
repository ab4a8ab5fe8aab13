// Lists of ssh's patterns, such as `*.prod !db?.prod`.
import glob

pub type Patterns { included: List<Text> = [], excluded: List<Text> = [] }

pub fn Patterns.new(words: [Text]) -> Patterns {
  var patterns = Patterns {}
  for word in words {
    // To glob a backslash is an escape, and to ssh it's an ordinary character.
    pattern = word.replace(`\`, `\\`)
    if pattern.strip_prefix("!") is some(negated) {
      patterns.excluded.push(negated)
    } else {
      patterns.included.push(pattern)
    }
  }

  patterns
}

// A negated pattern only takes names away, so a list of nothing else matches no name.
pub fn Patterns.matches(self, name: Str) -> Bool {
  matches_any(@included, name) and not matches_any(@excluded, name)
}

fn matches_any(patterns: [Text], name: Str) -> Bool {
  patterns.any(pattern => glob.matches_wildcard(pattern, name))
}

test "only * and ? are special, and case matters" {
  expect Patterns(["db?.*"]).matches("db1.prod")
  expect not Patterns(["db?.*"]).matches(each("db.prod", "db10.prod", "DB1.prod"))
  expect not Patterns([each("db[12]", "db1,db2", `db\1`)]).matches("db1")
}

test "a negated pattern wins wherever it stands" {
  expect not Patterns(["*", "!gate"]).matches("gate")
  expect not Patterns(["!gate", "*"]).matches("gate")
  expect Patterns(["!gate", "*"]).matches("web")
  expect not Patterns(["!gate"]).matches("web")
}
