import ./helpers { here }
import ./syntax { Invalid }

test "only the questions that are reached are tried, and a repeated one has one answer" {
  found = explore("db", answers => {
    if answers.ask("a", here()) { answers.ask("a", here()) } else { answers.ask("b", here()) }
  })

  expect found.map(case => case.answers.qualify("{case.outcome}")) == [
    "true (if a succeeds)",
    "true (if a fails and b succeeds)",
    "false (if a fails and b fails)",
  ]
  for i, first in found {
    for j, second in found { expect first.answers.agrees_with(second.answers) == (i == j) }
  }
}

test "what's found in every case isn't qualified" {
  found = explore("db", answers => {
    items: List<Int> = if answers.ask("a", here()) { [1, 2, 2] } else { [1] }
    items
  })

  expect merge(found).map(case => case.answers.qualify("{case.outcome}"))
    == ["1", "2 (if a succeeds)"]
}

test "a condition that makes no difference is left out, and alternatives are each given" {
  found = explore("db", answers => {
    (a, b) = (answers.ask("a", here()), answers.ask("b", here()))
    var items = List<Text>()
    if b { items.push("b") }
    if a != b { items.push("one") }
    items
  })

  expect merge(found).map(case => case.answers.qualify(case.outcome))
    == ["b (if b succeeds)", "one (if a succeeds and b fails)", "one (if a fails and b succeeds)"]
}

fn count_cases(questions: Int) -> Int {
  explore("db", answers => for n in 0..questions { _ = answers.ask("{n}", here()) }).size
}

test "twelve independent conditions are tried, and more are refused" {
  expect count_cases(12) == 4096
  expect count_cases(each(13, 100)) fails Invalid { .. }
}
