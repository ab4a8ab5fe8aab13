// Some conditions can't be known without running a command or looking at the network. The checker
// does neither, and tries each of them both ways.
import ./syntax { Place }

// What's supposed of each such condition. One is taken to have the same answer wherever it's asked.
pub data Answers { by_question: Map<Text, Bool> = Map() }

pub data Unanswered { question: Text, place: Place }

pub fn Answers.ask(self, question: Str, place: Place) -> Bool {
  @by_question.get(question) else fail Unanswered { question, place }
}

// Both could be true at once.
pub spec fn agree(a: Answers, b: Answers) -> Bool {
  every question: Text {
    if a.by_question.get(question) is some(first) and b.by_question.get(question) is some(second) {
      first == second
    }
  }
}

// All that `part` supposes, `whole` does too.
pub spec fn includes(whole: Answers, part: Answers) -> Bool {
  every question: Text {
    if part.by_question.get(question) is some(answer) { whole.by_question.get(question) == answer }
  }
}

pub fn Answers.agrees_with(self, other: Answers) -> Bool {
  claim result == agree(self, other)

  @by_question.all((question, answer) => other.by_question.get(question) != not answer)
}

fn Answers.supposing(self, question: Str, answer: Bool) -> Answers {
  require not @by_question.has(question)
  claim result.by_question.get(question) == answer
  claim every other: Answers {
    agree(result, other) == (agree(self, other) and other.by_question.get(question) != not answer)
  }

  claim includes(result, self)

  var extended = copy self
  extended.by_question[question] = answer
  extended
}

pub fn Answers.joined(self, other: Answers) -> Answers {
  var both = copy self
  for question, answer in other.by_question { both.by_question[question] = answer }
  both
}

// Adds what's supposed to a name, as in `db (if exec "on-vpn" fails)`.
pub fn Answers.qualify(self, name: Str) -> Text {
  if @by_question.is_empty() { return name }
  parts =
    @by_question.map((question, answer) => "{question} {if answer { "succeeds" } else { "fails" }}")
  "{name} (if {parts.join(" and ")})"
}

pub data Case<T> { answers: Answers, outcome: T }

// No two of the cases can both be the real one.
pub spec fn are_exclusive<T>(cases: [Case<T>]) -> Bool {
  every i in 0..cases.size {
    every j in 0..cases.size { i == j or not agree(cases[i].answers, cases[j].answers) }
  }
}

// Each condition doubles the work, so without a limit a few dozen would never finish.
pub const max_cases = 4096

// Runs `work` with every set of answers that it asks for, besides any that are `given`. If those
// hold, exactly one of the cases is the real one.
pub fn explore<T: Owned>(
  host: Str,
  work: fn(Answers) -> T fails Unanswered,
  given: Answers = Answers {},
) -> List<Case<T>> {
  claim if succeeds {
    every case in result {
      work(case.answers) returns outcome and identical(outcome, case.outcome)
    }
  }

  claim if succeeds {
    every real: Answers {
      if agree(given, real) {
        any case in result { agree(case.answers, real) }
      }
    }
  }

  claim if succeeds { are_exclusive(result) }

  var cases = List<Case<T>>(), pending: List<Answers> = [given]
  while pending.pop() is some(answers) {
    invariant every case in cases {
      work(case.answers) returns outcome and identical(outcome, case.outcome)
    }

    invariant every real: Answers {
      if agree(given, real) {
        (any case in cases { agree(case.answers, real) })
          or any next in pending { agree(next, real) }
      }
    }

    invariant are_exclusive(cases)
    invariant every case in cases {
      every next in pending { not agree(case.answers, next) }
    }

    invariant every i in 0..pending.size {
      every j in 0..pending.size { i == j or not agree(pending[i], pending[j]) }
    }

    outcome = work(answers) catch unanswered {
      if cases.size + pending.size + 2 > max_cases {
        fail unanswered.place.invalid(
          "{host} has more than {max_cases} combinations of conditions to try"
        )
      }

      pending.push(answers.supposing(unanswered.question, false))
      pending.push(answers.supposing(unanswered.question, true))
      continue
    }

    cases.push(Case { answers, outcome })
  }

  cases
}

// Returns each thing that the cases found, with what it depends on. If the answers that its cases
// share are enough to bring it about, it's returned once with just those, and otherwise once for
// each case.
pub fn merge<T: Key + Copy + Owned>(cases: [Case<List<T>>]) -> List<Case<T>> {
  // Nothing is lost, or made to depend on more than its own case supposed.
  claim every case in cases {
    every item in case.outcome {
      any found in result {
        found.outcome == item and includes(case.answers, found.answers)
      }
    }
  }

  // Nothing is made up.
  claim every found in result {
    any case in cases {
      case.outcome.has(found.outcome) and includes(case.answers, found.answers)
    }
  }

  // The answers that come with a thing are enough to bring it about.
  claim if are_exclusive(cases) {
    every found in result {
      every case in cases {
        if agree(case.answers, found.answers) { case.outcome.has(found.outcome) }
      }
    }
  }

  claim if are_exclusive(cases) { has_no_repeats(result) }

  var merged = List<Case<T>>()
  found_in = positions_by_item(cases)
  for outcome, positions in found_in {
    invariant every found in merged { not _rest.has(found.outcome) }
    invariant every case in cases {
      every item in case.outcome {
        _rest.has(item) or any found in merged {
          found.outcome == item and includes(case.answers, found.answers)
        }
      }
    }

    merged.append(conditions_for(cases, positions).map(answers => Case { answers, outcome }))
  }

  merged
}

// A thing is listed again only for answers that rule the others out.
pub spec fn has_no_repeats<T: Equal>(merged: [Case<T>]) -> Bool {
  every i in 0..merged.size {
    every j in 0..merged.size {
      if i != j and merged[i].outcome == merged[j].outcome {
        not agree(merged[i].answers, merged[j].answers)
      }
    }
  }
}

// Returns the positions of the cases that found each thing.
fn positions_by_item<T: Key + Copy + Owned>(cases: [Case<List<T>>]) -> Map<T, Set<Int>> {
  claim every _, positions in result { not positions.is_empty() }
  claim every item: T {
    every at: Int {
      lists(result, item, at) == (0 <= at < cases.size and cases[at].outcome.has(item))
    }
  }

  var found_in = Map<T, Set<Int>>()
  for at, case in cases { list_under(case.outcome, at, edit found_in) }

  found_in
}

spec fn lists<T: Key>(found_in: Map<T, Set<Int>>, item: T, at: Int) -> Bool {
  found_in.get(item) is some(positions) and positions.has(at)
}

fn list_under<T: Key + Copy + Owned>(items: [T], position: Int, edit found_in: Map<T, Set<Int>>) {
  claim if every _, positions in old found_in { not positions.is_empty() } {
    every _, positions in found_in { not positions.is_empty() }
  }

  claim every item: T {
    every at: Int {
      lists(found_in, item, at)
        == (lists(old found_in, item, at) or (at == position and items.has(item)))
    }
  }

  for done, next in items {
    invariant every item: T {
      every at: Int {
        lists(found_in, item, at)
          == (lists(old found_in, item, at) or (at == position and items[..done].has(item)))
      }
    }

    found_in.get_or_insert(next, Set()).add(position)
  }
}

// Returns the answers that pick out just the cases at these positions.
fn conditions_for<T>(cases: [Case<T>], positions: Set<Int>) -> List<Answers> {
  require not positions.is_empty() and positions.all(at => 0 <= at < cases.size)
  claim every at in positions {
    any answers in result { includes(cases[at].answers, answers) }
  }

  claim every answers in result {
    any at in positions { includes(cases[at].answers, answers) }
  }

  claim if are_exclusive(cases) {
    every answers in result {
      every at in 0..cases.size {
        if agree(cases[at].answers, answers) { positions.has(at) }
      }
    }
  }

  claim if are_exclusive(cases) {
    every i in 0..result.size {
      every j in 0..result.size { i == j or not agree(result[i], result[j]) }
    }
  }

  var shared = copy cases[positions.key_at(0)].answers
  for at in positions { shared.keep_shared(cases[at].answers) }

  for at, case in cases {
    if not positions.has(at) and case.answers.agrees_with(shared) {
      return positions.map(position => cases[position].answers)
    }
  }

  [shared]
}

fn Answers.keep_shared(edit self, other: Answers) {
  claim includes(old self, self) and includes(other, self)

  @by_question.retain((question, answer) => other.by_question.get(question) == answer)
}
