// Some conditions can't be known without running a command or looking at the network. The checker
// does neither, and tries each of them both ways.
import ./syntax { Place }

// What's supposed of each such condition. One is taken to have the same answer wherever it's asked.
pub data Answers { by_question: Map<Text, Bool> = Map() }

pub data Unanswered { question: Text, place: Place }

pub fn Answers.ask(self, question: Str, place: Place) -> Bool {
  @by_question.get(question) else fail Unanswered { question, place }
}

// Both could be true at once.
pub spec fn agree(a: Answers, b: Answers) -> Bool {
  every question: Text {
    if a.by_question.get(question) is some(first) and b.by_question.get(question) is some(second) {
      first == second
    }
  }
}

// All that `part` supposes, `whole` does too.
pub spec fn includes(whole: Answers, part: Answers) -> Bool {
  every question: Text {
    if part.by_question.get(question) is some(answer) { whole.by_question.get(question) == answer }
  }
}

pub fn Answers.agrees_with(self, other: Answers) -> Bool {
  claim result == agree(self, other)

  @by_question.all((question, answer) => other.by_question.get(question) != not answer)
}

fn Answers.supposing(self, question: Str, answer: Bool) -> Answers {
  require not @by_question.has(question)
  claim result.by_question.get(question) == answer
  claim every other: Answers {
    agree(result, other) == (agree(self, other) and other.by_question.get(question) != not answer)
  }

  claim includes(result, self)

  var extended = copy self
  extended.by_question[question] = answer
  extended
}

pub fn Answers.joined(self, other: Answers) -> Answers {
  var both = copy self
  for question, answer in other.by_question { both.by_question[question] = answer }
  both
}

// Adds what's supposed to a name, as in `db (if exec "on-vpn" fails)`.
pub fn Answers.qualify(self, name: Str) -> Text {
  if @by_question.is_empty() { return name }
  parts =
    @by_question.map((question, answer) => "{question} {if answer { "succeeds" } else { "fails" }}")
  "{name} (if {parts.join(" and ")})"
}

pub data Case<T> { answers: Answers, outcome: T }

// No two of the cases can both be the real one.
pub spec fn are_exclusive<T>(cases: [Case<T>]) -> Bool {
  every i in 0..cases.size {
    every j in 0..cases.size { i == j or not agree(cases[i].answers, cases[j].answers) }
  }
}

// Each condition doubles the work, so without a limit a few dozen would never finish.
const max_cases = 4096

// Runs `work` with every set of answers that it asks for. Exactly one of the cases is the real one.
pub fn explore<T: Owned>(host: Str, work: fn(Answers) -> T fails Unanswered) -> List<Case<T>> {
  claim if succeeds {
    every case in result {
      work(case.answers) returns outcome and identical(outcome, case.outcome)
    }
  }

  claim if succeeds {
    every real: Answers {
      any case in result { agree(case.answers, real) }
    }
  }

  claim if succeeds { are_exclusive(result) }

  var cases = List<Case<T>>(), pending: List<Answers> = [Answers {}]
  while pending.pop() is some(answers) {
    invariant every case in cases {
      work(case.answers) returns outcome and identical(outcome, case.outcome)
    }

    invariant every real: Answers {
      (any case in cases { agree(case.answers, real) }) or any next in pending { agree(next, real) }
    }

    invariant are_exclusive(cases)
    invariant every case in cases {
      every next in pending { not agree(case.answers, next) }
    }

    invariant every i in 0..pending.size {
      every j in 0..pending.size { i == j or not agree(pending[i], pending[j]) }
    }

    outcome = work(answers) catch unanswered {
      if cases.size + pending.size + 2 > max_cases {
        fail unanswered.place.invalid(
          "{host} has more than {max_cases} combinations of conditions to try"
        )
      }

      pending.push(answers.supposing(unanswered.question, false))
      pending.push(answers.supposing(unanswered.question, true))
      continue
    }

    cases.push(Case { answers, outcome })
  }

  cases
}

// Returns each thing that the cases found, with what it depends on. If the answers that its cases
// share are enough to bring it about, it's returned once with just those, and otherwise once for
// each case.
pub fn merge<T: Key + Copy>(cases: [Case<List<T>>]) -> List<Case<T>> {
  var found_in = Map<T, List<Int>>()
  for at, case in cases {
    for item in case.outcome {
      edit positions = found_in.get_or_insert(item, [])
      if positions.last() != at { positions.push(at) }
    }
  }

  var merged = List<Case<T>>()
  for outcome, positions in found_in {
    var shared = copy cases[positions[0]].answers
    for at in positions {
      shared.by_question.retain(
        (question, answer) => cases[at].answers.by_question.get(question) == answer
      )
    }

    if cases.count(case => case.answers.agrees_with(shared)) == positions.size {
      merged.push(Case { answers: shared, outcome })
    } else {
      for at in positions { merged.push(Case { answers: cases[at].answers, outcome }) }
    }
  }

  merged
}
