// Some conditions can't be known without running a command or looking at the network. The checker
// does neither, and tries each of them both ways.
import ./syntax { Place }

// What's supposed of each such condition. One is taken to have the same answer wherever it's asked.
pub data Answers { by_question: Map<Text, Bool> = Map() }

pub data Unanswered { question: Text, place: Place }

pub fn Answers.ask(self, question: Str, place: Place) -> Bool {
  @by_question.get(question) else fail Unanswered { question, place }
}

// Returns whether both could be true at once.
pub fn Answers.agrees_with(self, other: Answers) -> Bool {
  claim result == every question, answer in @by_question {
    if other.by_question.get(question) is some(other_answer) { other_answer == answer }
  }

  @by_question.all((question, answer) => other.by_question.get(question) != not answer)
}

pub fn Answers.joined(self, other: Answers) -> Answers {
  var both = copy self
  for question, answer in other.by_question { both.by_question[question] = answer }
  both
}

// Adds what's supposed to a name, as in `db (if exec "on-vpn" fails)`.
pub fn Answers.qualify(self, name: Str) -> Text {
  if @by_question.is_empty() { return name }
  parts =
    @by_question.map((question, answer) => "{question} {if answer { "succeeds" } else { "fails" }}")
  "{name} (if {parts.join(" and ")})"
}

pub data Case<T> { answers: Answers, outcome: T }

// Each condition doubles the work, so without a limit a few dozen would never finish.
const max_cases = 4096

// Runs `work` with every set of answers that it asks for. Exactly one of the cases is the real one.
pub fn explore<T: Owned>(host: Str, work: fn(Answers) -> T fails Unanswered) -> List<Case<T>> {
  var cases = List<Case<T>>(), pending: List<Answers> = [Answers {}]
  while pending.pop() is some(answers) {
    outcome = work(answers) catch unanswered {
      if cases.size + pending.size + 2 > max_cases {
        fail unanswered.place.invalid(
          "{host} has more than {max_cases} combinations of conditions to try"
        )
      }

      for answer in [false, true] {
        var extended = copy answers
        extended.by_question[unanswered.question] = answer
        pending.push(extended)
      }

      continue
    }

    cases.push(Case { answers, outcome })
  }

  cases
}

// Returns each thing that the cases found, with what it depends on. If the answers that its cases
// share are enough to bring it about, it's returned once with just those, and otherwise once for
// each case.
pub fn merge<T: Key + Copy>(cases: [Case<List<T>>]) -> List<Case<T>> {
  var found_in = Map<T, List<Int>>()
  for at, case in cases {
    for item in case.outcome {
      edit positions = found_in.get_or_insert(item, [])
      if positions.last() != at { positions.push(at) }
    }
  }

  var merged = List<Case<T>>()
  for outcome, positions in found_in {
    var shared = copy cases[positions[0]].answers
    for at in positions {
      shared.by_question.retain(
        (question, answer) => cases[at].answers.by_question.get(question) == answer
      )
    }

    if cases.count(case => case.answers.agrees_with(shared)) == positions.size {
      merged.push(Case { answers: shared, outcome })
    } else {
      for at in positions { merged.push(Case { answers: cases[at].answers, outcome }) }
    }
  }

  merged
}
