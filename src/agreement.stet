// A host's settings depend on no condition but those that were asked about on the way. So what's
// worked out in one case holds in any other that agrees with it.
part of resolve

pub proof fn resolves_alike(config: Config, request: Request, a: Answers, b: Answers) {
  require agree(a, b)
  claim if resolve(config, request, a) returns first
      and resolve(config, request, b) returns second {
    identical(first, second)
  }

  reads_alike(config.items, a, b)
  prove every name: Text {
    every choices: Choices {
      if canonical.complete(name, choices, a) returns first
          and canonical.complete(name, choices, b) returns second {
        first == second
      }
    }
  } by {
    completes_alike(name, choices, a, b)
  }
}

// The items are taken in order, and those of a block only if it matches by then.
spec fn reads(before: Resolution, items: [Item], answers: Answers, after: Resolution) -> Bool {
  last = items.last() else return identical(after, before)
  any middle: Resolution {
    reads(before, items[..items.size - 1], answers, middle) and match last {
      :setting(setting) => middle.meeting(setting) is some(next) and identical(after, next)
      :block(block) => middle.matches(block, answers) returns _
        and middle.matches(block, answers) returns is_met
        and if is_met {
          middle.entering(block) is some(inside) and reads(inside, block.items, answers, after)
        } else {
          identical(after, middle)
        }
      :nothing_included(_, _) => identical(after, middle)
    }
  }
}

// These two are optional since, to a proof, a call that doesn't return is none.
fn Resolution.meeting(self, setting: Frozen<Setting>) -> Resolution? {
  var next = copy self
  next.choices.meet(setting)
  next
}

fn Resolution.entering(self, block: Block) -> Resolution? {
  var next = copy self
  next.matched_blocks.push(block.place)
  next
}

proof fn reads_alike(items: [Item], a: Answers, b: Answers) {
  require agree(a, b)
  claim every before: Resolution {
    every first: Resolution {
      every second: Resolution {
        if reads(before, items, a, first) and reads(before, items, b, second) {
          identical(first, second)
        }
      }
    }
  }

  if items.last() is some(last) {
    reads_alike(items[..items.size - 1], a, b)
    if last is :block(block) {
      reads_alike(block.items, a, b)
      prove every middle: Resolution {
        if middle.matches(block, a) returns first and middle.matches(block, b) returns second {
          first == second
        }
      }
    }
  }
}

proof fn completes_alike(name: Text, choices: Choices, a: Answers, b: Answers) {
  require agree(a, b)
  claim if canonical.complete(name, choices, a) returns first
      and canonical.complete(name, choices, b) returns second {
    first == second
  }
}
