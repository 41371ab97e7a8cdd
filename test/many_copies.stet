// Checks and times rulebooks with variables that have very many copies, rules, premises or rounds,
// and the limit on copies.

import defeasible/variables { MustDiffer, Priority, Rule, TooManyCopies }

import ./trials { Trial, WrongAnswer, numbered, run_at_length }

fn meetings(count: Int) -> Trial {
  rules = [Rule.usual("meeting", ["?a is here", "?b is here"], "?a meets ?b")]
  Trial { rules, facts: numbered(count, "p", " is here"), pattern: "p7 meets p7", expected: 1 }
}

// With the pair just 1,000,000 copies are in reach, and without it there are too many.
fn counted_meetings() -> Trial {
  var trial = meetings(1000)
  trial.rules.push(Rule.usual("count", ["?a is here"], "?a is counted"))
  trial.differ.push(MustDiffer { rule: "meeting", one: "?a", other: "?b" })
  Trial { ..trial, pattern: "p7 meets p8" }
}

// Each of many copies beats each of as many others.
fn crowds() -> Trial {
  Trial {
    rules: [
      Rule.usual("for", ["?p is for"], "motion"),
      Rule.usual("against", ["?p is against"], "not motion"),
    ],
    priorities: [Priority { winner: "for", loser: "against" }],
    facts: numbered(100_000, "p", " is for") + numbered(100_000, "q", " is against"),
    pattern: "motion",
    expected: 1,
  }
}

// A rule feeds itself one statement at a time.
fn chain() -> Trial {
  Trial {
    rules: [Rule.usual("trust", ["?a reports to ?b", "?b is trusted"], "?a is trusted")],
    facts: List.filled_by(100_000, n => "p{n + 1} reports to p{n}") + ["p0 is trusted"],
    pattern: "p100000 is trusted",
    expected: 1,
  }
}

// Many rules share a premise, and each is an exception to one rule with many copies.
fn exceptions() -> Trial {
  var rules: List<Rule> = [Rule.usual("default", ["?p is a patient"], "treat ?p")]
  var priorities = List<Priority>()
  for n in 0..5000 {
    rules.push(Rule.usual("r{n}", ["?p is a patient", "?p has c{n}"], "not treat ?p"))
    priorities.push(Priority { winner: "r{n}", loser: "default", agree: ["?p"] })
  }

  facts =
    numbered(20_000, "p", " is a patient") + List.filled_by(20_000, n => "p{n} has c{n % 5000}")
  Trial { rules, priorities, facts, pattern: "not treat ?p", expected: 20_000 }
}

// One copy has many premises, and beats as many copies.
fn champion() -> Trial {
  premises = numbered(100_000, "?p passed t", "")
  Trial {
    rules: [
      Rule.usual("top", premises, "?p wins"),
      Rule.usual("doubt", ["?p passed ?t"], "not ?p wins"),
    ],
    priorities: [Priority { winner: "top", loser: "doubt" }],
    facts: numbered(100_000, "ann passed t", ""),
    pattern: "?p wins",
    expected: 1,
  }
}

fn expect_too_many(title: Str, trial: Trial) {
  start = Clock.monotonic()
  run_at_length(title, trial) catch TooManyCopies { limit: 1_000_000 } {
    Console.print("{title}: refused in {(Clock.monotonic() - start).ms()} ms")
    return
  }

  fail WrongAnswer { title }
}

fn main() {
  run_at_length("1000 meetings", meetings(1000))
  for count in [1001, 100_000] { expect_too_many("{count} meetings", meetings(count)) }
  run_at_length("counted meetings", counted_meetings())
  expect_too_many("counted meetings without the pair", Trial { ..counted_meetings(), differ: [] })
  run_at_length("crowds", crowds())
  run_at_length("chain", chain())
  run_at_length("exceptions", exceptions())
  run_at_length("champion", champion())
}
