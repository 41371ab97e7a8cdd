// Checks and times rulebooks with variables on large cases of awkward shapes. A search that tried
// every pair would take many minutes, so each is stopped at a limit that's far above what it needs.

import random

import defeasible/variables { MustDiffer, Priority, Rule, TooManyCopies }

import ./trials { Trial, WrongAnswer, numbered, run_at_length, run_briefly }

// 10,000 patients are on five drugs each, of which one is always d0, and 1,000 pairs interact.
fn interactions(drug_count: Int, premises: [Str]) -> Trial {
  var rng = random.new(1), pairs = Set<(Int, Int)>()
  while pairs.size < 1000 {
    first = if rng.below(2) == 0 { 0 } else { rng.below(drug_count) }
    pairs.add((first, rng.below(drug_count)))
  }

  var facts = pairs.map(((a, b)) => "d{a} interacts with d{b}"), expected = 0
  for patient in 0..10_000 {
    var drugs = Set.of([0])
    while drugs.size < 5 { drugs.add(rng.below(drug_count)) }
    for drug in drugs { facts.push("p{patient} takes d{drug}") }
    expected += drugs.count(a => drugs.any(b => pairs.has((a, b))))
  }

  rules = [Rule.usual("interaction", premises, "avoid ?a for ?p")]
  Trial { rules, facts, pattern: "avoid ?drug for ?patient", expected }
}

// 10,000 patients are on five drugs each, all among the first `popular` of 1,000 drugs. Of the 50
// classes, the first has the first `class_size` drugs, and the others share the rest.
fn duplicates(popular: Int, class_size: Int, premises: [Str]) -> Trial {
  classes = List.filled_by(1000, drug => if drug < class_size { 0 } else { 1 + drug % 49 })
  var facts = List.filled_by(1000, drug => "d{drug} is in c{classes[drug]}")
  var rng = random.new(2), expected = 0
  for patient in 0..10_000 {
    var drugs = Set<Int>()
    while drugs.size < 5 { drugs.add(rng.below(popular)) }
    for drug in drugs { facts.push("p{patient} takes d{drug}") }
    if Set.of(drugs.map(drug => classes[drug])).size < 5 { expected += 1 }
  }

  Trial {
    rules: [Rule.usual("duplicate", premises, "review ?p")],
    differ: [MustDiffer { rule: "duplicate", one: "?a", other: "?b" }],
    facts,
    pattern: "review ?p",
    expected,
  }
}

// Every order that these premises can be written in.
fn orders(premises: [Str]) -> List<List<Text>> {
  var all: List<List<Text>> = [[]]
  for premise in premises {
    all = all.flat_map(order => List.filled_by(order.size + 1, at => {
      var longer = copy order
      longer.insert(at, premise)
      longer
    }))
  }

  all
}

fn meetings(count: Int) -> Trial {
  rules = [Rule.usual("meeting", ["?a is here", "?b is here"], "?a meets ?b")]
  Trial { rules, facts: numbered(count, "p", " is here"), pattern: "p7 meets p7", expected: 1 }
}

// With the pair just 1,000,000 copies are in reach, and without it there are too many.
fn counted_meetings() -> Trial {
  var trial = meetings(1000)
  trial.rules.push(Rule.usual("count", ["?a is here"], "?a is counted"))
  trial.differ.push(MustDiffer { rule: "meeting", one: "?a", other: "?b" })
  Trial { ..trial, pattern: "p7 meets p8" }
}

// Each of many copies beats each of as many others.
fn crowds() -> Trial {
  Trial {
    rules: [
      Rule.usual("for", ["?p is for"], "motion"),
      Rule.usual("against", ["?p is against"], "not motion"),
    ],
    priorities: [Priority { winner: "for", loser: "against" }],
    facts: numbered(100_000, "p", " is for") + numbered(100_000, "q", " is against"),
    pattern: "motion",
    expected: 1,
  }
}

// A rule feeds itself one statement at a time.
fn chain() -> Trial {
  Trial {
    rules: [Rule.usual("trust", ["?a reports to ?b", "?b is trusted"], "?a is trusted")],
    facts: List.filled_by(100_000, n => "p{n + 1} reports to p{n}") + ["p0 is trusted"],
    pattern: "p100000 is trusted",
    expected: 1,
  }
}

// Many rules share a premise, and each is an exception to one rule with many copies.
fn exceptions() -> Trial {
  var rules: List<Rule> = [Rule.usual("default", ["?p is a patient"], "treat ?p")]
  var priorities = List<Priority>()
  for n in 0..5000 {
    rules.push(Rule.usual("r{n}", ["?p is a patient", "?p has c{n}"], "not treat ?p"))
    priorities.push(Priority { winner: "r{n}", loser: "default", agree: ["?p"] })
  }

  facts =
    numbered(20_000, "p", " is a patient") + List.filled_by(20_000, n => "p{n} has c{n % 5000}")
  Trial { rules, priorities, facts, pattern: "not treat ?p", expected: 20_000 }
}

// The last two premises are never met, whichever words the first three are given.
fn dead_end() -> Trial {
  premises = ["?a is here", "?b is here", "?c is here", "?d is red", "?d is blue"]
  Trial {
    rules: [Rule.usual("r", premises, "alarm")],
    facts: numbered(10_000, "p", " is here")
      + numbered(20_000, "r", " is red")
      + numbered(20_000, "b", " is blue"),
    pattern: "alarm",
    expected: 0,
  }
}

fn dead_end_with_pairs() -> Trial {
  pairs = [("?a", "?b"), ("?a", "?c"), ("?b", "?c"), ("?c", "?d")]
  Trial { ..dead_end(), differ: pairs.map(((one, other)) => MustDiffer { rule: "r", one, other }) }
}

// One copy has many premises, and beats as many copies.
fn champion() -> Trial {
  premises = numbered(100_000, "?p passed t", "")
  Trial {
    rules: [
      Rule.usual("top", premises, "?p wins"),
      Rule.usual("doubt", ["?p passed ?t"], "not ?p wins"),
    ],
    priorities: [Priority { winner: "top", loser: "doubt" }],
    facts: numbered(100_000, "ann passed t", ""),
    pattern: "?p wins",
    expected: 1,
  }
}

fn expect_too_many(title: Str, trial: Trial) {
  start = Clock.monotonic()
  run_at_length(title, trial) catch TooManyCopies { limit: 1_000_000 } {
    Console.print("{title}: refused in {(Clock.monotonic() - start).ms()} ms")
    return
  }

  fail WrongAnswer { title }
}

fn main() {
  // The order of the premises mustn't matter, and nor must how many drugs there are to choose from.
  for premises in orders(["?p takes ?a", "?p takes ?b", "?a interacts with ?b"]) {
    for drug_count in [40, 1000] {
      run_briefly("{drug_count} drugs, {premises.join(", ")}", interactions(drug_count, premises))
    }
  }

  in_one_class = ["?p takes ?a", "?p takes ?b", "?a is in ?c", "?b is in ?c"]
  for premises in orders(in_one_class) {
    run_briefly(premises.join(", "), duplicates(1000, 20, premises))
  }

  // Nor must it matter much if the patients crowd onto a few drugs, or the drugs into one class.
  for (popular, class_size) in [(5, 20), (220, 220), (1000, 951)] {
    title = "{popular} popular drugs, {class_size} in one class"
    run_briefly(title, duplicates(popular, class_size, in_one_class))
  }

  run_at_length("1000 meetings", meetings(1000))
  for count in [1001, 100_000] { expect_too_many("{count} meetings", meetings(count)) }
  run_at_length("counted meetings", counted_meetings())
  expect_too_many("counted meetings without the pair", Trial { ..counted_meetings(), differ: [] })
  run_at_length("crowds", crowds())
  run_at_length("chain", chain())
  run_at_length("exceptions", exceptions())
  run_at_length("dead end", dead_end())
  run_at_length("dead end with pairs", dead_end_with_pairs())
  run_at_length("champion", champion())
}
