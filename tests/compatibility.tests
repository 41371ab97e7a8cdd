// Programs that were written before there were variables may name every field, case and failure.
// So this stops compiling if one is added.

import defeasible { Conflict, Explanation, Invalid, Outcome, Priority, Rule, Rulebook, Statement }

fn outcome_of(rules: [Rule], facts: [Str]) -> Outcome? fails Invalid | Conflict {
  Explanation { statement: _, status: _, arguments_for, arguments_against: _ } =
    Rulebook(rules).conclude(facts).explain("?x flies")
  match try arguments_for.first() {
    :fact => none
    :rule(Rule { name: _, kind: _, premises: _, conclusion: _ }, outcome) => outcome
  }
}

fn is_standing(outcome: Outcome) -> Bool {
  match outcome {
    :stands => true
    :lacks(_) | :overridden | :beaten_by(_) | :blocked_by(_) | :hangs_on(_) => false
  }
}

fn blamed(problem: Invalid) -> List<Text> {
  match problem {
    :duplicate_name(name) | :unknown_rule(name) => [name]
    :circular_priorities(names) => names
  }
}

fn conflicts(rulebook: Rulebook) -> List<Statement> fails Conflict {
  _ = rulebook.conclude([])
  rulebook.conclude_despite_conflicts([]).conflicts()
}

test "a program that names every field, case and failure still runs" {
  rules = [Rule.usual("a", [], "?x flies")]
  expect outcome_of(rules, []) is some(outcome) and is_standing(outcome)
  expect conflicts(Rulebook(rules)).is_empty()
  expect blamed(:unknown_rule("z")) == ["z"]

  Priority { winner, loser } = Priority { winner: "a", loser: "b" }
  expect (winner, loser) == ("a", "b")
}
