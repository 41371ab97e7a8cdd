// Small random cases. They have few subjects, so that rules often clash, chain and go in circles.

import random

import defeasible { Conclusions, Kind, Priority, Rule, Rulebook, Statement }

pub data Case {
  // Both sides of each subject.
  statements: List<Statement>,
  facts: List<Statement>,
  rules: List<Rule>,
  priorities: List<Priority>,
}

pub fn Case.conclude(self) -> Conclusions {
  facts = @facts.map(fact => "{fact}")
  Rulebook(@rules, @priorities).conclude_despite_conflicts(facts)
}

pub fn Case.beats(self, winner: Rule, loser: Rule) -> Bool {
  @priorities.any(priority => priority.winner == winner.name and priority.loser == loser.name)
}

// The same case, with everything written in another order.
pub fn Case.shuffled(self, edit rng: random.Rng) -> Case {
  var other = copy self
  rng.shuffle(edit other.facts)
  rng.shuffle(edit other.rules)
  rng.shuffle(edit other.priorities)
  for edit rule in other.rules { rng.shuffle(edit rule.premises) }
  other
}

pub fn random_case(edit rng: random.Rng) -> Case {
  subjects = List.filled_by(1 + rng.below(6), n => Statement("s{n}"))
  statements = subjects + subjects.map(subject => subject.opposite())
  kinds: List<Kind> = [:strict, :usual, :usual, :usual, :objection]

  var rules = List<Rule>()
  for n in 0..rng.below(2 * statements.size + 4) {
    premises = some_of(edit rng, statements)
    kind = kinds[rng.below(kinds.size)]
    conclusion = statements[rng.below(statements.size)]
    rules.push(Rule { name: "r{n}", kind, premises, conclusion })
  }

  // Only an earlier rule beats a later one, so there's no circle of priorities.
  var priorities = List<Priority>()
  for at, loser in rules {
    for winner in rules[..at] {
      odds = if winner.conclusion == loser.conclusion.opposite() { 2 } else { 20 }
      if rng.below(odds) == 0 {
        priorities.push(Priority { winner: winner.name, loser: loser.name })
      }
    }
  }

  Case { statements, facts: some_of(edit rng, statements), rules, priorities }.shuffled(edit rng)
}

fn some_of(edit rng: random.Rng, statements: [Statement]) -> List<Statement> {
  counts = [0, 0, 0, 1, 1, 1, 2, 3]
  List.filled_by(counts[rng.below(counts.size)], _ => statements[rng.below(statements.size)])
}
