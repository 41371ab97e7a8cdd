// The other random cases are all valid, so these try rulebooks that may not be.

import random

import defeasible { Priority, Rule, Rulebook }

import ./helpers { beats }

type Verdict = accepted | duplicate_name | unknown_rule | circular_priorities

// A rule that nothing beats can't be in a circle, so this drops its priorities until none is left.
fn has_circle(priorities: [Priority]) -> Bool {
  var left = copy priorities
  for _ in priorities {
    left = left.filter(priority => left.any(other => other.loser == priority.winner))
  }

  not left.is_empty()
}

// Expects a rulebook to be refused just if it has a fault, and the refusal to name a real one.
fn judge(rules: [Rule], priorities: [Priority]) -> Verdict {
  names = rules.map(rule => rule.name)
  named = priorities.map(priority => priority.winner) + priorities.map(priority => priority.loser)
  _ = Rulebook(rules, priorities) catch problem {
    match problem {
      :duplicate_name(name) => {
        expect names.count(each => each == name) > 1
        return :duplicate_name
      }
      :unknown_rule(name) => {
        expect named.has(name) and not names.has(name)
        return :unknown_rule
      }
      :circular_priorities(circle) => {
        expect not circle.is_empty() and Set.of(circle).size == circle.size
        for at, name in circle {
          expect priorities.has(beats(name, circle[(at + 1) % circle.size]))
        }

        return :circular_priorities
      }
    }
  }

  expect Set.of(names).size == names.size
  expect Set.of(names).has_all(Set.of(named))
  expect not has_circle(priorities)
  :accepted
}

// Mostly one of the first `count` names, and now and then the one after them.
fn some_name(edit rng: random.Rng, count: Int) -> Text {
  "r{if rng.below(30) == 0 { count } else { rng.below(count) }}"
}

test "a rulebook is refused exactly when it has a fault, and that fault is named" {
  var rng = random.new(3), seen = Map<Verdict, Int>()
  for _ in 0..5000 {
    count = 1 + rng.below(8)
    rules = List.filled_by(count, n => {
      name = if rng.below(20) == 0 { some_name(edit rng, count) } else { "r{n}" }
      Rule.usual(name, [], if rng.below(2) == 0 { "p" } else { "not p" })
    })

    priorities = List.filled_by(rng.below(count + 2), _ => {
      winner = some_name(edit rng, count)
      beats(winner, some_name(edit rng, count))
    })

    seen.increment(judge(rules, priorities))
  }

  expect Verdict.all.all(verdict => seen[verdict] > 300)
}
