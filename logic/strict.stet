// Finds what the facts and strict rules alone lead to.

import ./marks { Marks }
import ./rules { Statement }
import ./theory { Theory }

pub fn certainties(theory: Theory, facts: Set<Statement>) -> Marks {
  var marks = Marks()
  for fact in facts { marks[fact] = :certain(marks.size) }

  // For each rule, how many of its premises, from the front, are known to be certain. This keeps a
  // rule with many premises from being read again for each of them.
  var met = List<Size>.filled(theory.rules.size, 0)
  var due = Deque.of(List<Size>.filled_by(theory.rules.size, id => id))
  while due.pop_front() is some(id) {
    rule = theory.rules[id]
    if rule.kind != :strict or marks.has(rule.conclusion) { continue }
    while met[id] < rule.premises.size and marks.has(rule.premises[met[id]]) { met[id] += 1 }
    if met[id] < rule.premises.size { continue }

    marks[rule.conclusion] = :certain(marks.size)
    for next in theory.rules_needing(rule.conclusion) { due.push_back(next) }
  }

  marks
}
