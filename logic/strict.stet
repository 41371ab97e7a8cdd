// Finds what the facts and strict rules alone lead to.

import ./marks { Marks, is_certain }
import ./rules { Rule, Statement }
import ./theory { Theory }

pub spec fn has_all_certainties(theory: Theory, facts: Set<Statement>, marks: Marks) -> Bool {
  strict_rules_hold(theory, marks) and every fact in facts { is_certain(marks, fact) }
}

// If a strict rule's premises are certain, so is its conclusion.
pub spec fn strict_rules_hold(theory: Theory, marks: Marks) -> Bool {
  every rule in theory.rules {
    if rule.kind == :strict and every premise in rule.premises { is_certain(marks, premise) } {
      is_certain(marks, rule.conclusion)
    }
  }
}

// Whatever is certain is a fact, or follows by a strict rule from earlier certainties.
pub spec fn certainties_are_founded(theory: Theory, facts: Set<Statement>, marks: Marks) -> Bool {
  every statement: Statement {
    if marks.get(statement) is some(:certain(step)) {
      facts.has(statement) or any rule in theory.rules { forces(marks, rule, statement, step) }
    }
  }
}

pub spec fn forces(marks: Marks, rule: Rule, statement: Statement, step: Int) -> Bool {
  rule.kind == :strict and rule.conclusion == statement and every premise in rule.premises {
    marks.get(premise) is some(:certain(earlier)) and earlier < step
  }
}

pub spec fn has_only_certainties(marks: Marks) -> Bool {
  every statement: Statement {
    if marks.get(statement) is some(mark) { mark is :certain(step) and step < marks.size }
  }
}

pub fn certainties(theory: Theory, facts: Set<Statement>) -> Marks {
  claim has_all_certainties(theory, facts, result)
  claim certainties_are_founded(theory, facts, result)
  claim has_only_certainties(result)

  var marks = Marks()
  for fact in facts {
    invariant has_only_certainties(marks)
    invariant every each: Statement { marks.has(each) == (facts.has(each) and not _rest.has(each)) }

    marks[fact] = :certain(marks.size)
  }

  // For each rule, how many of its premises, from the front, are known to be certain. This keeps a
  // rule with many premises from being read again for each of them.
  var met = List<Size>.filled(theory.rules.size, 0)
  var due = Deque.of(List<Size>.filled_by(theory.rules.size, id => id))
  while due.pop_front() is some(id) {
    invariant has_only_certainties(marks) and certainties_are_founded(theory, facts, marks)
    invariant every fact in facts { marks.has(fact) }
    invariant met.size == theory.rules.size and every at, each in theory.rules {
      met[at] <= each.premises.size and every done in 0..met[at] { marks.has(each.premises[done]) }
    }

    invariant every at, each in theory.rules {
      if can_fire(marks, each) { due.items().has(at) }
    }

    decreases (unconcluded(theory.rules, marks), due.size)

    rule = theory.rules[id]
    if rule.kind != :strict or marks.has(rule.conclusion) { continue }
    while met[id] < rule.premises.size and marks.has(rule.premises[met[id]]) {
      decreases rule.premises.size - met[id]

      met[id] += 1
    }

    if met[id] < rule.premises.size { continue }

    prove forces(marks, rule, rule.conclusion, marks.size)
    spec before = marks
    marks[rule.conclusion] = :certain(marks.size)
    proof fewer_are_unconcluded(theory.rules, before, marks)
    prove unconcluded(theory.rules, marks) < unconcluded(theory.rules, before)
    spec already_due = due.items()
    affected = theory.rules_needing(rule.conclusion)
    for at, next in affected {
      invariant due.items() == already_due + affected[..at]

      due.push_back(next)
    }
  }

  marks
}

spec fn can_fire(marks: Marks, rule: Rule) -> Bool {
  rule.kind == :strict
    and not marks.has(rule.conclusion)
    and every premise in rule.premises { marks.has(premise) }
}

// How many of these rules have a conclusion with no mark.
spec fn unconcluded(rules: [Rule], marks: Marks) -> Int {
  claim result >= 0

  last = rules.last() else return 0
  unconcluded(rules[..rules.size - 1], marks) + if marks.has(last.conclusion) { 0 } else { 1 }
}

proof fn fewer_are_unconcluded(rules: [Rule], before: Marks, after: Marks) {
  require every each: Statement {
    if before.has(each) { after.has(each) }
  }

  claim unconcluded(rules, after) <= unconcluded(rules, before)
  claim if any rule in rules {
    after.has(rule.conclusion) and not before.has(rule.conclusion)
  } {
    unconcluded(rules, after) < unconcluded(rules, before)
  }

  if not rules.is_empty() {
    fewer_are_unconcluded(rules[..rules.size - 1], before, after)
  }
}
