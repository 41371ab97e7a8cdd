// What makes an explanation true.

import ./explain { Argument, Outcome }
import ./marks { Marks, is_certain, is_concluded, is_undecided, step_of }
import ./rules { Rule, Statement }
import ./standards { argues, is_argument, is_met, is_possible }
import ./theory { Theory }

// The opposite is listed if it's a fact, then each rule against, and nothing else.
pub spec fn is_true_against(
  theory: Theory,
  facts: Set<Statement>,
  marks: Marks,
  statement: Statement,
  against: [Argument],
) -> Bool {
  ids = theory.rules_for(statement.opposite())
  if facts.has(statement.opposite()) {
    against.first() is some(:fact) and reports_on(theory, marks, ids, against[1..])
  } else {
    reports_on(theory, marks, ids, against)
  }
}

// Just these rules are listed, in this order, and each with a true outcome.
pub spec fn reports_on(theory: Theory, marks: Marks, ids: [Size], arguments: [Argument]) -> Bool {
  arguments.size == ids.size
    and every at, id in ids { is_report_on(theory, marks, id, arguments[at]) }
}

pub spec fn is_report_on(theory: Theory, marks: Marks, id: Int, argument: Argument) -> Bool {
  argument is :rule(rule, outcome)
    and 0 <= id < theory.rules.size
    and rule == theory.rules[id]
    and is_true_outcome(theory, marks, id, outcome)
}

pub spec fn is_true_outcome(theory: Theory, marks: Marks, id: Int, outcome: Outcome) -> Bool {
  rule = theory.rules.get(id) else return false
  match outcome {
    :stands => is_met(marks, rule) and is_unanswered(theory, marks, id)
    :lacks(premise) => rule.premises.has(premise) and not marks.has(premise)
    :overridden => is_certain(marks, rule.conclusion.opposite()) and not is_proof(marks, rule)
    :beaten_by(winner) => is_argument(marks, winner) and is_declared_winner(theory, winner, id)
    :blocked_by(winner) => winner.kind == :objection
      and rule.kind != :objection
      and is_met(marks, winner)
      and is_declared_winner(theory, winner, id)
      and every each in theory.beaten_by[id] { not is_argument(marks, theory.rules[each]) }
    :hangs_on(premise) => rule.premises.has(premise)
      and is_undecided(marks, premise)
      and is_possible(marks, rule)
      and is_unanswered(theory, marks, id)
  }
}

// Nothing answers a proof. Otherwise the opposite isn't certain, and whatever applies and beats the
// rule is overridden itself, or is one objection against another.
spec fn is_unanswered(theory: Theory, marks: Marks, id: Int) -> Bool {
  rule = theory.rules.get(id) else return false
  if is_proof(marks, rule) { return true }
  if is_certain(marks, rule.conclusion.opposite()) { return false }
  is_certain(marks, rule.conclusion) or every each in theory.beaten_by[id] {
    not is_met(marks, theory.rules[each])
      or (rule.kind == :objection and theory.rules[each].kind == :objection)
  }
}

pub spec fn is_proof(marks: Marks, rule: Rule) -> Bool {
  rule.kind == :strict and every premise in rule.premises { is_certain(marks, premise) }
}

spec fn is_declared_winner(theory: Theory, winner: Rule, loser: Int) -> Bool {
  0 <= loser < theory.rules.size
    and any each in theory.beaten_by[loser] { theory.rules[each] == winner }
}

// If a statement is concluded and its opposite isn't, each argument against it has an answer. One
// that's a winning rule rests only on what was concluded earlier.
pub spec fn are_all_answered(marks: Marks, statement: Statement, against: [Argument]) -> Bool {
  if step_of(marks, statement) is some(step) and not is_concluded(marks, statement.opposite()) {
    every argument in against { is_answered(marks, argument, step) }
  }
}

pub spec fn is_answered(marks: Marks, argument: Argument, step: Int) -> Bool {
  match argument {
    :rule(_, :lacks(_) | :overridden) => true
    :rule(_, :beaten_by(winner)) => argues(marks, winner, step)
    :fact | :rule(_, :stands | :blocked_by(_) | :hangs_on(_)) => false
  }
}
