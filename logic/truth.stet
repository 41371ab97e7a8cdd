// What makes an explanation true.

import ./explain { Argument, Outcome }
import ./marks { Marks, is_certain, is_concluded, is_undecided, step_of }
import ./rules { Rule, Statement }
import ./standards { argues, is_argument, is_met, is_possible, is_won, may_argue, meets_standards }
import ./strict { certainties_are_founded, strict_rules_hold }
import ./theory { Theory }

// A concluded statement has one argument, which is the fact if it's given. Any other has all of its
// rules that aren't objections.
pub spec fn is_true_for(
  theory: Theory,
  facts: Set<Statement>,
  marks: Marks,
  statement: Statement,
  arguments: [Argument],
) -> Bool {
  if facts.has(statement) { return arguments is [:fact] }
  if is_concluded(marks, statement) {
    return arguments is [:rule(rule, :stands)] and any id, each in theory.rules {
      each == rule and establishes(theory, marks, id, statement)
    }
  }

  ids = theory.rules_for(statement).filter(id => theory.rules[id].kind != :objection)
  reports_on(theory, marks, ids, arguments)
}

// The rule is for the statement, isn't an objection, rests only on what was concluded earlier, and
// has no answer. If the statement is certain, it's a strict rule with certain premises.
pub spec fn establishes(theory: Theory, marks: Marks, id: Int, statement: Statement) -> Bool {
  rule = theory.rules.get(id) else return false
  step = step_of(marks, statement) else return false
  rule.conclusion == statement
    and argues(marks, rule, step)
    and is_unanswered(theory, marks, id)
    and is_proof(marks, rule) == is_certain(marks, statement)
}

// The opposite is listed if it's a fact, then each rule against, and nothing else.
pub spec fn is_true_against(
  theory: Theory,
  facts: Set<Statement>,
  marks: Marks,
  statement: Statement,
  against: [Argument],
) -> Bool {
  ids = theory.rules_for(statement.opposite())
  if facts.has(statement.opposite()) {
    against.first() is some(:fact) and reports_on(theory, marks, ids, against[1..])
  } else {
    reports_on(theory, marks, ids, against)
  }
}

// Just these rules are listed, in this order, and each with a true outcome.
pub spec fn reports_on(theory: Theory, marks: Marks, ids: [Size], arguments: [Argument]) -> Bool {
  arguments.size == ids.size
    and every at, id in ids { is_report_on(theory, marks, id, arguments[at]) }
}

pub spec fn is_report_on(theory: Theory, marks: Marks, id: Int, argument: Argument) -> Bool {
  argument is :rule(rule, outcome)
    and 0 <= id < theory.rules.size
    and rule == theory.rules[id]
    and is_true_outcome(theory, marks, id, outcome)
}

pub spec fn is_true_outcome(theory: Theory, marks: Marks, id: Int, outcome: Outcome) -> Bool {
  rule = theory.rules.get(id) else return false
  match outcome {
    :stands => is_met(marks, rule) and is_unanswered(theory, marks, id)
    :lacks(premise) => rule.premises.has(premise) and not marks.has(premise)
    :overridden => is_certain(marks, rule.conclusion.opposite()) and not is_proof(marks, rule)
    :beaten_by(winner) => can_be_beaten(marks, rule)
      and is_argument(marks, winner)
      and is_declared_winner(theory, winner, id)
    :blocked_by(winner) => can_be_beaten(marks, rule)
      and winner.kind == :objection
      and may_argue(marks, rule)
      and not is_certain(marks, rule.conclusion.opposite())
      and is_met(marks, winner)
      and is_declared_winner(theory, winner, id)
      and every each in theory.beaten_by[id] { not is_argument(marks, theory.rules[each]) }
    :hangs_on(premise) => rule.premises.has(premise)
      and is_undecided(marks, premise)
      and is_possible(marks, rule)
      and is_unanswered(theory, marks, id)
  }
}

// A priority counts for nothing against the side that's certain.
spec fn can_be_beaten(marks: Marks, rule: Rule) -> Bool { not is_certain(marks, rule.conclusion) }

// Nothing answers a proof. Otherwise the opposite isn't certain, and whatever applies and beats the
// rule is overridden itself, or is one objection against another.
spec fn is_unanswered(theory: Theory, marks: Marks, id: Int) -> Bool {
  rule = theory.rules.get(id) else return false
  if is_proof(marks, rule) { return true }
  if is_certain(marks, rule.conclusion.opposite()) { return false }
  is_certain(marks, rule.conclusion) or every each in theory.beaten_by[id] {
    not is_met(marks, theory.rules[each])
      or (rule.kind == :objection and theory.rules[each].kind == :objection)
  }
}

pub spec fn is_proof(marks: Marks, rule: Rule) -> Bool {
  rule.kind == :strict and every premise in rule.premises { is_certain(marks, premise) }
}

spec fn is_declared_winner(theory: Theory, winner: Rule, loser: Int) -> Bool {
  0 <= loser < theory.rules.size
    and any each in theory.beaten_by[loser] { theory.rules[each] == winner }
}

// If a statement is concluded and its opposite isn't, each argument against it has an answer. One
// that's a winning rule rests only on what was concluded earlier.
pub spec fn are_all_answered(marks: Marks, statement: Statement, against: [Argument]) -> Bool {
  if step_of(marks, statement) is some(step) and not is_concluded(marks, statement.opposite()) {
    every argument in against { is_answered(marks, argument, step) }
  }
}

pub spec fn is_answered(marks: Marks, argument: Argument, step: Int) -> Bool {
  match argument {
    :rule(_, :lacks(_) | :overridden) => true
    :rule(_, :beaten_by(winner)) => argues(marks, winner, step)
    :fact | :rule(_, :stands | :blocked_by(_) | :hangs_on(_)) => false
  }
}

// Whatever is concluded, and isn't a fact, has an argument to show for it.
pub proof fn has_an_argument(
  theory: Theory,
  facts: Set<Statement>,
  marks: Marks,
  statement: Statement,
) {
  require meets_standards(theory, marks), strict_rules_hold(theory, marks)
  require certainties_are_founded(theory, facts, marks)
  require is_concluded(marks, statement), not facts.has(statement)
  claim is_established(theory, marks, statement)

  // A certain statement has the strict rule that made it so, and nothing can answer that.
  if marks.get(statement) is some(:presumed(step)) {
    prove every id, rule in theory.rules {
      if rule.conclusion == statement and argues(marks, rule, step) {
        is_established(theory, marks, statement)
      }
    } by {
      highest_argument_establishes(theory, marks, statement, step, id)
    }
  }
}

pub spec fn is_established(theory: Theory, marks: Marks, statement: Statement) -> Bool {
  any id, _ in theory.rules { establishes(theory, marks, id, statement) }
}

// Whatever beat the highest of the rules that led to it would be beaten by a higher one still.
proof fn highest_argument_establishes(
  theory: Theory,
  marks: Marks,
  statement: Statement,
  step: Size,
  id: Int,
) {
  require strict_rules_hold(theory, marks), marks.get(statement) == :presumed(step)
  require is_won(theory, marks, statement, step), 0 <= id < theory.rules.size
  require theory.rules[id].conclusion == statement, argues(marks, theory.rules[id], step)
  decreases theory.ranks[id]
  claim is_established(theory, marks, statement)

  if theory.beaten_by[id].first_where(each => is_met(marks, theory.rules[each])) is some(rival) {
    if theory.beaten_by[rival].first_where(each => argues(marks, theory.rules[each], step))
        is some(higher) {
      highest_argument_establishes(theory, marks, statement, step, higher)
    }
  }
}
