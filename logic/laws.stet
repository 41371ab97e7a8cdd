// The harms that must never happen, proved from the standards that the reasoning meets.

import ./marks { Marks, is_certain, is_concluded, step_of }
import ./rules { Statement }
import ./standards {
  has_hope, has_unbeaten_argument, is_met, is_unbeaten, is_won, may_argue, presumptions_are_won,
  ruled_out_are_lost, undecided_are_open, wins,
}
import ./strict { certainties_are_founded }
import ./theory { Theory }

pub proof fn presumed_exactly_when_it_wins(theory: Theory, marks: Marks, statement: Statement) {
  require presumptions_are_won(theory, marks), ruled_out_are_lost(theory, marks)
  require undecided_are_open(theory, marks)
  claim is_presumed(marks, statement)
    == (not is_certain(marks, statement) and wins(theory, marks, statement))
}

pub proof fn loser_has_no_unbeaten_argument(theory: Theory, marks: Marks, statement: Statement) {
  require presumptions_are_won(theory, marks)
  claim if is_presumed(marks, statement.opposite()) {
    not has_unbeaten_argument(theory, marks, statement)
  }

  if marks.get(statement.opposite()) is some(:presumed(step)) {
    prove is_won(theory, marks, statement.opposite(), step)
  }
}

// Whatever beat the highest of a statement's possible arguments would be beaten by a higher one.
pub proof fn highest_hope_is_unbeaten(theory: Theory, marks: Marks, step: Int, id: Int) {
  require 0 <= id < theory.rules.size, may_argue(marks, theory.rules[id])
  require has_hope(theory, marks, theory.rules[id].conclusion, step)
  decreases theory.ranks[id]
  claim has_unbeaten_argument(theory, marks, theory.rules[id].conclusion)

  if theory.beaten_by[id].first_where(each => is_met(marks, theory.rules[each])) is some(rival)
      and theory.beaten_by[rival].first_where(each => may_argue(marks, theory.rules[each]))
        is some(higher) {
    highest_hope_is_unbeaten(theory, marks, step, higher)
  }
}

// A statement and its opposite are only both concluded if both are certain.
pub proof fn never_both(theory: Theory, marks: Marks, statement: Statement) {
  require presumptions_are_won(theory, marks)
  claim if is_concluded(marks, statement) and is_concluded(marks, statement.opposite()) {
    is_certain(marks, statement) and is_certain(marks, statement.opposite())
  }

  if is_presumed(marks, statement) and is_presumed(marks, statement.opposite()) {
    prove every id, rule in theory.rules {
      not (rule.conclusion == statement and is_met(marks, rule))
    } by {
      no_rule_applies(theory, marks, id)
    }
  }
}

// If both sides were presumed, each rule that applies would be beaten by a higher one, without end.
proof fn no_rule_applies(theory: Theory, marks: Marks, id: Int) {
  require presumptions_are_won(theory, marks), 0 <= id < theory.rules.size
  decreases theory.ranks[id]
  claim not applies_to_both_sides(theory, marks, id)

  prove every winner in theory.beaten_by[id] {
    not applies_to_both_sides(theory, marks, winner)
  } by {
    no_rule_applies(theory, marks, winner)
  }

  against = theory.rules[id].conclusion.opposite()
  if marks.get(against) is some(:presumed(step)) { prove is_won(theory, marks, against, step) }
}

spec fn applies_to_both_sides(theory: Theory, marks: Marks, id: Int) -> Bool {
  rule = theory.rules.get(id) else return false
  is_met(marks, rule)
    and is_presumed(marks, rule.conclusion)
    and is_presumed(marks, rule.conclusion.opposite())
}

spec fn is_presumed(marks: Marks, statement: Statement) -> Bool {
  marks.get(statement) is some(:presumed(_))
}

// None of these statements is a fact, and each rule for one of them is an objection or needs one
// of them.
pub spec fn is_groundless(theory: Theory, facts: Set<Statement>, circle: [Statement]) -> Bool {
  (every statement in circle { not facts.has(statement) }) and every rule in theory.rules {
    if circle.has(rule.conclusion) {
      rule.kind == :objection or any premise in rule.premises { circle.has(premise) }
    }
  }
}

// Nothing is concluded that has only objections and circles behind it.
pub proof fn never_groundless(
  theory: Theory,
  facts: Set<Statement>,
  marks: Marks,
  circle: [Statement],
  statement: Statement,
) {
  require presumptions_are_won(theory, marks), certainties_are_founded(theory, facts, marks)
  require is_groundless(theory, facts, circle), circle.has(statement)
  decreases step_of(marks, statement) else 0
  claim not is_concluded(marks, statement)

  if step_of(marks, statement) is some(step) {
    prove every each in circle {
      not (step_of(marks, each) is some(earlier) and earlier < step)
    } by {
      if step_of(marks, each) is some(earlier) and earlier < step {
        never_groundless(theory, facts, marks, circle, each)
      }
    }
  }
}
