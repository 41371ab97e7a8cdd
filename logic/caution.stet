// Shows that the reasoning takes no side that it doesn't have to.
//
// The standards alone allow more than one answer. If p and q each hold unless the other does, then
// presuming either one and ruling out the other meets them all, as does leaving both undecided.

import ./marks { Marks, is_certain, is_concluded, is_undecided, step_of }
import ./rules { Statement }
import ./standards {
  argues, gives_hope, has_hope, is_argument, is_lost, is_met, is_possible, is_won, may_argue,
  meets_standards, narrows, presumptions_are_won, ruled_out_are_lost, wins,
}
import ./theory { Theory }

// Whatever is concluded would be concluded by anyone who met the standards.
pub spec fn conclusions_are_forced(theory: Theory, marks: Marks) -> Bool {
  every other: Marks {
    if meets_standards(theory, other) and have_same_certainties(marks, other) {
      concludes_no_more(marks, other)
    }
  }
}

pub spec fn have_same_certainties(marks: Marks, other: Marks) -> Bool {
  every statement: Statement { is_certain(marks, statement) == is_certain(other, statement) }
}

pub spec fn concludes_no_more(marks: Marks, other: Marks) -> Bool {
  every statement: Statement {
    if is_concluded(marks, statement) { is_concluded(other, statement) }
  }
}

pub spec fn rules_out_no_more(marks: Marks, other: Marks) -> Bool {
  every statement: Statement {
    if other.has(statement) { marks.has(statement) }
  }
}

// A pass that only rules out, or only presumes, takes no side. One that did both at once might.
pub proof fn stays_forced(theory: Theory, before: Marks, after: Marks) {
  require conclusions_are_forced(theory, before), narrows(before, after)
  require ruled_out_are_lost(theory, before), presumptions_are_won(theory, after)
  require concludes_no_more(after, before) or rules_out_no_more(after, before)
  claim every other: Marks {
    if meets_standards(theory, other) and have_same_certainties(after, other) {
      concludes_no_more(after, other)
    }
  } by {
    prove have_same_certainties(before, other)
    if rules_out_no_more(after, before) {
      prove every each: Statement {
        if other.has(each) { before.has(each) }
      } by {
        ruling_out_is_forced(theory, before, other, each)
      }

      prove every each: Statement {
        if is_concluded(after, each) { is_concluded(other, each) }
      } by {
        presuming_is_forced(theory, after, other, each)
      }
    }
  }
}

// If the conclusions so far were forced, so is whatever has lost its case to them.
pub proof fn ruling_out_is_forced(
  theory: Theory,
  marks: Marks,
  other: Marks,
  statement: Statement,
) {
  require ruled_out_are_lost(theory, marks), meets_standards(theory, other)
  require have_same_certainties(marks, other), concludes_no_more(marks, other)
  decreases (if is_undecided(other, statement) { 1 } else { 0 }, any_step_of(other, statement))
  claim if other.has(statement) { marks.has(statement) }

  prove every rule in theory.rules {
    if is_met(marks, rule) { is_met(other, rule) and is_possible(other, rule) }
  }

  if other.get(statement) is some(:presumed(step)) {
    prove every each: Statement {
      if step_of(other, each) is some(earlier) and earlier < step { marks.has(each) }
    } by {
      ruling_out_is_forced(theory, marks, other, each)
    }

    prove every rule in theory.rules {
      if argues(other, rule, step) { may_argue(marks, rule) }
    }

    prove is_won(theory, other, statement, step)
    prove not is_lost(theory, marks, statement)
  }

  if other.get(statement) is some(:undecided(step)) {
    prove every each: Statement {
      if is_concluded(other, each)
          or (other.get(each) is some(:undecided(earlier)) and earlier < step) {
        marks.has(each)
      }
    } by {
      ruling_out_is_forced(theory, marks, other, each)
    }

    prove every rule in theory.rules {
      if gives_hope(other, rule, step) { may_argue(marks, rule) }
    }

    prove has_hope(theory, other, statement, step)
  }
}

spec fn any_step_of(marks: Marks, statement: Statement) -> Int {
  match marks.get(statement) {
    some(:certain(step) | :presumed(step) | :undecided(step)) => step
    none => 0
  }
}

// If what's ruled out so far was forced, so is whatever has won its case because of it.
proof fn presuming_is_forced(theory: Theory, marks: Marks, other: Marks, statement: Statement) {
  require presumptions_are_won(theory, marks), meets_standards(theory, other)
  require have_same_certainties(marks, other), rules_out_no_more(marks, other)
  decreases any_step_of(marks, statement)
  claim if is_concluded(marks, statement) { is_concluded(other, statement) }

  if marks.get(statement) is some(:presumed(step)) {
    prove every each: Statement {
      if step_of(marks, each) is some(earlier) and earlier < step { is_concluded(other, each) }
    } by {
      presuming_is_forced(theory, marks, other, each)
    }

    prove every rule in theory.rules {
      if argues(marks, rule, step) { is_argument(other, rule) }
    }

    prove every rule in theory.rules {
      if is_possible(other, rule) { is_possible(marks, rule) }
    }

    prove wins(theory, other, statement)
    prove not is_lost(theory, other, statement)
  }
}
