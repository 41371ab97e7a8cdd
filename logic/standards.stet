// The conditions that presumptions are proved to meet. They speak of all the rules, and not of the
// indexes that the code searches.

import ./marks { Marks, is_certain, is_concluded, is_undecided, step_of }
import ./rules { Rule, Statement }
import ./theory { Theory }

pub spec fn meets_standards(theory: Theory, marks: Marks) -> Bool {
  presumptions_are_won(theory, marks)
    and ruled_out_are_lost(theory, marks)
    and undecided_are_open(theory, marks)
}

// Every presumed statement has won its case, from what was concluded before it.
pub spec fn presumptions_are_won(theory: Theory, marks: Marks) -> Bool {
  every statement: Statement {
    if marks.get(statement) is some(:presumed(step)) { is_won(theory, marks, statement, step) }
  }
}

// The opposite isn't certain, there's an argument, and each rule against either has a premise that
// is ruled out or is beaten by an argument.
pub spec fn is_won(theory: Theory, marks: Marks, statement: Statement, step: Int) -> Bool {
  not is_certain(marks, statement.opposite())
    and (any rule in theory.rules { rule.conclusion == statement and argues(marks, rule, step) })
    and every id, rule in theory.rules {
      if rule.conclusion == statement.opposite() and is_possible(marks, rule) {
        any winner in theory.beaten_by[id] { argues(marks, theory.rules[winner], step) }
      }
    }
}

// It isn't an objection, and its premises were concluded before this step.
pub spec fn argues(marks: Marks, rule: Rule, step: Int) -> Bool {
  rule.kind != :objection and every premise in rule.premises {
    step_of(marks, premise) is some(earlier) and earlier < step
  }
}

// A statement is only ruled out if it has lost its case.
pub spec fn ruled_out_are_lost(theory: Theory, marks: Marks) -> Bool {
  every statement: Statement { marks.has(statement) or is_lost(theory, marks, statement) }
}

// The opposite is certain, or no argument is possible, or a rule against it applies and no possible
// argument beats that rule.
pub spec fn is_lost(theory: Theory, marks: Marks, statement: Statement) -> Bool {
  is_certain(marks, statement.opposite())
    or (every rule in theory.rules {
      not (rule.conclusion == statement and may_argue(marks, rule))
    })
    or any id, rule in theory.rules {
      rule.conclusion == statement.opposite()
        and is_met(marks, rule)
        and every winner in theory.beaten_by[id] { not may_argue(marks, theory.rules[winner]) }
    }
}

// A statement is only left undecided if it can't be decided.
pub spec fn undecided_are_open(theory: Theory, marks: Marks) -> Bool {
  every statement: Statement {
    if is_undecided(marks, statement) { is_open(theory, marks, statement) }
  }
}

// It doesn't win, but it would if every doubt went its way.
pub spec fn is_open(theory: Theory, marks: Marks, statement: Statement) -> Bool {
  not wins(theory, marks, statement)
    and marks.get(statement) is some(:undecided(step))
    and has_hope(theory, marks, statement, step)
}

// The opposite isn't certain, an argument is possible, and one beats each rule against that
// applies.
pub spec fn has_hope(theory: Theory, marks: Marks, statement: Statement, step: Int) -> Bool {
  not is_certain(marks, statement.opposite())
    and (any rule in theory.rules {
      rule.conclusion == statement and gives_hope(marks, rule, step)
    })
    and every id, rule in theory.rules {
      if rule.conclusion == statement.opposite() and is_met(marks, rule) {
        any winner in theory.beaten_by[id] { gives_hope(marks, theory.rules[winner], step) }
      }
    }
}

// It isn't an objection, and each premise is concluded or was found possible before this step. So
// a circle gives no hope either.
pub spec fn gives_hope(marks: Marks, rule: Rule, step: Int) -> Bool {
  rule.kind != :objection and every premise in rule.premises {
    is_concluded(marks, premise)
      or (marks.get(premise) is some(:undecided(earlier)) and earlier < step)
  }
}

// The opposite isn't certain, there's an argument, and every argument against is answered. This is
// `is_won` with no regard to which was concluded first.
pub spec fn wins(theory: Theory, marks: Marks, statement: Statement) -> Bool {
  not is_certain(marks, statement.opposite())
    and (any rule in theory.rules { rule.conclusion == statement and is_argument(marks, rule) })
    and every id, rule in theory.rules {
      if rule.conclusion == statement.opposite() and is_possible(marks, rule) {
        any winner in theory.beaten_by[id] { is_argument(marks, theory.rules[winner]) }
      }
    }
}

// An argument is possible, and nothing that applies beats it, not even an objection.
pub spec fn has_unbeaten_argument(theory: Theory, marks: Marks, statement: Statement) -> Bool {
  any id, rule in theory.rules {
    rule.conclusion == statement and may_argue(marks, rule) and is_unbeaten(theory, marks, id)
  }
}

pub spec fn is_unbeaten(theory: Theory, marks: Marks, id: Int) -> Bool {
  0 <= id < theory.rules.size
    and every winner in theory.beaten_by[id] { not is_met(marks, theory.rules[winner]) }
}

pub spec fn is_argument(marks: Marks, rule: Rule) -> Bool {
  rule.kind != :objection and is_met(marks, rule)
}

pub spec fn may_argue(marks: Marks, rule: Rule) -> Bool {
  rule.kind != :objection and is_possible(marks, rule)
}

pub spec fn is_possible(marks: Marks, rule: Rule) -> Bool {
  every premise in rule.premises { marks.has(premise) }
}

pub spec fn is_met(marks: Marks, rule: Rule) -> Bool {
  every premise in rule.premises { is_concluded(marks, premise) }
}

pub spec fn steps_are_below(marks: Marks, limit: Int) -> Bool {
  every statement: Statement {
    if marks.get(statement) is some(:certain(step) | :presumed(step) | :undecided(step)) {
      step < limit
    }
  }
}

// Nothing has changed, except that some undecided statements have been presumed or ruled out.
pub spec fn narrows(before: Marks, after: Marks) -> Bool {
  every statement: Statement {
    if before.get(statement) is some(:undecided(_)) {
      not is_certain(after, statement)
    } else {
      after.get(statement) == before.get(statement)
    }
  }
}

pub proof fn stays_won(
  theory: Theory,
  before: Marks,
  after: Marks,
  statement: Statement,
  step: Int,
) {
  require narrows(before, after), is_won(theory, before, statement, step)
  claim is_won(theory, after, statement, step)
}

pub proof fn stays_lost(theory: Theory, before: Marks, after: Marks, statement: Statement) {
  require narrows(before, after), is_lost(theory, before, statement)
  claim is_lost(theory, after, statement)
}

// Finding that more is possible takes away no hope.
pub proof fn keeps_hope(
  theory: Theory,
  before: Marks,
  after: Marks,
  statement: Statement,
  step: Int,
) {
  require every other: Statement {
    after.get(other) == before.get(other) or (not before.has(other) and is_undecided(after, other))
  }

  require has_hope(theory, before, statement, step)
  claim has_hope(theory, after, statement, step)

  prove every rule in theory.rules { is_met(after, rule) == is_met(before, rule) }
  prove every rule in theory.rules {
    if gives_hope(before, rule, step) { gives_hope(after, rule, step) }
  }
}

// What becomes of later groups doesn't affect a statement.
pub proof fn stays_open(theory: Theory, before: Marks, after: Marks, statement: Statement) {
  require every other: Statement {
    if theory.groups.level(other) <= theory.groups.level(statement) {
      after.get(other) == before.get(other)
    }
  }

  require is_open(theory, before, statement)
  claim is_open(theory, after, statement)

  prove theory.groups.level(statement.opposite()) == theory.groups.level(statement)
  prove every rule in theory.rules {
    if rule.conclusion.subject == statement.subject {
      every premise in rule.premises { after.get(premise) == before.get(premise) }
    }
  }

  prove every rule in theory.rules {
    if rule.conclusion.subject == statement.subject {
      is_possible(after, rule) == is_possible(before, rule)
        and is_met(after, rule) == is_met(before, rule)
    }
  }

  if before.get(statement) is some(:undecided(step)) {
    prove every rule in theory.rules {
      if rule.conclusion == statement {
        gives_hope(after, rule, step) == gives_hope(before, rule, step)
      }
    }

    prove has_hope(theory, after, statement, step)
  }
}
