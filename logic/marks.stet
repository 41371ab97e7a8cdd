// What is known about each statement, and what that means for a rule.

import ./rules { Rule, Statement }

// A number is the step at which the statement was concluded, or was last found to be possible. An
// argument may only rest on earlier steps, which is what keeps it from going in a circle.
pub type Mark = certain(Size) | presumed(Size) | undecided(Size)

// A statement that has no mark is ruled out.
pub type Marks = Map<Statement, Mark>

pub fn is_certain(marks: Marks, statement: Statement) -> Bool {
  marks.get(statement) is some(:certain(_))
}

pub fn is_concluded(marks: Marks, statement: Statement) -> Bool {
  marks.get(statement) is some(:certain(_) | :presumed(_))
}

pub fn is_undecided(marks: Marks, statement: Statement) -> Bool {
  marks.get(statement) is some(:undecided(_))
}

pub fn applies(marks: Marks, rule: Rule) -> Bool {
  rule.premises.all(premise => is_concluded(marks, premise))
}

pub fn may_apply(marks: Marks, rule: Rule) -> Bool {
  rule.premises.all(premise => marks.has(premise))
}

// Returns none for a statement that isn't concluded.
pub fn step_of(marks: Marks, statement: Statement) -> Size? {
  match try marks.get(statement) {
    :certain(step) | :presumed(step) => step
    :undecided(_) => none
  }
}

// Whether all of a rule's premises were concluded before this step.
pub fn applies_before(marks: Marks, rule: Rule, step: Size) -> Bool {
  rule.premises.all(premise => step_of(marks, premise) is some(earlier) and earlier < step)
}
