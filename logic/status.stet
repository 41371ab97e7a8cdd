// Tells the four statuses apart.

import ./marks { Marks, applies, is_certain, is_concluded, may_apply }
import ./rules { Statement }
import ./theory { Theory }

pub type Status =
  // The facts and strict rules alone lead to it.
  | certain
  // It has an argument, and every argument against it is answered.
  | presumed
  // It has an unbeaten argument, but doesn't prevail, and nor does its opposite.
  | disputed
  // No argument for it applies, or each one that does has lost.
  | unsupported

pub fn status_of(theory: Theory, marks: Marks, statement: Statement) -> Status {
  if is_certain(marks, statement) { return :certain }
  if is_concluded(marks, statement) { return :presumed }
  if is_certain(marks, statement.opposite()) { return :unsupported }

  own = theory.rules_for(statement)
  if own.is_empty() { return :unsupported }

  rivals = applying(theory, marks, statement.opposite())
  is_contender = own.any(id => is_unbeaten_argument(theory, marks, id, rivals))
  if is_contender { :disputed } else { :unsupported }
}

// The rules on a statement's side that apply. One of them may beat many others, and with this its
// premises aren't read again for each.
pub fn applying(theory: Theory, marks: Marks, statement: Statement) -> Set<Size> {
  claim every id, rule in theory.rules {
    result.has(id) == (rule.conclusion == statement and applies(marks, rule))
  }

  Set.of(theory.rules_for(statement).filter(id => applies(marks, theory.rules[id])))
}

fn is_unbeaten_argument(theory: Theory, marks: Marks, id: Size, rivals: Set<Size>) -> Bool {
  theory.rules[id].kind != :objection
    and may_apply(marks, theory.rules[id])
    and not theory.beaten_by[id].any(winner => rivals.has(winner))
}
