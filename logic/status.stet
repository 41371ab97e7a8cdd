// Tells the four statuses apart.

import ./marks { Marks, applies, is_certain, is_concluded, may_apply }
import ./rules { Statement }
import ./theory { Theory }

pub type Status =
  // The facts and strict rules alone lead to it.
  | certain
  // It has an argument, and every argument against it is answered.
  | presumed
  // It has an unbeaten argument, but doesn't prevail, and nor does its opposite.
  | disputed
  // No argument for it applies, or each one that does has lost.
  | unsupported

pub fn status_of(theory: Theory, marks: Marks, statement: Statement) -> Status {
  if is_certain(marks, statement) { return :certain }
  if is_concluded(marks, statement) { return :presumed }
  if is_certain(marks, statement.opposite()) { return :unsupported }

  is_contender = theory.rules_for(statement).any(id => is_unbeaten_argument(theory, marks, id))
  if is_contender { :disputed } else { :unsupported }
}

fn is_unbeaten_argument(theory: Theory, marks: Marks, id: Size) -> Bool {
  theory.rules[id].kind != :objection
    and may_apply(marks, theory.rules[id])
    and not theory.beaten_by[id].any(winner => applies(marks, theory.rules[winner]))
}
