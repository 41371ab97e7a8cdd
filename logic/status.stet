// Tells the four statuses apart.

import ./laws
import ./marks { Marks, applies, is_certain, is_concluded, is_undecided, may_apply }
import ./rules { Statement }
import ./standards {
  has_hope, has_unbeaten_argument, is_unbeaten, may_argue, meets_standards, wins,
}
import ./theory { Theory }

pub type Status =
  // The facts and strict rules alone lead to it.
  | certain
  // It has an argument, and every argument against it is answered.
  | presumed
  // It has an unbeaten argument, but doesn't prevail, and nor does its opposite.
  | disputed
  // No argument for it applies, or each one that does has lost.
  | unsupported

pub spec fn rightful_status(theory: Theory, marks: Marks, statement: Statement) -> Status {
  if is_certain(marks, statement) { return :certain }
  if wins(theory, marks, statement) { return :presumed }
  if has_unbeaten_argument(theory, marks, statement)
      and not is_concluded(marks, statement.opposite()) {
    return :disputed
  }

  :unsupported
}

pub fn status_of(theory: Theory, marks: Marks, statement: Statement) -> Status {
  proved require meets_standards(theory, marks)
  claim result == rightful_status(theory, marks, statement) by {
    laws.presumed_exactly_when_it_wins(theory, marks, statement)
    laws.loser_has_no_unbeaten_argument(theory, marks, statement)
  }

  mark = marks.get(statement)
  if mark is some(:certain(_)) { return :certain }
  if mark is some(:presumed(_)) { return :presumed }

  opposite = statement.opposite()
  if is_certain(marks, opposite) { return :unsupported }

  own = theory.rules_for(statement)
  if own.is_empty() { return :unsupported }

  rivals = applying(theory, marks, opposite)
  prove every id in own {
    is_unbeaten(theory, marks, id) == not theory.is_beaten(id, rivals)
  }

  is_contender = own.any(id => is_unbeaten_argument(theory, marks, id, rivals))
  if is_contender { :disputed } else { :unsupported }
}

// The blocs on a statement's side in which some rule applies. One rule may beat many others, and
// with this its premises aren't read again for each.
pub fn applying(theory: Theory, marks: Marks, statement: Statement) -> Set<Size> {
  claim every id, rule in theory.rules {
    if rule.conclusion == statement.opposite() {
      theory.is_beaten(id, result) != is_unbeaten(theory, marks, id)
    }
  }

  ids = theory.rules_for(statement).filter(id => applies(marks, theory.rules[id]))
  var blocs = Set<Size>()
  blocs.reserve(ids.size)
  for at, id in ids {
    invariant every bloc: Size {
      blocs.has(bloc) == any done in 0..at { theory.blocs.joined[ids[done]].has(bloc) }
    }

    blocs.extend(theory.blocs.joined[id])
  }

  blocs
}

fn is_unbeaten_argument(theory: Theory, marks: Marks, id: Size, rivals: Set<Size>) -> Bool {
  theory.rules[id].kind != :objection
    and may_apply(marks, theory.rules[id])
    and not theory.is_beaten(id, rivals)
}

// A statement that's caught in a dispute over its own outcome is never passed off as unsupported.
pub proof fn undecided_is_disputed(theory: Theory, marks: Marks, statement: Statement) {
  require meets_standards(theory, marks), is_undecided(marks, statement)
  claim rightful_status(theory, marks, statement) == :disputed

  if marks.get(statement) is some(:undecided(step)) {
    prove has_hope(theory, marks, statement, step)
    prove every id, rule in theory.rules {
      if rule.conclusion == statement and may_argue(marks, rule) {
        has_unbeaten_argument(theory, marks, statement)
      }
    } by {
      laws.highest_hope_is_unbeaten(theory, marks, step, id)
    }
  }

  laws.loser_has_no_unbeaten_argument(theory, marks, statement)
}
