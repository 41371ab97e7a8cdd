// Tries one premise against each of its candidates, and blames each failure on some conditions.

import ../pattern { Binding }
import ./goals { Goal }
import ./reached { Reached }
import ./reasons { Condition, Reason, depends_on }
import ./scan { Scan }

pub type Choice {
  pub readonly scan: Scan,
  // The variables that it gives words to.
  unknown: List<Size>,
  // The premises that it leaves no variable in, and the others that are left to meet after it.
  checks: List<Size>,
  pub readonly rest: List<Size>,
  // What the search had wasted when it took the present candidate.
  wasted_before: Size = 0,
}

// `pending` has the premises that aren't met yet, including the one that's scanned.
pub fn Choice.new(goal: Goal, take scan: Scan, pending: [Size], binding: Binding) -> Choice {
  premises = goal.template.premises
  unknown = premises[scan.premise].variables.filter(variable => binding[variable] is none)
  var checks = List<Size>(), rest = List<Size>()
  for premise in pending {
    if premise == scan.premise { continue }
    is_filled_in =
      premises[premise].variables.all(each => binding[each] is not none or unknown.has(each))
    if is_filled_in { checks.push(premise) } else { rest.push(premise) }
  }

  Choice { scan, unknown, checks, rest }
}

// Puts the words of the next candidate that's worth trying in the binding. `dead_end` says why the
// present one led to no copy, if that's so.
//
// If no candidate is left, it takes its words out and returns false. `dead_end` then says why none
// of them led to a copy, if that's so.
pub fn Choice.move_on(
  edit self,
  goal: Goal,
  reached: Reached,
  edit binding: Binding,
  edit dead_end: Reason?,
  edit wasted: Size,
) -> Bool {
  claim if result { goal.template.keeps_apart(binding) }

  if dead_end is some(reason) {
    // If those conditions failed whatever these words were, they'd fail again with any others.
    if not depends_on(goal.template, reason, @unknown) {
      @take_words_out(edit binding)
      return false
    }

    @scan.reject(reason, wasted - @wasted_before)
  }

  loop {
    @take_words_out(edit binding)
    id = @scan.next(goal.table(reached, @scan.premise)) else break
    if @try_candidate(goal, reached, id, edit binding) is some(failed) {
      @scan.reject([failed], 1)
      wasted += 1
    } else {
      @wasted_before = wasted
      return true
    }
  }

  dead_end = @scan.reason()
  if dead_end is not none { wasted += 1 }
  false
}

// Puts a candidate's words in the binding, and returns the first condition that they fail, if any.
fn Choice.try_candidate(
  self,
  goal: Goal,
  reached: Reached,
  id: Size,
  edit binding: Binding,
) -> Condition? {
  claim if result is none { goal.template.keeps_apart(binding) }

  pattern = goal.template.premises[@scan.premise]
  if not pattern.bind(reached.statements.key_at(id), edit binding) {
    return :premise(@scan.premise)
  }

  if goal.template.broken_pair(binding) is some(pair) { return :pair(pair) }
  :premise(try @checks.first_where(premise => not goal.is_met(reached, premise, binding)))
}

fn Choice.take_words_out(self, edit binding: Binding) {
  for variable in @unknown { binding[variable] = none }
}
