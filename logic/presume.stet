// Finds what can be presumed, once the certainties are known.
//
// Every other statement starts undecided, and two passes take turns. The hopeful one rules out what
// couldn't prevail even if every doubt went its way. The cautious one presumes what prevails even
// if every doubt goes against it. Each pass builds up from what is already concluded, so neither
// credits a statement that only a circle supports. This is the alternating fixpoint of the
// well-founded semantics. What is still undecided at the end hangs on its own outcome.

import ./caution { concludes_no_more, conclusions_are_forced, rules_out_no_more, stays_forced }
import ./marks { Marks, is_certain, is_undecided }
import ./rules { Statement }
import ./standards {
  has_hope, is_lost, is_open, is_won, keeps_hope, narrows, presumptions_are_won, ruled_out_are_lost,
  stays_lost, stays_open, stays_won, steps_are_below, undecided_are_open,
}
import ./strict { has_only_certainties }
import ./tally { Outlook }
import ./theory { Theory }
import ./tracking { falls_short }

pub fn add_presumptions(theory: Theory, edit marks: Marks) {
  proved require has_only_certainties(marks)
  claim presumptions_are_won(theory, marks) and ruled_out_are_lost(theory, marks)
  claim undecided_are_open(theory, marks) and conclusions_are_forced(theory, marks)
  claim keeps_certainties(old marks, marks)

  first_step = marks.size
  for id, rule in theory.rules {
    invariant every each: Statement {
      marks.get(each) == (old marks).get(each)
        or (not (old marks).has(each)
          and marks.get(each) == :undecided(first_step)
          and is_grouped(theory, each))
    }

    invariant every done in 0..id { marks.has(theory.rules[done].conclusion) }

    if not marks.has(rule.conclusion) { marks[rule.conclusion] = :undecided(first_step) }
  }

  // To settle everything at once would give the same answers, but a chain of exceptions would then
  // cost a pass over the whole theory for each of its links.
  var next_step: Size = first_step + 1
  for at, group in theory.groups.members {
    invariant is_sound(theory, marks, next_step) and keeps_certainties(old marks, marks)
    invariant every each: Statement {
      if is_undecided(marks, each) { is_grouped(theory, each) }
    }

    invariant every each: Statement {
      if is_undecided(marks, each) and theory.groups.level(each) < at {
        is_open(theory, marks, each)
      }
    }

    spec before = marks
    undecided = Set.of(group.filter(statement => is_undecided(marks, statement)))
    prove every each: Statement {
      undecided.has(each) == (is_undecided(marks, each) and theory.groups.level(each) == at)
    }

    settle(theory, edit marks, edit next_step, undecided)
    prove every each: Statement {
      if is_undecided(marks, each) and theory.groups.level(each) < at {
        is_open(theory, marks, each)
      }
    } by {
      stays_open(theory, before, marks, each)
    }
  }
}

spec fn is_grouped(theory: Theory, statement: Statement) -> Bool {
  theory.groups.members.get(theory.groups.level(statement)) is some(group) and group.has(statement)
}

pub spec fn keeps_certainties(before: Marks, after: Marks) -> Bool {
  every statement: Statement {
    if is_certain(before, statement) or is_certain(after, statement) {
      after.get(statement) == before.get(statement)
    }
  }
}

spec fn is_sound(theory: Theory, marks: Marks, next_step: Int) -> Bool {
  presumptions_are_won(theory, marks)
    and ruled_out_are_lost(theory, marks)
    and conclusions_are_forced(theory, marks)
    and steps_are_below(marks, next_step)
}

// Decides as many of these statements as can be decided.
fn settle(theory: Theory, edit marks: Marks, edit next_step: Size, take undecided: Set<Statement>) {
  proved require is_sound(theory, marks, next_step)
  proved require every each in undecided { is_undecided(marks, each) }
  claim is_sound(theory, marks, next_step) and narrows(old marks, marks)
  claim every each: Statement {
    if not (old undecided).has(each) { marks.get(each) == (old marks).get(each) }
  }

  claim every each: Statement {
    if (old undecided).has(each) and is_undecided(marks, each) { is_open(theory, marks, each) }
  }

  loop {
    invariant is_sound(theory, marks, next_step) and narrows(old marks, marks)
    invariant every each: Statement {
      undecided.has(each) == ((old undecided).has(each) and is_undecided(marks, each))
    }

    invariant every each: Statement {
      if not (old undecided).has(each) { marks.get(each) == (old marks).get(each) }
    }

    decreases undecided.size

    spec start = marks
    for statement in undecided {
      invariant every each: Statement {
        marks.get(each)
          == if undecided.has(each) and not _rest.has(each) { none } else { start.get(each) }
      }

      marks.swap_remove(statement)
    }

    ruled_out = promote(theory, edit marks, edit next_step, undecided, :hopeful)
    prove narrows(start, marks)
    proof stays_sound(theory, start, marks)
    prove concludes_no_more(marks, start)
    proof stays_forced(theory, start, marks)
    undecided.remove_all(ruled_out)

    spec middle = marks
    left = promote(theory, edit marks, edit next_step, undecided, :cautious)
    prove narrows(middle, marks)
    proof stays_sound(theory, middle, marks)
    prove rules_out_no_more(marks, middle)
    proof stays_forced(theory, middle, marks)
    if left.is_empty() or left.size >= undecided.size { return }
    undecided = left
  }
}

proof fn stays_sound(theory: Theory, before: Marks, after: Marks) {
  require narrows(before, after),
    presumptions_are_won(theory, before),
    ruled_out_are_lost(theory, before)
  claim every each: Statement {
    if before.get(each) is some(:presumed(step)) { is_won(theory, after, each, step) }
  } by {
    if before.get(each) is some(:presumed(step)) { stays_won(theory, before, after, each, step) }
  }

  claim every each: Statement {
    if not before.has(each) { is_lost(theory, after, each) }
  } by {
    stays_lost(theory, before, after, each)
  }
}

// Marks each candidate that prevails, until no more do, and returns the rest.
fn promote(
  theory: Theory,
  edit marks: Marks,
  edit next_step: Size,
  candidates: Set<Statement>,
  outlook: Outlook,
) -> Set<Statement> {
  proved require steps_are_below(marks, next_step)
  proved require every each in candidates {
    if outlook == :hopeful { not marks.has(each) } else { is_undecided(marks, each) }
  }

  claim steps_are_below(marks, next_step)
  claim every each: Statement {
    if result.has(each) { candidates.has(each) }
  }

  claim every each: Statement {
    if candidates.has(each) and not result.has(each) {
      is_promoted(theory, marks, each, outlook)
    } else {
      marks.get(each) == (old marks).get(each)
    }
  }

  claim every each in result { falls_short(theory, marks, each, outlook) }
  claim if result.size >= candidates.size { identical(marks, old marks) }

  var waiting = tally.threats(theory, marks, candidates, outlook)
  var (due, lacking) = tally.helpers(theory, marks, candidates, outlook)
  var spent = Set<Size>()
  while due.pop_front() is some(id) {
    invariant steps_are_below(marks, next_step)
    invariant every each: Statement {
      if waiting.has(each) { candidates.has(each) }
    }

    invariant every each: Statement {
      if candidates.has(each) and not waiting.has(each) {
        is_promoted(theory, marks, each, outlook)
      } else {
        marks.get(each) == (old marks).get(each)
      }
    }

    invariant tracking.tracks_rules(theory, marks, outlook, candidates, lacking, due.items())
    invariant every each: Statement {
      tracking.is_tracked(theory, marks, outlook, waiting, each, due.items())
    }

    invariant tally.are_spent(theory, waiting, spent)
    invariant waiting.size <= candidates.size
    invariant if waiting.size == candidates.size { identical(marks, old marks) }
    decreases (waiting.size, due.size)

    spec waited = waiting
    prevails = tally.credit(theory, marks, id, edit waiting, edit spent)
    proof tracking.credit_keeps_track(
      theory,
      marks,
      outlook,
      id,
      waited,
      waiting,
      prevails,
      [id] + due.items(),
      due.items(),
    )
    if not prevails { continue }

    statement = theory.rules[id].conclusion
    spec before = marks
    spec lacked = lacking
    spec was_due = due.items()
    mark(theory, edit marks, statement, next_step, outlook)
    next_step += 1
    tally.supply(theory, statement, edit lacking, edit due)
    proof tracking.stays_tracked(
      theory,
      before,
      marks,
      statement,
      outlook,
      candidates,
      waiting,
      lacked,
      was_due,
      lacking,
      due.items(),
    )
  }

  prove every each: Statement {
    if waiting.has(each) { falls_short(theory, marks, each, outlook) }
  } by {
    tracking.rest_fall_short(theory, marks, outlook, waiting, each, due.items())
  }

  Set.of(waiting.keys())
}

// Records that a statement prevails in this outlook.
fn mark(theory: Theory, edit marks: Marks, statement: Statement, step: Size, outlook: Outlook) {
  proved require steps_are_below(marks, step) and not falls_short(theory, marks, statement, outlook)
  proved require if outlook == :hopeful {
    not marks.has(statement)
  } else {
    is_undecided(marks, statement)
  }

  claim tracking.is_step(old marks, marks, statement, outlook) and steps_are_below(marks, step + 1)
  claim every each: Statement {
    if each == statement or is_promoted(theory, old marks, each, outlook) {
      is_promoted(theory, marks, each, outlook)
    }
  } by {
    match marks.get(each) {
      some(:undecided(at)) if outlook == :hopeful => keeps_hope(theory, old marks, marks, each, at)
      some(:presumed(at)) if outlook == :cautious => stays_won(theory, old marks, marks, each, at)
      else => {}
    }
  }

  prove if outlook == :hopeful {
    has_hope(theory, marks, statement, step)
  } else {
    is_won(theory, marks, statement, step)
  }

  marks[statement] = if outlook == :hopeful { :undecided(step) } else { :presumed(step) }
}

spec fn is_promoted(theory: Theory, marks: Marks, statement: Statement, outlook: Outlook) -> Bool {
  match outlook {
    :hopeful =>
      marks.get(statement) is some(:undecided(step)) and has_hope(theory, marks, statement, step)
    :cautious =>
      marks.get(statement) is some(:presumed(step)) and is_won(theory, marks, statement, step)
  }
}
