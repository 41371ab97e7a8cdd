// Finds what can be presumed, once the certainties are known.
//
// Every other statement starts undecided, and two passes take turns. The hopeful one rules out what
// couldn't prevail even if every doubt went its way. The cautious one presumes what prevails even
// if every doubt goes against it. Each pass builds up from what is already concluded, so neither
// credits a statement that only a circle supports. This is the alternating fixpoint of the
// well-founded semantics. What is still undecided at the end hangs on its own outcome.

import ./caution { concludes_no_more, conclusions_are_forced, rules_out_no_more, stays_forced }
import ./marks { Marks, applies, is_certain, is_undecided, may_apply }
import ./rules { Rule, Statement }
import ./standards {
  has_hope, is_lost, is_open, is_won, keeps_hope, narrows, presumptions_are_won, ruled_out_are_lost,
  stays_lost, stays_lost_unless_needed, stays_open, stays_won, steps_are_below, undecided_are_open,
  wins, wins_only_if_needed,
}
import ./strict { has_only_certainties }
import ./theory { Theory }

type Outlook = hopeful | cautious

// Whether a rule counts on a statement's side.
fn helps(marks: Marks, rule: Rule, outlook: Outlook) -> Bool {
  rule.kind != :objection and match outlook {
    :hopeful => may_apply(marks, rule)
    :cautious => applies(marks, rule)
  }
}

// Whether a rule against a statement needs an answer.
fn threatens(marks: Marks, rule: Rule, outlook: Outlook) -> Bool {
  match outlook {
    :hopeful => applies(marks, rule)
    :cautious => may_apply(marks, rule)
  }
}

// A statement prevails if its opposite isn't certain, some rule supports it, and each rule against
// it is beaten by one that supports it.
fn prevails(theory: Theory, marks: Marks, statement: Statement, outlook: Outlook) -> Bool {
  claim result or falls_short(theory, marks, statement, outlook)
  claim every step: Size {
    if outlook == :cautious and result and steps_are_below(marks, step) {
      is_won(theory, marks, statement, step)
    }
  }

  claim every step: Size {
    if outlook == :hopeful and result and steps_are_below(marks, step) {
      has_hope(theory, marks, statement, step)
    }
  }

  not is_certain(marks, statement.opposite())
    and theory.rules_for(statement).any(id => helps(marks, theory.rules[id], outlook))
    and is_defended(theory, marks, statement, outlook)
}

fn is_defended(theory: Theory, marks: Marks, statement: Statement, outlook: Outlook) -> Bool {
  claim result == every id, rule in theory.rules {
    if rule.conclusion == statement.opposite() and threatens(marks, rule, outlook) {
      any winner in theory.beaten_by[id] { helps(marks, theory.rules[winner], outlook) }
    }
  }

  against = theory.rules_for(statement.opposite())
  threats = against.filter(id => threatens(marks, theory.rules[id], outlook))
  prove every id, rule in theory.rules {
    threats.has(id) == (rule.conclusion == statement.opposite() and threatens(marks, rule, outlook))
  }

  // Most cases end here, without the cost of building a Set.
  if threats.is_empty() { return true }
  if threats.any(threat => theory.beaten_by[threat].is_empty()) { return false }

  defenders = team(theory, marks, statement, outlook)
  prove every threat in threats {
    every id in theory.beaten_by[threat] {
      defenders.has(id) == helps(marks, theory.rules[id], outlook)
    }
  }

  threats.all(threat => theory.beaten_by[threat].any(id => defenders.has(id)))
}

// The rules that count on a statement's side. One of them may beat many others, and with this its
// premises aren't read again for each.
fn team(theory: Theory, marks: Marks, statement: Statement, outlook: Outlook) -> Set<Size> {
  claim every id, rule in theory.rules {
    result.has(id) == (rule.conclusion == statement and helps(marks, rule, outlook))
  }

  Set.of(theory.rules_for(statement).filter(id => helps(marks, theory.rules[id], outlook)))
}

pub fn add_presumptions(theory: Theory, edit marks: Marks) {
  proved require has_only_certainties(marks)
  claim presumptions_are_won(theory, marks) and ruled_out_are_lost(theory, marks)
  claim undecided_are_open(theory, marks) and conclusions_are_forced(theory, marks)
  claim keeps_certainties(old marks, marks)

  first_step = marks.size
  for id, rule in theory.rules {
    invariant every each: Statement {
      marks.get(each) == (old marks).get(each)
        or (not (old marks).has(each)
          and marks.get(each) == :undecided(first_step)
          and is_grouped(theory, each))
    }

    invariant every done in 0..id { marks.has(theory.rules[done].conclusion) }

    if not marks.has(rule.conclusion) { marks[rule.conclusion] = :undecided(first_step) }
  }

  // To settle everything at once would give the same answers, but a chain of exceptions would then
  // cost a pass over the whole theory for each of its links.
  var next_step: Size = first_step + 1
  for at, group in theory.groups.members {
    invariant is_sound(theory, marks, next_step) and keeps_certainties(old marks, marks)
    invariant every each: Statement {
      if is_undecided(marks, each) { is_grouped(theory, each) }
    }

    invariant every each: Statement {
      if is_undecided(marks, each) and theory.groups.level(each) < at {
        is_open(theory, marks, each)
      }
    }

    spec before = marks
    undecided = Set.of(group.filter(statement => is_undecided(marks, statement)))
    prove every each: Statement {
      undecided.has(each) == (is_undecided(marks, each) and theory.groups.level(each) == at)
    }

    settle(theory, edit marks, edit next_step, undecided)
    prove every each: Statement {
      if is_undecided(marks, each) and theory.groups.level(each) < at {
        is_open(theory, marks, each)
      }
    } by {
      stays_open(theory, before, marks, each)
    }
  }
}

spec fn is_grouped(theory: Theory, statement: Statement) -> Bool {
  theory.groups.members.get(theory.groups.level(statement)) is some(group) and group.has(statement)
}

pub spec fn keeps_certainties(before: Marks, after: Marks) -> Bool {
  every statement: Statement {
    if is_certain(before, statement) or is_certain(after, statement) {
      after.get(statement) == before.get(statement)
    }
  }
}

spec fn is_sound(theory: Theory, marks: Marks, next_step: Int) -> Bool {
  presumptions_are_won(theory, marks)
    and ruled_out_are_lost(theory, marks)
    and conclusions_are_forced(theory, marks)
    and steps_are_below(marks, next_step)
}

// Decides as many of these statements as can be decided.
fn settle(theory: Theory, edit marks: Marks, edit next_step: Size, take undecided: Set<Statement>) {
  proved require is_sound(theory, marks, next_step)
  proved require every each in undecided { is_undecided(marks, each) }
  claim is_sound(theory, marks, next_step) and narrows(old marks, marks)
  claim every each: Statement {
    if not (old undecided).has(each) { marks.get(each) == (old marks).get(each) }
  }

  claim every each: Statement {
    if (old undecided).has(each) and is_undecided(marks, each) { is_open(theory, marks, each) }
  }

  loop {
    invariant is_sound(theory, marks, next_step) and narrows(old marks, marks)
    invariant every each: Statement {
      undecided.has(each) == ((old undecided).has(each) and is_undecided(marks, each))
    }

    invariant every each: Statement {
      if not (old undecided).has(each) { marks.get(each) == (old marks).get(each) }
    }

    decreases undecided.size

    spec start = marks
    for statement in undecided {
      invariant every each: Statement {
        marks.get(each)
          == if undecided.has(each) and not _rest.has(each) { none } else { start.get(each) }
      }

      marks.swap_remove(statement)
    }

    ruled_out = promote(theory, edit marks, edit next_step, undecided, :hopeful)
    prove narrows(start, marks)
    proof stays_sound(theory, start, marks)
    prove concludes_no_more(marks, start)
    proof stays_forced(theory, start, marks)
    undecided.remove_all(ruled_out)

    spec middle = marks
    left = promote(theory, edit marks, edit next_step, undecided, :cautious)
    prove narrows(middle, marks)
    proof stays_sound(theory, middle, marks)
    prove rules_out_no_more(marks, middle)
    proof stays_forced(theory, middle, marks)
    if left.is_empty() or left.size >= undecided.size { return }
    undecided = left
  }
}

proof fn stays_sound(theory: Theory, before: Marks, after: Marks) {
  require narrows(before, after),
    presumptions_are_won(theory, before),
    ruled_out_are_lost(theory, before)
  claim every each: Statement {
    if before.get(each) is some(:presumed(step)) { is_won(theory, after, each, step) }
  } by {
    if before.get(each) is some(:presumed(step)) { stays_won(theory, before, after, each, step) }
  }

  claim every each: Statement {
    if not before.has(each) { is_lost(theory, after, each) }
  } by {
    stays_lost(theory, before, after, each)
  }
}

// Marks each candidate that prevails, until no more do, and returns the rest.
fn promote(
  theory: Theory,
  edit marks: Marks,
  edit next_step: Size,
  candidates: Set<Statement>,
  outlook: Outlook,
) -> Set<Statement> {
  proved require steps_are_below(marks, next_step)
  proved require every each in candidates {
    if outlook == :hopeful { not marks.has(each) } else { is_undecided(marks, each) }
  }

  claim steps_are_below(marks, next_step)
  claim every each: Statement {
    if result.has(each) { candidates.has(each) }
  }

  claim every each: Statement {
    if candidates.has(each) and not result.has(each) {
      is_promoted(theory, marks, each, outlook)
    } else {
      marks.get(each) == (old marks).get(each)
    }
  }

  claim every each in result { falls_short(theory, marks, each, outlook) }
  claim if result.size >= candidates.size { identical(marks, old marks) }

  var due = Deque.of(candidates.keys()), waiting = Set<Statement>()
  while due.pop_front() is some(statement) {
    invariant steps_are_below(marks, next_step)
    invariant has_no_repeats(due.items(), waiting)
    invariant every each: Statement {
      if is_pending(due, waiting, each) { candidates.has(each) }
    }

    invariant every each: Statement {
      if candidates.has(each) and not is_pending(due, waiting, each) {
        is_promoted(theory, marks, each, outlook)
      } else {
        marks.get(each) == (old marks).get(each)
      }
    }

    invariant every each in waiting { falls_short(theory, marks, each, outlook) }
    invariant due.size + waiting.size <= candidates.size
    invariant if due.size + waiting.size == candidates.size { identical(marks, old marks) }
    decreases (due.size + waiting.size, due.size)

    if not prevails(theory, marks, statement, outlook) {
      waiting.add(statement)
      continue
    }

    spec before = marks
    match outlook {
      :hopeful => {
        prove has_hope(theory, marks, statement, next_step)
        marks[statement] = :undecided(next_step)
        prove every each: Statement {
          if candidates.has(each) and not is_pending(due, waiting, each) {
            is_promoted(theory, marks, each, outlook)
          }
        } by {
          if marks.get(each) is some(:undecided(step)) {
            keeps_hope(theory, before, marks, each, step)
          }
        }
      }
      :cautious => {
        prove is_won(theory, marks, statement, next_step)
        marks[statement] = :presumed(next_step)
        prove narrows(before, marks)
        prove every each: Statement {
          if candidates.has(each) and not is_pending(due, waiting, each) {
            is_promoted(theory, marks, each, outlook)
          }
        } by {
          if marks.get(each) is some(:presumed(step)) {
            stays_won(theory, before, marks, each, step)
          }
        }
      }
    }

    next_step += 1
    wake(theory, statement, edit due, edit waiting)
    prove every each in waiting { falls_short(theory, marks, each, outlook) } by {
      if outlook == :hopeful {
        stays_lost_unless_needed(theory, before, marks, statement, each)
      } else {
        wins_only_if_needed(theory, before, marks, statement, each)
      }
    }
  }

  waiting
}

// Makes each waiting statement due again if one of its rules needs the one that was just marked.
fn wake(
  theory: Theory,
  marked: Statement,
  edit due: Deque<Statement>,
  edit waiting: Set<Statement>,
) {
  proved require has_no_repeats(due.items(), waiting)
  claim has_no_repeats(due.items(), waiting)
  claim due.size + waiting.size == (old due).size + (old waiting).size
  claim every each: Statement {
    is_pending(due, waiting, each) == is_pending(old due, old waiting, each)
  }

  claim every each in waiting { (old waiting).has(each) }
  claim every rule in theory.rules {
    if rule.premises.has(marked) { not waiting.has(rule.conclusion) }
  }

  affected = theory.rules_needing(marked)
  for at, id in affected {
    invariant every each in waiting { (old waiting).has(each) }
    invariant every done in 0..at { not waiting.has(theory.rules[affected[done]].conclusion) }

    conclusion = theory.rules[id].conclusion
    if waiting.swap_remove(conclusion) { due.push_back(conclusion) }
  }
}

spec fn is_promoted(theory: Theory, marks: Marks, statement: Statement, outlook: Outlook) -> Bool {
  match outlook {
    :hopeful =>
      marks.get(statement) is some(:undecided(step)) and has_hope(theory, marks, statement, step)
    :cautious =>
      marks.get(statement) is some(:presumed(step)) and is_won(theory, marks, statement, step)
  }
}

spec fn falls_short(theory: Theory, marks: Marks, statement: Statement, outlook: Outlook) -> Bool {
  match outlook {
    :hopeful => is_lost(theory, marks, statement)
    :cautious => not wins(theory, marks, statement)
  }
}

spec fn is_pending(due: Deque<Statement>, waiting: Set<Statement>, statement: Statement) -> Bool {
  due.items().has(statement) or waiting.has(statement)
}

spec fn has_no_repeats(due: [Statement], waiting: Set<Statement>) -> Bool {
  every at, each in due {
    not waiting.has(each) and every earlier in 0..at { due[earlier] != each }
  }
}
