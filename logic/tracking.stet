// Shows that a pass's tally stays right, so that it marks just the candidates that prevail.

import ./marks { Marks, is_certain, is_undecided }
import ./rules { Statement }
import ./standards { is_lost, wins }
import ./tally {
  Lacking, Outlook, Waiting, all_help, counts, helps, is_credited, is_supplied, lacks_only,
  lists_lacks, threatens,
}
import ./theory { Theory }

// The rules that are due help, and each other rule for a candidate helps or has its lacks listed.
pub spec fn tracks_rules(
  theory: Theory,
  marks: Marks,
  outlook: Outlook,
  candidates: Set<Statement>,
  lacking: Lacking,
  due: [Size],
) -> Bool {
  all_help(theory, marks, outlook, due)
    and lists_lacks(theory, marks, outlook, lacking)
    and every id, rule in theory.rules {
      if candidates.has(rule.conclusion) and rule.kind != :objection {
        helps(marks, rule, outlook) or lacking.has(id)
      }
    }
}

// Just the threats that were beaten have been crossed off, apart from what's still due.
spec fn tracks_threats(
  theory: Theory,
  marks: Marks,
  outlook: Outlook,
  statement: Statement,
  unanswered: Set<Size>,
  due: [Size],
) -> Bool {
  (every id in unanswered {
    id < theory.rules.size
      and theory.rules[id].conclusion == statement.opposite()
      and threatens(marks, theory.rules[id], outlook)
      and every winner in theory.beaten_by[id] {
        if helps(marks, theory.rules[winner], outlook) { due.has(winner) }
      }
  })
    and every id, rule in theory.rules {
      if rule.conclusion == statement.opposite() and threatens(marks, rule, outlook) {
        unanswered.has(id)
          or any winner in theory.beaten_by[id] { helps(marks, theory.rules[winner], outlook) }
      }
    }
}

// It's still threatened, or its opposite is certain, or whatever helps it is still due.
spec fn has_reason_to_wait(
  theory: Theory,
  marks: Marks,
  outlook: Outlook,
  statement: Statement,
  unanswered: Set<Size>,
  due: [Size],
) -> Bool {
  not unanswered.is_empty()
    or is_certain(marks, statement.opposite())
    or every id, rule in theory.rules {
      if rule.conclusion == statement and helps(marks, rule, outlook) { due.has(id) }
    }
}

pub spec fn is_tracked(
  theory: Theory,
  marks: Marks,
  outlook: Outlook,
  waiting: Waiting,
  statement: Statement,
  due: [Size],
) -> Bool {
  if waiting.get(statement) is some(unanswered) {
    tracks_threats(theory, marks, outlook, statement, unanswered, due)
      and has_reason_to_wait(theory, marks, outlook, statement, unanswered, due)
  }
}

pub spec fn falls_short(
  theory: Theory,
  marks: Marks,
  statement: Statement,
  outlook: Outlook,
) -> Bool {
  match outlook {
    :hopeful => is_lost(theory, marks, statement)
    :cautious => not wins(theory, marks, statement)
  }
}

// One statement has been marked by this pass, and nothing else has changed.
pub spec fn is_step(before: Marks, after: Marks, marked: Statement, outlook: Outlook) -> Bool {
  (every other: Statement { other == marked or after.get(other) == before.get(other) })
    and match outlook {
      :hopeful => not before.has(marked) and is_undecided(after, marked)
      :cautious => is_undecided(before, marked) and after.get(marked) is some(:presumed(_))
    }
}

// A rule that has been credited needn't be due any more.
pub proof fn credit_keeps_track(
  theory: Theory,
  marks: Marks,
  outlook: Outlook,
  id: Size,
  waited: Waiting,
  waiting: Waiting,
  prevails: Bool,
  was_due: [Size],
  due: [Size],
) {
  require id < theory.rules.size, helps(marks, theory.rules[id], outlook)
  require every each in was_due { each == id or due.has(each) }
  require is_credited(theory, marks, id, waited, waiting, prevails)
  require every each: Statement { is_tracked(theory, marks, outlook, waited, each, was_due) }
  claim every each: Statement { is_tracked(theory, marks, outlook, waiting, each, due) } by {
    if waited.get(each) is some(before) and waiting.get(each) is some(after) {
      if each == theory.rules[id].conclusion {
        own_threats_stay_tracked(theory, marks, outlook, id, before, after, was_due, due)
      }
    }
  }

  claim if prevails {
    not falls_short(theory, marks, theory.rules[id].conclusion, outlook)
  } by {
    if waited.get(theory.rules[id].conclusion) is some(before) {
      last_answer_prevails(theory, marks, outlook, id, before, was_due)
    }
  }
}

proof fn own_threats_stay_tracked(
  theory: Theory,
  marks: Marks,
  outlook: Outlook,
  id: Size,
  before: Set<Size>,
  after: Set<Size>,
  was_due: [Size],
  due: [Size],
) {
  require id < theory.rules.size, helps(marks, theory.rules[id], outlook)
  require every each in was_due { each == id or due.has(each) }
  require tracks_threats(theory, marks, outlook, theory.rules[id].conclusion, before, was_due)
  require every each: Size {
    after.has(each) == (before.has(each) and not theory.blocs.beats(id, each))
  }

  claim tracks_threats(theory, marks, outlook, theory.rules[id].conclusion, after, due)
}

proof fn last_answer_prevails(
  theory: Theory,
  marks: Marks,
  outlook: Outlook,
  id: Size,
  unanswered: Set<Size>,
  due: [Size],
) {
  require id < theory.rules.size, helps(marks, theory.rules[id], outlook)

  spec statement = theory.rules[id].conclusion

  require tracks_threats(theory, marks, outlook, statement, unanswered, due)
  require every each in unanswered { theory.blocs.beats(id, each) }
  require not is_certain(marks, statement.opposite())

  claim not falls_short(theory, marks, statement, outlook)

  prove every threat, rule in theory.rules {
    if rule.conclusion == statement.opposite() and threatens(marks, rule, outlook) {
      any winner in theory.beaten_by[threat] { helps(marks, theory.rules[winner], outlook) }
    }
  }
}

// Once no rule is due, whatever is still waiting can't prevail.
pub proof fn rest_fall_short(
  theory: Theory,
  marks: Marks,
  outlook: Outlook,
  waiting: Waiting,
  statement: Statement,
  due: [Size],
) {
  require due.is_empty(), is_tracked(theory, marks, outlook, waiting, statement, due)
  claim if waiting.has(statement) { falls_short(theory, marks, statement, outlook) }
}

// Marking a statement changes no threat, and each rule that it makes a help becomes due.
pub proof fn stays_tracked(
  theory: Theory,
  before: Marks,
  after: Marks,
  marked: Statement,
  outlook: Outlook,
  candidates: Set<Statement>,
  waiting: Waiting,
  lacked: Lacking,
  was_due: [Size],
  lacking: Lacking,
  due: [Size],
) {
  require is_step(before, after, marked, outlook),
    is_supplied(marked, lacked, was_due, lacking, due)
  require tracks_rules(theory, before, outlook, candidates, lacked, was_due)
  require every each: Statement {
    if waiting.has(each) { candidates.has(each) }
  }

  require every each: Statement { is_tracked(theory, before, outlook, waiting, each, was_due) }
  claim tracks_rules(theory, after, outlook, candidates, lacking, due)
  claim every each: Statement { is_tracked(theory, after, outlook, waiting, each, due) }

  prove every each: Statement {
    counts(after, each, outlook) == (counts(before, each, outlook) or each == marked)
  }

  prove every each: Statement { is_certain(after, each) == is_certain(before, each) }
  prove every rule in theory.rules {
    threatens(after, rule, outlook) == threatens(before, rule, outlook)
  }

  prove every rule in theory.rules {
    if helps(before, rule, outlook) { helps(after, rule, outlook) }
  }

  prove every id, rule in theory.rules {
    if candidates.has(rule.conclusion)
        and helps(after, rule, outlook)
        and not helps(before, rule, outlook) {
      lacks_only(lacked, id, marked)
    }
  }

  prove every id, rule in theory.rules {
    if candidates.has(rule.conclusion) and helps(after, rule, outlook) {
      helps(before, rule, outlook) or due.has(id)
    }
  }
}
