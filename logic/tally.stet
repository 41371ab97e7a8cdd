// Keeps track, during one pass, of what each candidate still needs in order to prevail.
//
// A pass only adds to what helps a statement, and never changes what threatens it. So each premise
// and each threat is crossed off once, and no rule has to be read again. tracking.stet shows that
// this stays right as a pass goes on.

import ./marks { Marks, applies, is_certain, is_concluded, may_apply }
import ./rules { Rule, Statement }
import ./theory { Theory }

pub type Outlook = hopeful | cautious

// For each rule that may yet help a candidate, the premises that don't count yet.
pub type Lacking = Map<Size, Set<Statement>>

// For each candidate that hasn't prevailed, the rules against it that still need an answer.
pub type Waiting = Map<Statement, Set<Size>>

// Whether a premise is good enough for a rule on a statement's side.
pub fn counts(marks: Marks, premise: Statement, outlook: Outlook) -> Bool {
  match outlook {
    :hopeful => marks.has(premise)
    :cautious => is_concluded(marks, premise)
  }
}

pub spec fn helps(marks: Marks, rule: Rule, outlook: Outlook) -> Bool {
  rule.kind != :objection and every premise in rule.premises { counts(marks, premise, outlook) }
}

// Whether a rule against a statement needs an answer.
pub fn threatens(marks: Marks, rule: Rule, outlook: Outlook) -> Bool {
  match outlook {
    :hopeful => applies(marks, rule)
    :cautious => may_apply(marks, rule)
  }
}

// Lists the threats to each candidate.
pub fn threats(
  theory: Theory,
  marks: Marks,
  candidates: Set<Statement>,
  outlook: Outlook,
) -> Waiting {
  claim result.size == candidates.size
  claim every each: Statement { result.has(each) == candidates.has(each) }
  claim every each, ids in result { are_threats(theory, marks, each, outlook, ids) }

  var waiting = Waiting()
  for statement in candidates {
    against = theory.rules_for(statement.opposite())
    waiting[statement] = Set.of(against.filter(id => threatens(marks, theory.rules[id], outlook)))
  }

  waiting
}

spec fn are_threats(
  theory: Theory,
  marks: Marks,
  statement: Statement,
  outlook: Outlook,
  ids: Set<Size>,
) -> Bool {
  every id: Size {
    ids.has(id)
      == (id < theory.rules.size
        and theory.rules[id].conclusion == statement.opposite()
        and threatens(marks, theory.rules[id], outlook))
  }
}

// Returns the candidates' rules that help already, and what each of the others lacks.
pub fn helpers(
  theory: Theory,
  marks: Marks,
  candidates: Set<Statement>,
  outlook: Outlook,
) -> (Deque<Size>, Lacking) {
  claim all_help(theory, marks, outlook, result.0.items())
  claim lists_lacks(theory, marks, outlook, result.1)
  claim every id, rule in theory.rules {
    if candidates.has(rule.conclusion) and rule.kind != :objection {
      if helps(marks, rule, outlook) { result.0.items().has(id) } else { result.1.has(id) }
    }
  }

  ids = candidates.keys().flat_map(statement => copy theory.rules_for(statement))
  var due = Deque<Size>(), lacking = Lacking()
  for at, id in ids {
    invariant all_help(theory, marks, outlook, due.items())
    invariant lists_lacks(theory, marks, outlook, lacking)
    invariant every done in ids[..at] {
      if theory.rules[done].kind != :objection {
        if helps(marks, theory.rules[done], outlook) {
          due.items().has(done)
        } else {
          lacking.has(done)
        }
      }
    }

    rule = theory.rules[id]
    if rule.kind == :objection { continue }
    missing = rule.premises.filter(premise => not counts(marks, premise, outlook))
    if missing.is_empty() { due.push_back(id) } else { lacking[id] = Set.of(missing) }
  }

  (due, lacking)
}

// Crosses off the threats that a helping rule beats. If its conclusion then prevails, this takes it
// off the waiting list, and returns true. A bloc is `spent` once its losers have been crossed off,
// so that they aren't gone over again for each of its rules.
pub fn credit(
  theory: Theory,
  marks: Marks,
  id: Size,
  edit waiting: Waiting,
  edit spent: Set<Size>,
) -> Bool {
  proved require id < theory.rules.size and are_spent(theory, waiting, spent)
  claim is_credited(theory, marks, id, old waiting, waiting, result)
  claim waiting.size == (old waiting).size - if result { 1 } else { 0 }
  claim are_spent(theory, waiting, spent)

  statement = theory.rules[id].conclusion
  edit unanswered = waiting.get(statement) else return false
  cross_off_blocs(theory, id, edit unanswered, edit spent)
  if not unanswered.is_empty() or is_certain(marks, statement.opposite()) { return false }
  waiting.swap_remove(statement)
  true
}

fn cross_off_blocs(theory: Theory, id: Size, edit unanswered: Set<Size>, edit spent: Set<Size>) {
  proved require id < theory.rules.size and none_is_beaten(theory, unanswered, spent)
  claim none_is_beaten(theory, unanswered, spent)
  claim every each: Size {
    unanswered.has(each) == ((old unanswered).has(each) and not theory.blocs.beats(id, each))
  }

  claim every bloc: Size {
    if spent.has(bloc) { (old spent).has(bloc) or theory.blocs.joined[id].has(bloc) }
  }

  blocs = theory.blocs.joined[id]
  for at, bloc in blocs {
    invariant none_is_beaten(theory, unanswered, spent)
    invariant every each: Size {
      unanswered.has(each)
        == ((old unanswered).has(each)
          and every done in 0..at { not theory.blocs.over[each].has(blocs[done]) })
    }

    invariant every each: Size {
      if spent.has(each) { (old spent).has(each) or blocs.has(each) }
    }

    // One loser is quicker to cross off again than to remember.
    losers = theory.blocs.losers[bloc]
    if losers.size == 1 or spent.add(bloc) { cross_off(losers, edit unanswered) }
  }
}

fn cross_off(losers: [Size], edit unanswered: Set<Size>) {
  claim every each: Size {
    unanswered.has(each) == ((old unanswered).has(each) and not losers.has(each))
  }

  for loser in losers { unanswered.swap_remove(loser) }
}

// Each threat that's left is against its candidate, and none of these blocs beats it.
pub spec fn are_spent(theory: Theory, waiting: Waiting, spent: Set<Size>) -> Bool {
  every statement: Statement {
    if waiting.get(statement) is some(unanswered) {
      none_is_beaten(theory, unanswered, spent)
        and every id in unanswered { theory.rules[id].conclusion == statement.opposite() }
    }
  }
}

spec fn none_is_beaten(theory: Theory, ids: Set<Size>, blocs: Set<Size>) -> Bool {
  every id in ids {
    id < theory.rules.size and every bloc in theory.blocs.over[id] { not blocs.has(bloc) }
  }
}

pub spec fn is_credited(
  theory: Theory,
  marks: Marks,
  id: Size,
  waited: Waiting,
  waiting: Waiting,
  prevails: Bool,
) -> Bool {
  rule = theory.rules.get(id) else return false
  statement = rule.conclusion
  (every other: Statement {
    other == statement or identical(waiting.get(other), waited.get(other))
  })
    and match (waited.get(statement), waiting.get(statement)) {
      (none, none) => not prevails
      (none, some(_)) => false
      (some(before), none) => prevails
        and not is_certain(marks, statement.opposite())
        and every each in before { theory.blocs.beats(id, each) }
      (some(before), some(after)) => not prevails
        and (not after.is_empty() or is_certain(marks, statement.opposite()))
        and every each: Size {
          after.has(each) == (before.has(each) and not theory.blocs.beats(id, each))
        }
    }
}

// Crosses off a premise that now counts, and makes each rule due that lacked nothing else.
pub fn supply(theory: Theory, marked: Statement, edit lacking: Lacking, edit due: Deque<Size>) {
  proved require every id, missing in lacking {
    id < theory.rules.size and if missing.has(marked) { theory.rules[id].premises.has(marked) }
  }

  claim is_supplied(marked, old lacking, (old due).items(), lacking, due.items())

  affected = theory.rules_needing(marked)
  for at, id in affected {
    invariant every each: Size { lacking.has(each) == (old lacking).has(each) }
    invariant every each: Size {
      every premise: Statement {
        lacks(lacking, each, premise)
          == (lacks(old lacking, each, premise)
            and not (premise == marked and affected[..at].has(each)))
      }
    }

    invariant every each: Size {
      due.items().has(each)
        == ((old due).items().has(each)
          or (affected[..at].has(each) and lacks_only(old lacking, each, marked)))
    }

    edit missing = lacking.get(id) else continue
    if missing.swap_remove(marked) and missing.is_empty() { due.push_back(id) }
  }
}

spec fn lacks(lacking: Lacking, id: Size, premise: Statement) -> Bool {
  lacking.get(id) is some(missing) and missing.has(premise)
}

pub spec fn lacks_only(lacking: Lacking, id: Size, premise: Statement) -> Bool {
  every each: Statement { lacks(lacking, id, each) == (each == premise) }
}

pub spec fn is_supplied(
  marked: Statement,
  lacked: Lacking,
  was_due: [Size],
  lacking: Lacking,
  due: [Size],
) -> Bool {
  every id: Size {
    lacking.has(id) == lacked.has(id)
      and due.has(id) == (was_due.has(id) or lacks_only(lacked, id, marked))
      and every premise: Statement {
        lacks(lacking, id, premise) == (lacks(lacked, id, premise) and premise != marked)
      }
  }
}

pub spec fn all_help(theory: Theory, marks: Marks, outlook: Outlook, due: [Size]) -> Bool {
  every id in due {
    id < theory.rules.size and helps(marks, theory.rules[id], outlook)
  }
}

pub spec fn lists_lacks(theory: Theory, marks: Marks, outlook: Outlook, lacking: Lacking) -> Bool {
  every id: Size {
    if lacking.has(id) {
      id < theory.rules.size and theory.rules[id].kind != :objection and every premise: Statement {
        lacks(lacking, id, premise)
          == (theory.rules[id].premises.has(premise) and not counts(marks, premise, outlook))
      }
    }
  }
}
