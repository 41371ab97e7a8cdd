// Finds what can be presumed, once the certainties are known.
//
// Every other statement starts undecided, and two passes take turns. The hopeful one rules out what
// couldn't prevail even if every doubt went its way. The cautious one presumes what prevails even
// if every doubt goes against it. Each pass builds up from what is already concluded, so neither
// credits a statement that only a circle supports. This is the alternating fixpoint of the
// well-founded semantics. What is still undecided at the end hangs on its own outcome.

import ./marks { Marks, applies, is_certain, is_undecided, may_apply }
import ./rules { Rule, Statement }
import ./theory { Theory }

type Outlook = hopeful | cautious

// Whether a rule counts on a statement's side.
fn helps(marks: Marks, rule: Rule, outlook: Outlook) -> Bool {
  rule.kind != :objection and match outlook {
    :hopeful => may_apply(marks, rule)
    :cautious => applies(marks, rule)
  }
}

// Whether a rule against a statement needs an answer.
fn threatens(marks: Marks, rule: Rule, outlook: Outlook) -> Bool {
  match outlook {
    :hopeful => applies(marks, rule)
    :cautious => may_apply(marks, rule)
  }
}

// A statement prevails if its opposite isn't certain, some rule supports it, and each rule against
// it is beaten by one that supports it.
fn prevails(theory: Theory, marks: Marks, statement: Statement, outlook: Outlook) -> Bool {
  opposite = statement.opposite()
  not is_certain(marks, opposite)
    and theory.rules_for(statement).any(id => helps(marks, theory.rules[id], outlook))
    and theory.rules_for(opposite).all(against => {
      not threatens(marks, theory.rules[against], outlook)
        or theory.beaten_by[against].any(id => helps(marks, theory.rules[id], outlook))
    })
}

pub fn add_presumptions(theory: Theory, edit marks: Marks) {
  var next_step: Size = marks.size
  for rule in theory.rules {
    if not marks.has(rule.conclusion) { marks[rule.conclusion] = :undecided }
  }

  // To settle everything at once would give the same answers, but a chain of exceptions would then
  // cost a pass over the whole theory for each of its links.
  for group in theory.groups {
    undecided = group.filter(statement => is_undecided(marks, statement))
    settle(theory, edit marks, edit next_step, undecided)
  }
}

// Decides as many of these statements as can be decided.
fn settle(
  theory: Theory,
  edit marks: Marks,
  edit next_step: Size,
  take undecided: List<Statement>,
) {
  loop {
    for statement in undecided { marks.swap_remove(statement) }
    ruled_out = promote(theory, edit marks, edit next_step, undecided, :hopeful)
    undecided.retain(statement => not ruled_out.has(statement))

    left = promote(theory, edit marks, edit next_step, undecided, :cautious)
    if left.is_empty() or left.size == undecided.size { return }
    undecided = left.into_list()
  }
}

// Marks each candidate that prevails, until no more do, and returns the rest.
fn promote(
  theory: Theory,
  edit marks: Marks,
  edit next_step: Size,
  candidates: [Statement],
  outlook: Outlook,
) -> Set<Statement> {
  var due = Deque.of(candidates), waiting = Set<Statement>()
  while due.pop_front() is some(statement) {
    if not prevails(theory, marks, statement, outlook) {
      waiting.add(statement)
      continue
    }

    match outlook {
      :hopeful => marks[statement] = :undecided
      :cautious => {
        marks[statement] = :presumed(next_step)
        next_step += 1
      }
    }

    for id in theory.rules_needing(statement) {
      conclusion = theory.rules[id].conclusion
      if waiting.swap_remove(conclusion) { due.push_back(conclusion) }
    }
  }

  waiting
}
