// Works out which rules are a statement's arguments, and what became of each.
//
// Rules are known by their ids here. explain.stet puts the rules themselves in their place, and
// explain_copies.stet puts the copies that they were written out from.

import ./explain { Outcome }
import ./marks { Marks, applies, applies_before, is_certain, is_concluded, step_of }
import ./rules { Rule, Statement }
import ./standards { is_met, is_unbeaten, meets_standards }
import ./status { applying }
import ./strict { certainties_are_founded, has_all_certainties, strict_rules_hold }
import ./theory { Theory }
import ./truth { establishes, has_an_argument, is_answered, is_established, is_true_outcome }

// What an explanation lists for its statement.
pub type Support =
  | fact
  | established_by(Size)
  // It isn't concluded, so each rule for it is listed, apart from objections.
  | unconcluded(List<Size>)

// An Outcome of explain.stet, which says what these mean, but with its winner's id.
pub type Fate =
  | stands
  | lacks(Statement)
  | overridden
  | beaten_by(winner: Size)
  | blocked_by(winner: Size)
  | hangs_on(Statement)

pub spec fn Fate.is_about(self, theory: Theory) -> Bool {
  if self is :beaten_by(winner) | :blocked_by(winner) { winner < theory.rules.size }
}

// A fate is judged by the outcome that it stands for.
pub spec fn as_outcome(theory: Theory, fate: Fate) -> Outcome {
  match fate {
    :stands => :stands
    :lacks(premise) => :lacks(premise)
    :overridden => :overridden
    :beaten_by(winner) => :beaten_by(Frozen.of(theory.rules[winner]))
    :blocked_by(winner) => :blocked_by(Frozen.of(theory.rules[winner]))
    :hangs_on(premise) => :hangs_on(premise)
  }
}

pub fn support_of(
  theory: Theory,
  facts: Set<Statement>,
  marks: Marks,
  statement: Statement,
) -> Support {
  proved require meets_standards(theory, marks) and has_all_certainties(theory, facts, marks)
  proved require certainties_are_founded(theory, facts, marks)
  claim (result is :fact) == facts.has(statement)
  claim if result is :established_by(id) { establishes(theory, marks, id, statement) }
  claim if result is :unconcluded(ids) {
    not is_concluded(marks, statement)
      and ids == theory.rules_for(statement).filter(id => theory.rules[id].kind != :objection)
  }

  claim never panics

  if facts.has(statement) { return :fact }
  if is_concluded(marks, statement) {
    proof has_an_argument(theory, facts, marks, statement)
    return :established_by(establishing_rule(theory, marks, statement) else never)
  }

  :unconcluded(theory.rules_for(statement).filter(id => theory.rules[id].kind != :objection))
}

fn establishing_rule(theory: Theory, marks: Marks, statement: Statement) -> Size? {
  proved require meets_standards(theory, marks) and strict_rules_hold(theory, marks)
  claim if result is some(id) { establishes(theory, marks, id, statement) }
  claim (result is not none) == is_established(theory, marks, statement)

  step = try step_of(marks, statement)
  rivals = applying(theory, marks, statement.opposite())
  for at, id in theory.rules_for(statement) {
    invariant every done in 0..at {
      not establishes(theory, marks, theory.rules_for(statement)[done], statement)
    }

    rule = theory.rules[id]
    is_enough = if is_certain(marks, statement) {
      is_conclusive(marks, rule)
    } else {
      rule.kind != :objection and not theory.is_beaten(id, rivals)
    }

    prove is_unbeaten(theory, marks, id) == not theory.is_beaten(id, rivals)

    if is_enough and applies_before(marks, rule, step) { return id }
  }

  none
}

// For some of a theory's blocs, the id of one rule that speaks for it.
pub type Rivals = Map<Size, Size>

// For each bloc on a statement's side, a rule that can be named as beating one against it.
pub fn able_to_answer(theory: Theory, marks: Marks, statement: Statement) -> Rivals {
  claim are_able_to_answer(theory, marks, statement, result)

  ids = theory.rules_for(statement)
  var rivals = Rivals()
  rivals.reserve(ids.size)
  for at, id in ids {
    invariant speak_for_blocs(theory, marks, rivals)
    invariant every done in 0..at { is_spoken_for(theory, marks, ids[done], rivals) }

    blocs = theory.blocs.joined[id]
    if blocs.is_empty() or not can_answer(marks, theory.rules[id]) { continue }
    spec before = rivals
    for next, bloc in blocs {
      invariant every each: Size {
        rivals.has(each) == (before.has(each) or blocs[..next].has(each))
      }

      _ = rivals.get_or_insert(bloc, id)
    }
  }

  rivals
}

// If a rule's conclusion holds, its defense mustn't rest on that conclusion.
fn can_answer(marks: Marks, rule: Rule) -> Bool {
  match step_of(marks, rule.conclusion) {
    some(step) => applies_before(marks, rule, step)
    none => applies(marks, rule)
  }
}

pub spec fn are_able_to_answer(
  theory: Theory,
  marks: Marks,
  statement: Statement,
  rivals: Rivals,
) -> Bool {
  speak_for_blocs(theory, marks, rivals) and every id, rule in theory.rules {
    if rule.conclusion == statement { is_spoken_for(theory, marks, id, rivals) }
  }
}

// Each rival can answer, and is in the bloc that it's under.
spec fn speak_for_blocs(theory: Theory, marks: Marks, rivals: Rivals) -> Bool {
  every bloc: Size {
    if rivals.get(bloc) is some(id) {
      id < theory.rules.size
        and can_answer(marks, theory.rules[id])
        and theory.blocs.joined[id].has(bloc)
    }
  }
}

// If this rule can answer, each of its blocs has a rival.
spec fn is_spoken_for(theory: Theory, marks: Marks, id: Int, rivals: Rivals) -> Bool {
  if theory.rules.get(id) is some(rule) and can_answer(marks, rule) {
    every bloc in theory.blocs.joined[id] { rivals.has(bloc) }
  }
}

// What became of a rule against `opposed`, given the rivals that are able to answer for that.
pub fn fate_of(theory: Theory, marks: Marks, id: Size, opposed: Statement, rivals: Rivals) -> Fate {
  proved require id < theory.rules.size
    and meets_standards(theory, marks)
    and strict_rules_hold(theory, marks)
  proved require opposed == theory.rules[id].conclusion.opposite()
  proved require are_able_to_answer(theory, marks, opposed, rivals)
  claim result.is_about(theory) and is_true_outcome(theory, marks, id, as_outcome(theory, result))
  claim if step_of(marks, opposed) is some(step)
      and not is_concluded(marks, theory.rules[id].conclusion) {
    is_answered(marks, :rule(theory.rules[id], as_outcome(theory, result)), step)
  }

  rule = theory.rules[id]
  prove every each in theory.beaten_by[id] { theory.rules[each].conclusion == opposed }
  if rule.premises.first_where(premise => not marks.has(premise)) is some(ruled_out) {
    return :lacks(ruled_out)
  }

  if is_conclusive(marks, rule) { return :stands }
  if is_certain(marks, opposed) { return :overridden }
  if not is_certain(marks, rule.conclusion) and defeat(theory, marks, id, rivals) is some(lost) {
    return lost
  }

  // If the other side were presumed, a rule that can answer would have beaten this one.
  prove if marks.get(opposed) is some(:presumed(_)) {
    any each in theory.beaten_by[id] {
      can_answer(marks, theory.rules[each]) and theory.rules[each].kind != :objection
    }
  }

  prove not is_concluded(marks, opposed)
  prove every each in theory.beaten_by[id] {
    can_answer(marks, theory.rules[each]) == is_met(marks, theory.rules[each])
  }

  match rule.premises.first_where(premise => not is_concluded(marks, premise)) {
    some(undecided) => :hangs_on(undecided)
    none => :stands
  }
}

// Whether a rule makes its conclusion certain, so that nothing can answer it.
fn is_conclusive(marks: Marks, rule: Rule) -> Bool {
  rule.kind == :strict and rule.premises.all(premise => is_certain(marks, premise))
}

// Looks among the rivals for a rule that beats this one, and failing that, for an objection.
fn defeat(theory: Theory, marks: Marks, id: Size, rivals: Rivals) -> Fate? {
  proved require id < theory.rules.size
    and are_able_to_answer(theory, marks, theory.rules[id].conclusion.opposite(), rivals)
  spec is_objection = theory.rules[id].kind == :objection
  spec no_rule_answers = every each in theory.beaten_by[id] {
    not can_answer(marks, theory.rules[each]) or theory.rules[each].kind == :objection
  }

  claim match result {
    some(:beaten_by(winner)) =>
      answers(theory, marks, winner, id) and theory.rules[winner].kind != :objection
    some(:blocked_by(winner)) =>
      not is_objection and no_rule_answers and answers(theory, marks, winner, id)
    some(_) => false
    none => no_rule_answers
      and (is_objection
        or every each in theory.beaten_by[id] { not can_answer(marks, theory.rules[each]) })
  }

  prove every each in theory.beaten_by[id] {
    if can_answer(marks, theory.rules[each]) {
      any bloc in theory.blocs.over[id] {
        rivals.get(bloc) is some(rival) and theory.rules[rival].kind == theory.rules[each].kind
      }
    }
  }

  prove every bloc in theory.blocs.over[id] {
    if rivals.get(bloc) is some(rival) { answers(theory, marks, rival, id) }
  }

  var first_objection: Size? = none
  for at, bloc in theory.blocs.over[id] {
    invariant if first_objection is some(winner) { answers(theory, marks, winner, id) }
    invariant every done in theory.blocs.over[id][..at] {
      if rivals.get(done) is some(passed) {
        theory.rules[passed].kind == :objection and first_objection is not none
      }
    }

    rival = rivals.get(bloc) else continue
    if theory.rules[rival].kind != :objection { return :beaten_by(rival) }
    if first_objection is none { first_objection = rival }
  }

  if theory.rules[id].kind == :objection { return none }
  :blocked_by(try first_objection)
}

spec fn answers(theory: Theory, marks: Marks, winner: Size, loser: Int) -> Bool {
  0 <= loser < theory.rules.size
    and theory.beaten_by[loser].has(winner)
    and can_answer(marks, theory.rules[winner])
}
