// Says why a statement has its status.

import ./marks { Marks, applies, applies_before, is_certain, is_concluded, step_of }
import ./remarks { Remark }
import ./rules { Rule, Statement }
import ./standards { is_met, is_unbeaten, meets_standards }
import ./status { Status, applying, rightful_status, status_of }
import ./strict { certainties_are_founded, has_all_certainties, strict_rules_hold }
import ./theory { Theory }
import ./truth {
  are_all_answered, establishes, has_an_argument, is_answered, is_established, is_proof,
  is_report_on, is_true_against, is_true_for, is_true_outcome, reports_on,
}

pub data Explanation {
  statement: Statement,
  status: Status,
  // For a certain or presumed statement, the one argument that establishes it. For any other, every
  // rule that argues for it. An objection is never listed here.
  arguments_for: List<Argument>,
  // The opposite statement if that's a fact, and then every rule and objection against this one.
  arguments_against: List<Argument>,
}

pub type Argument = fact | rule(Rule, Outcome)

// What became of a rule. A winner is shared, since one long rule may beat many others.
pub type Outcome =
  // It applies, and nothing answers it.
  | stands
  // It doesn't apply, because this premise isn't concluded.
  | lacks(Statement)
  // What it argues against is certain.
  | overridden
  // This rule applies, argues the opposite, and is declared to beat it.
  | beaten_by(Frozen<Rule>)
  // Only an objection beats it, so it establishes nothing, but still counts against the other side.
  | blocked_by(Frozen<Rule>)
  // Nothing answers it, but this premise is caught in a dispute that hangs on its own outcome.
  | hangs_on(Statement)

pub fn explain(
  theory: Theory,
  facts: Set<Statement>,
  marks: Marks,
  statement: Statement,
) -> Explanation {
  proved require meets_standards(theory, marks) and has_all_certainties(theory, facts, marks)
  proved require certainties_are_founded(theory, facts, marks)
  claim result.statement == statement and result.status == rightful_status(theory, marks, statement)
  claim is_true_for(theory, facts, marks, statement, result.arguments_for)
  claim is_true_against(theory, facts, marks, statement, result.arguments_against)
  claim are_all_answered(marks, statement, result.arguments_against)

  opposite = statement.opposite()
  var against = report(theory, marks, opposite, theory.rules_for(opposite))
  if facts.has(opposite) { against.insert(0, :fact) }

  Explanation {
    statement,
    status: status_of(theory, marks, statement),
    arguments_for: arguments_for(theory, facts, marks, statement),
    arguments_against: against,
  }
}

fn arguments_for(
  theory: Theory,
  facts: Set<Statement>,
  marks: Marks,
  statement: Statement,
) -> List<Argument> {
  proved require meets_standards(theory, marks) and has_all_certainties(theory, facts, marks)
  proved require certainties_are_founded(theory, facts, marks)
  claim is_true_for(theory, facts, marks, statement, result)
  claim never panics

  if facts.has(statement) { return [:fact] }
  if is_concluded(marks, statement) {
    proof has_an_argument(theory, facts, marks, statement)
    id = establishing_rule(theory, marks, statement) else never
    return [:rule(theory.rules[id], :stands)]
  }

  ids = theory.rules_for(statement).filter(id => theory.rules[id].kind != :objection)
  report(theory, marks, statement, ids)
}

fn establishing_rule(theory: Theory, marks: Marks, statement: Statement) -> Size? {
  proved require meets_standards(theory, marks) and strict_rules_hold(theory, marks)
  claim if result is some(id) { establishes(theory, marks, id, statement) }
  claim (result is not none) == is_established(theory, marks, statement)

  step = try step_of(marks, statement)
  rivals = applying(theory, marks, statement.opposite())
  for at, id in theory.rules_for(statement) {
    invariant every done in 0..at {
      not establishes(theory, marks, theory.rules_for(statement)[done], statement)
    }

    rule = theory.rules[id]
    is_enough = if is_certain(marks, statement) {
      is_conclusive(marks, rule)
    } else {
      rule.kind != :objection and not theory.is_beaten(id, rivals)
    }

    prove is_unbeaten(theory, marks, id) == not theory.is_beaten(id, rivals)

    if is_enough and applies_before(marks, rule, step) { return id }
  }

  none
}

// For some of a theory's blocs, one rule that speaks for it, for outcomes to share.
type Rivals = Map<Size, Frozen<Rule>>

// For each bloc on a statement's side, a rule that can be named as beating one against it.
fn able_to_answer(theory: Theory, marks: Marks, statement: Statement) -> Rivals {
  claim are_able_to_answer(theory, marks, statement, result)

  ids = theory.rules_for(statement)
  var rivals = Rivals()
  rivals.reserve(ids.size)
  for at, id in ids {
    invariant speak_for_blocs(theory, marks, rivals)
    invariant every done in 0..at { is_spoken_for(theory, marks, ids[done], rivals) }

    blocs = theory.blocs.joined[id]
    if blocs.is_empty() or not can_answer(marks, theory.rules[id]) { continue }
    shared = Frozen.of(theory.rules[id])
    spec before = rivals
    for next, bloc in blocs {
      invariant every each: Size {
        rivals.has(each) == (before.has(each) or blocs[..next].has(each))
      }

      _ = rivals.get_or_insert(bloc, shared)
    }
  }

  rivals
}

// If a rule's conclusion holds, its defense mustn't rest on that conclusion.
fn can_answer(marks: Marks, rule: Rule) -> Bool {
  match step_of(marks, rule.conclusion) {
    some(step) => applies_before(marks, rule, step)
    none => applies(marks, rule)
  }
}

spec fn are_able_to_answer(
  theory: Theory,
  marks: Marks,
  statement: Statement,
  rivals: Rivals,
) -> Bool {
  speak_for_blocs(theory, marks, rivals) and every id, rule in theory.rules {
    if rule.conclusion == statement { is_spoken_for(theory, marks, id, rivals) }
  }
}

// Each rival can answer, and is in the bloc that it's under.
spec fn speak_for_blocs(theory: Theory, marks: Marks, rivals: Rivals) -> Bool {
  every bloc: Size {
    if rivals.get(bloc) is some(shared) {
      any id, rule in theory.rules {
        rule == shared.value and can_answer(marks, rule) and theory.blocs.joined[id].has(bloc)
      }
    }
  }
}

// If this rule can answer, each of its blocs has a rival.
spec fn is_spoken_for(theory: Theory, marks: Marks, id: Int, rivals: Rivals) -> Bool {
  if theory.rules.get(id) is some(rule) and can_answer(marks, rule) {
    every bloc in theory.blocs.joined[id] { rivals.has(bloc) }
  }
}

// Says what became of each of these rules, which all take one side.
fn report(theory: Theory, marks: Marks, side: Statement, ids: [Size]) -> List<Argument> {
  proved require meets_standards(theory, marks) and strict_rules_hold(theory, marks)
  proved require every id in ids {
    id < theory.rules.size and theory.rules[id].conclusion == side
  }

  claim reports_on(theory, marks, ids, result)
  claim are_all_answered(marks, side.opposite(), result)

  if ids.is_empty() { return [] }
  rivals = able_to_answer(theory, marks, side.opposite())
  ids.map(id => argument(theory, marks, id, rivals))
}

fn argument(theory: Theory, marks: Marks, id: Size, rivals: Rivals) -> Argument {
  proved require id < theory.rules.size
    and meets_standards(theory, marks)
    and strict_rules_hold(theory, marks)
  spec opposed = theory.rules[id].conclusion.opposite()
  proved require are_able_to_answer(theory, marks, opposed, rivals)
  claim is_report_on(theory, marks, id, result)
  claim if step_of(marks, opposed) is some(step)
      and not is_concluded(marks, theory.rules[id].conclusion) {
    is_answered(marks, result, step)
  }

  :rule(theory.rules[id], outcome(theory, marks, id, rivals))
}

fn outcome(theory: Theory, marks: Marks, id: Size, rivals: Rivals) -> Outcome {
  proved require id < theory.rules.size
    and meets_standards(theory, marks)
    and strict_rules_hold(theory, marks)
  spec opposed = theory.rules[id].conclusion.opposite()
  proved require are_able_to_answer(theory, marks, opposed, rivals)
  claim is_true_outcome(theory, marks, id, result)
  claim if step_of(marks, opposed) is some(step)
      and not is_concluded(marks, theory.rules[id].conclusion) {
    is_answered(marks, :rule(theory.rules[id], result), step)
  }

  rule = theory.rules[id]
  prove every each in theory.beaten_by[id] { theory.rules[each].conclusion == opposed }
  if rule.premises.first_where(premise => not marks.has(premise)) is some(ruled_out) {
    return :lacks(ruled_out)
  }

  if is_conclusive(marks, rule) { return :stands }
  if is_certain(marks, rule.conclusion.opposite()) { return :overridden }
  if not is_certain(marks, rule.conclusion) and defeat(theory, marks, id, rivals) is some(lost) {
    return lost
  }

  // If the other side were presumed, a rule that can answer would have beaten this one.
  prove if marks.get(opposed) is some(:presumed(_)) {
    any each in theory.beaten_by[id] {
      can_answer(marks, theory.rules[each]) and theory.rules[each].kind != :objection
    }
  }

  prove not is_concluded(marks, opposed)
  prove every each in theory.beaten_by[id] {
    can_answer(marks, theory.rules[each]) == is_met(marks, theory.rules[each])
  }

  match rule.premises.first_where(premise => not is_concluded(marks, premise)) {
    some(undecided) => :hangs_on(undecided)
    none => :stands
  }
}

// Whether a rule makes its conclusion certain, so that nothing can answer it.
fn is_conclusive(marks: Marks, rule: Rule) -> Bool {
  rule.kind == :strict and rule.premises.all(premise => is_certain(marks, premise))
}

// Looks among the rivals for a rule that beats this one, and failing that, for an objection.
fn defeat(theory: Theory, marks: Marks, id: Size, rivals: Rivals) -> Outcome? {
  proved require id < theory.rules.size
    and are_able_to_answer(theory, marks, theory.rules[id].conclusion.opposite(), rivals)
  spec is_objection = theory.rules[id].kind == :objection
  spec no_rule_answers = every each in theory.beaten_by[id] {
    not can_answer(marks, theory.rules[each]) or theory.rules[each].kind == :objection
  }

  claim match result {
    some(:beaten_by(winner)) => winner.kind != :objection and answers(theory, marks, winner, id)
    some(:blocked_by(winner)) =>
      not is_objection and no_rule_answers and answers(theory, marks, winner, id)
    some(_) => false
    none => no_rule_answers
      and (is_objection
        or every each in theory.beaten_by[id] { not can_answer(marks, theory.rules[each]) })
  }

  prove every each in theory.beaten_by[id] {
    if can_answer(marks, theory.rules[each]) {
      any bloc in theory.blocs.over[id] {
        rivals.get(bloc) is some(rival) and rival.kind == theory.rules[each].kind
      }
    }
  }

  prove every bloc in theory.blocs.over[id] {
    if rivals.get(bloc) is some(rival) { answers(theory, marks, rival, id) }
  }

  winners = theory.blocs.over[id].filter(each => rivals.has(each))
  if winners.first_where(each => rivals[each].kind != :objection) is some(winner) {
    return :beaten_by(rivals[winner])
  }

  if theory.rules[id].kind == :objection { return none }
  :blocked_by(rivals[try winners.first()])
}

spec fn answers(theory: Theory, marks: Marks, winner: Rule, loser: Int) -> Bool {
  0 <= loser < theory.rules.size and any each in theory.beaten_by[loser] {
    theory.rules[each] == winner and can_answer(marks, theory.rules[each])
  }
}

fn remark(argument: Argument) -> Remark? {
  :rule(rule, result) = argument else return none
  match result {
    :stands => remarks.stands(rule)
    :lacks(premise) => remarks.lacks(rule, premise)
    :overridden => remarks.overridden(rule)
    :beaten_by(winner) => remarks.beaten_by(rule, winner.value)
    :blocked_by(winner) => remarks.blocked_by(rule, winner.value)
    :hangs_on(premise) => remarks.hangs_on(rule, premise)
  }
}

// The statements whose own explanations this one relies on.
pub fn Explanation.relies_on(self) -> List<Statement> {
  remarks.relied_on(@arguments_for, @arguments_against, remark)
}

pub Explanation is Shown {
  fn text(self) -> Text {
    remarks.lay_out(@statement, @status, @arguments_for, @arguments_against)
  }
}

pub Argument is Shown {
  fn text(self) -> Text { remarks.describe(remark(self)) }
}
