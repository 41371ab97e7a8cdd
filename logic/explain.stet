// Says why a statement has its status, in a rulebook without variables.

import ./fates { Fate, able_to_answer, as_outcome, fate_of, support_of }
import ./marks { Marks }
import ./remarks { Remark }
import ./rules { Rule, Statement }
import ./standards { meets_standards }
import ./status { Status, rightful_status, status_of }
import ./strict { certainties_are_founded, has_all_certainties, strict_rules_hold }
import ./theory { Theory }
import ./truth { are_all_answered, is_true_against, is_true_for, reports_on }

pub data Explanation {
  statement: Statement,
  status: Status,
  // For a certain or presumed statement, the one argument that establishes it. For any other, every
  // rule that argues for it. An objection is never listed here.
  arguments_for: List<Argument>,
  // The opposite statement if that's a fact, and then every rule and objection against this one.
  arguments_against: List<Argument>,
}

pub type Argument = fact | rule(Rule, Outcome)

// What became of a rule. A winner is shared, since one long rule may beat many others.
pub type Outcome =
  // It applies, and nothing answers it.
  | stands
  // It doesn't apply, because this premise isn't concluded.
  | lacks(Statement)
  // What it argues against is certain.
  | overridden
  // This rule applies, argues the opposite, and is declared to beat it.
  | beaten_by(Frozen<Rule>)
  // Only an objection beats it, so it establishes nothing, but still counts against the other side.
  | blocked_by(Frozen<Rule>)
  // Nothing answers it, but this premise is caught in a dispute that hangs on its own outcome.
  | hangs_on(Statement)

pub fn explain(
  theory: Theory,
  facts: Set<Statement>,
  marks: Marks,
  take statement: Statement,
) -> Explanation {
  proved require meets_standards(theory, marks) and has_all_certainties(theory, facts, marks)
  proved require certainties_are_founded(theory, facts, marks)
  claim result.statement == statement and result.status == rightful_status(theory, marks, statement)
  claim is_true_for(theory, facts, marks, statement, result.arguments_for)
  claim is_true_against(theory, facts, marks, statement, result.arguments_against)
  claim are_all_answered(marks, statement, result.arguments_against)

  opposite = statement.opposite()
  arguments_for: List<Argument> = match support_of(theory, facts, marks, statement) {
    :fact => [:fact]
    :established_by(id) => [:rule(theory.rules[id], :stands)]
    :unconcluded(ids) => report(theory, marks, opposite, ids)
  }

  var against = report(theory, marks, statement, theory.rules_for(opposite))
  if facts.has(opposite) { against.insert(0, :fact) }
  status = status_of(theory, marks, statement)
  Explanation { statement, status, arguments_for, arguments_against: against }
}

// Says what became of each of these rules, which are all against one statement.
fn report(theory: Theory, marks: Marks, opposed: Statement, ids: [Size]) -> List<Argument> {
  proved require meets_standards(theory, marks) and strict_rules_hold(theory, marks)
  proved require every id in ids {
    id < theory.rules.size and theory.rules[id].conclusion == opposed.opposite()
  }

  claim reports_on(theory, marks, ids, result)
  claim are_all_answered(marks, opposed, result)

  if ids.is_empty() { return [] }
  rivals = able_to_answer(theory, marks, opposed)
  var arguments = List<Argument>(), winners = Winners()
  arguments.reserve(ids.size)
  for id in ids {
    fate = fate_of(theory, marks, id, opposed, rivals)
    arguments.push(:rule(theory.rules[id], outcome(theory, fate, edit winners)))
  }

  arguments
}

// The rules that have been named as winners, by id, for outcomes to share.
type Winners = Map<Size, Frozen<Rule>>

spec fn are_shared_from(theory: Theory, winners: Winners) -> Bool {
  every id: Size {
    if winners.get(id) is some(shared) { theory.rules.get(id) == shared.value }
  }
}

fn outcome(theory: Theory, take fate: Fate, edit winners: Winners) -> Outcome {
  proved require fate.is_about(theory) and are_shared_from(theory, winners)
  claim result == as_outcome(theory, fate) and are_shared_from(theory, winners)

  match take fate {
    :stands => :stands
    :lacks(premise) => :lacks(premise)
    :overridden => :overridden
    :beaten_by(id) => :beaten_by(winner(theory, id, edit winners))
    :blocked_by(id) => :blocked_by(winner(theory, id, edit winners))
    :hangs_on(premise) => :hangs_on(premise)
  }
}

fn winner(theory: Theory, id: Size, edit winners: Winners) -> Frozen<Rule> {
  proved require id < theory.rules.size and are_shared_from(theory, winners)
  claim result.value == theory.rules[id] and are_shared_from(theory, winners)

  winners.get_or_insert_by(id, () => Frozen.of(theory.rules[id]))
}

fn remark_on(argument: Argument) -> Remark? {
  :rule(rule, result) = argument else return none
  match result {
    :stands => remarks.stands(rule)
    :lacks(premise) => remarks.lacks(rule, premise)
    :overridden => remarks.overridden(rule)
    :beaten_by(winner) => remarks.beaten_by(rule, winner.value)
    :blocked_by(winner) => remarks.blocked_by(rule, winner.value)
    :hangs_on(premise) => remarks.hangs_on(rule, premise)
  }
}

// The statements whose own explanations this one relies on.
pub fn Explanation.relies_on(self) -> List<Statement> {
  remarks.relied_on(@arguments_for, @arguments_against, remark_on)
}

pub Explanation is Shown {
  fn text(self) -> Text {
    remarks.lay_out(@statement, @status, @arguments_for, @arguments_against)
  }
}

pub Argument is Shown {
  fn text(self) -> Text { remarks.describe(remark_on(self)) }
}
