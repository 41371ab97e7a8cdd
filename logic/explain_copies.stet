// Says why a statement has its status, in terms of the copies and the rules that they came from.

import ./copies { Origin }
import ./fates { Fate, able_to_answer, fate_of, support_of }
import ./marks { Marks }
import ./pattern { Binding, words_by_name }
import ./remarks { Remark }
import ./rules { Rule, Statement }
import ./standards { meets_standards }
import ./status { Status, status_of }
import ./strict { certainties_are_founded, has_all_certainties }
import ./templates { Template, Templates }
import ./theory { Theory }

// A rule that's filled in, under its own name, and the word that each of its variables stands for.
// If no copy applies, a variable may have no word, and is then left as it was written.
pub data RuleCopy { rule: Rule, words: Map<Text, Text> }

pub data Explanation {
  statement: Statement,
  status: Status,
  // For a certain or presumed statement, the one argument that establishes it. For any other, each
  // copy in reach that argues for it, and each rule that fits but has none. No objection is here.
  arguments_for: List<Argument>,
  // The opposite statement if that's a fact, and then the same for the rules and objections
  // against.
  arguments_against: List<Argument>,
}

pub type Argument = fact | rule(RuleCopy, Outcome)

// What became of a copy. All but the last mean what they do in explain.stet.
pub type Outcome =
  | stands
  | lacks(Statement)
  | overridden
  | beaten_by(Frozen<RuleCopy>)
  | blocked_by(Frozen<RuleCopy>)
  | hangs_on(Statement)
  // The statement leaves some of the rule's variables open, and no words for them are in reach. Or
  // no premise is lacking, but the statement gives one word to two variables that must differ.
  | no_copy_applies

// One case's copies, and what was concluded from them. The theory has a rule for each origin, so a
// rule's id is its origin's position.
pub data Copies {
  templates: read Templates,
  origins: [Origin],
  theory: read Theory,
  facts: read Set<Statement>,
  marks: read Marks,
}

// The marks are what follows from the theory and the facts.
pub spec fn Copies.are_settled(self) -> Bool {
  meets_standards(@theory, @marks)
    and has_all_certainties(@theory, @facts, @marks)
    and certainties_are_founded(@theory, @facts, @marks)
}

pub fn Copies.explain(self, statement: Statement) -> Explanation {
  proved require @are_settled()

  arguments_for: List<Argument> = match support_of(@theory, @facts, @marks, statement) {
    :fact => [:fact]
    :established_by(id) => [:rule(@rule_copy(id), :stands)]
    :unconcluded(ids) => {
      fitting = @templates.fitting(statement)
      @report(statement, ids, fitting.filter(id => @templates.all[id].rule.kind != :objection))
    }
  }

  opposite = statement.opposite()
  var against = @report(opposite, @theory.rules_for(opposite), @templates.fitting(opposite))
  if @facts.has(opposite) { against.insert(0, :fact) }
  status = status_of(@theory, @marks, statement)
  Explanation { statement, status, arguments_for, arguments_against: against }
}

// Says what became of these copies, which all take one side, and of each of the fitting rules that
// has none among them.
fn Copies.report(self, side: Statement, ids: [Size], fitting: [Size]) -> List<Argument> {
  proved require @are_settled()
  proved require every id in ids {
    id < @theory.rules.size and @theory.rules[id].conclusion == side
  }

  var listed = List<(Size, RuleCopy, Outcome)>()
  if not ids.is_empty() {
    opposed = side.opposite()
    rivals = able_to_answer(@theory, @marks, opposed)
    var winners = Winners()
    for id in ids {
      fate = fate_of(@theory, @marks, id, opposed, rivals)
      listed.push((@origins[id].template, @rule_copy(id), @outcome(fate, edit winners)))
    }
  }

  in_reach = Set.of(listed.map(each => each.0))
  for id in fitting {
    if in_reach.has(id) { continue }
    (rule_copy, outcome) = @out_of_reach(@templates.all[id], side)
    listed.push((id, rule_copy, outcome))
  }

  listed.sort_by(each => (each.0, each.1.words.values()))
  var arguments = List<Argument>()
  for (_, rule_copy, outcome) in take listed { arguments.push(:rule(rule_copy, outcome)) }
  arguments
}

fn Copies.rule_copy(self, id: Size) -> RuleCopy {
  origin = @origins[id]
  copy_of(@templates.all[origin.template], origin.binding)
}

fn copy_of(template: Template, binding: Binding) -> RuleCopy {
  RuleCopy {
    rule: template.fill(template.rule.name, binding),
    words: words_by_name(template.variables, binding),
  }
}

// The copies that have been named as winners, by id, for outcomes to share.
type Winners = Map<Size, Frozen<RuleCopy>>

fn Copies.outcome(self, fate: Fate, edit winners: Winners) -> Outcome {
  match fate {
    :stands => :stands
    :lacks(premise) => :lacks(premise)
    :overridden => :overridden
    :beaten_by(winner) => :beaten_by(@winner(winner, edit winners))
    :blocked_by(winner) => :blocked_by(@winner(winner, edit winners))
    :hangs_on(premise) => :hangs_on(premise)
  }
}

fn Copies.winner(self, id: Size, edit winners: Winners) -> Frozen<RuleCopy> {
  winners.get_or_insert_by(id, () => Frozen.of(@rule_copy(id)))
}

// Fills in a rule as far as its statement allows, and says why it doesn't apply.
fn Copies.out_of_reach(self, template: Template, side: Statement) -> (RuleCopy, Outcome) {
  binding =
    template.conclusion.fit(side, template.variables) else panic("the rule was found to fit")
  rule_copy = copy_of(template, binding)
  if binding.has(none) { return (rule_copy, :no_copy_applies) }

  if rule_copy.rule.premises.first_where(premise => not @marks.has(premise)) is some(ruled_out) {
    return (rule_copy, :lacks(ruled_out))
  }

  if template.broken_pair(binding) is none {
    panic("a copy whose premises are all possible is in reach")
  }

  (rule_copy, :no_copy_applies)
}

fn remark_on(argument: Argument) -> Remark? {
  :rule(RuleCopy { rule, words: _ }, result) = argument else return none
  match result {
    :stands => remarks.stands(rule)
    :lacks(premise) => remarks.lacks(rule, premise)
    :overridden => remarks.overridden(rule)
    :beaten_by(winner) => remarks.beaten_by(rule, winner.rule, winner.words.values())
    :blocked_by(winner) => remarks.blocked_by(rule, winner.rule, winner.words.values())
    :hangs_on(premise) => remarks.hangs_on(rule, premise)
    :no_copy_applies => remarks.no_copy_applies(rule)
  }
}

// The statements whose own explanations this one relies on.
pub fn Explanation.relies_on(self) -> List<Statement> {
  remarks.relied_on(@arguments_for, @arguments_against, remark_on)
}

pub RuleCopy is Shown {
  fn text(self) -> Text { "{@rule}" }
}

pub Explanation is Shown {
  fn text(self) -> Text {
    remarks.lay_out(@statement, @status, @arguments_for, @arguments_against)
  }
}

pub Argument is Shown {
  fn text(self) -> Text { remarks.describe(remark_on(self)) }
}
