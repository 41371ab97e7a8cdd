// Draws conclusions from strict rules, usual rules and objections, by defeasible logic.
//
// Build a Rulebook once, and call `conclude` with the facts of each case. A statement is given as
// text, such as "flies", and "not flies" is its opposite.

pub module

import graph

import ./logic/caution
import ./logic/explain
import ./logic/laws
import ./logic/marks { Marks, is_certain, is_concluded }
import ./logic/order
import ./logic/pattern { Pattern, words_by_name }
import ./logic/presume
import ./logic/rules { statements }
import ./logic/standards
import ./logic/status { rightful_status, status_of }
import ./logic/strict
import ./logic/theory { Theory }
import ./logic/truth

pub type Statement = rules.Statement
pub type Kind = rules.Kind
pub type Rule = rules.Rule
pub type Priority = rules.Priority
pub type Invalid = theory.Invalid
pub type Status = status.Status
pub type Explanation = explain.Explanation
pub type Argument = explain.Argument
pub type Outcome = explain.Outcome

// The facts and strict rules make each of these statements certain, and its opposite too.
pub data Conflict { statements: List<Statement> }

Conflict is Shown {
  fn text(self) -> Text {
    pairs = @statements.map(statement => "\"{statement}\" and \"{statement.opposite()}\"")
    "the facts and strict rules give both {pairs.join(", and both ")}"
  }
}

// Rules and priorities that have been checked. It's cheap to copy.
pub type Rulebook { theory: Frozen<Theory> }

pub fn Rulebook.new(rules: [Rule], priorities: [Priority] = []) -> Rulebook fails Invalid {
  claim if succeeds { result.theory.value.follows(rules, priorities) }
  claim if succeeds { theory.are_well_named(rules, priorities) }
  claim if fails problem { theory.is_true_of_names(problem, rules, priorities) }

  Rulebook { theory: Frozen.of(Theory(rules, priorities)) }
}

internal fn Rulebook.of_theory(take theory: Theory) -> Rulebook {
  Rulebook { theory: Frozen.of(theory) }
}

// Draws every conclusion that follows from these facts.
pub fn Rulebook.conclude(self, facts: [Str]) -> Conclusions fails Conflict {
  claim if succeeds { result.is_about(self, facts) }

  // A statement and its opposite are never both concluded.
  claim if succeeds {
    every statement: Statement {
      not (is_concluded(result.marks, statement)
        and is_concluded(result.marks, statement.opposite()))
    }
  }

  claim fails == not @conclude_despite_conflicts(facts).conflicts().is_empty()
  claim if fails Conflict(conflict) {
    conflict.statements == @conclude_despite_conflicts(facts).conflicts()
  }

  conclusions = @conclude_despite_conflicts(facts)
  conflicts = conclusions.conflicts()
  if not conflicts.is_empty() { fail Conflict { statements: conflicts } }
  conclusions
}

// Like `conclude`, but both sides of a conflict are certain, and rules that need either one apply.
// Use it to find out where a conflict came from.
pub fn Rulebook.conclude_despite_conflicts(self, facts: [Str]) -> Conclusions {
  claim result.is_about(self, facts)
  claim terminates

  given = Set.of(statements(facts))
  var found = strict.certainties(@theory.value, given)
  presume.add_presumptions(@theory.value, edit found)
  Conclusions { theory: @theory, facts: given, marks: found }
}

// What follows in one case.
pub type Conclusions { theory: Frozen<Theory>, facts: Set<Statement>, marks: Marks }
  // A statement is certain exactly when the facts and strict rules lead to it.
  claim strict.has_all_certainties(@theory.value, @facts, @marks)
  claim strict.certainties_are_founded(@theory.value, @facts, @marks)
  // A presumed statement has an argument, and an answer to every argument against it.
  claim standards.presumptions_are_won(@theory.value, @marks)
  // A rule is only dismissed for a premise that has lost its own case.
  claim standards.ruled_out_are_lost(@theory.value, @marks)
  // Nothing is left undecided that could be decided.
  claim standards.undecided_are_open(@theory.value, @marks)
  // A dispute that could go either way is left open.
  claim caution.conclusions_are_forced(@theory.value, @marks)

internal fn Conclusions.found(self) -> read Marks { @marks }

internal fn Conclusions.book(self) -> read Theory { @theory.value }

internal fn Conclusions.given(self) -> read Set<Statement> { @facts }

spec fn Conclusions.is_about(self, rulebook: Rulebook, facts: [Str]) -> Bool {
  identical(@theory, rulebook.theory) and @has_facts(facts)
}

internal spec fn Conclusions.has_facts(self, facts: [Str]) -> Bool {
  every statement: Statement { @facts.has(statement) == statements(facts).has(statement) }
}

internal spec fn Conclusions.rightful_status(self, statement: Statement) -> Status {
  rightful_status(@theory.value, @marks, statement)
}

// A statement that no fact or rule mentions is unsupported.
pub fn Conclusions.status(self, statement: Str) -> Status {
  claim (result == :certain) == is_certain(@marks, Statement(statement))
  claim (result is :certain | :presumed) == is_concluded(@marks, Statement(statement))
  claim result == @rightful_status(Statement(statement))
  claim never panics
  claim terminates

  status_of(@theory.value, @marks, Statement(statement))
}

// Gives the status of each statement that a fact or a rule mentions, and of its opposite, in the
// order that they're first mentioned.
pub fn Conclusions.statuses(self) -> Map<Statement, Status> {
  claim every statement, given in result { given == @rightful_status(statement) }
  claim every fact in @facts { has_both_sides(result, fact) }
  claim every rule in @theory.rules {
    has_both_sides(result, rule.conclusion)
      and every premise in rule.premises { has_both_sides(result, premise) }
  }

  mentioned = @facts.keys() + @theory.rules.flat_map(rule => rule.premises + [rule.conclusion])
  var all = Map<Statement, Status>()
  for at, statement in mentioned {
    invariant every each: Statement { all.has(each) == all.has(each.opposite()) }
    invariant every done in 0..at { all.has(mentioned[done]) }

    if all.has(statement) { continue }
    plain = Statement { subject: statement.subject, is_denied: false }
    for side in [plain, plain.opposite()] { all[side] = status_of(@theory.value, @marks, side) }
  }

  all
}

spec fn has_both_sides(statuses: Map<Statement, Status>, statement: Statement) -> Bool {
  statuses.has(statement) and statuses.has(statement.opposite())
}

// A statement that fits a pattern, and the word that each of the pattern's variables stands for.
pub data Found { statement: Statement, status: Status, words: Map<Text, Text> }

// Finds each statement that fits a pattern, such as "avoid ?drug for ?patient", and isn't
// unsupported. They're sorted by the bytes of their text. Only a denial finds denials.
pub fn Conclusions.search(self, pattern: Str) -> List<Found> {
  claim every found in result {
    found.status == @rightful_status(found.statement) and found.status != :unsupported
  }

  claim every found in result { found.statement.is_denied == Statement(pattern).is_denied }

  var variables = Set<Text>()
  wanted = Pattern(Statement(pattern), edit variables)

  // They're all on one side, so their subjects are in the same order as their texts.
  fitting = @argued(wanted, variables).into_list().sorted_by(statement => statement.subject[..])
  fitting.filter_map(statement => {
    status = status_of(@theory.value, @marks, statement)
    if status == :unsupported { return none }
    binding = wanted.fit(statement, variables) else panic("it was found to fit")
    Found { statement, status, words: words_by_name(variables, binding) }
  })
}

// The facts and the rules' conclusions that fit a pattern.
fn Conclusions.argued(self, wanted: Pattern, variables: Set<Text>) -> Set<Statement> {
  claim every statement in result { wanted.fits(statement, variables) }

  // Nothing is missed that fits and isn't unsupported.
  claim every statement: Statement {
    if wanted.fits(statement, variables) and @rightful_status(statement) != :unsupported {
      result.has(statement)
    }
  }

  var fitting = Set<Statement>()
  for fact in @facts {
    if wanted.fit(fact, variables) is not none { fitting.add(fact) }
  }

  for id, rule in @theory.rules {
    invariant every statement in fitting { wanted.fits(statement, variables) }
    invariant every fact in @facts {
      if wanted.fits(fact, variables) { fitting.has(fact) }
    }

    invariant every done in @theory.rules[..id] {
      if wanted.fits(done.conclusion, variables) { fitting.has(done.conclusion) }
    }

    if wanted.fit(rule.conclusion, variables) is not none { fitting.add(rule.conclusion) }
  }

  fitting
}

// Gives the argument for a statement, and what became of every argument against it.
pub fn Conclusions.explain(self, statement: Str) -> Explanation {
  claim result.statement == Statement(statement) and @is_true(result)
  claim never panics
  claim terminates

  @explanation(Statement(statement))
}

// Explains a statement, then those that its explanation relies on, and so on, each of them once.
pub fn Conclusions.explain_fully(self, statement: Str) -> List<Explanation> {
  claim every explanation in result { @is_true(explanation) }
  claim any explanation in result { explanation.statement == Statement(statement) }

  needed = graph.reachable([Statement(statement)], each => @explanation(each).relies_on())
  needed.map(each => @explanation(each))
}

fn Conclusions.explanation(self, take statement: Statement) -> Explanation {
  claim result.statement == statement and @is_true(result)

  explain.explain(@theory.value, @facts, @marks, statement)
}

spec fn Conclusions.is_true(self, explanation: Explanation) -> Bool {
  Explanation { statement, arguments_for, arguments_against, .. } = explanation
  explanation.status == @rightful_status(statement)
    and truth.is_true_for(@theory.value, @facts, @marks, statement, arguments_for)
    and truth.is_true_against(@theory.value, @facts, @marks, statement, arguments_against)
    and truth.are_all_answered(@marks, statement, arguments_against)
}

// Returns the side without "not" of each pair of opposites that are both certain.
pub fn Conclusions.conflicts(self) -> List<Statement> {
  claim every statement: Statement {
    result.has(statement)
      == (not statement.is_denied
        and is_certain(@marks, statement)
        and is_certain(@marks, statement.opposite()))
  }

  claim every at, statement in result { not result[..at].has(statement) }

  // Whenever a statement and its opposite are both concluded, that's reported.
  claim every statement: Statement {
    if is_concluded(@marks, statement) and is_concluded(@marks, statement.opposite()) {
      result.has(statement) or result.has(statement.opposite())
    }
  } by {
    laws.never_both(@theory.value, @marks, statement)
  }

  @marks.keys().filter(statement => {
    not statement.is_denied
      and is_certain(@marks, statement)
      and is_certain(@marks, statement.opposite())
  })
}

// Objections and circular support establish nothing.
pub proof fn groundless_is_never_concluded(conclusions: Conclusions, circle: [Statement]) {
  require laws.is_groundless(conclusions.theory.value, conclusions.facts, circle)
  claim every statement in circle { not is_concluded(conclusions.marks, statement) } by {
    laws.never_groundless(
      conclusions.theory.value, conclusions.facts, conclusions.marks, circle, statement,
    )
  }
}

// If two arguments clash, and nothing that applies is declared to beat either, then only a
// certainty settles it.
pub proof fn unsettled_clash_is_disputed(conclusions: Conclusions, one: Size, other: Size) {
  spec book = conclusions.theory.value
  spec found = conclusions.marks

  require one < book.rules.size, other < book.rules.size

  spec statement = book.rules[one].conclusion

  require book.rules[other].conclusion == statement.opposite()
  require standards.is_argument(found, book.rules[one]), standards.is_unbeaten(book, found, one)
  require standards.is_argument(found, book.rules[other]), standards.is_unbeaten(book, found, other)
  require not is_certain(found, statement), not is_certain(found, statement.opposite())

  claim conclusions.rightful_status(statement) == :disputed
  claim conclusions.rightful_status(statement.opposite()) == :disputed

  laws.loser_has_no_unbeaten_argument(book, found, statement)
  laws.loser_has_no_unbeaten_argument(book, found, statement.opposite())
}

// It doesn't matter in which order the rules, their premises, the priorities and the facts are
// given.
pub proof fn order_does_not_matter(
  a: Conclusions,
  a_priorities: [Priority],
  b: Conclusions,
  b_priorities: [Priority],
  statement: Statement,
) {
  spec (first, second) = (a.theory.value, b.theory.value)

  require first.follows(first.rules, a_priorities), second.follows(second.rules, b_priorities)
  require order.are_among(first.rules, second.rules), order.are_among(second.rules, first.rules)
  require every priority: Priority { a_priorities.has(priority) == b_priorities.has(priority) }
  require every fact: Statement { a.facts.has(fact) == b.facts.has(fact) }

  claim a.rightful_status(statement) == b.rightful_status(statement)

  order.same_priorities_keep_winners(first, a_priorities, second, b_priorities)
  order.same_priorities_keep_winners(second, b_priorities, first, a_priorities)
  prove every each: Statement { is_certain(a.marks, each) == is_certain(b.marks, each) } by {
    order.certainty_carries_over(first, second, a.facts, a.marks, b.marks, each)
    order.certainty_carries_over(second, first, b.facts, b.marks, a.marks, each)
  }

  order.statuses_agree(first, second, a.marks, b.marks, statement)
}
