// Rulebooks whose rules have variables, as in "if ?x is a bird, usually ?x flies".
//
// A variable is a word made of "?" and ASCII letters or digits. It stands for any one word except
// "not", and each way of filling in a rule's variables is a copy of that rule, unless it gives the
// same word to two that must differ.
//
// These are types of their own, since a new field, case or failure in those of defeasible.stet
// would break the programs that use them.

pub module

import graph

import ./defeasible
import ./logic/copies { Origin, is_written_out, word_in, write_out }
import ./logic/explain_copies { Copies }
import ./logic/marks { is_concluded }
import ./logic/reach { break_no_pair, copies_in_reach }
import ./logic/rules { statements }
import ./logic/templates { Templates, are_well_spelled, have_pairs }

pub type Statement = defeasible.Statement
pub type Kind = defeasible.Kind
pub type Rule = defeasible.Rule
pub type Invalid = defeasible.Invalid
pub type Priority = templates.Priority
pub type MustDiffer = templates.MustDiffer
pub type InvalidVariable = templates.InvalidVariable
pub type Conflict = defeasible.Conflict
pub type TooManyCopies = reach.TooManyCopies
pub type Status = defeasible.Status
pub type Found = defeasible.Found
pub type Explanation = explain_copies.Explanation
pub type Argument = explain_copies.Argument
pub type RuleCopy = explain_copies.RuleCopy
pub type Outcome = explain_copies.Outcome

// The most copies of rules with variables that may be in reach in one case.
pub const max_copies = 1_000_000

// Rules and priorities that have been checked. It's cheap to copy.
pub type Rulebook { templates: Frozen<Templates> }

pub fn Rulebook.new(
  rules: [Rule],
  priorities: [Priority] = [],
  differ: [MustDiffer] = [],
) -> Rulebook fails Invalid | InvalidVariable {
  claim if succeeds { result.templates.value.follows(rules, priorities) }
  claim if succeeds { have_pairs(result.templates.all, differ) }
  claim if succeeds { are_well_spelled(rules) }
  claim if fails InvalidVariable.mistyped(_, _) { not are_well_spelled(rules) }

  Rulebook { templates: Frozen.of(Templates(rules, priorities, differ)) }
}

// Draws every conclusion that follows from these facts, in which "?x" is plain text.
pub fn Rulebook.conclude(self, facts: [Str]) -> Conclusions fails Conflict | TooManyCopies {
  claim if succeeds { result.is_about(self, facts) }

  // A statement and its opposite are never both concluded.
  claim if succeeds {
    every statement: Statement {
      not (is_concluded(result.plain.found(), statement)
        and is_concluded(result.plain.found(), statement.opposite()))
    }
  }

  claim if fails Conflict(conflict) {
    not conflict.statements.is_empty()
      and conflict.statements == @conclude_despite_conflicts(facts).conflicts()
  }

  conclusions = @conclude_despite_conflicts(facts)
  conflicts = conclusions.conflicts()
  if not conflicts.is_empty() { fail Conflict { statements: conflicts } }
  conclusions
}

// Like `conclude`, but both sides of a conflict are certain, and rules that need either one apply.
pub fn Rulebook.conclude_despite_conflicts(self, facts: [Str]) -> Conclusions fails TooManyCopies {
  claim if succeeds { result.is_about(self, facts) }

  origins = copies_in_reach(@templates.value, statements(facts), max_copies)
  written_out = defeasible.Rulebook.of_theory(write_out(@templates.value, origins))
  Conclusions {
    templates: @templates,
    origins,
    plain: written_out.conclude_despite_conflicts(facts),
  }
}

// What follows in one case.
pub type Conclusions {
  templates: Frozen<Templates>,
  // The copies in reach and the rules without variables, and what follows from them.
  origins: List<Origin>,
  plain: defeasible.Conclusions,
}
  claim is_written_out(@templates.value, @origins, @plain.book())
  claim break_no_pair(@templates.value, @origins)

spec fn Conclusions.is_about(self, rulebook: Rulebook, facts: [Str]) -> Bool {
  identical(@templates, rulebook.templates) and @plain.has_facts(facts)
}

// The statement is plain text, even if it has a word such as "?x".
pub fn Conclusions.status(self, statement: Str) -> Status {
  claim result == @plain.rightful_status(Statement(statement))

  @plain.status(statement)
}

// Gives the status of both sides of whatever is mentioned by a fact, a rule without variables or a
// copy in reach.
pub fn Conclusions.statuses(self) -> Map<Statement, Status> {
  claim every statement, given in result { given == @plain.rightful_status(statement) }

  @plain.statuses()
}

// Finds each statement that fits a pattern, such as "avoid ?drug for ?patient", and isn't
// unsupported. They're sorted by the bytes of their text. Only a denial finds denials.
pub fn Conclusions.search(self, pattern: Str) -> List<Found> { @plain.search(pattern) }

// Gives the argument for a statement, and what became of every argument against it.
pub fn Conclusions.explain(self, statement: Str) -> Explanation {
  copies = Copies {
    templates: @templates.value,
    origins: @origins,
    theory: @plain.book(),
    facts: @plain.given(),
    marks: @plain.found(),
  }

  copies.explain(Statement(statement))
}

// Explains a statement, then those that its explanation relies on, and so on, each of them once.
pub fn Conclusions.explain_fully(self, statement: Str) -> List<Explanation> {
  needed = graph.reachable([Statement(statement)], each => @explain("{each}").relies_on())
  needed.map(each => @explain("{each}"))
}

// Returns the side without "not" of each pair of opposites that are both certain.
pub fn Conclusions.conflicts(self) -> List<Statement> { @plain.conflicts() }

// No copy of a rule gives the same word to two variables that were said to differ in it.
pub proof fn paired_variables_differ(
  conclusions: Conclusions,
  differ: [MustDiffer],
  pair: MustDiffer,
) {
  spec book = conclusions.templates.value

  require have_pairs(book.all, differ), differ.has(pair)

  claim every origin in conclusions.origins {
    if book.all[origin.template].rule.name == pair.rule
        and word_in(book, origin, pair.one) is some(word) {
      word_in(book, origin, pair.other) != word
    }
  } by {
    template = book.all[origin.template]
    if template.rule.name == pair.rule
        and template.variables.position(pair.one) is some(one)
        and template.variables.position(pair.other) is some(other) {
      prove template.differ.has((Size(min(one, other)), Size(max(one, other))))
    }
  }
}
