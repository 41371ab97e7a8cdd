// Rulebooks whose rules have variables, as in "if ?x is a bird, usually ?x flies".
//
// A variable is a word made of "?" and ASCII letters or digits. It stands for any one word except
// "not", and each way of filling in a rule's variables is a copy of that rule.
//
// These are types of their own, since a new field, case or failure in those of defeasible.stet
// would break the programs that use them.

pub module

import ./defeasible
import ./logic/templates { Templates }

pub type Statement = defeasible.Statement
pub type Kind = defeasible.Kind
pub type Rule = defeasible.Rule
pub type Invalid = defeasible.Invalid
pub type Priority = templates.Priority
pub type InvalidVariable = templates.InvalidVariable

// Rules and priorities that have been checked. It's cheap to copy.
pub type Rulebook { templates: Frozen<Templates> }

pub fn Rulebook.new(rules: [Rule], priorities: [Priority] = []) -> Rulebook
    fails Invalid | InvalidVariable {
  Rulebook { templates: Frozen.of(Templates(rules, priorities)) }
}
