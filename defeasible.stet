// Draws conclusions from strict rules, usual rules and objections, by defeasible logic.

pub module

import ./logic/rules

pub type Statement = rules.Statement
pub type Kind = rules.Kind
pub type Rule = rules.Rule
pub type Priority = rules.Priority
