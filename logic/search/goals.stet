// What one search looks for, and which statements each premise may use in it.

import ../pattern { Binding }
import ../templates { Template }
import ./reached { Reached }
import ./tables { IdRange, Span, Table }

// The copies of a rule in which `first_new` is the first premise that's met by a new statement.
// A copy with any new premise belongs to just one goal, so none is missed or found twice.
pub data Goal {
  template: read Template,
  // The statements that the rule hasn't been searched with yet. Those before them are old.
  new: IdRange,
  first_new: Size,
}

// The statements that this premise may use.
fn Goal.range(self, premise: Size) -> IdRange {
  if premise < @first_new { return @new.all_before() }
  if premise == @first_new { @new } else { IdRange { start: 0, end: @new.end } }
}

pub fn Goal.table(self, reached: Reached, premise: Size) -> read Table {
  from reached

  reached.tables[@template.outlines[premise]]
}

// The part of its table that a premise may use.
pub fn Goal.span(self, reached: Reached, premise: Size) -> Span {
  @table(reached, premise).span(@range(premise))
}

// The part of that span that fits the premise, given these words, and maybe some others.
pub fn Goal.candidates(
  self,
  edit reached: Reached,
  premise: Size,
  binding: Binding,
  short_list: Size,
) -> Span {
  reached.candidates(@template, premise, binding, @range(premise), short_list)
}

// All of the premise's variables have to be known.
pub fn Goal.is_met(self, reached: Reached, premise: Size, binding: Binding) -> Bool {
  reached.has(@template.premises[premise].fill(@template.variables, binding), @range(premise))
}
