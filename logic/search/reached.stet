// The statements that are in reach so far, filed for finding those that fit a premise.
//
// They're filed in rounds. A statement's id is its position, so each round is a range of ids.

import ../outlines { Outlines }
import ../pattern { Binding }
import ../rules { Statement }
import ./tables { Span, Table }
import ../templates { Template }

// New statements are those of the latest round, and any that `count_as_new` adds to them. Old ones
// are those that came before.
pub type Age = old_only | new_only | either

pub type Reached {
  pub readonly statements: Set<Statement>,
  // For each outline of a premise, the statements that match it, in order.
  pub readonly tables: List<Table>,
  new_start: Size = 0,
  pub readonly round_end: Size = 0,
}

pub fn Reached.new(facts: [Statement], premises: Outlines) -> Reached {
  Reached { statements: Set.of(facts), tables: List.filled(premises.rules.size, Table()) }
}

// It isn't found until the next round.
pub fn Reached.add(edit self, take statement: Statement) { @statements.put(statement) }

// Files what was added since the last round, and returns the outlines that any of it matches.
pub fn Reached.next_round(edit self, premises: Outlines) -> Set<Size> {
  @new_start = @round_end
  @round_end = @statements.size
  var matched = Set<Size>()
  for id in @new_start..@round_end {
    statement = @statements.key_at(id)
    for outline in premises.matching(statement) {
      @tables[outline].add(id)
      matched.add(outline)
    }
  }

  matched
}

// Makes just the statements from this id on new, for a rule that may have sat out some rounds.
pub fn Reached.count_as_new(edit self, first: Size) { @new_start = first }

pub fn Reached.has(self, statement: Statement, age: Age) -> Bool {
  (start, end) = @range(age)
  @statements.position(statement) is some(id) and start <= id < end
}

// Whether any statement of this age matches an outline.
pub fn Reached.matches(self, outline: Size, age: Age) -> Bool { @span(outline, age).size > 0 }

pub fn Reached.span(self, outline: Size, age: Age) -> Span { @tables[outline].span(@range(age)) }

// All the statements of this age that fit a rule's premise, and maybe some others.
pub fn Reached.candidates(
  edit self,
  template: Template,
  premise: Size,
  binding: Binding,
  age: Age,
  tolerance: Size,
) -> Span {
  var known = List<(Size, Str)>()
  for at, part in template.premises[premise].parts {
    if part is :variable(variable) and binding[variable] is some(word) { known.push((at, word)) }
  }

  range = @range(age)
  @tables[template.outlines[premise]].find(@statements, known, range, tolerance)
}

// Limits the memory that's kept for a rule's premises, once its search is over.
pub fn Reached.trim(edit self, template: Template) {
  for outline in template.outlines { @tables[outline].trim() }
}

fn Reached.range(self, age: Age) -> (Size, Size) {
  match age {
    :old_only => (0, @new_start)
    :new_only => (@new_start, @round_end)
    :either => (0, @round_end)
  }
}
