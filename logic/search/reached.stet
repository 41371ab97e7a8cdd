// The statements that are in reach so far, filed for finding those that fit a premise.
//
// They're filed in rounds. A statement's id is its position, so each round is a range of ids.

import ../outlines { Outlines }
import ../pattern { Binding }
import ../rules { Statement }
import ../templates { Template }
import ./tables { IdRange, Span, Table }

pub type Reached {
  pub readonly statements: Set<Statement>,
  // For each outline of a premise, the statements that match it, in order.
  pub readonly tables: List<Table>,
  // How many statements have been filed in the tables.
  pub readonly filed: Size = 0,
}

pub fn Reached.new(facts: [Statement], premises: Outlines) -> Reached {
  Reached { statements: Set.of(facts), tables: List.filled(premises.rules.size, Table()) }
}

// It isn't found until the next round.
pub fn Reached.add(edit self, take statement: Statement) { @statements.put(statement) }

// Files what was added since the last round, and returns the outlines that any of it matches.
pub fn Reached.next_round(edit self, premises: Outlines) -> Set<Size> {
  var matched = Set<Size>()
  for id in @filed..@statements.size {
    statement = @statements.key_at(id)
    for outline in premises.matching(statement) {
      @tables[outline].add(id)
      matched.add(outline)
    }
  }

  @filed = @statements.size
  matched
}

pub fn Reached.has(self, statement: Statement, range: IdRange) -> Bool {
  @statements.position(statement) is some(id) and range.start <= id < range.end
}

// Whether any statement in this range matches an outline.
pub fn Reached.matches(self, outline: Size, range: IdRange) -> Bool {
  @tables[outline].span(range).size > 0
}

// All the statements in this range that fit a rule's premise, and maybe some others.
pub fn Reached.candidates(
  edit self,
  template: Template,
  premise: Size,
  binding: Binding,
  range: IdRange,
  short_list: Size,
) -> Span {
  var known = List<(Size, Str)>()
  for at, part in template.premises[premise].parts {
    if part is :variable(variable) and binding[variable] is some(word) { known.push((at, word)) }
  }

  @tables[template.outlines[premise]].find(@statements, known, range, short_list)
}

// Limits the memory that's kept for a rule's premises, once its search is over.
pub fn Reached.trim(edit self, template: Template) {
  for outline in template.outlines { @tables[outline].trim() }
}
