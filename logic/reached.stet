// The statements that are in reach so far, filed for finding those that fit a premise.
//
// They're filed in rounds. A statement's id is its position, so each round is a range of ids.

import ./outlines { Outlines }
import ./pattern { Binding }
import ./rules { Statement }
import ./templates { Template }

// New statements are those of the latest round, and old ones are those of any round before it.
pub type Age = old_only | new_only | either

pub type Reached {
  pub readonly statements: Set<Statement>,
  // For each outline of a premise, the statements that match it, in order.
  tables: List<Table>,
  round_start: Size = 0,
  round_end: Size = 0,
}

type Table {
  all: List<Size> = [],
  // The same, by the word that they have at each position.
  by_word: List<Map<Text, List<Size>>> = [],
}

pub fn Reached.new(facts: [Statement], premises: Outlines) -> Reached {
  Reached { statements: Set.of(facts), tables: List.filled(premises.rules.size, Table {}) }
}

// It isn't found until the next round.
pub fn Reached.add(edit self, take statement: Statement) { @statements.put(statement) }

// Files what was added since the last round, and returns the outlines that any of it matches.
pub fn Reached.next_round(edit self, premises: Outlines) -> Set<Size> {
  @round_start = @round_end
  @round_end = @statements.size
  var matched = Set<Size>()
  for id in @round_start..@round_end {
    statement = @statements.key_at(id)
    for outline in premises.matching(statement) {
      @tables[outline].add(id, statement)
      matched.add(outline)
    }
  }

  matched
}

fn Table.add(edit self, id: Size, statement: Statement) {
  @all.push(id)
  for at, word in statement.subject.split(' ') {
    @by_word.grow_to(at + 1, Map())
    @by_word[at].get_or_insert(word, []).push(id)
  }
}

pub fn Reached.has(self, statement: Statement, age: Age) -> Bool {
  (start, end) = @range(age)
  @statements.position(statement) is some(id) and start <= id < end
}

// How many statements of any age match an outline.
pub fn Reached.count(self, outline: Size) -> Size { @tables[outline].all.size }

// Whether any statement of this age matches an outline.
pub fn Reached.matches(self, outline: Size, age: Age) -> Bool {
  not @of_age(@tables[outline].all, age).is_empty()
}

// The ids of all the statements of this age that fit a rule's premise, and maybe of some others.
// They're the ones that have the rarest of the words that are known.
pub fn Reached.candidates(
  self,
  template: Template,
  premise: Size,
  binding: Binding,
  age: Age,
) -> [Size] {
  from self

  table = @tables[template.outlines[premise]]
  var fewest = @of_age(table.all, age)
  for at, part in template.premises[premise].parts {
    if not fewest.is_empty() and part is :variable(variable) and binding[variable] is some(word) {
      ids = @of_age(table.by_word[at].get(word) else return [], age)
      if ids.size < fewest.size { fewest = ids }
    }
  }

  fewest
}

fn Reached.of_age(self, ids: [Size], age: Age) -> [Size] {
  (start, end) = @range(age)
  ids[ids.partition_point(id => id < start)..ids.partition_point(id => id < end)]
}

fn Reached.range(self, age: Age) -> (Size, Size) {
  match age {
    :old_only => (0, @round_start)
    :new_only => (@round_start, @round_end)
    :either => (0, @round_end)
  }
}
