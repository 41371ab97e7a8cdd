// Finds the rules with a pattern that a statement may fit, without trying each of them.

import ./pattern { Pattern }
import ./rules { Statement }

// A pattern with a gap for each variable. Its id is its position among those that were added.
data Outline { texts: List<Text?>, is_denied: Bool }

pub type Outlines {
  all: Set<Outline> = Set(),
  // For each number of parts, the ways that they're divided into gaps (true) and texts.
  shapes: Map<Size, Set<List<Bool>>> = Map(),
  // For each outline, the rules that have it, as many times as each does.
  pub readonly rules: List<List<Size>> = [],
}

pub fn Outlines.new() -> Outlines { Outlines {} }

// Returns the id of the pattern's outline.
pub fn Outlines.add(edit self, pattern: Pattern, rule: Size) -> Size {
  texts: List<Text?> = pattern.parts.map(part => if part is :text(text) { text } else { none })
  outline = Outline { texts, is_denied: pattern.is_denied }
  id = @all.position(outline) else @all.size
  if @all.add(outline) {
    @shapes.get_or_insert(texts.size, Set()).put(texts.map(text => text is none))
    @rules.push([])
  }

  @rules[id].push(rule)
  id
}

// The ids of the outlines that have this statement's text, apart from their gaps.
pub fn Outlines.matching(self, statement: Statement) -> List<Size> {
  words = statement.subject.split(' ').list()
  shapes = @shapes.get(words.size) else return []
  shapes.filter_map(is_gap => {
    texts = List<Text?>.filled_by(words.size, at => if is_gap[at] { none } else { words[at] })
    @all.position(Outline { texts, is_denied: statement.is_denied })
  })
}
