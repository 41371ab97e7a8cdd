// The statements that match one outline, with indexes that are made when they're needed.

import ../rules { Statement }

// A statement is known by its id, which is its position among all those that are in reach.
pub type Table {
  pub readonly all: List<Size> = [],
  // Each is under the positions of the words that it goes by.
  indexes: Map<List<Size>, Index> = Map(),
}

type Index {
  // The table's first `filed` statements, under their words with spaces between.
  ids: Map<Text, List<Size>> = Map(),
  filed: Size = 0,
  // How many candidates have been given out for lack of this index.
  cost_without: Size = 0,
}

// The statements whose ids are from `start` up to, but not including, `end`.
pub data IdRange { start: Size, end: Size }

pub fn IdRange.all_before(self) -> IdRange { IdRange { start: 0, end: @start } }

// A stretch of one of a table's lists. Unlike a slice, it can be kept while indexes are added.
pub type Span {
  // The positions of an index and of its entry, or none for all the table's statements.
  list: (Size, Size)? = none,
  pub readonly start: Size = 0,
  pub readonly size: Size = 0,
}

pub fn Span.empty() -> Span { Span {} }

pub fn Table.new() -> Table { Table {} }

// The ids have to come in order.
pub fn Table.add(edit self, id: Size) { @all.push(id) }

pub fn Table.ids(self, span: Span) -> [Size] {
  from self

  @list(span.list)[span.start..span.start + span.size]
}

fn Table.list(self, list: (Size, Size)?) -> [Size] {
  if list is some((index, entry)) { @indexes.value_at(index).ids.value_at(entry) } else { @all }
}

// The statements in this range of ids.
pub fn Table.span(self, range: IdRange, list: (Size, Size)? = none) -> Span {
  ids = @list(list)
  if @all is [first, ..] and range.start <= first and @all[@all.size - 1] < range.end {
    return Span { list, size: ids.size }
  }

  start = ids.partition_point(id => id < range.start)
  Span { list, start, size: ids[start..].partition_point(id => id < range.end) }
}

// The part of a span from this id on.
pub fn Table.skip_to(self, span: Span, first: Size) -> Span {
  skipped = @ids(span).partition_point(id => id < first)
  Span { list: span.list, start: span.start + skipped, size: span.size - skipped }
}

// The statements in this range that have these words at these positions, and maybe some others.
// The rarest word alone is used if it leaves no more than `short_list`, or until using it has cost
// as much as an index of them all would.
pub fn Table.find(
  edit self,
  statements: Set<Statement>,
  known: [(Size, Str)],
  range: IdRange,
  short_list: Size,
) -> Span {
  var fewest = @span(range)
  for (at, word) in known {
    if fewest.size == 0 { break }
    span = @look_up(statements, [at], word, range)
    if span.size < fewest.size { fewest = span }
  }

  if known.size < 2 or fewest.size <= short_list { return fewest }
  positions = known.map(each => each.0)
  edit index = @indexes.get_or_insert(positions, Index {})
  if index.cost_without < @all.size {
    index.cost_without += fewest.size
    return fewest
  }

  @look_up(statements, positions, known.map(each => each.1).join(" "), range)
}

fn Table.look_up(
  edit self,
  statements: Set<Statement>,
  positions: [Size],
  key: Str,
  range: IdRange,
) -> Span {
  at = @indexes.position_or_insert(positions, Index {})
  edit index = @indexes.value_at(at)
  for id in @all[index.filed..] {
    words = statements.key_at(id).subject.split(' ').list()
    index.ids.get_or_insert(positions.map(position => words[position]).join(" "), []).push(id)
  }

  index.filed = @all.size
  entry = index.ids.position(key) else return Span.empty()
  @span(range, (at, entry))
}

// Many rules may each want an index of different words, and each is as large as the table.
const max_combined_indexes = 32

// Drops the indexes of several words if there are too many. Earlier spans can't be used afterward.
pub fn Table.trim(edit self) {
  if @indexes.count((positions, _) => positions.size > 1) > max_combined_indexes {
    @indexes.retain((positions, _) => positions.size == 1)
  }
}
