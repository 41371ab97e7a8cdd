import ../rules { statements }

fn Table.found(
  edit self,
  all: Set<Statement>,
  known: [(Size, Str)],
  start: Size = 0,
) -> List<Size> {
  span = @find(all, known, IdRange { start, end: all.size }, 0)
  @ids(span)
}

test "words that are often looked up together get an index, which keeps up with the table" {
  all = Set.of(statements(["a b x", "a c x", "d b x", "ab  x", "a b y"]))
  var table = Table()
  for id in 0..4 { table.add(id) }

  known: List<(Size, Str)> = [(0, "a"), (1, "b")]
  for _ in 0..2 { expect table.found(all, known) == [0, 1] }
  expect table.found(all, known) == [0]
  expect table.found(all, [(0, "d"), (1, "c")]).is_empty()

  table.add(4)
  expect table.found(all, known) == [0, 1, 4]
  expect table.found(all, known) == [0, 4]
  expect table.found(all, known, start: 1) == [4]
}

test "too many indexes of several words are dropped, and those of one are kept" {
  all = Set.of(statements([List.filled(40, "a").join(" ")]))
  var table = Table()
  table.add(0)
  for at in 1..40 {
    for _ in 0..2 { expect table.found(all, [(0, "a"), (at, "a")]) == [0] }
    table.trim()
    expect table.indexes.size == at + 1 + at % 33
  }
}
