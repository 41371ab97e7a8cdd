import ../rules { Rule, statements }
import ../templates { Templates }

fn range(start: Size, end: Size) -> IdRange { IdRange { start, end } }

fn book() -> Templates {
  Templates(
    [Rule.usual("a", ["?p takes ?d", "not ?p is ?p"], "x"), Rule.usual("b", ["?q takes ?q"], "y")],
    [],
  )
}

test "statements are filed under the outlines that they match, a round at a time" {
  premises = book().premises
  expect premises.rules == [[0, 1], [0]]

  var reached = Reached(statements(["ann takes x", "ann is ann", "ann takes x y"]), premises)
  expect reached.next_round(premises).keys() == [0]
  expect reached.filed == 3
  expect reached.matches(0, range(0, 3)) and not reached.matches(0, range(0, 0))

  denial = Statement("not ann is ann")
  reached.add(denial)
  reached.add(Statement("ann takes x"))
  expect not reached.has(denial, range(0, reached.filed))
  expect reached.next_round(premises).keys() == [1]
  expect reached.filed == 4
  expect reached.has(denial, range(3, 4)) and not reached.has(denial, range(0, 3))
  expect reached.matches(0, range(0, 3)) and not reached.matches(0, range(3, 4))
  expect reached.next_round(premises).is_empty()
}

fn Reached.ids(
  edit self,
  rule: Template,
  premise: Size,
  binding: Binding,
  within: IdRange,
) -> List<Size> {
  span = @candidates(rule, premise, binding, within, 16)
  @tables[rule.outlines[premise]].ids(span)
}

test "the candidates for a premise are those with its rarest known word" {
  templates = book()
  (rule, premises) = (templates.all[0], templates.premises)
  var reached = Reached(statements(["ann takes x", "ann takes y", "bob takes x"]), premises)
  _ = reached.next_round(premises)
  reached.add(Statement("cy takes x"))
  _ = reached.next_round(premises)

  expect reached.ids(rule, 0, [none, none], range(0, 4)) == [0, 1, 2, 3]
  expect reached.ids(rule, 0, [none, "x"], range(0, 3)) == [0, 2]
  expect reached.ids(rule, 0, [none, "x"], range(3, 4)) == [3]
  expect reached.ids(rule, 0, ["ann", "x"], range(0, 4)) == [0, 1]
  expect reached.ids(rule, 0, ["x", none], range(0, 4)).is_empty()
  expect reached.ids(rule, 1, ["ann", none], range(0, 4)).is_empty()
}
