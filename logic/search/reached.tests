import ../rules { Rule, statements }
import ../templates { Templates }

fn book() -> Templates {
  Templates(
    [Rule.usual("a", ["?p takes ?d", "not ?p is ?p"], "x"), Rule.usual("b", ["?q takes ?q"], "y")],
    [],
  )
}

test "statements are filed under the outlines that they match, a round at a time" {
  premises = book().premises
  expect premises.rules == [[0, 1], [0]]

  var reached = Reached(statements(["ann takes x", "ann is ann", "ann takes x y"]), premises)
  expect reached.next_round(premises).keys() == [0]
  expect reached.matches(0, :new_only) and not reached.matches(0, :old_only)

  denial = Statement("not ann is ann")
  reached.add(denial)
  reached.add(Statement("ann takes x"))
  expect not reached.has(denial, :either)
  expect reached.next_round(premises).keys() == [1]
  expect reached.has(denial, :new_only) and not reached.has(denial, :old_only)
  expect reached.matches(0, :old_only) and not reached.matches(0, :new_only)
  expect reached.next_round(premises).is_empty()
}

fn Reached.ids(edit self, rule: Template, premise: Size, binding: Binding, age: Age) -> List<Size> {
  span = @candidates(rule, premise, binding, age, 16)
  @tables[rule.outlines[premise]].ids(span)
}

test "the candidates for a premise are those with its rarest known word" {
  templates = book()
  (rule, premises) = (templates.all[0], templates.premises)
  var reached = Reached(statements(["ann takes x", "ann takes y", "bob takes x"]), premises)
  _ = reached.next_round(premises)
  reached.add(Statement("cy takes x"))
  _ = reached.next_round(premises)

  expect reached.ids(rule, 0, [none, none], :either) == [0, 1, 2, 3]
  expect reached.ids(rule, 0, [none, "x"], :old_only) == [0, 2]
  expect reached.ids(rule, 0, [none, "x"], :new_only) == [3]
  expect reached.ids(rule, 0, ["ann", "x"], :either) == [0, 1]
  expect reached.ids(rule, 0, ["x", none], :either).is_empty()
  expect reached.ids(rule, 1, ["ann", none], :either).is_empty()
}
