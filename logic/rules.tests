expect Statement("flies") == Statement { subject: "flies", is_denied: false }
expect Statement("not flies") == Statement { subject: "flies", is_denied: true }
expect Statement("not not flies") == Statement("flies")
expect Statement("notified").subject == "notified"
expect Statement("does not fly").subject == "does not fly"

test "a statement reads back as it's printed, and so does its opposite" (text: Text) {
  statement = Statement("{each("", "not ", "not not ", "not")}{text}")
  expect Statement("{statement}") == statement
  expect Statement("{statement.opposite()}") == statement.opposite()
  expect Statement("not {statement}") == statement.opposite()
}

test "a rule is printed with its name" {
  expect "{Rule.strict("r", ["penguin"], "bird")}" == "r (if penguin, always bird)"
  expect "{Rule.usual("r", ["a", "not b"], "not c")}" == "r (if a and not b, usually not c)"
  expect "{Rule.usual("r", [], "innocent")}" == "r (usually innocent)"
  expect "{Rule.objection("r", ["injured"], "flies")}" == "r (if injured, doubt flies)"
}
