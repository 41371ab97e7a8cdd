import /tests/helpers { beats }

fn clashing_rules() -> List<Rule> {
  [
    Rule.usual("a", ["bird"], "flies"),
    Rule.usual("b", ["bird", "heavy"], "not flies"),
    Rule.usual("c", ["rocket"], "flies"),
    Rule.objection("d", ["injured"], "flies"),
  ]
}

test "rules are found by their conclusions and by their premises" {
  theory = Theory(clashing_rules(), [])
  expect theory.rules_for(Statement("flies")) == [0, 2]
  expect theory.rules_for(Statement("not flies")) == [1, 3]
  expect theory.rules_for(Statement("bird")).is_empty()
  expect theory.rules_needing(Statement("bird")) == [0, 1]
  expect theory.rules_needing(Statement("not bird")).is_empty()
}

test "a priority counts only where it's declared, and only between rules that clash" {
  priorities = [beats("a", "b"), beats("b", "c"), beats("c", "d"), beats("a", "c")]
  theory = Theory(clashing_rules(), priorities)
  expect theory.blocs.over == [[], [0], [1], [2]]
  expect theory.blocs.joined == [[0], [1], [2], []]
  expect theory.blocs.losers == [[1], [2], [3], []]
}

test "two rules can't share a name" {
  rules = clashing_rules() + [Rule.strict("b", [], "x")]
  expect Theory(rules, []) fails :duplicate_name("b")
}

test "a priority has to name rules that exist" {
  expect Theory(clashing_rules(), [each(beats("a", "z"), beats("z", "a"))]) fails :unknown_rule("z")
}

test "priorities can't go in a circle" {
  rules = clashing_rules()
  expect Theory(rules, [beats("a", "a")]) fails :circular_priorities(["a"])
  expect Theory(rules, [beats("a", "b"), beats("b", "a")]) fails :circular_priorities(["a", "b"])

  long = [beats("a", "b"), beats("b", "c"), beats("c", "d"), beats("d", "b")]
  expect Theory(rules, long) fails :circular_priorities(["b", "c", "d"])
}

test "a refusal says what to mend" {
  expect "{Invalid.duplicate_name("a")}" == `two rules are named "a"`
  expect "{Invalid.unknown_rule("z")}" == `a priority names "z", but no rule has that name`
  expect "{Invalid.circular_priorities(["a", "b"])}"
    == `the priorities go in a circle: "a" beats "b" beats "a"`
}

test "a group has both sides of each subject in a circle, and follows what it depends on" {
  rules = [
    Rule.usual("a", ["not q"], "last"),
    Rule.usual("b", ["p"], "q"),
    Rule.objection("c", ["not q", "first"], "p"),
    Rule.usual("d", [], "p"),
    Rule.strict("e", ["fact"], "first"),
  ]

  groups = Theory(rules, []).groups.members.map(group => group.map(each => "{each}").sorted())
  expect groups == [["first"], ["not p", "p", "q"], ["last"]]
}
