import ./rules { Rule, statements }
import ./templates { MustDiffer }

// Each rule's copies, as their words.
fn copies(rules: [Rule], facts: [Str], limit: Size = 100) -> List<List<Text>> {
  found = copies_in_reach(Templates(rules, []), statements(facts), limit)
  List.filled_by(rules.size, id => {
    own = found.filter(origin => origin.template == id)
    own.map(origin => origin.binding.map(word => word else "?").join(" ")).sorted()
  })
}

test "premises share their variables' words, in whatever order they're written" {
  premises = each(
    ["?p takes ?a", "?p takes ?b", "?a upsets ?b"],
    ["?p takes ?a", "?a upsets ?b", "?p takes ?b"],
  )

  facts = ["ann takes x", "ann takes y", "bob takes y", "bob takes z", "x upsets y", "z upsets z"]
  expect copies([Rule.usual("r", premises, "avoid ?a")], facts) == [["ann x y", "bob z z"]]
}

test "a rule that feeds itself has each copy once" {
  rule = Rule.strict("r", ["?a < ?b", "?b < ?c"], "?a < ?c")
  expect copies([rule], ["1 < 2", "2 < 3", "3 < 4"]) == [["1 2 3", "1 2 4", "1 3 4", "2 3 4"]]
}

test "a clash doesn't stop a statement from being in reach, and an objection doesn't start it" {
  rules = [
    Rule.usual("a", ["?x hatched"], "?x flies"),
    Rule.objection("b", ["?x hatched"], "?x sings"),
    Rule.usual("c", ["?x flies"], "?x leaves"),
    Rule.usual("d", ["not ?x sings"], "?x sulks"),
  ]

  expect copies(rules, ["al hatched", "not al flies"]) == [["al"], ["al"], ["al"], []]
}

test "a rule without variables is always listed, but only leads on if it's in reach" {
  rules = [
    Rule.usual("a", [], "day"),
    Rule.usual("b", ["day", "day"], "al wakes"),
    Rule.usual("c", ["day", "noise"], "bo wakes"),
    Rule.usual("d", ["?x wakes", "day"], "?x eats"),
  ]

  expect copies(rules, [], limit: 1) == [[""], [""], [""], ["al"]]
}

test "the limit counts the copies of all rules and rounds together" {
  rules = [
    Rule.usual("a", ["?a is here", "?b is here"], "?a meets ?b"),
    Rule.objection("b", ["?a meets ?a"], "?a is sane"),
  ]

  facts = ["x is here", "y is here", "x is here"]
  expect copies(rules, facts, limit: 6).map(each => each.size) == [4, 2]
  expect copies(rules, facts, limit: each(0..6)) fails TooManyCopies { .. }
  expect "{TooManyCopies { limit: 1_000_000 }}"
    == "more than 1,000,000 copies of rules with variables are in reach"
}

test "what breaks a pair doesn't count toward the limit" {
  rule = Rule.usual("a", ["?a is here", "?b is here"], "?a meets ?b")
  book = Templates([rule], [], [MustDiffer { rule: "a", one: "?a", other: "?b" }])
  facts = statements(["x is here", "y is here", "z is here"])
  expect copies_in_reach(book, facts, 6).size == 6
  expect copies_in_reach(book, facts, 5) fails TooManyCopies { .. }
}
