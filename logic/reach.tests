import random

import /tests/by_hand { VariableCase, variables_in }

import ./rules { Rule, statements }
import ./templates { MustDiffer }

// Each rule's copies, as their words.
fn copies(rules: [Rule], facts: [Str], limit: Size = 100) -> List<List<Text>> {
  found = copies_in_reach(Templates(rules, []), statements(facts), limit)
  List.filled_by(rules.size, id => {
    own = found.filter(origin => origin.template == id)
    own.map(origin => origin.binding.map(word => word else "?").join(" ")).sorted()
  })
}

test "premises share their variables' words, in whatever order they're written" {
  premises = each(
    ["?p takes ?a", "?p takes ?b", "?a upsets ?b"],
    ["?p takes ?a", "?a upsets ?b", "?p takes ?b"],
  )

  facts = ["ann takes x", "ann takes y", "bob takes y", "bob takes z", "x upsets y", "z upsets z"]
  expect copies([Rule.usual("r", premises, "avoid ?a")], facts) == [["ann x y", "bob z z"]]
}

test "a rule that feeds itself has each copy once" {
  rule = Rule.strict("r", ["?a < ?b", "?b < ?c"], "?a < ?c")
  expect copies([rule], ["1 < 2", "2 < 3", "3 < 4"]) == [["1 2 3", "1 2 4", "1 3 4", "2 3 4"]]
}

test "a clash doesn't stop a statement from being in reach, and an objection doesn't start it" {
  rules = [
    Rule.usual("a", ["?x hatched"], "?x flies"),
    Rule.objection("b", ["?x hatched"], "?x sings"),
    Rule.usual("c", ["?x flies"], "?x leaves"),
    Rule.usual("d", ["not ?x sings"], "?x sulks"),
  ]

  expect copies(rules, ["al hatched", "not al flies"]) == [["al"], ["al"], ["al"], []]
}

test "a rule without variables is always listed, but only leads on if it's in reach" {
  rules = [
    Rule.usual("a", [], "day"),
    Rule.usual("b", ["day", "day"], "al wakes"),
    Rule.usual("c", ["day", "noise"], "bo wakes"),
    Rule.usual("d", ["?x wakes", "day"], "?x eats"),
  ]

  expect copies(rules, [], limit: 1) == [[""], [""], [""], ["al"]]
}

test "the limit counts the copies of all rules and rounds together" {
  rules = [
    Rule.usual("a", ["?a is here", "?b is here"], "?a meets ?b"),
    Rule.objection("b", ["?a meets ?a"], "?a is sane"),
  ]

  facts = ["x is here", "y is here", "x is here"]
  expect copies(rules, facts, limit: 6).map(each => each.size) == [4, 2]
  expect copies(rules, facts, limit: each(0..6)) fails TooManyCopies { .. }
  expect "{TooManyCopies { limit: 1_000_000 }}"
    == "more than 1,000,000 copies of rules with variables are in reach"
}

test "what breaks a pair doesn't count toward the limit" {
  rule = Rule.usual("a", ["?a is here", "?b is here"], "?a meets ?b")
  book = Templates([rule], [], [MustDiffer { rule: "a", one: "?a", other: "?b" }])
  facts = statements(["x is here", "y is here", "z is here"])
  expect copies_in_reach(book, facts, 6).size == 6
  expect copies_in_reach(book, facts, 5) fails TooManyCopies { .. }
}

test "what's learned from new statements isn't used where only old ones may be" {
  rules = [
    Rule.usual("r", ["a ?a", "b ?b ?b", "c ?c"], "done"),
    Rule.usual("a", ["go"], "a 2"),
    Rule.usual("b", ["go"], "b 2 2"),
    Rule.usual("c", ["go"], "c 2"),
    Rule.usual("misfits", ["b ?n x"], "b ?n y"),
  ]

  facts = List.filled_by(40, n => "b {n} x") + ["go", "a 1", "b 1 1", "c 1"]
  expect copies(rules, facts)[0]
    == ["1 1 1", "1 1 2", "1 2 1", "1 2 2", "2 1 1", "2 1 2", "2 2 1", "2 2 2"]
}

// Run together, these could be taken for each other, as in a key that lacked its spaces.
const tangle_words: List<Text> = ["1", "11", "2"]

fn random_row(edit rng: random.Rng, words: [Text]) -> Text {
  (table, width) =
    [("e", 0), ("f", 1), ("g", 1), ("h", 2), ("i", 2), ("j", 3), ("k", 4)][rng.below(7)]
  table + List.filled_by(width, _ => " {words[rng.below(words.size)]}").join("")
}

// Rules with many premises over a few tables, which may feed each other, and facts to fill those.
fn random_tangle(edit rng: random.Rng) -> VariableCase {
  names: List<Text> = ["?a", "?b", "?c", "?d", "?e"]
  var rules = List<Rule>(), differ = List<MustDiffer>()
  for n in 0..rng.between(1, 3) {
    premises = List.filled_by(rng.between(1, 6), _ => random_row(edit rng, names + names + ["1"]))
    variables = variables_in(statements(premises))
    rules.push(Rule.usual("r{n}", premises, random_row(edit rng, variables + ["2"])))
    for _ in 0..rng.below(4) {
      if rng.sample(variables, min(2, variables.size)) is [one, other] {
        differ.push(MustDiffer { rule: "r{n}", one, other })
      }
    }
  }

  facts = List.filled_by(rng.below(80), _ => random_row(edit rng, tangle_words))
  VariableCase { rules, priorities: [], differ, facts: statements(facts), vocabulary: tangle_words }
}

// With low thresholds, these small cases take all the short cuts that large ones do.
fn compare(tangle: VariableCase) {
  (book, facts) = (Templates(tangle.rules, [], tangle.differ), tangle.facts)
  expected = Set.of(tangle.copies_in_reach().map(each => {
    template = tangle.rules.find_where(rule => rule.name == each.name) else panic("no such rule")
    Origin { template, binding: each.words.map((_, word) => word) }
  }))

  count = expected.count(origin => not origin.binding.is_empty())
  for level in [0, 2, 16] {
    thresholds = Thresholds { wasted_tries: level, short_list: level }
    found = copies_in_reach(book, facts, count, thresholds)
    expect found.size == expected.size and Set.of(found) == expected
    if count > 0 {
      expect copies_in_reach(book, facts, count - 1, thresholds) fails TooManyCopies { .. }
    }
  }
}

test "any tangle of rules has just the copies in reach, each once" (seed: Int) {
  var rng = random.new(seed)
  compare(random_tangle(edit rng))
}

test "so do five thousand fixed ones" {
  set_time_limit(120s)
  var rng = random.new(11)
  for _ in 0..5000 { compare(random_tangle(edit rng)) }
}
