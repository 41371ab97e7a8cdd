import defeasible/variables { Invalid, InvalidVariable, Rule, Rulebook }

import ./guidelines { anticoagulation_priorities, anticoagulation_rules, duplicate_rule }
import ./helpers { beats_where, must_differ }

test "a variable in a rule's statement has to be in one of its premises" {
  storm = Rule.objection("storm", ["it is stormy"], "?x flies")
  expect Rulebook([storm]) fails InvalidVariable.not_in_premises("storm", "?x")

  rule = each(Rule.strict("r", ["?x a", "?Y b"], "?x ?y ?z"), Rule.usual("r", [], "not ?y"))
  expect Rulebook([rule]) fails InvalidVariable.not_in_premises("r", "?y")
}

test "a denied premise gives a variable its word too, and other words with ? need none" {
  expect Rulebook([Rule.usual("r", ["not ?x sings", "?unused"], "?x asks ? y? a?z")]) succeeds
}

test "both rules of a priority have to have each variable that it lists" {
  rules = anticoagulation_rules()
  expect Rulebook(rules, anticoagulation_priorities()) succeeds

  lacking = each(beats_where("bleeding", "af", ["?d"]), beats_where("af", "bleeding", ["?p", "?d"]))
  expect Rulebook(rules, [
    beats_where("stoppable", "bleeding", ["?d"]),
    lacking,
  ]) fails InvalidVariable.not_in_rule("af", "?d")
  expect Rulebook(rules, [
    beats_where("stoppable", "bleeding", ["d"]),
  ]) fails InvalidVariable.not_in_rule("stoppable", "d")
}

test "the other refusals are judged on the rules as they're written" {
  rules = anticoagulation_rules()
  expect Rulebook(
    rules,
    anticoagulation_priorities() + [beats_where("af", "stoppable", [])],
  ) fails Invalid.circular_priorities(["af", "stoppable", "bleeding"])
  expect Rulebook(rules, [beats_where("af", "af", ["?p"])]) fails Invalid.circular_priorities([
    "af",
  ])
  expect Rulebook(rules, [beats_where("af", "x", ["?d"])]) fails Invalid.unknown_rule("x")
  expect Rulebook(rules + [Rule.usual("af", [], "?x")]) fails Invalid.duplicate_name("af")
}

test "a refusal names the rule and the variable" {
  expect "{InvalidVariable.not_in_premises("storm", "?x")}"
    == `the statement of "storm" has "?x", but none of its premises does`
  expect "{InvalidVariable.not_in_rule("af", "?d")}"
    == `a priority lists "?d", but "af" has no such variable`
}

// A good pair comes before this one.
fn with_pair(rule: Str, one: Str, other: Str) -> Rulebook {
  rules = anticoagulation_rules() + [duplicate_rule()]
  Rulebook(rules, differ: [must_differ("duplicate", "?a", "?b"), must_differ(rule, one, other)])
}

test "a pair that must differ has to be two of its own rule's variables" {
  expect with_pair("duplicate", "?c", "?p") succeeds

  word = each("?z", "aspirin", "takes", "?A", "?d", "")
  (one, other) = each(("?a", word), (word, "?a"), (word, word))
  expect with_pair("duplicate", one, other) fails InvalidVariable.paired_but_missing(
    "duplicate",
    word,
  )
}

test "a pair can't have one variable twice, or name no rule" {
  expect with_pair("duplicate", "?a", "?a") fails InvalidVariable.paired_with_itself(
    "duplicate",
    "?a",
  )
  expect with_pair("x", "?a", "?b") fails InvalidVariable.paired_in_unknown_rule("x")
}

test "of several bad pairs, the first is reported" {
  rules = [Rule.usual("m", ["?a is here", "?b is here"], "?a meets ?b")]
  bad = [
    (must_differ("m", "?a", "?a"), InvalidVariable.paired_with_itself("m", "?a")),
    (must_differ("x", "?a", "?b"), InvalidVariable.paired_in_unknown_rule("x")),
    (must_differ("m", "?a", "?z"), InvalidVariable.paired_but_missing("m", "?z")),
  ]

  order = each([0, 1, 2], [0, 2, 1], [1, 0, 2], [1, 2, 0], [2, 0, 1], [2, 1, 0])
  refusal = bad[order[0]].1
  expect Rulebook(rules, differ: order.map(at => bad[at].0)) fails InvalidVariable(refusal)
}

test "every other refusal comes before that of a pair" {
  rules = anticoagulation_rules()
  differ = [
    each(
      must_differ("af", "?p", "?z"),
      must_differ("af", "?p", "?p"),
      must_differ("y", "?a", "?b"),
    ),
  ]

  (twice, open) = (rules + [rules[0]], rules + [Rule.usual("r", [], "?x")])
  expect Rulebook(twice, [], differ) fails Invalid.duplicate_name("af")
  expect Rulebook(open, [], differ) fails InvalidVariable.not_in_premises("r", "?x")

  (unknown, circle) = (beats_where("af", "x", []), beats_where("af", "af", []))
  expect Rulebook(rules, [unknown], differ) fails Invalid.unknown_rule("x")
  expect Rulebook(rules, [circle], differ) fails Invalid.circular_priorities(["af"])

  lacking = beats_where("bleeding", "af", ["?d"])
  expect Rulebook(rules, [lacking], differ) fails InvalidVariable.not_in_rule("af", "?d")
}

test "the refusal of a pair names its rule and the variable" {
  expect "{InvalidVariable.paired_but_missing("duplicate", "?z")}"
    == `a pair that must differ has "?z", but "duplicate" has no such variable`
  expect "{InvalidVariable.paired_with_itself("duplicate", "?a")}"
    == `"?a" can't differ from itself in "duplicate"`
  expect "{InvalidVariable.paired_in_unknown_rule("x")}"
    == `a pair that must differ names "x", but no rule has that name`
}
