import defeasible/variables { Invalid, InvalidVariable, Rule, Rulebook }

import ./guidelines { anticoagulation_priorities, anticoagulation_rules, beats_where }

test "a variable in a rule's statement has to be in one of its premises" {
  storm = Rule.objection("storm", ["it is stormy"], "?x flies")
  expect Rulebook([storm]) fails InvalidVariable.not_in_premises("storm", "?x")

  rule = each(Rule.strict("r", ["?x a", "?Y b"], "?x ?y ?z"), Rule.usual("r", [], "not ?y"))
  expect Rulebook([rule]) fails InvalidVariable.not_in_premises("r", "?y")
}

test "a denied premise gives a variable its word too, and other words with ? need none" {
  expect Rulebook([Rule.usual("r", ["not ?x sings", "?unused"], "?x asks ? ?y, ??z")]) succeeds
}

test "both rules of a priority have to have each variable that it lists" {
  rules = anticoagulation_rules()
  expect Rulebook(rules, anticoagulation_priorities()) succeeds

  lacking = each(beats_where("bleeding", "af", ["?d"]), beats_where("af", "bleeding", ["?p", "?d"]))
  expect Rulebook(rules, [
    beats_where("stoppable", "bleeding", ["?d"]),
    lacking,
  ]) fails InvalidVariable.not_in_rule("af", "?d")
  expect Rulebook(rules, [
    beats_where("stoppable", "bleeding", ["d"]),
  ]) fails InvalidVariable.not_in_rule("stoppable", "d")
}

test "the other refusals are judged on the rules as they're written" {
  rules = anticoagulation_rules()
  expect Rulebook(
    rules,
    anticoagulation_priorities() + [beats_where("af", "stoppable", [])],
  ) fails Invalid.circular_priorities(["af", "stoppable", "bleeding"])
  expect Rulebook(rules, [beats_where("af", "af", ["?p"])]) fails Invalid.circular_priorities([
    "af",
  ])
  expect Rulebook(rules, [beats_where("af", "x", ["?d"])]) fails Invalid.unknown_rule("x")
  expect Rulebook(rules + [Rule.usual("af", [], "?x")]) fails Invalid.duplicate_name("af")
}

test "a refusal names the rule and the variable" {
  expect "{InvalidVariable.not_in_premises("storm", "?x")}"
    == `the statement of "storm" has "?x", but none of its premises does`
  expect "{InvalidVariable.not_in_rule("af", "?d")}"
    == `a priority lists "?d", but "af" has no such variable`
}
