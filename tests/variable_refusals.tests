// Every way that a rulebook with variables can be refused: mistyped words, missing variables and
// bad pairs, and last the order in which those are reported.

import random

import defeasible
import defeasible/variables { Invalid, InvalidVariable, Kind, Priority, Rule, Rulebook, Statement }

import ./guidelines { anticoagulation_priorities, anticoagulation_rules, duplicate_rule }
import ./helpers { beats, beats_where, listed, must_differ }

// The exception calls the other drug by this word.
fn prescribing(other: Str) -> List<Rule> {
  [
    Rule.usual("give", ["?p needs ?d"], "give ?d to ?p"),
    Rule.usual(
      "stop",
      ["?p needs ?d", "?p takes {other}", "?d upsets {other}"],
      "not give ?d to ?p",
    ),
  ]
}

const stop_wins = Priority { winner: "stop", loser: "give" }

test "an exception with a mistyped variable is refused, and applies once that's mended" {
  rules = prescribing("?other_drug")
  expect Rulebook(rules, [stop_wins]) fails InvalidVariable.mistyped("stop", "?other_drug")

  facts = ["ann needs warfarin", "ann takes aspirin", "warfarin upsets aspirin"]
  conclusions = Rulebook(prescribing("?otherDrug"), [stop_wins]).conclude(facts)
  expect conclusions.status("not give warfarin to ann") == :presumed
}

test "a rule of any kind is refused for its first mistyped word" {
  (rule, word) = each(
    (Rule.strict("r", ["?p takes ?d,"], "avoid ?d"), "?d,"),
    (Rule.objection("r", ["?p is ill"], "?p's leave ends"), "?p's"),
    (Rule.usual("r", ["?a knows ??b", "not ?é is here"], "greet ?a!"), "??b"),
    (Rule.usual("r", ["not ?x sings"], "?x asks ? ?y, ??z"), "?y,"),
    (Rule.usual("r", [], "what ??"), "??"),
  )

  expect Rulebook([rule]) fails InvalidVariable.mistyped("r", word)
}

test "any rulebook is refused for just its first mistyped word" (seed: Int) {
  good = ["?x", "?Drug2", "?7", "?", "why?", "a?_b", "é", "not", ""]
  bad = ["?x_y", "?x-y", "?x,", "?x's", "??", "??x", "?x?", "?é", "?x\t", "?\n", "?x\n?y"]
  var rng = random.new(seed), rules = List<Rule>(), planted = List<(Text, Text)>()
  for n in 0..rng.below(4) {
    var premises: List<Statement> = [Statement("?x ?Drug2 ?7")]
    for _ in 0..1 + rng.below(3) {
      var words = List<Text>()
      for _ in 0..rng.below(4) {
        is_bad = rng.below(6) == 0
        word = if is_bad { bad[rng.below(bad.size)] } else { good[rng.below(good.size)] }
        if is_bad { planted.push(("r{n}", word)) }
        words.push(word)
      }

      premises.push(Statement(words.join(" ")))
    }

    conclusion = premises.remove(premises.size - 1)
    rules.push(Rule { name: "r{n}", kind: Kind.all[rng.below(3)], premises, conclusion })
  }

  if planted.first() is some((rule, word)) {
    expect Rulebook(rules) fails InvalidVariable.mistyped(rule, word)
  } else {
    expect Rulebook(rules) succeeds
  }
}

test "facts, questions and search patterns may have any word" {
  rulebook = Rulebook([Rule.usual("r", ["?p asks why?"], "?p gets a ?")])
  conclusions = rulebook.conclude(["ann asks why?", "?a_b asks why?"])
  expect listed(conclusions.search("?x gets a ?"))
    == ["?a_b gets a ?: presumed, ?x=?a_b", "ann gets a ?: presumed, ?x=ann"]
  expect listed(conclusions.search("?a_b gets a ?")) == ["?a_b gets a ?: presumed"]
  expect conclusions.status("?a_b gets a ?") == :presumed
}

test "so may the rules of a rulebook without variables" {
  expect defeasible.Rulebook(prescribing("?other_drug"), [beats("stop", "give")]) succeeds
}

test "the refusal of a mistyped word names the rule and the word" {
  expect "{InvalidVariable.mistyped("stop", "?a_b")}"
    == `"stop" has "?a_b", but only ASCII letters and digits can follow a variable's "?"`
}

test "a variable in a rule's statement has to be in one of its premises" {
  storm = Rule.objection("storm", ["it is stormy"], "?x flies")
  expect Rulebook([storm]) fails InvalidVariable.not_in_premises("storm", "?x")

  rule = each(Rule.strict("r", ["?x a", "?Y b"], "?x ?y ?z"), Rule.usual("r", [], "not ?y"))
  expect Rulebook([rule]) fails InvalidVariable.not_in_premises("r", "?y")
}

test "a denied premise gives a variable its word too, and other words with ? need none" {
  expect Rulebook([Rule.usual("r", ["not ?x sings", "?unused"], "?x asks ? y? a?z")]) succeeds
}

test "both rules of a priority have to have each variable that it lists" {
  rules = anticoagulation_rules()
  expect Rulebook(rules, anticoagulation_priorities()) succeeds

  lacking = each(beats_where("bleeding", "af", ["?d"]), beats_where("af", "bleeding", ["?p", "?d"]))
  expect Rulebook(rules, [
    beats_where("stoppable", "bleeding", ["?d"]),
    lacking,
  ]) fails InvalidVariable.not_in_rule("af", "?d")
  expect Rulebook(rules, [
    beats_where("stoppable", "bleeding", ["d"]),
  ]) fails InvalidVariable.not_in_rule("stoppable", "d")
}

test "a refusal names the rule and the variable" {
  expect "{InvalidVariable.not_in_premises("storm", "?x")}"
    == `the statement of "storm" has "?x", but none of its premises does`
  expect "{InvalidVariable.not_in_rule("af", "?d")}"
    == `a priority lists "?d", but "af" has no such variable`
}

// A good pair comes before this one.
fn with_pair(rule: Str, one: Str, other: Str) -> Rulebook {
  rules = anticoagulation_rules() + [duplicate_rule()]
  Rulebook(rules, differ: [must_differ("duplicate", "?a", "?b"), must_differ(rule, one, other)])
}

test "a pair that must differ has to be two of its own rule's variables" {
  expect with_pair("duplicate", "?c", "?p") succeeds

  word = each("?z", "aspirin", "takes", "?A", "?d", "")
  (one, other) = each(("?a", word), (word, "?a"), (word, word))
  expect with_pair("duplicate", one, other) fails InvalidVariable.paired_but_missing(
    "duplicate",
    word,
  )
}

test "a pair can't have one variable twice, or name no rule" {
  expect with_pair("duplicate", "?a", "?a") fails InvalidVariable.paired_with_itself(
    "duplicate",
    "?a",
  )
  expect with_pair("x", "?a", "?b") fails InvalidVariable.paired_in_unknown_rule("x")
}

test "the refusal of a pair names its rule and the variable" {
  expect "{InvalidVariable.paired_but_missing("duplicate", "?z")}"
    == `a pair that must differ has "?z", but "duplicate" has no such variable`
  expect "{InvalidVariable.paired_with_itself("duplicate", "?a")}"
    == `"?a" can't differ from itself in "duplicate"`
  expect "{InvalidVariable.paired_in_unknown_rule("x")}"
    == `a pair that must differ names "x", but no rule has that name`
}

test "first come the refusals that any rulebook can get, judged on the rules as they're written" {
  rules = anticoagulation_rules()
  expect Rulebook(
    rules,
    anticoagulation_priorities() + [beats_where("af", "stoppable", [])],
  ) fails Invalid.circular_priorities(["af", "stoppable", "bleeding"])
  expect Rulebook(rules, [beats_where("af", "af", ["?p"])]) fails Invalid.circular_priorities([
    "af",
  ])
  expect Rulebook(rules, [beats_where("af", "x", ["?d"])]) fails Invalid.unknown_rule("x")
  expect Rulebook(rules + [Rule.usual("af", [], "?x")]) fails Invalid.duplicate_name("af")
}

test "a mistyped word comes after those" {
  rules = prescribing("?other_drug")
  circle = [stop_wins, beats_where("give", "stop", [])]
  expect Rulebook(rules, circle) fails Invalid.circular_priorities(["give", "stop"])
  expect Rulebook(rules + [rules[0]]) fails Invalid.duplicate_name("give")
  expect Rulebook(rules, [beats_where("stop", "x", [])]) fails Invalid.unknown_rule("x")
}

test "a mistyped word comes before the other refusals, even those of an earlier rule" {
  rules = [Rule.usual("first", [], each("?x", "x"))] + prescribing("?other_drug")
  priority = each(stop_wins, beats_where("stop", "give", ["?z"]))
  pair = must_differ(each("x", "give"), "?p", each("?p", "?d", "?z"))
  expect Rulebook(rules, [priority], [pair]) fails InvalidVariable.mistyped("stop", "?other_drug")
}

test "every other refusal comes before that of a pair" {
  rules = anticoagulation_rules()
  differ = [
    each(
      must_differ("af", "?p", "?z"),
      must_differ("af", "?p", "?p"),
      must_differ("y", "?a", "?b"),
    ),
  ]

  (twice, open) = (rules + [rules[0]], rules + [Rule.usual("r", [], "?x")])
  expect Rulebook(twice, [], differ) fails Invalid.duplicate_name("af")
  expect Rulebook(open, [], differ) fails InvalidVariable.not_in_premises("r", "?x")

  (unknown, circle) = (beats_where("af", "x", []), beats_where("af", "af", []))
  expect Rulebook(rules, [unknown], differ) fails Invalid.unknown_rule("x")
  expect Rulebook(rules, [circle], differ) fails Invalid.circular_priorities(["af"])

  lacking = beats_where("bleeding", "af", ["?d"])
  expect Rulebook(rules, [lacking], differ) fails InvalidVariable.not_in_rule("af", "?d")
}

test "of several bad pairs, the first is reported" {
  rules = [Rule.usual("m", ["?a is here", "?b is here"], "?a meets ?b")]
  bad = [
    (must_differ("m", "?a", "?a"), InvalidVariable.paired_with_itself("m", "?a")),
    (must_differ("x", "?a", "?b"), InvalidVariable.paired_in_unknown_rule("x")),
    (must_differ("m", "?a", "?z"), InvalidVariable.paired_but_missing("m", "?z")),
  ]

  order = each([0, 1, 2], [0, 2, 1], [1, 0, 2], [1, 2, 0], [2, 0, 1], [2, 1, 0])
  refusal = bad[order[0]].1
  expect Rulebook(rules, differ: order.map(at => bad[at].0)) fails InvalidVariable(refusal)
}
