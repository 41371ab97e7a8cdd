import random

import defeasible
import defeasible/variables { Invalid, InvalidVariable, Kind, Priority, Rule, Rulebook, Statement }

import ./helpers { beats, beats_where, listed, must_differ }

// The exception calls the other drug by this word.
fn prescribing(other: Str) -> List<Rule> {
  [
    Rule.usual("give", ["?p needs ?d"], "give ?d to ?p"),
    Rule.usual(
      "stop",
      ["?p needs ?d", "?p takes {other}", "?d upsets {other}"],
      "not give ?d to ?p",
    ),
  ]
}

const stop_wins = Priority { winner: "stop", loser: "give" }

test "an exception with a mistyped variable is refused, and applies once that's mended" {
  rules = prescribing("?other_drug")
  expect Rulebook(rules, [stop_wins]) fails InvalidVariable.mistyped("stop", "?other_drug")

  facts = ["ann needs warfarin", "ann takes aspirin", "warfarin upsets aspirin"]
  conclusions = Rulebook(prescribing("?otherDrug"), [stop_wins]).conclude(facts)
  expect conclusions.status("not give warfarin to ann") == :presumed
}

test "a rule of any kind is refused for its first mistyped word" {
  (rule, word) = each(
    (Rule.strict("r", ["?p takes ?d,"], "avoid ?d"), "?d,"),
    (Rule.objection("r", ["?p is ill"], "?p's leave ends"), "?p's"),
    (Rule.usual("r", ["?a knows ??b", "not ?é is here"], "greet ?a!"), "??b"),
    (Rule.usual("r", ["not ?x sings"], "?x asks ? ?y, ??z"), "?y,"),
    (Rule.usual("r", [], "what ??"), "??"),
  )

  expect Rulebook([rule]) fails InvalidVariable.mistyped("r", word)
}

test "the refusal names the rule and the word" {
  expect "{InvalidVariable.mistyped("stop", "?a_b")}"
    == `"stop" has "?a_b", but only ASCII letters and digits can follow a variable's "?"`
}

test "it comes after the refusals that any rulebook can get" {
  rules = prescribing("?other_drug")
  circle = [stop_wins, beats_where("give", "stop", [])]
  expect Rulebook(rules, circle) fails Invalid.circular_priorities(["give", "stop"])
  expect Rulebook(rules + [rules[0]]) fails Invalid.duplicate_name("give")
  expect Rulebook(rules, [beats_where("stop", "x", [])]) fails Invalid.unknown_rule("x")
}

test "it comes before the other refusals, even those of an earlier rule" {
  rules = [Rule.usual("first", [], each("?x", "x"))] + prescribing("?other_drug")
  priority = each(stop_wins, beats_where("stop", "give", ["?z"]))
  pair = must_differ(each("x", "give"), "?p", each("?p", "?d", "?z"))
  expect Rulebook(rules, [priority], [pair]) fails InvalidVariable.mistyped("stop", "?other_drug")
}

test "facts, questions and search patterns may have any word" {
  rulebook = Rulebook([Rule.usual("r", ["?p asks why?"], "?p gets a ?")])
  conclusions = rulebook.conclude(["ann asks why?", "?a_b asks why?"])
  expect listed(conclusions.search("?x gets a ?"))
    == ["?a_b gets a ?: presumed, ?x=?a_b", "ann gets a ?: presumed, ?x=ann"]
  expect listed(conclusions.search("?a_b gets a ?")) == ["?a_b gets a ?: presumed"]
  expect conclusions.status("?a_b gets a ?") == :presumed
}

test "so may the rules of a rulebook without variables" {
  expect defeasible.Rulebook(prescribing("?other_drug"), [beats("stop", "give")]) succeeds
}

test "any rulebook is refused for just its first mistyped word" (seed: Int) {
  good = ["?x", "?Drug2", "?7", "?", "why?", "a?_b", "é", "not", ""]
  bad = ["?x_y", "?x-y", "?x,", "?x's", "??", "??x", "?x?", "?é", "?x\t", "?\n", "?x\n?y"]
  var rng = random.new(seed), rules = List<Rule>(), planted = List<(Text, Text)>()
  for n in 0..rng.below(4) {
    var premises: List<Statement> = [Statement("?x ?Drug2 ?7")]
    for _ in 0..1 + rng.below(3) {
      var words = List<Text>()
      for _ in 0..rng.below(4) {
        is_bad = rng.below(6) == 0
        word = if is_bad { bad[rng.below(bad.size)] } else { good[rng.below(good.size)] }
        if is_bad { planted.push(("r{n}", word)) }
        words.push(word)
      }

      premises.push(Statement(words.join(" ")))
    }

    conclusion = premises.remove(premises.size - 1)
    rules.push(Rule { name: "r{n}", kind: Kind.all[rng.below(3)], premises, conclusion })
  }

  if planted.first() is some((rule, word)) {
    expect Rulebook(rules) fails InvalidVariable.mistyped(rule, word)
  } else {
    expect Rulebook(rules) succeeds
  }
}
