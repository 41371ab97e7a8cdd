import defeasible/variables { Priority, Rule, Rulebook }

import ./guidelines { anticoagulation_priorities, aviary, three_patients }
import ./helpers { beats_where }

test "a rule that the statement fills in completely lacks a premise" {
  expect "{aviary().explain("tweety flies")}" == """
    "tweety flies" is presumed
      for: birds fly (if tweety is a bird, usually tweety flies), which stands
      against: penguins walk (if tweety is a penguin, usually not tweety flies), which doesn't apply without "tweety is a penguin"
      against: injury (if tweety is injured, doubt tweety flies), which doesn't apply without "tweety is injured"
    """
  expect "{aviary().explain("big ben flies")}" == "\"big ben flies\" is unsupported\n  for: nothing"
}

test "each copy in reach is an argument of its own" {
  expect "{three_patients(anticoagulation_priorities()).explain("anticoagulate ann")}" == """
    "anticoagulate ann" is disputed
      for: af (if ann has af, usually anticoagulate ann), which is beaten by bleeding (if ann takes aspirin and aspirin raises bleeding, usually not anticoagulate ann)
      for: stoppable (if ann has af and ann takes aspirin and aspirin can be stopped, usually anticoagulate ann), which stands
      against: bleeding (if ann takes aspirin and aspirin raises bleeding, usually not anticoagulate ann), which is beaten by stoppable (if ann has af and ann takes aspirin and aspirin can be stopped, usually anticoagulate ann)
      against: bleeding (if ann takes naproxen and naproxen raises bleeding, usually not anticoagulate ann), which stands
    """
}

test "a program can read a copy's name and words" {
  explanation = three_patients(anticoagulation_priorities()).explain("anticoagulate ann")
  [:rule(loser, :beaten_by(winner)), :rule(other, :stands)] =
    explanation.arguments_against else panic("these aren't the arguments")
  expect (loser.rule.name, winner.rule.name, other.rule.name)
    == ("bleeding", "stoppable", "bleeding")
  expect loser.words == Map.of_pairs([("?p", "ann"), ("?d", "aspirin")])
    and winner.words == loser.words
  expect other.words["?d"] == "naproxen"
}

test "a rule with a variable left over says that no copy applies" {
  explanation = three_patients(anticoagulation_priorities()).explain("anticoagulate bob")
  expect "{explanation}" == """
    "anticoagulate bob" is presumed
      for: af (if bob has af, usually anticoagulate bob), which stands
      against: bleeding (if bob takes ?d and ?d raises bleeding, usually not anticoagulate bob), of which no copy applies
    """
  expect explanation.arguments_against is [:rule(rule, :no_copy_applies)]
    and rule.words == Map.of_pairs([("?p", "bob")])
}

test "a word that looks like a variable isn't one that's left over" {
  conclusions = Rulebook([Rule.usual("echo", ["says ?w"], "?w flies")]).conclude(["not ?w flies"])
  expect "{conclusions.explain("?w flies")}" == """
    "?w flies" is unsupported
      for: echo (if says ?w, usually ?w flies), which doesn't apply without "says ?w"
      against: a given fact
    """
}

test "a full explanation follows each winning copy of one rule" {
  rules = [
    Rule.objection("risk", ["takes ?d"], "operate"),
    Rule.usual("safe", ["stopped ?d"], "operate"),
    Rule.usual("rest", ["has ?illness"], "not operate"),
  ]

  rulebook = Rulebook(rules, [beats_where("safe", "risk", ["?d"])])
  conclusions = rulebook.conclude(["takes x", "takes y", "stopped x", "stopped y"])
  expect conclusions.explain_fully("operate").map(each => "{each.statement}")
    == ["operate", "stopped x", "stopped y"]
}

test "an objection that beats a copy is named as it's filled in" {
  rules = [
    Rule.usual("a", ["?x hatched"], "?x flies"),
    Rule.objection("o", ["?y limps"], "?y flies"),
  ]
  rulebook = Rulebook(rules, [Priority { winner: "o", loser: "a" }])
  expect "{rulebook.conclude(["al hatched", "al limps"]).explain("not al flies")}" == """
    "not al flies" is unsupported
      for: nothing
      against: a (if al hatched, usually al flies), which is beaten only by the objection o (if al limps, doubt al flies)
    """
}

test "a copy that's overridden leads to the certainty that overrides it" {
  rulebook = Rulebook([
    Rule.usual("fly", ["?x is a bird"], "?x flies"),
    Rule.strict("clip", ["?x is clipped"], "not ?x flies"),
  ])

  full = rulebook.conclude(["al is a bird", "al is clipped"]).explain_fully("al flies")
  expect full.map(each => "{each.statement}") == ["al flies", "not al flies", "al is clipped"]
  expect "{full[0]}" == """
    "al flies" is unsupported
      for: fly (if al is a bird, usually al flies), which is overridden, since "not al flies" is certain
      against: clip (if al is clipped, always not al flies), which stands
    """
}

test "a copy that hangs on a dispute leads to that dispute" {
  rulebook = Rulebook([
    Rule.usual("lead", ["?x runs"], "?x leads"),
    Rule.objection("rival", ["?x faces ?y", "?y leads"], "?x leads"),
  ])

  conclusions = rulebook.conclude(["al runs", "bo runs", "al faces bo", "bo faces al"])
  full = conclusions.explain_fully("al leads")
  expect full.map(each => "{each.statement}") == ["al leads", "al runs", "bo leads", "bo runs"]
  expect "{full[0]}" == """
    "al leads" is disputed
      for: lead (if al runs, usually al leads), which stands
      against: rival (if al faces bo and bo leads, doubt al leads), which hangs on the dispute over "bo leads"
    """
}

test "one rule's copies are listed in the order of their words' bytes" {
  rulebook = Rulebook([Rule.usual("risk", ["takes ?d"], "not operate")])
  facts = ["takes zinc", "takes aspirin", "takes Zinc", "takes d10", "takes d9"]
  expect "{rulebook.conclude(facts).explain("operate")}" == """
    "operate" is unsupported
      for: nothing
      against: risk (if takes Zinc, usually not operate), which stands
      against: risk (if takes aspirin, usually not operate), which stands
      against: risk (if takes d10, usually not operate), which stands
      against: risk (if takes d9, usually not operate), which stands
      against: risk (if takes zinc, usually not operate), which stands
    """
}

test "an explanation relies on a winning copy's premises once, however many it beats" {
  rules = [
    Rule.usual("risk", ["takes ?d"], "not operate"),
    Rule.usual("need", ["has ?x"], "operate"),
  ]
  rulebook = Rulebook(rules, [Priority { winner: "need", loser: "risk" }])
  explanation = rulebook.conclude(["takes x", "takes y", "has cyst"]).explain("not operate")
  expect explanation.arguments_for is [:rule(_, :beaten_by(_)), :rule(_, :beaten_by(_))]

  // The second is for the winner's own argument, which stands.
  expect explanation.relies_on().map(each => "{each}") == ["has cyst", "has cyst"]
}
