// Rules with variables that several tests use.

import defeasible/variables { Conclusions, Priority, Rule, Rulebook }

import ./helpers { beats_where }

pub fn duplicate_rule() -> Rule {
  premises = ["?p takes ?a", "?p takes ?b", "?a is in ?c", "?b is in ?c"]
  Rule.usual("duplicate", premises, "review ?p")
}

pub fn anticoagulation_rules() -> List<Rule> {
  [
    Rule.usual("af", ["?p has af"], "anticoagulate ?p"),
    Rule.usual("bleeding", ["?p takes ?d", "?d raises bleeding"], "not anticoagulate ?p"),
    Rule.usual("stoppable", ["?p has af", "?p takes ?d", "?d can be stopped"], "anticoagulate ?p"),
  ]
}

pub fn anticoagulation_priorities() -> List<Priority> {
  [Priority { winner: "bleeding", loser: "af" }, beats_where("stoppable", "bleeding", ["?d"])]
}

pub fn three_patients(priorities: [Priority]) -> Conclusions {
  Rulebook(anticoagulation_rules(), priorities).conclude([
    "ann has af",
    "bob has af",
    "cy has af",
    "ann takes aspirin",
    "ann takes naproxen",
    "cy takes aspirin",
    "aspirin raises bleeding",
    "naproxen raises bleeding",
    "aspirin can be stopped",
  ])
}

pub fn aviary() -> Conclusions {
  rules = [
    Rule.strict("taxonomy", ["?x is a penguin"], "?x is a bird"),
    Rule.usual("birds fly", ["?x is a bird"], "?x flies"),
    Rule.usual("penguins walk", ["?y is a penguin"], "not ?y flies"),
    Rule.objection("injury", ["?x is injured"], "?x flies"),
  ]

  Rulebook(rules, [Priority { winner: "penguins walk", loser: "birds fly" }]).conclude([
    "tweety is a bird", "pingu is a penguin", "polly is a bird", "polly is injured",
    "big ben is a bird", "not rex is a bird",
  ])
}
