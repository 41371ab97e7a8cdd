// Rules with variables that several tests use.

import defeasible/variables { Priority, Rule }

pub fn beats_where(winner: Str, loser: Str, agree: List<Text>) -> Priority {
  Priority { winner, loser, agree }
}

pub fn anticoagulation_rules() -> List<Rule> {
  [
    Rule.usual("af", ["?p has af"], "anticoagulate ?p"),
    Rule.usual("bleeding", ["?p takes ?d", "?d raises bleeding"], "not anticoagulate ?p"),
    Rule.usual("stoppable", ["?p has af", "?p takes ?d", "?d can be stopped"], "anticoagulate ?p"),
  ]
}

pub fn anticoagulation_priorities() -> List<Priority> {
  [Priority { winner: "bleeding", loser: "af" }, beats_where("stoppable", "bleeding", ["?d"])]
}
