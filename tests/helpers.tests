// Short ways to write a rulebook and to read its conclusions.

import defeasible { Conclusions, Found, Priority, Rule, Rulebook, Status }
import defeasible/variables { MustDiffer }

pub fn beats(winner: Str, loser: Str) -> Priority { Priority { winner, loser } }

pub fn beats_where(winner: Str, loser: Str, agree: List<Text>) -> variables.Priority {
  variables.Priority { winner, loser, agree }
}

pub fn must_differ(rule: Str, one: Str, other: Str) -> MustDiffer {
  MustDiffer { rule, one, other }
}

// The status of a statement, and that of its opposite.
pub fn sides(conclusions: Conclusions, statement: Str) -> (Status, Status) {
  (conclusions.status(statement), conclusions.status("not {statement}"))
}

// What a search found, as in "tweety flies: presumed, ?who=tweety".
pub fn listed(found: [Found]) -> List<Text> {
  found.map(each => {
    words = each.words.map((variable, word) => ", {variable}={word}").join("")
    "{each.statement}: {each.status.name}{words}"
  })
}

pub fn birds() -> Rulebook {
  Rulebook(
    [
      Rule.strict("penguins are birds", ["penguin"], "bird"),
      Rule.usual("birds fly", ["bird"], "flies"),
      Rule.usual("penguins walk", ["penguin"], "not flies"),
      Rule.usual("jet packs work", ["jet pack"], "flies"),
      Rule.objection("injury", ["injured"], "flies"),
    ],
    [beats("penguins walk", "birds fly"), beats("jet packs work", "penguins walk")],
  )
}
