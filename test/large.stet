// Checks and times large rulebooks of awkward shapes. Work that grew with the square of their size
// would take many minutes.

import defeasible { Priority, Rule, Rulebook, Status }

type Shape = strict_chain | exceptions | circles | hub | ranking | ring

// A rulebook, and the status that it should give to "s{size}", for an even size.
data Trial { rules: List<Rule> = [], priorities: List<Priority> = [], expected: Status = :presumed }

data WrongAnswer { shape: Shape, status: Status }

fn trial(shape: Shape, size: Int) -> Trial {
  var made = Trial {}
  for n in reverse 1..=size {
    (before, this) = ("s{n - 1}", "s{n}")
    match shape {
      :strict_chain => made.rules.push(Rule.strict("a{n}", [before], this))
      // Each statement holds unless the one before it does.
      :exceptions | :ring => {
        made.rules.push(Rule.usual("a{n}", [], this))
        made.rules.push(Rule.objection("b{n}", [before], this))
      }
      // Each link is a small circle.
      :circles => {
        made.rules.push(Rule.usual("a{n}", [before], this))
        made.rules.push(Rule.usual("b{n}", [this], "t{n}"))
        made.rules.push(Rule.usual("c{n}", ["t{n}"], this))
      }
      // Each link of a chain argues against one statement, and one rule beats them all.
      :hub => {
        made.rules.push(Rule.usual("a{n}", [before], this))
        made.rules.push(Rule.usual("b{n}", [before], "not hub"))
        made.priorities.push(Priority { winner: "top", loser: "b{n}" })
      }
      // Rules for and against one statement take turns, and each beats the one before it.
      :ranking => {
        made.rules.push(Rule.usual("a{n}", [], if n % 2 == 0 { "s{size}" } else { "not s{size}" }))
        if n > 1 {
          made.priorities.push(Priority { winner: "a{n}", loser: "a{n - 1}" })
        }
      }
    }
  }

  match shape {
    :strict_chain => made.expected = :certain
    :hub => made.rules.push(Rule.usual("top", [], "hub"))
    // This ties all the exceptions into one circle, which is the slow case.
    :ring => made.rules.push(Rule.usual("back", ["s{size}"], "s0"))
    :exceptions | :circles | :ranking => {}
  }

  made
}

fn run(shape: Shape, size: Int) {
  made = trial(shape, size)
  start = Clock.monotonic()
  rulebook = Rulebook(made.rules, made.priorities)
  built = Clock.monotonic()
  conclusions = rulebook.conclude(["s0"])
  concluded = Clock.monotonic()

  explanations = conclusions.explain_fully("s{size}")
  explained = Clock.monotonic()

  status = explanations[0].status
  if status != made.expected { fail WrongAnswer { shape, status } }
  Console.print("{shape.name}: {made.rules.size} rules built in {(built - start).ms()} ms")
  Console.print("  concluded in {(concluded - built).ms()} ms")
  Console.print("  {explanations.size} explained in {(explained - concluded).ms()} ms")
}

fn main() {
  for shape in Shape.all {
    run(shape, if shape == :ring { 2000 } else { 200_000 })
  }
}
