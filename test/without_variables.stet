// Checks and times large rulebooks without variables, in awkward shapes. Each shape is run as it
// is, and tied into one circle.

import tasks

import defeasible { Priority, Rule, Rulebook, Status }

import ./trials { WrongAnswer, generous_limits }

type Shape =
  | strict_chain
  | exceptions
  | circles
  | hub
  | ranking
  | champion
  | absent_champion
  | beaten_champion
  | ring
  | tangle

// A case of one shape, and the status that it should give to "s{size}", for an even size. The
// opposite should always be unsupported.
data Specimen {
  rules: List<Rule> = [],
  priorities: List<Priority> = [],
  facts: List<Text> = ["s0"],
  expected: Status = :presumed,
}

fn Specimen.new(shape: Shape, size: Int) -> Specimen {
  var made = Specimen {}
  for n in reverse 1..=size {
    (before, this) = ("s{n - 1}", "s{n}")
    match shape {
      :strict_chain => made.rules.push(Rule.strict("a{n}", [before], this))
      // Each statement holds unless the one before it does.
      :exceptions | :ring => {
        made.rules.push(Rule.usual("a{n}", [], this))
        made.rules.push(Rule.objection("b{n}", [before], this))
      }
      // The same, and then a chain whose links each argue for one statement.
      :tangle => {
        made.rules.push(Rule.usual("a{n}", [], this))
        made.rules.push(Rule.objection("b{n}", [before], this))
        made.rules.push(Rule.usual("c{n}", [if n == 1 { "s{size}" } else { "t{n - 1}" }], "t{n}"))
        made.rules.push(Rule.usual("d{n}", ["t{n}", "t{size}"], "hub"))
      }
      // Each link is a small circle.
      :circles => {
        made.rules.push(Rule.usual("a{n}", [before], this))
        made.rules.push(Rule.usual("b{n}", [this], "t{n}"))
        made.rules.push(Rule.usual("c{n}", ["t{n}"], this))
      }
      // Each link of a chain argues against one statement, and one rule beats them all.
      :hub => {
        made.rules.push(Rule.usual("a{n}", [before], this))
        made.rules.push(Rule.usual("b{n}", [before], "not hub"))
        made.priorities.push(Priority { winner: "top", loser: "b{n}" })
      }
      // Rules for and against one statement take turns, and each beats the one before it.
      :ranking => {
        made.rules.push(Rule.usual("a{n}", [], if n % 2 == 0 { "s{size}" } else { "not s{size}" }))
        if n > 1 {
          made.priorities.push(Priority { winner: "a{n}", loser: "a{n - 1}" })
        }
      }
      // One rule has many premises, and beats as many rules.
      :champion => {
        made.facts.push("f{n}")
        made.rules.push(Rule.usual("a{n}", [], "not s{size}"))
        made.priorities.push(Priority { winner: "top", loser: "a{n}" })
      }
      // The same, but it takes the other side, and lacks its last premise or is beaten itself.
      :absent_champion | :beaten_champion => {
        made.facts.push("f{n}")
        made.rules.push(Rule.usual("a{n}", [], "s{size}"))
        made.priorities.push(Priority { winner: "top", loser: "a{n}" })
      }
    }
  }

  match shape {
    :strict_chain => made.expected = :certain
    :hub => made.rules.push(Rule.usual("top", [], "hub"))
    :champion => made.rules.push(champion(made.facts, "s{size}"))
    :absent_champion => made.rules.push(champion(made.facts + ["missing"], "not s{size}"))
    :beaten_champion => {
      made.rules.push(champion(made.facts, "not s{size}"))
      made.rules.push(Rule.usual("higher", [], "s{size}"))
      made.priorities.push(Priority { winner: "higher", loser: "top" })
    }
    // This ties all the exceptions into one circle, which is the slow case.
    :ring => made.rules.push(Rule.usual("back", ["s{size}"], "s0"))
    :tangle => made.rules.push(Rule.usual("back", ["hub"], "s1"))
    :exceptions | :circles | :ranking => {}
  }

  made
}

fn champion(premises: [Text], conclusion: Str) -> Rule {
  Rule.usual("top", premises.map(premise => premise[..]), conclusion)
}

// Ties all of a specimen's statements into one circle, by rules that never apply. The knot has many
// rules and one wide one, so it's slow to read again whenever something that it needs is found.
fn Specimen.tie(edit self) {
  concluded = Set.of(@rules.map(rule => "{rule.conclusion}")).into_list()
  for statement in concluded {
    @rules.push(Rule.usual("into {statement}", [statement, "missing"], "knot"))
    @rules.push(Rule.objection("out to {statement}", ["knot"], statement))
  }

  @rules.push(Rule.usual("wide", concluded + ["missing"], "knot"))
}

// A circle is gone over once for each link in its longest chain of exceptions. Nothing else about
// one should cost more than the same rules would outside it.
fn size_of(shape: Shape, is_tied: Bool) -> Int {
  match shape {
    :ring => 2000
    :tangle => if is_tied { 1000 } else { 2000 }
    :exceptions if is_tied => 2000
    else => if is_tied { 60_000 } else { 200_000 }
  }
}

fn time_shape(shape: Shape, is_tied: Bool) {
  size = size_of(shape, is_tied)
  var made = Specimen(shape, size)
  if is_tied { made.tie() }

  start = Clock.monotonic()
  rulebook = Rulebook(made.rules, made.priorities)
  built = Clock.monotonic()
  conclusions = rulebook.conclude(made.facts.map(fact => fact[..]))
  expect_status(shape, conclusions.status("s{size}"), made.expected)
  expect_status(shape, conclusions.status("not s{size}"), :unsupported)
  concluded = Clock.monotonic()
  title = if is_tied { "{shape.name}, tied" } else { shape.name }
  Console.print("{title}: {made.rules.size} rules built in {(built - start).ms()} ms")
  Console.print("  concluded in {(concluded - built).ms()} ms")

  expect_status(shape, conclusions.explain_fully("s{size}")[0].status, made.expected)
  expect_status(shape, conclusions.explain_fully("not s{size}")[0].status, :unsupported)

  // Tying keeps all of a shape's rules, so once is enough for this.
  if is_tied {
    for statement, status in conclusions.statuses() {
      expect_status(shape, conclusions.explain("{statement}").status, status)
    }
  }

  explained = Clock.monotonic()
  Console.print("  explained in {(explained - concluded).ms()} ms")
}

fn expect_status(shape: Shape, status: Status, expected: Status) {
  if status != expected {
    fail WrongAnswer { title: "{shape.name}, which gave {status.name}" }
  }
}

fn main() {
  for shape in Shape.all {
    for is_tied in [false, true] {
      tasks.isolated(limits: generous_limits, () => time_shape(shape, is_tied))
    }
  }
}
