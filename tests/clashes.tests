import defeasible { Rule, Rulebook }

import ./helpers { beats, birds, sides }

test "a default holds, unless an exception does, unless a third rule overrides that" {
  expect sides(birds().conclude([]), "flies") == (:unsupported, :unsupported)
  expect sides(birds().conclude(["bird"]), "flies") == (:presumed, :unsupported)
  expect sides(birds().conclude(["penguin"]), "flies") == (:unsupported, :presumed)
  expect sides(birds().conclude(["penguin", "jet pack"]), "flies") == (:presumed, :unsupported)
}

test "a certainty overrides every usual rule and objection" {
  expect sides(birds().conclude(["bird", "not flies"]), "flies") == (:unsupported, :certain)
  expect sides(birds().conclude(["penguin", "injured", "flies"]), "flies")
    == (:certain, :unsupported)
}

test "a clash that nothing settles is left open, and the dispute doesn't spread" {
  rulebook = Rulebook([
    Rule.usual("a", ["quaker"], "pacifist"),
    Rule.usual("b", ["republican"], "not pacifist"),
    Rule.usual("c", ["pacifist"], "not enlists"),
    Rule.usual("d", ["republican"], "enlists"),
  ])

  conclusions = rulebook.conclude(["quaker", "republican"])
  expect sides(conclusions, "pacifist") == (:disputed, :disputed)
  expect sides(conclusions, "enlists") == (:presumed, :unsupported)
}

test "each argument against may be beaten by a different rule" {
  rules = [
    Rule.usual("fur", [], "mammal"),
    Rule.usual("milk", [], "mammal"),
    Rule.usual("eggs", [], "not mammal"),
    Rule.usual("bill", [], "not mammal"),
  ]

  both = Rulebook(rules, [beats("fur", "eggs"), beats("milk", "bill")])
  expect sides(both.conclude([]), "mammal") == (:presumed, :unsupported)
  expect sides(Rulebook(rules, [beats("fur", "eggs")]).conclude([]), "mammal")
    == (:disputed, :disputed)
}

test "a strict rule is only as sure as its premises" {
  rules = [Rule.usual("a", [], "p"), Rule.strict("b", ["p"], "q"), Rule.usual("c", ["x"], "not q")]

  expect sides(Rulebook(rules).conclude([]), "q") == (:presumed, :unsupported)
  expect sides(Rulebook(rules).conclude(["x"]), "q") == (:disputed, :disputed)

  ranked = Rulebook(rules, [beats("c", "b")])
  expect sides(ranked.conclude(["x"]), "q") == (:unsupported, :presumed)
  expect sides(ranked.conclude(["x", "p"]), "q") == (:certain, :unsupported)
}

test "an objection blocks a conclusion, but doesn't establish the opposite" {
  rules = [Rule.usual("r", [], "p"), Rule.objection("o", [], "p")]
  expect sides(Rulebook(rules).conclude([]), "p") == (:disputed, :unsupported)
  expect sides(Rulebook(rules, [beats("o", "r")]).conclude([]), "p") == (:unsupported, :unsupported)
  expect sides(Rulebook(rules, [beats("r", "o")]).conclude([]), "p") == (:presumed, :unsupported)
}

test "an objection can't win a clash for another rule" {
  rules = [Rule.usual("r", [], "p"), Rule.usual("s", [], "not p"), Rule.objection("o", [], "not p")]
  expect sides(Rulebook(rules, [beats("o", "s")]).conclude([]), "p") == (:disputed, :unsupported)
}

test "a circle neither supports a statement nor blocks one" {
  rulebook = Rulebook([
    Rule.usual("a", ["p"], "q"),
    Rule.usual("b", ["q"], "p"),
    Rule.usual("c", ["q"], "not r"),
    Rule.usual("d", [], "r"),
  ])

  expect sides(rulebook.conclude([]), each("p", "q")) == (:unsupported, :unsupported)
  expect sides(rulebook.conclude([]), "r") == (:presumed, :unsupported)
  expect sides(rulebook.conclude(["p"]), "r") == (:disputed, :disputed)
}

test "a statement can't be the premise of its own defense" {
  rules = [Rule.usual("r", [], "p"), Rule.usual("s", [], "not p"), Rule.usual("t", ["p"], "p")]
  expect sides(Rulebook(rules, [beats("t", "s")]).conclude([]), "p") == (:disputed, :disputed)
}

test "a dispute that hangs on its own outcome stays open, with all that hangs on it" {
  rulebook = Rulebook([
    Rule.usual("a", [], "p"),
    Rule.usual("b", [], "q"),
    Rule.objection("c", ["p"], "q"),
    Rule.objection("d", ["q"], "p"),
    Rule.usual("e", ["p"], "r"),
  ])

  expect sides(rulebook.conclude([]), each("p", "q", "r")) == (:disputed, :unsupported)
  expect sides(rulebook.conclude(["not q"]), each("p", "r")) == (:presumed, :unsupported)
}
