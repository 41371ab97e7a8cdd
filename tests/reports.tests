import random

import defeasible { Conclusions, Rule, Rulebook }

import ./cases { random_case }
import ./helpers { beats, birds }

fn report(conclusions: Conclusions, statement: Str) -> Text {
  conclusions.explain_fully(statement).map(explanation => "{explanation}").join("\n")
}

test "a full explanation goes back to the facts" {
  expect report(birds().conclude(["penguin", "jet pack"]), "flies") == """
    "flies" is presumed
      for: jet packs work (if jet pack, usually flies), which stands
      against: penguins walk (if penguin, usually not flies), which is beaten by jet packs work (if jet pack, usually flies)
      against: injury (if injured, doubt flies), which doesn't apply without "injured"
    "jet pack" is certain
      for: a given fact
    "injured" is unsupported
      for: nothing
    """
}

test "a statement that's overridden leads to the certainty that overrides it" {
  rulebook = Rulebook([Rule.usual("a", [], "p"), Rule.strict("b", ["x"], "not p")])
  expect report(rulebook.conclude(["x"]), "p") == """
    "p" is unsupported
      for: a (usually p), which is overridden, since "not p" is certain
      against: b (if x, always not p), which stands
    "not p" is certain
      for: b (if x, always not p), which stands
      against: a (usually p), which is overridden, since "not p" is certain
    "x" is certain
      for: a given fact
    """
}

test "an objection that beats a rule is named, with what it rests on" {
  rulebook =
    Rulebook([Rule.usual("a", [], "p"), Rule.objection("o", ["x"], "p")], [beats("o", "a")])
  expect report(rulebook.conclude(["x"]), "not p") == """
    "not p" is unsupported
      for: nothing
      against: a (usually p), which is beaten only by the objection o (if x, doubt p)
    "x" is certain
      for: a given fact
    """
}

test "an explanation relies on a winner's premises once, however many rules it beats" {
  rules = [Rule.usual("a", [], "p"), Rule.usual("b", [], "p"), Rule.usual("c", ["x"], "not p")]
  rulebook = Rulebook(rules, [beats("c", "a"), beats("c", "b")])

  // The second is for the winner's own argument, which stands.
  expect rulebook.conclude(["x"]).explain("p").relies_on().map(each => "{each}") == ["x", "x"]
}

test "the explanation of a circle ends" {
  rulebook = Rulebook([Rule.usual("a", [], "p"), Rule.objection("b", ["p"], "p")])
  expect report(rulebook.conclude([]), "p") == """
    "p" is disputed
      for: a (usually p), which stands
      against: b (if p, doubt p), which hangs on the dispute over "p"
    """
}

test "a conflict's explanation shows both sides" {
  rulebook = Rulebook([Rule.strict("a", ["whale"], "not fish")])
  expect report(rulebook.conclude_despite_conflicts(["whale", "fish"]), "fish") == """
    "fish" is certain
      for: a given fact
      against: a (if whale, always not fish), which stands
    "whale" is certain
      for: a given fact
    """
}

test "both sides of everything that's mentioned have a status" {
  conclusions = Rulebook([Rule.usual("a", ["not q", "p"], "not r")]).conclude(["x", "p", "not q"])
  expect conclusions.statuses().map((statement, status) => "{statement}: {status.name}") == [
    "x: certain",
    "not x: unsupported",
    "p: certain",
    "not p: unsupported",
    "q: unsupported",
    "not q: certain",
    "r: unsupported",
    "not r: presumed",
  ]
}

test "in any case, just what's mentioned is listed, on both sides" (seed: Int) {
  var rng = random.new(seed)
  case = random_case(edit rng)
  conclusions = case.conclude()
  statuses = conclusions.statuses()
  for statement in case.statements {
    is_mentioned = [statement, statement.opposite()].any(side => {
      case.facts.has(side)
        or case.rules.any(rule => rule.conclusion == side or rule.premises.has(side))
    })

    expect statuses.get(statement)
      == if is_mentioned { conclusions.status("{statement}") } else { none }
  }

  expect statuses.all((statement, _) => case.statements.has(statement))
}
