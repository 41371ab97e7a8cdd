import defeasible/variables {
  Conclusions, Conflict, MustDiffer, Priority, Rule, Rulebook, Statement,
}

import ./guidelines { duplicate_rule }
import ./helpers { listed, must_differ }

const prescriptions: List<Text> = [
  "ann takes aspirin",
  "bob takes aspirin",
  "bob takes naproxen",
  "cy takes aspirin",
  "cy takes warfarin",
  "aspirin is in nsaids",
  "naproxen is in nsaids",
  "warfarin is in thinners",
]

fn found(conclusions: Conclusions, pattern: Str) -> List<Text> {
  conclusions.search(pattern).map(each => "{each.statement}")
}

test "one drug isn't two of a class, whichever way round and however often the pair is given" {
  (pair, swapped) = (must_differ("duplicate", "?a", "?b"), must_differ("duplicate", "?b", "?a"))
  ways: List<List<MustDiffer>> = [[pair], [swapped], [pair, swapped, pair]]
  conclusions = Rulebook([duplicate_rule()], differ: each(ways)).conclude(prescriptions)
  expect listed(conclusions.search("review ?p")) == ["review bob: presumed, ?p=bob"]
  expect found(Rulebook([duplicate_rule()]).conclude(prescriptions), "review ?p")
    == ["review ann", "review bob", "review cy"]
}

test "what breaks a pair is no argument" {
  rulebook = Rulebook(
    [duplicate_rule(), Rule.usual("checked", ["?p was seen"], "not review ?p")],
    [Priority { winner: "checked", loser: "duplicate" }],
    [must_differ("duplicate", "?a", "?b")],
  )

  conclusions = rulebook.conclude(prescriptions + ["ann was seen", "bob was seen"])
  expect "{conclusions.explain("not review bob")}" == """
    "not review bob" is presumed
      for: checked (if bob was seen, usually not review bob), which stands
      against: duplicate (if bob takes aspirin and bob takes naproxen and aspirin is in nsaids and naproxen is in nsaids, usually review bob), which is beaten by checked (if bob was seen, usually not review bob)
      against: duplicate (if bob takes naproxen and bob takes aspirin and naproxen is in nsaids and aspirin is in nsaids, usually review bob), which is beaten by checked (if bob was seen, usually not review bob)
    """
  expect "{conclusions.explain("not review ann")}" == """
    "not review ann" is presumed
      for: checked (if ann was seen, usually not review ann), which stands
      against: duplicate (if ann takes ?a and ann takes ?b and ?a is in ?c and ?b is in ?c, usually review ann), of which no copy applies
    """
}

test "only the listed pairs have to differ, and words are compared exactly" {
  rules = [Rule.usual("r", ["?a is here", "?b is here", "?c is here"], "order ?a ?b ?c")]
  differ = [
    must_differ("r", "?a", "?b"),
    must_differ("r", "?c", "?b"),
    must_differ("r", "?a", "?c"),
  ]
  facts = ["Ann is here", "ann is here"]
  expect found(Rulebook(rules, differ: differ[..2]).conclude(facts), "order ?x ?y ?z")
    == ["order Ann ann Ann", "order ann Ann ann"]

  conclusions = Rulebook(rules, differ: differ).conclude(facts)
  expect conclusions.search("order ?x ?y ?z").is_empty()
  expect conclusions.statuses().keys().map(statement => "{statement}")
    == ["Ann is here", "not Ann is here", "ann is here", "not ann is here"]
}

test "an objection's pair keeps a claim from being its own rival" {
  rules = [
    Rule.usual("claim", ["?x claims ?t"], "?x owns ?t"),
    Rule.objection("rival", ["?x claims ?t", "?y claims ?t"], "?x owns ?t"),
  ]

  rulebook = Rulebook(rules, differ: [must_differ("rival", "?x", "?y")])
  conclusions = rulebook.conclude(["ann claims barn", "ann claims field", "bob claims field"])
  expect listed(conclusions.search("?x owns ?t")) == [
    "ann owns barn: presumed, ?x=ann, ?t=barn",
    "ann owns field: disputed, ?x=ann, ?t=field",
    "bob owns field: disputed, ?x=bob, ?t=field",
  ]
}

test "a strict rule's pair keeps it from denying its own premise" {
  rules = [Rule.strict("one seat", ["?p sits in ?s", "?t is a seat"], "not ?p sits in ?t")]
  rulebook = Rulebook(rules, differ: [must_differ("one seat", "?s", "?t")])
  facts: List<Text> = ["a1 is a seat", "a2 is a seat", "ann sits in a1"]
  expect rulebook.conclude(facts).status("not ann sits in a2") == :certain

  both: List<Statement> = [Statement("ann sits in a1"), Statement("ann sits in a2")]
  expect rulebook.conclude(facts + ["ann sits in a2"]) fails Conflict { statements: both }
}

test "a word that only a pair rules out doesn't end the search for others" {
  rules = [Rule.usual("r", ["?a hosts", "?b visits", "?b is well"], "?a greets ?b")]
  rulebook =
    Rulebook(rules, differ: [each(must_differ("r", "?a", "?b"), must_differ("r", "?b", "?a"))])

  // There are fewest hosts, so al is tried first, and then the only guest who would do is al too.
  conclusions = rulebook.conclude([
    "al hosts", "bo hosts", "al visits", "cy visits", "di visits", "al is well", "ed is well",
    "flo is well",
  ])

  expect found(conclusions, "?a greets ?b") == ["bo greets al"]
}

test "if the statement itself breaks a pair, the rule lacks a premise or else no copy applies" {
  rules = [Rule.usual("meeting", ["?a is here", "?b is here"], "?a meets ?b")]
  conclusions =
    Rulebook(rules, differ: [must_differ("meeting", "?a", "?b")]).conclude(["al is here"])
  expect "{conclusions.explain("bo meets bo")}" == """
    "bo meets bo" is unsupported
      for: meeting (if bo is here and bo is here, usually bo meets bo), which doesn't apply without "bo is here"
    """
  expect "{conclusions.explain("al meets al")}" == """
    "al meets al" is unsupported
      for: meeting (if al is here and al is here, usually al meets al), of which no copy applies
    """
  expect conclusions.explain("not al meets al").arguments_against is [:rule(_, :no_copy_applies)]
  expect conclusions.explain_fully("al meets al").size == 1
}
