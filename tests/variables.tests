import defeasible
import defeasible/variables { Conflict, Priority, Rule, Rulebook, Statement, TooManyCopies }

import ./guidelines { anticoagulation_priorities, aviary, three_patients }
import ./helpers { beats_where, listed }

test "one rule speaks of every bird" {
  conclusions = aviary()
  expect listed(conclusions.search("?who flies"))
    == ["polly flies: disputed, ?who=polly", "tweety flies: presumed, ?who=tweety"]
  expect listed(conclusions.search("not ?who flies")) == ["not pingu flies: presumed, ?who=pingu"]
  expect conclusions.status("pingu is a bird") == :certain
  expect conclusions.status(each("big ben flies", "rex flies", "?x flies")) == :unsupported
}

test "an excuse for one drug doesn't excuse another, if the priority lists the drug" {
  conclusions = three_patients(anticoagulation_priorities())
  expect conclusions.status("anticoagulate bob") == :presumed
  expect conclusions.status("anticoagulate cy") == :presumed
  expect conclusions.status("anticoagulate ann") == :disputed
  expect conclusions.status("not anticoagulate ann") == :disputed
}

test "a priority that lists no variable holds between all the copies that clash" {
  broad = Priority { winner: "stoppable", loser: "bleeding" }
  priorities = each(
    [Priority { winner: "bleeding", loser: "af" }, broad],
    anticoagulation_priorities() + [broad],
  )

  expect three_patients(priorities).status("anticoagulate ann") == :presumed
}

test "variables agree by name, wherever they are in each rule, and all of them have to" {
  rules = [
    Rule.usual("low", ["?a opposes ?b"], "war"),
    Rule.usual("high", ["?b forgives ?a"], "not war"),
  ]

  rulebook = Rulebook(rules, [beats_where("high", "low", ["?a", "?b"])])
  expect rulebook.conclude(["x opposes y", "y forgives x"]).status("not war") == :presumed

  other = each("x forgives y", "y forgives z", "z forgives x")
  expect rulebook.conclude(["x opposes y", other]).status("not war") == :disputed
}

test "rules feed each other and themselves, and circular support proves nothing" {
  rulebook = Rulebook([
    Rule.strict("direct", ["?a reports to ?b"], "?a is under ?b"),
    Rule.strict("indirect", ["?a reports to ?b", "?b is under ?c"], "?a is under ?c"),
    Rule.usual("trust", ["?a reports to ?b", "?b is trusted"], "?a is trusted"),
  ])

  facts: List<Text> = ["ann reports to bob", "bob reports to cy", "cy reports to ann"]
  conclusions = rulebook.conclude(facts)
  under = conclusions.search("?x is under ?y")
  expect under.size == 9 and under.all(found => found.status == :certain)
  expect conclusions.search("?x is under ?x").size == 3
  expect conclusions.search("?x is trusted").is_empty()
  expect listed(rulebook.conclude(facts + ["cy is trusted"]).search("?x is trusted")) == [
    "ann is trusted: presumed, ?x=ann",
    "bob is trusted: presumed, ?x=bob",
    "cy is trusted: certain, ?x=cy",
  ]
}

test "a conflict is over just the copy that has one" {
  rulebook = Rulebook([Rule.strict("walk", ["?x is a penguin"], "not ?x flies")])
  facts = ["pingu is a penguin", "pingu flies", "pinga is a penguin"]
  expect rulebook.conclude(facts) fails Conflict {
    statements: [Statement { subject: "pingu flies", is_denied: false }],
  }

  conclusions = rulebook.conclude_despite_conflicts(facts)
  expect conclusions.conflicts() == [Statement("pingu flies")]
  expect conclusions.status("not pinga flies") == :certain
}

test "too many copies are reported ahead of a conflict, and a failure leaves nothing behind" {
  set_time_limit(120s)
  rulebook = Rulebook([Rule.usual("m", ["?a is here", "?b is here"], "?a meets ?b")])
  guests = List.filled_by(1001, n => "p{n} is here")
  expect rulebook.conclude(guests + ["wet", "not wet"]) fails TooManyCopies { limit: 1_000_000 }

  wet: List<Statement> = [Statement("wet")]
  expect rulebook.conclude(guests[..2] + ["wet", "not wet"]) fails Conflict { statements: wet }
  expect listed(rulebook.conclude(["al is here"]).search("?a meets ?b"))
    == ["al meets al: presumed, ?a=al, ?b=al"]
}

test "a name of two words escapes an exception, unless it's written as one" {
  rules = [
    Rule.usual("give", ["?p needs ?d"], "give ?d to ?p"),
    Rule.usual("stop", ["?p needs ?d", "?p takes ?e", "?d upsets ?e"], "not give ?d to ?p"),
  ]

  rulebook = Rulebook(rules, [Priority { winner: "stop", loser: "give" }])
  spaced = ["ann needs warfarin", "ann takes vitamin k", "warfarin upsets vitamin k"]
  explanation = rulebook.conclude(spaced).explain("give warfarin to ann")
  expect explanation.status == :presumed
  expect explanation.arguments_against is [:rule(stop, :no_copy_applies)]
    and stop.rule.name == "stop"

  joined = ["ann needs warfarin", "ann takes vitamin-k", "warfarin upsets vitamin-k"]
  expect rulebook.conclude(joined).status("not give warfarin to ann") == :presumed
}

test "a variable in a fact is plain text, and so is one in a rulebook without variables" {
  rules = [Rule.usual("echo", ["says ?w"], "?w flies")]
  facts = ["says not", "says ?w", "says owl"]
  conclusions = Rulebook(rules).conclude(facts)
  expect listed(conclusions.search("?x flies"))
    == ["?w flies: presumed, ?x=?w", "owl flies: presumed, ?x=owl"]
  expect conclusions.status("not flies") == :unsupported

  plain = defeasible.Rulebook(rules).conclude(facts)
  expect plain.status("?w flies") == :presumed and plain.status("owl flies") == :unsupported
}

test "statuses has what's mentioned by facts, rules without variables and copies in reach" {
  rulebook = Rulebook([
    Rule.objection("a", ["?x limps"], "?x runs"),
    Rule.usual("b", ["?x limps", "?x is old"], "?x rests"),
    Rule.usual("c", ["rain"], "mud"),
  ])

  statuses = rulebook.conclude(["al limps"]).statuses()
  expect statuses.keys().map(statement => "{statement}")
    == ["al limps", "not al limps", "al runs", "not al runs", "rain", "not rain", "mud", "not mud"]
}
