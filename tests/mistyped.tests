import defeasible/variables { Priority, Rule, Rulebook }

// The exception calls the other drug by this word.
fn prescribing(other: Str) -> List<Rule> {
  [
    Rule.usual("give", ["?p needs ?d"], "give ?d to ?p"),
    Rule.usual(
      "stop",
      ["?p needs ?d", "?p takes {other}", "?d upsets {other}"],
      "not give ?d to ?p",
    ),
  ]
}

const stop_wins = Priority { winner: "stop", loser: "give" }

test "an exception with a mistyped variable is refused, and applies once that's mended" {
  expect Rulebook(prescribing("?other_drug"), [stop_wins]) fails _

  facts = ["ann needs warfarin", "ann takes aspirin", "warfarin upsets aspirin"]
  conclusions = Rulebook(prescribing("?otherDrug"), [stop_wins]).conclude(facts)
  expect conclusions.status("not give warfarin to ann") == :presumed
}
