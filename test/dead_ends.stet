// Checks and times rules whose premises can be partly met in very many ways, so that a search
// without its short cuts would spend minutes on dead ends.

import defeasible/variables { MustDiffer, Rule, Rulebook }

import ./trials { Trial, WrongAnswer, numbered, run_at_length, run_in_three_orders }

// Four premises only say what kind of thing each word is. Just the first `days` days are said to
// be.
fn treatments(days: Int, expected: Int) -> Trial {
  premises = [
    "?doc gave ?d to ?p in ?w on ?day",
    "?doc is a doctor",
    "?d is a drug",
    "?w is a ward",
    "?day is a day",
  ]

  records = List.filled_by(50_000, i => {
    "doc{i % 97} gave d{i % 199} to p{i / 5} in w{i % 47} on day{i % 30}"
  })

  Trial {
    rules: [Rule.usual("treated", premises, "?p is treated")],
    facts: records
      + numbered(97, "doc", " is a doctor")
      + numbered(199, "d", " is a drug")
      + numbered(47, "w", " is a ward")
      + numbered(days, "day", " is a day"),
    pattern: "?p is treated",
    expected,
  }
}

// Every slot of these buildings, 30 rooms, 30 days and 12 hours is booked, and the first is twice.
fn bookings(buildings: Size = 30) -> Trial {
  premises = ["?p booked ?b ?r ?d ?h", "?q booked ?b ?r ?d ?h"]
  facts = List.filled_by(buildings * 10_800, n => {
    "p{n} booked b{n / 10_800} r{n / 360 % 30} day{n / 12 % 30} h{n % 12}"
  })

  Trial {
    rules: [Rule.usual("double", premises, "rebook ?p")],
    differ: [MustDiffer { rule: "double", one: "?p", other: "?q" }],
    facts: facts + ["ann booked b0 r0 day0 h0"],
    pattern: "rebook ?p",
    expected: 2,
    among: ["rebook ann", "rebook p0"],
  }
}

// The same bookings, but each is several facts, which have this many of the slot's words.
fn bookings_in_parts(buildings: Size, width: Size) -> Trial {
  var trial = bookings(buildings)
  premises = trial.rules[0].premises.flat_map(premise => in_parts(premise.subject, width))
  trial.rules = [Rule.usual("double", premises, "rebook ?p")]
  trial.facts = trial.facts.flat_map(fact => in_parts(fact, width))
  trial
}

fn in_parts(booking: Str, width: Size) -> List<Text> {
  words = booking.split(' ').list()
  var parts = List<Text>()
  for at, part in words[2..].chunks(width) { parts.push("{words[0]} booked{at} {part.join(" ")}") }
  parts
}

// Just these items are both stocked and recalled.
fn warnings(items: [Str]) -> Trial {
  premises = ["?p is a customer", "?d is stocked", "?d is recalled"]
  Trial {
    rules: [Rule.usual("warn", premises, "warn ?p about ?d")],
    facts: numbered(40_000, "p", " is a customer")
      + numbered(50_000, "s", " is stocked")
      + numbered(50_000, "r", " is recalled")
      + items.map(item => "{item} is {if item.starts_with("s") { "recalled" } else { "stocked" }}"),
    pattern: "warn ?p about ?d",
    expected: 40_000 * items.size,
    among: items.flat_map(item => numbered(40_000, "warn p", " about {item}")),
  }
}

// Each customer passes the warning on to the next, so the rule is searched 40,000 times.
fn relayed_warnings() -> Trial {
  var trial = warnings(["s0"])
  premises = ["?q is warned", "?q calls ?p", "?d is stocked", "?d is recalled"]
  trial.facts += List.filled_by(39_999, n => "p{n} calls p{n + 1}")
  rules = [Rule.usual("first", [], "p0 is warned"), Rule.usual("relay", premises, "?p is warned")]

  // Each full explanation goes back along all the calls.
  Trial { ..trial, rules, pattern: "?p is warned", among: [], most_explained: 1 }
}

fn self_approval() -> Trial {
  Trial {
    rules: [Rule.usual("tell", ["?a is a manager", "?x approved ?r for ?x"], "tell ?a about ?r")],
    facts: numbered(5000, "m", " is a manager")
      + List.filled_by(200_000, i => "x{i} approved r{i} for y{i}")
      + ["eve approved trip for eve"],
    pattern: "tell ?a about ?r",
    expected: 5000,
    among: numbered(5000, "tell m", " about trip"),
  }
}

fn prices(are_mixed: Bool) -> Trial {
  var facts = numbered(50_000, "i", " is priced in eur")
  if are_mixed { facts.push("odd is priced in usd") }
  premises = ["?a is priced in ?x", "?b is priced in ?y"]
  Trial {
    rules: [Rule.usual("mixed", premises, "currencies are mixed")],
    differ: [MustDiffer { rule: "mixed", one: "?x", other: "?y" }],
    facts,
    pattern: "currencies are mixed",
    expected: if are_mixed { 1 } else { 0 },
  }
}

fn count_arguments_for_mixed_prices() {
  trial = prices(true)
  conclusions = Rulebook(trial.rules, differ: trial.differ).conclude(trial.facts)
  if conclusions.explain("not currencies are mixed").arguments_against.size != 100_000 {
    fail WrongAnswer { title: "the arguments for mixed prices" }
  }
}

// The last two premises are never met, whichever words the first three are given.
fn never_met() -> Trial {
  premises = ["?a is here", "?b is here", "?c is here", "?d is red", "?d is blue"]
  Trial {
    rules: [Rule.usual("r", premises, "alarm")],
    facts: numbered(10_000, "p", " is here")
      + numbered(20_000, "r", " is red")
      + numbered(20_000, "b", " is blue"),
    pattern: "alarm",
    expected: 0,
  }
}

fn never_met_with_pairs() -> Trial {
  pairs = [("?a", "?b"), ("?a", "?c"), ("?b", "?c"), ("?c", "?d")]
  Trial { ..never_met(), differ: pairs.map(((one, other)) => MustDiffer { rule: "r", one, other }) }
}

fn main() {
  run_in_three_orders("treatments", treatments(30, 10_000))
  run_in_three_orders("treatments on one day", treatments(1, 1667))
  run_in_three_orders("bookings", bookings())
  run_in_three_orders("bookings without the pair", Trial {
    ..bookings(),
    differ: [],
    expected: 324_001,
  })

  run_in_three_orders("bookings in two parts", bookings_in_parts(30, 2))
  run_in_three_orders("bookings in four parts", bookings_in_parts(8, 1))
  run_in_three_orders("one recall", warnings(["s0"]))
  run_in_three_orders("two recalls", warnings(["s0", "r7"]))
  run_in_three_orders("a relayed recall", relayed_warnings())
  run_in_three_orders("self-approval", self_approval())
  run_in_three_orders("mixed prices", prices(true))
  run_in_three_orders("unmixed prices", prices(false))
  count_arguments_for_mixed_prices()
  run_at_length("never met", never_met())
  run_at_length("never met with pairs", never_met_with_pairs())
}
