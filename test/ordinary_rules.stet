// Checks and times ordinary rules with few copies, whose premises can be partly met in very many
// ways.

import defeasible/variables { Rule }

import ./trials { Trial, numbered, run_in_three_orders }

// Four premises only say what kind of thing each word is. Just the first `days` days are said to
// be.
fn treatments(days: Int, expected: Int) -> Trial {
  premises = [
    "?doc gave ?d to ?p in ?w on ?day",
    "?doc is a doctor",
    "?d is a drug",
    "?w is a ward",
    "?day is a day",
  ]

  records = List.filled_by(50_000, i => {
    "doc{i % 97} gave d{i % 199} to p{i / 5} in w{i % 47} on day{i % 30}"
  })

  Trial {
    rules: [Rule.usual("treated", premises, "?p is treated")],
    facts: records
      + numbered(97, "doc", " is a doctor")
      + numbered(199, "d", " is a drug")
      + numbered(47, "w", " is a ward")
      + numbered(days, "day", " is a day"),
    pattern: "?p is treated",
    expected,
  }
}

fn main() {
  run_in_three_orders("treatments", treatments(30, 10_000))
  run_in_three_orders("treatments on one day", treatments(1, 1667))
}
