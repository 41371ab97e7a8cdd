// Checks and times ordinary rules with few copies, whose premises can be partly met in very many
// ways.

import defeasible/variables { MustDiffer, Rule }

import ./trials { Trial, numbered, run_in_three_orders }

// Four premises only say what kind of thing each word is. Just the first `days` days are said to
// be.
fn treatments(days: Int, expected: Int) -> Trial {
  premises = [
    "?doc gave ?d to ?p in ?w on ?day",
    "?doc is a doctor",
    "?d is a drug",
    "?w is a ward",
    "?day is a day",
  ]

  records = List.filled_by(50_000, i => {
    "doc{i % 97} gave d{i % 199} to p{i / 5} in w{i % 47} on day{i % 30}"
  })

  Trial {
    rules: [Rule.usual("treated", premises, "?p is treated")],
    facts: records
      + numbered(97, "doc", " is a doctor")
      + numbered(199, "d", " is a drug")
      + numbered(47, "w", " is a ward")
      + numbered(days, "day", " is a day"),
    pattern: "?p is treated",
    expected,
  }
}

// Every slot of 30 buildings, 30 rooms, 30 days and 12 hours is booked, and the first is twice.
fn bookings() -> Trial {
  premises = ["?p booked ?b ?r ?d ?h", "?q booked ?b ?r ?d ?h"]
  facts = List.filled_by(324_000, n => {
    "p{n} booked b{n / 10_800} r{n / 360 % 30} day{n / 12 % 30} h{n % 12}"
  })

  Trial {
    rules: [Rule.usual("double", premises, "rebook ?p")],
    differ: [MustDiffer { rule: "double", one: "?p", other: "?q" }],
    facts: facts + ["ann booked b0 r0 day0 h0"],
    pattern: "rebook ?p",
    expected: 2,
    among: ["rebook ann", "rebook p0"],
  }
}

fn main() {
  run_in_three_orders("treatments", treatments(30, 10_000))
  run_in_three_orders("treatments on one day", treatments(1, 1667))
  run_in_three_orders("bookings", bookings())
  run_in_three_orders("bookings without the pair", Trial {
    ..bookings(),
    differ: [],
    expected: 324_001,
  })
}
