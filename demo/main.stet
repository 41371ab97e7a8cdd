// A shop's refund policy, written once and applied to five customers.

import defeasible { Conflict, Priority, Rule, Rulebook }

fn refund_policy() -> Rulebook {
  rules = [
    Rule.strict("recalls are faults", ["recalled"], "faulty"),
    Rule.usual("returns policy", ["has receipt"], "refund"),
    Rule.usual("final sale", ["sale item"], "not refund"),
    Rule.usual("warranty", ["faulty"], "refund"),
    Rule.usual("dents", ["dented"], "misused"),
    Rule.objection("misuse", ["misused"], "refund"),
  ]

  priorities = [
    Priority { winner: "final sale", loser: "returns policy" },
    Priority { winner: "warranty", loser: "final sale" },
  ]

  Rulebook(rules, priorities)
}

fn decide(policy: Rulebook, facts: [Str]) {
  Console.print("Given {facts.join(", ")}:")
  conclusions = policy.conclude(facts) catch Conflict(conflict) {
    Console.print("{conflict}\n")
    return
  }

  // Each side of a question has its own status.
  side = if conclusions.status("not refund") is :certain | :presumed {
    "not refund"
  } else {
    "refund"
  }

  Console.print("{conclusions.explain(side)}\n")
}

fn main() {
  policy = refund_policy()
  decide(policy, ["has receipt"])
  decide(policy, ["has receipt", "sale item"])
  decide(policy, ["sale item", "recalled"])
  decide(policy, ["has receipt", "dented"])
  decide(policy, ["recalled", "not faulty"])
}
