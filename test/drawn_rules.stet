// Draws large cases of the kinds in ordinary_rules.stet, and counts their answers as it does. Each
// has to give that answer within the time limit.

import random

import defeasible/variables { MustDiffer, Rule }

import ./trials { Trial, numbered, run_shuffled }

// Each record has several columns, which are spread over a chain of tables. Each column has a
// premise that says what kind of thing it holds, and which all but its last word meet.
fn typed_records(edit rng: random.Rng) -> Trial {
  var premises = List<Text>(), facts = List<Text>(), untyped = Set<Int>()
  table_count = rng.between(1, 3)
  for table in 0..table_count {
    var premise = "?r{table} links{table} ?r{table + 1}"
    var rows = List.filled_by(50_000, n => "r{n} links{table} r{n}")
    for column in 0..rng.between(4, 7).ceil_div(table_count) {
      (kind, size) = ("k{table}{column}", rng.between(20, 220))
      premise.add(" ?{kind}")
      premises.push("?{kind} is a {kind}")
      facts.append(numbered(size, "w", " is a {kind}"))
      for n, edit row in rows {
        word = rng.between(0, size)
        if word == size { untyped.add(n) }
        row.add(" w{word}")
      }
    }

    premises.push(premise)
    facts.append(rows)
  }

  rules = [Rule.usual("r", premises, "?r0 is valid")]
  Trial { rules, facts, pattern: "?r is valid", expected: 50_000 - untyped.size }
}

// Two premises share a slot of several words, of which each is common. They're in one table or two.
fn shared_slots(edit rng: random.Rng) -> Trial {
  (width, size) = [(2, 700), (3, 80), (4, 26), (6, 9), (12, 3)][rng.below(5)]
  is_one_table = rng.below(2) == 0
  other_verb = if is_one_table { "booked" } else { "closed" }
  slots = List.filled_by(300_000, _ => rng.below(size.pow(width)))
  var facts = List<Text>(), others = Map<Int, Int>()
  for n, slot in slots {
    words = List.filled_by(width, at => "w{slot / size.pow(at) % size}").join(" ")
    facts.push("p{n} {if n % 2 == 0 { "booked" } else { other_verb }} {words}")
    if is_one_table or n % 2 == 1 { others.increment(slot) }
  }

  var expected = 0
  for n, slot in slots {
    if is_one_table and others[slot] > 1 { expected += 1 }
    if not is_one_table and n % 2 == 0 and others.has(slot) { expected += 1 }
  }

  variables = numbered(width, "?v", "").join(" ")
  Trial {
    rules: [Rule.usual("r", ["?p booked {variables}", "?q {other_verb} {variables}"], "rebook ?p")],
    differ: [MustDiffer { rule: "r", one: "?p", other: "?q" }],
    facts,
    pattern: "rebook ?p",
    expected,
  }
}

fn main() {
  for seed in 0..10 {
    var rng = random.new(seed)
    run_shuffled("typed records {seed}", typed_records(edit rng), edit rng)
    run_shuffled("shared slots {seed}", shared_slots(edit rng), edit rng)
  }
}
