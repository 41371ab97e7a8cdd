// Draws large cases of the kinds in dead_ends.stet, and counts their answers as it does. Each
// has to give that answer within the time limit.

import random

import defeasible/variables { MustDiffer, Rule }

import ./trials { Trial, numbered, one_at_a_time, run_shuffled }

// Each record has several columns, which are spread over a chain of tables. Each column has a
// premise that says what kind of thing it holds, and which all but its last word meet.
fn typed_records(edit rng: random.Rng) -> Trial {
  var premises = List<Text>(), facts = List<Text>(), untyped = Set<Int>()
  table_count = rng.between(1, 3)
  for table in 0..table_count {
    var premise = "?r{table} links{table} ?r{table + 1}"
    var rows = List.filled_by(50_000, n => "r{n} links{table} r{n}")
    for column in 0..rng.between(4, 7).ceil_div(table_count) {
      (kind, size) = ("k{table}{column}", rng.between(20, 220))
      premise.add(" ?{kind}")
      premises.push("?{kind} is a {kind}")
      facts.append(numbered(size, "w", " is a {kind}"))
      for n, edit row in rows {
        word = rng.between(0, size)
        if word == size { untyped.add(n) }
        row.add(" w{word}")
      }
    }

    premises.push(premise)
    facts.append(rows)
  }

  rules = [Rule.usual("r", premises, "?r0 is valid")]
  Trial { rules, facts, pattern: "?r is valid", expected: 50_000 - untyped.size }
}

// Two premises share a slot of several words, of which each is common. They're in one table or two.
fn shared_slots(edit rng: random.Rng) -> Trial {
  (width, size) = [(2, 700), (3, 80), (4, 26), (6, 9), (12, 3)][rng.below(5)]
  is_one_table = rng.below(2) == 0
  other_verb = if is_one_table { "booked" } else { "closed" }
  slots = List.filled_by(300_000, _ => rng.below(size.pow(width)))
  var facts = List<Text>(), others = Map<Int, Int>()
  for n, slot in slots {
    words = List.filled_by(width, at => "w{slot / size.pow(at) % size}").join(" ")
    facts.push("p{n} {if n % 2 == 0 { "booked" } else { other_verb }} {words}")
    if is_one_table or n % 2 == 1 { others.increment(slot) }
  }

  var expected = 0
  for n, slot in slots {
    if is_one_table and others[slot] > 1 { expected += 1 }
    if not is_one_table and n % 2 == 0 and others.has(slot) { expected += 1 }
  }

  variables = numbered(width, "?v", "").join(" ")
  Trial {
    rules: [Rule.usual("r", ["?p booked {variables}", "?q {other_verb} {variables}"], "rebook ?p")],
    differ: [MustDiffer { rule: "r", one: "?p", other: "?q" }],
    facts,
    pattern: "rebook ?p",
    expected,
  }
}

// Everyone is told about the few things that meet a test, which takes a long list to find. It may
// be just the things of their own shop.
fn announcements(edit rng: random.Rng) -> Trial {
  (people, notable, shops) = (rng.between(5000, 40_000), rng.between(1, 3), rng.below(4))
  var premises: List<Text> = [in_shop("?p is a customer", shops, none)]
  var facts = List.filled_by(people, n => in_shop("p{n} is a customer", shops, n))
  tests: List<List<Text>> = [
    ["?d is stocked", "?d is recalled"],
    ["?d is stocked", "?d is sold", "?d is recalled"],
    ["?x approved ?d for ?x"],
    ["?d is made by ?x", "?x is owned by ?y", "?y is banned"],
    ["?d cites ?x", "?x thanks ?y", "?y pays ?d"],
  ]

  conditions = tests[rng.below(tests.size)]
  for at, condition in conditions {
    premises.push(if at == 0 { in_shop(condition, shops, none) } else { condition })
    for n in 0..50_000 {
      var words = condition.split(' ').map(word => Text(word))
      last = words.find_last_where(word => word.starts_with("?"))
      is_spoiled = at == conditions.size - 1 and n >= notable * max(shops, 1)
      for position, edit word in words {
        word = word.replace("?", if is_spoiled and position == last { "other{n}" } else { "{n}" })
      }

      facts.push(if at == 0 { in_shop(words.join(" "), shops, n) } else { words.join(" ") })
    }
  }

  rules = [Rule.usual("r", premises, "tell ?p about ?d")]
  Trial { rules, facts, pattern: "tell ?p about ?d", expected: people * notable }
}

// If there are shops, adds the shop of the thing with this number, or else a variable for it.
fn in_shop(text: Str, shops: Int, number: Int?) -> Text {
  if shops == 0 { return text }
  if number is some(n) { "{text} at s{n % shops}" } else { "{text} at ?s" }
}

// Two or three items have to be in different currencies, and at most one or two are odd. They may
// also have to be different items, be called items, or be in the same shop.
fn odd_ones_out(edit rng: random.Rng) -> Trial {
  (count, shops) = (rng.between(2, 3), rng.below(3))
  (are_apart, are_typed, has_odd) = (rng.chance(0.5), rng.chance(0.5), rng.chance(0.7))
  var premises = List<Text>(), differ = List<MustDiffer>(), facts = List<Text>()
  for at in 0..count {
    premises.push("?a{at} is priced in ?x{at}")
    if are_typed { premises.push("?a{at} is an item") }
    if shops > 0 { premises.push(in_shop("?a{at} is", shops, none)) }
    for before in 0..at {
      differ.push(MustDiffer { rule: "r", one: "?x{before}", other: "?x{at}" })
      if are_apart {
        differ.push(MustDiffer { rule: "r", one: "?a{before}", other: "?a{at}" })
      }
    }
  }

  for n in 0..50_000 {
    // The odd items are all in the first shop. Without any, there's one currency too few.
    is_odd = n % 2 == 0 and n < 2 * (count - 1)
    currency = if not has_odd { rng.below(count - 1) } else if is_odd { 1 + n } else { 0 }
    facts.push("i{n} is priced in c{currency}")
    if are_typed { facts.push("i{n} is an item") }
    if shops > 0 { facts.push(in_shop("i{n} is", shops, n)) }
  }

  rules = [Rule.usual("r", premises, "?x0 is in a mix")]
  Trial {
    rules,
    differ,
    facts,
    pattern: "?x is in a mix",
    expected: if has_odd { count } else { 0 },
  }
}

pub fn draw_each_kind(seed: Int) {
  var rng = random.new(seed)
  run_shuffled("typed records {seed}", typed_records(edit rng), edit rng)
  run_shuffled("shared slots {seed}", shared_slots(edit rng), edit rng)
  for part in ["a", "b"] {
    run_shuffled("announcements {seed}{part}", announcements(edit rng), edit rng)
    run_shuffled("odd ones out {seed}{part}", odd_ones_out(edit rng), edit rng)
  }
}

pub fn draw_along_a_timeline(seed: Int) {
  var rng = random.new(seed)
  for (title, trial) in [
    ("typed records", typed_records(edit rng)),
    ("announcements", announcements(edit rng)),
    ("odd ones out", odd_ones_out(edit rng)),
  ] {
    run_shuffled("{title} {seed}, one at a time", one_at_a_time(trial, edit rng), edit rng)
  }
}

// slow/more_random_dead_ends.stet has other seeds.
fn main() {
  for seed in 0..5 { draw_each_kind(seed) }
  draw_along_a_timeline(10)
}
