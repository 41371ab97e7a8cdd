// Checks and times rules about many patients, with their premises in every order.

import random

import defeasible/variables { MustDiffer, Rule }

import ./trials { Trial, run_briefly }

// 10,000 patients are on five drugs each, of which one is always d0, and 1,000 pairs interact.
fn interactions(drug_count: Int, premises: [Str]) -> Trial {
  var rng = random.new(1), pairs = Set<(Int, Int)>()
  while pairs.size < 1000 {
    first = if rng.below(2) == 0 { 0 } else { rng.below(drug_count) }
    pairs.add((first, rng.below(drug_count)))
  }

  var facts = pairs.map(((a, b)) => "d{a} interacts with d{b}"), expected = 0
  for patient in 0..10_000 {
    var drugs = Set.of([0])
    while drugs.size < 5 { drugs.add(rng.below(drug_count)) }
    for drug in drugs { facts.push("p{patient} takes d{drug}") }
    expected += drugs.count(a => drugs.any(b => pairs.has((a, b))))
  }

  rules = [Rule.usual("interaction", premises, "avoid ?a for ?p")]
  Trial { rules, facts, pattern: "avoid ?drug for ?patient", expected }
}

// 10,000 patients are on five drugs each, all among the first `popular` of 1,000 drugs. Of the 50
// classes, the first has the first `class_size` drugs, and the others share the rest.
fn duplicates(popular: Int, class_size: Int, premises: [Str]) -> Trial {
  classes = List.filled_by(1000, drug => if drug < class_size { 0 } else { 1 + drug % 49 })
  var facts = List.filled_by(1000, drug => "d{drug} is in c{classes[drug]}")
  var rng = random.new(2), expected = 0
  for patient in 0..10_000 {
    var drugs = Set<Int>()
    while drugs.size < 5 { drugs.add(rng.below(popular)) }
    for drug in drugs { facts.push("p{patient} takes d{drug}") }
    if Set.of(drugs.map(drug => classes[drug])).size < 5 { expected += 1 }
  }

  Trial {
    rules: [Rule.usual("duplicate", premises, "review ?p")],
    differ: [MustDiffer { rule: "duplicate", one: "?a", other: "?b" }],
    facts,
    pattern: "review ?p",
    expected,
  }
}

// Every order that these premises can be written in.
fn orders(premises: [Str]) -> List<List<Text>> {
  var all: List<List<Text>> = [[]]
  for premise in premises {
    all = all.flat_map(order => List.filled_by(order.size + 1, at => {
      var longer = copy order
      longer.insert(at, premise)
      longer
    }))
  }

  all
}

fn main() {
  // The order of the premises mustn't matter, and nor must how many drugs there are to choose from.
  for premises in orders(["?p takes ?a", "?p takes ?b", "?a interacts with ?b"]) {
    for drug_count in [40, 1000] {
      run_briefly("{drug_count} drugs, {premises.join(", ")}", interactions(drug_count, premises))
    }
  }

  in_one_class = ["?p takes ?a", "?p takes ?b", "?a is in ?c", "?b is in ?c"]
  for premises in orders(in_one_class) {
    run_briefly(premises.join(", "), duplicates(1000, 20, premises))
  }

  // Nor must it matter much if the patients crowd onto a few drugs, or the drugs into one class.
  for (popular, class_size) in [(5, 20), (220, 220), (1000, 951)] {
    title = "{popular} popular drugs, {class_size} in one class"
    run_briefly(title, duplicates(popular, class_size, in_one_class))
  }
}
