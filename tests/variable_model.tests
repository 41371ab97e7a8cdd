// Compares rulebooks with variables with the same rules written out by hand.

import random

import defeasible/variables { Found, Status }

import ./by_hand {
  VariableCase, filled_in, random_crowded_case, random_pattern, random_variable_case, variables_in,
}

// Returns the statuses of the case with every copy written out, in reach or not.
fn compare(case: VariableCase, edit rng: random.Rng) -> List<Status> {
  conclusions = case.conclude()
  expected = case.written_out(case.copies()).conclude()
  for statement, status in expected.statuses() {
    expect conclusions.status("{statement}") == status
  }

  expect Set.of(conclusions.conflicts()) == Set.of(expected.conflicts())
  expect conclusions.conflicts().size == expected.conflicts().size
  expect conclusions.statuses() == case.written_out(case.copies_in_reach()).conclude().statuses()

  pattern = random_pattern(edit rng)
  fitting = case.fillings(variables_in([pattern])).map(words => {
    statement = filled_in(pattern, words)
    Found { statement, status: expected.status("{statement}"), words }
  })

  expect conclusions.search("{pattern}")
    == fitting.filter(each => each.status != :unsupported).sorted_by(each => "{each.statement}")
  expected.statuses().values()
}

test "any case has the answers that it would if it were written out" (seed: Int) {
  var rng = random.new(seed)
  _ = compare(random_variable_case(edit rng), edit rng)
}

test "so do ten thousand fixed cases, in which priorities and their variables often matter" {
  set_time_limit(120s)
  var rng = random.new(5), seen = Map<Status, Int>(), by_priority = 0, by_agreement = 0
  for _ in 0..10_000 {
    case = random_variable_case(edit rng)
    for status in compare(case, edit rng) { seen.increment(status) }

    statuses = case.conclude().statuses()
    if VariableCase { ..case, priorities: [] }.conclude().statuses() != statuses {
      by_priority += 1
    }

    broad = case.priorities.map(priority => variables.Priority { ..priority, agree: [] })
    if VariableCase { ..case, priorities: broad }.conclude().statuses() != statuses {
      by_agreement += 1
    }
  }

  expect Status.all.all(status => seen[status] > 1000)
  expect by_priority > 1000 and by_agreement > 50
}

test "so does any case with pairs that must differ" (seed: Int) {
  var rng = random.new(seed)
  _ = compare(random_variable_case(edit rng).with_random_pairs(edit rng), edit rng)
}

test "so do ten thousand fixed cases with pairs, which often matter" {
  set_time_limit(120s)
  var rng = random.new(8), by_pairs = 0
  for _ in 0..5000 {
    mixed = random_variable_case(edit rng).with_random_pairs(edit rng)
    for case in [mixed, random_crowded_case(edit rng)] {
      _ = compare(case, edit rng)
      if VariableCase { ..case, differ: [] }.conclude().statuses() != case.conclude().statuses() {
        by_pairs += 1
      }
    }
  }

  expect by_pairs > 1000
}
