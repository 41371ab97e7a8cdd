import defeasible { Conflict, Rule, Rulebook, Statement }

test "facts are certain, and what nothing mentions is unsupported" {
  conclusions = Rulebook([]).conclude(["bird", "not tame"])
  expect conclusions.status(each("bird", "not tame", "not not bird")) == :certain
  expect conclusions.status(each("not bird", "tame", "fish", "not fish")) == :unsupported
}

test "only a lowercase \"not \" makes an opposite" {
  conclusions = Rulebook([]).conclude(["Not wet", "wet"])
  expect conclusions.conflicts().is_empty()
  expect conclusions.status(each("Not wet", "wet")) == :certain
  expect conclusions.status("not wet") == :unsupported
}

test "strict rules chain, in whatever order they're written" {
  rulebook = Rulebook([
    Rule.strict("c", ["bird", "alive"], "breathes"),
    Rule.strict("b", ["penguin"], "bird"),
    Rule.strict("a", [], "alive"),
    Rule.strict("d", ["bird", "tame"], "pet"),
  ])

  conclusions = rulebook.conclude(["penguin"])
  expect conclusions.status(each("alive", "bird", "breathes")) == :certain
  expect conclusions.status("pet") == :unsupported
}

test "a strict rule doesn't run backward, and a missing fact isn't a denial" {
  rulebook = Rulebook([Rule.strict("a", ["penguin"], "bird"), Rule.strict("b", ["not x"], "y")])
  conclusions = rulebook.conclude(["not bird"])
  expect conclusions.status(each("not penguin", "y")) == :unsupported
}

test "a circle of strict rules proves nothing until something enters it" {
  rulebook = Rulebook([Rule.strict("a", ["p"], "q"), Rule.strict("b", ["q"], "p")])
  expect rulebook.conclude([]).status(each("p", "q")) == :unsupported
  expect rulebook.conclude(["q"]).status(each("p", "q")) == :certain
}

test "a conflict is reported, and doesn't make everything follow" {
  rulebook = Rulebook([Rule.strict("a", ["whale"], "not fish")])
  facts = ["whale", "fish", "not wet", "wet"]
  both: List<Statement> = [Statement("fish"), Statement("wet")]
  expect rulebook.conclude(facts) fails Conflict(conflict) and conflict.statements == both

  conclusions = rulebook.conclude_despite_conflicts(facts)
  expect conclusions.conflicts() == both
  expect conclusions.status(each("fish", "not fish")) == :certain
  expect conclusions.status("not whale") == :unsupported
}

expect "{Conflict { statements: [Statement("a"), Statement("b")] }}"
  == `the facts and strict rules give both "a" and "not a", and both "b" and "not b"`
