import ../rules { Rule }
import ../templates { MustDiffer, Templates }

test "reasons combine in order, and a premise isn't the pair at the same position" {
  expect combined([:premise(2), :pair(0)], [:premise(0), :premise(2)])
    == [:premise(0), :premise(2), :pair(0)]
  expect premises_in([:premise(1), :pair(0)]) == [1]
}

test "any two reasons combine to just the conditions of either" {
  all: Reason = [:premise(0), :premise(1), :premise(2), :pair(0), :pair(1)]
  (one, other) = (each(0..32), each(0..32))
  expect combined(picked(all, one), picked(all, other)) == picked(all, one | other)
}

// The conditions whose bits are set.
fn picked(all: Reason, bits: Int) -> Reason {
  var some_of_them = Reason()
  for at, condition in all {
    if (bits >> at) % 2 == 1 { some_of_them.push(condition) }
  }

  some_of_them
}

test "a reason depends on just the variables of its own conditions" {
  rule = Rule.usual("r", ["a ?x", "b ?y", "c ?z"], "d")
  template = Templates([rule], [], [MustDiffer { rule: "r", one: "?y", other: "?z" }]).all[0]
  expect depends_on(template, [:premise(0)], [0])
    and not depends_on(template, [:premise(0)], [1, 2])
  expect depends_on(template, [:pair(0)], [each(1, 2)])
    and not depends_on(template, [:pair(0)], [0])
  expect words_behind(template, [:premise(0), :pair(0)], ["al", none, "cy"]) == "al  cy "
}
