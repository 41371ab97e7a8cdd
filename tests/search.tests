import defeasible { Rule, Rulebook }

import ./helpers { listed }

test "a search finds what fits and isn't unsupported, once each, in the order of its bytes" {
  rules = [
    Rule.usual("a", [], "tweety flies"),
    Rule.usual("b", [], "tweety flies"),
    Rule.usual("c", [], "polly flies"),
    Rule.objection("d", [], "polly flies"),
    Rule.usual("e", ["jet pack"], "pingu flies"),
    Rule.usual("f", [], "émile flies"),
    Rule.usual("g", [], "Zed flies"),
  ]

  conclusions = Rulebook(rules).conclude(["Zed flies", "big ben flies", "not rex flies"])
  expect listed(conclusions.search("?who flies")) == [
    "Zed flies: certain, ?who=Zed",
    "polly flies: disputed, ?who=polly",
    "tweety flies: presumed, ?who=tweety",
    "émile flies: presumed, ?who=émile",
  ]
  expect listed(conclusions.search("not ?who flies")) == ["not rex flies: certain, ?who=rex"]
  expect listed(conclusions.search("?a ?b flies")) == ["big ben flies: certain, ?a=big, ?b=ben"]
  expect listed(conclusions.search("not not polly flies")) == ["polly flies: disputed"]
  expect conclusions.search(each("pingu flies", "?x", "")).is_empty()
}

test "the whole text decides the order, and not each word in turn" {
  found = Rulebook([]).conclude(["a z", "a\t b"]).search("?x ?y")
  expect found.map(each => "{each.statement}") == ["a\t b", "a z"]
}
