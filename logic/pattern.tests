// The words that make a pattern the statement, as in "?x=a ?y=b".
fn fitted(written: Str, statement: Str) -> Text? {
  var variables = Set<Text>()
  pattern = Pattern(Statement(written), edit variables)
  binding = try pattern.fit(Statement(statement), variables)
  expect pattern.fill(variables, binding) == Statement(statement)
  words_by_name(variables, binding).map((name, word) => "{name}={word}").join(" ")
}

test is_variable {
  "?x"      => true
  "?Drug2"  => true
  "?7"      => true
  "?"       => false
  "??x"     => false
  "x?"      => false
  "?x,"     => false
  "?my_pet" => false
  "?é"      => false
}

test "a variable stands for one word, and for the same one throughout" {
  expect fitted("?p takes ?d", "ann takes aspirin") == "?p=ann ?d=aspirin"
  expect fitted("?p takes ?d", "ann sells aspirin") is none
  expect fitted("?x flies", "big ben flies") is none
  expect fitted("?x likes ?x", "ann likes ann") == "?x=ann"
  expect fitted("?x likes ?x", "ann likes bob") is none
  expect fitted("?x likes ?X", "ann likes ann") == "?x=ann ?X=ann"
}

test "a variable never stands for \"not\"" {
  expect fitted("says ?w", "says not") is none
  expect fitted("?a ?b", "not flies") is none
  expect fitted("not ?a", "flies") is none
  expect fitted("not ?a", "not not") is none
  expect fitted("not ?a", "not Not") == "?a=Not"
  expect fitted("?a is not here", "ann is not here") == "?a=ann"
}

test "spaces are matched as they're written, and nothing else separates words" {
  expect fitted("?x flies", each(" flies", "a  flies", "a flies ")) is none
  expect fitted("a ?x b", "a  b") is none
  expect fitted("?x", "") is none
  expect fitted(" ?x  flies", " a  flies") == "?x=a"
  expect fitted("?x flies", "a\tb\n flies") == "?x=a\tb\n"
}

test "a word that looks like a variable is filled in just once" {
  expect fitted("?a likes ?b", "?b likes ?a") == "?a=?b ?b=?a"
}

test "a statement fits itself as a pattern" (text: Text) { expect fitted(text, text) is not none }
