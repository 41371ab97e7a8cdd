import ../rules { Rule, statements }
import ../templates { Templates }
import ./tables { IdRange }

test "a jump is taken until it has wasted more than it could save, and never once it's banned" {
  book = Templates([Rule.usual("r", ["?a knows ?b", "?c is here"], "x")], [])
  facts = statements(["al knows bo", "al knows cy", "al knows di", "al is here", "bo is here"])
  var reached = Reached(facts, book.premises)
  _ = reached.next_round(book.premises)

  // Only the first premise has a known word, and only the second has as few as two candidates.
  open = List.filled_by(2, premise => {
    candidates = reached.tables[premise].span(IdRange { start: 0, end: 5 })
    Open(book.all[0], premise, candidates, ["al", none, none])
  })

  var jumps = Jumps(book.all[0], reached, 1)
  expect not jumps.have_failed(100)
  expect jumps.pick(open).premise == 1
  expect not jumps.have_failed(6) and jumps.have_failed(7)

  jumps.ban()
  expect jumps.pick(open).premise == 0 and jumps.pick(open[1..]).premise == 1
  expect not jumps.have_failed(100)
}
