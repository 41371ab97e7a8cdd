import ./rules { Rule }

fn Schedule.match_outlines(edit self, book: Templates, outlines: [Size]) {
  @note_matches(book.premises, Set.of(outlines))
}

test "a rule is due once all of its premises are matched, and one with none is from the start" {
  book = Templates([Rule.usual("a", ["p ?x", "q ?x", "p ?y"], "r"), Rule.usual("b", [], "s")], [])
  var schedule = Schedule(book, 16)
  expect schedule.take_due() == [1]

  for _ in 0..2 { schedule.match_outlines(book, [0]) }
  expect schedule.is_idle() and schedule.take_due().is_empty()

  for outline in [1, 0] {
    schedule.match_outlines(book, [outline])
    expect schedule.take_due() == [0] and schedule.is_idle()
  }
}

test "a wasteful rule waits for the others, and keeps its place among the statements" {
  book = Templates(List.filled_by(3, n => Rule.usual("r{n}", ["p ?x"], "q ?x")), [])
  var schedule = Schedule(book, 16)
  schedule.note_search(0, 5, 17)
  schedule.note_search(1, 5, 16)
  for _ in 0..2 {
    schedule.match_outlines(book, [0])
    expect schedule.take_due() == [1, 2]
  }

  expect schedule.take_due() == [0] and schedule.seen(0) == 5
}
