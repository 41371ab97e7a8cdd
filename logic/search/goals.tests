import ../rules { Rule }
import ../templates { Templates }

test "premises before the first new one use old statements, and those after it use either" {
  book = Templates([Rule.usual("r", ["a ?x", "b ?x", "c ?x"], "d ?x")], [])
  goal = Goal { template: book.all[0], new: IdRange { start: 3, end: 5 }, first_new: 1 }
  expect goal.range(0) == IdRange { start: 0, end: 3 }
  expect goal.range(1) == IdRange { start: 3, end: 5 }
  expect goal.range(2) == IdRange { start: 0, end: 5 }
}
