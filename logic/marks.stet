// What is known about each statement.

import ./rules { Statement }

// The number is the step at which the statement was concluded. An argument may only rest on earlier
// steps, which is what keeps it from going in a circle.
pub type Mark = certain(Size)

// A statement that has no mark is ruled out.
pub type Marks = Map<Statement, Mark>

pub fn is_certain(marks: Marks, statement: Statement) -> Bool {
  marks.get(statement) is some(:certain(_))
}
