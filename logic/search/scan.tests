import ./tables { IdRange }

const every_id = IdRange { start: 0, end: 99 }

fn table_of(size: Size) -> Table {
  var table = Table()
  for id in 0..size { table.add(id) }
  table
}

fn candidates(table: Table, lessons: [Lesson]) -> List<Size> {
  var scan = Scan(0, table, table.span(every_id), lessons), ids = List<Size>()
  while scan.next(table) is some(id) { ids.push(id) }
  ids
}

test "a lesson drops just the costliest failures, and says nothing of later statements" {
  table = table_of(5)
  var scan = Scan(0, table, table.span(every_id), [])
  while scan.next(table) is some(id) {
    scan.reject([if id == 2 { :premise(1) } else { :pair(0) }], 1)
  }

  expect scan.reason() is some([:premise(0), :premise(1), :pair(0)])
  expect scan.new_lesson(table, 4) is none

  (lesson, cost) = try scan.new_lesson(table, 3)
  expect lesson.reason == [:premise(0), :pair(0)] and cost == 4
  expect candidates(table_of(7), [lesson]) == [2, 5, 6]
}

test "a pass that stops early neither loses a candidate nor brings one back" {
  table = table_of(8)
  earlier = Lesson { reason: [:premise(0)], kept: Frozen.of([1, 3, 4]), end: 6 }
  var scan = Scan(0, table, table.span(every_id), [earlier])
  expect scan.next(table) == 1
  scan.reject([:premise(1)], 1)

  (lesson, _) = try scan.new_lesson(table, 0)
  expect candidates(table, [lesson]) == [3, 4, 6, 7]
  expect candidates(table, [earlier, lesson]) == [3, 4, 6, 7]
}
