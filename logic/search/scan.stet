// One pass over a premise's candidates, which notes why each one failed.

import ./lessons { Lesson }
import ./reasons { Condition, Reason, combined }
import ./tables { Span, Table }

pub type Scan {
  pub readonly premise: Size,
  // The candidates are those that the lesson kept, and then those that it doesn't cover.
  lesson: Lesson? = none,
  uncovered: Span,
  tried: Size = 0,
  failures: Map<Reason, Failures> = Map(),
  // The position there of the latest reason, which is usually the next one too.
  latest: Size = 0,
}

// The candidates that failed for one reason, by position, and the tries that they wasted.
type Failures { positions: List<Size> = [], wasted: Size = 0 }

// It uses whichever lesson leaves the fewest candidates.
pub fn Scan.new(premise: Size, table: Table, span: Span, lessons: [Lesson]) -> Scan {
  lesson = lessons.min_by(each => each.kept.value.size + table.skip_to(span, each.end).size)
    else return Scan { premise, uncovered: span }
  Scan { premise, lesson, uncovered: table.skip_to(span, lesson.end) }
}

// Returns the id of the next candidate.
pub fn Scan.next(edit self, table: Table) -> Size? {
  if @tried == @kept().size + @uncovered.size { return none }
  @tried += 1
  @id_at(table, @tried - 1)
}

fn Scan.kept(self) -> [Size] {
  if @lesson is some(lesson) { lesson.kept.value } else { [] }
}

fn Scan.id_at(self, table: Table, position: Size) -> Size {
  @kept().get(position) else table.ids(@uncovered)[position - @kept().size]
}

// Notes that the latest candidate led to no copy. It's inline since every wasted try comes here.
pub inline fn Scan.reject(edit self, reason: [Condition], wasted: Size) {
  if @failures.is_empty() or @failures.key_at(@latest) != reason {
    @latest = @failures.position_or_insert(reason, Failures {})
  }

  edit failures = @failures.value_at(@latest)
  failures.positions.push(@tried - 1)
  failures.wasted += wasted
}

// Once all the candidates have been tried, says why none led to a copy, if that's so.
pub fn Scan.reason(self) -> Reason? {
  var failed = 0
  for _, failures in @failures { failed += failures.positions.size }
  if failed < @tried { return none }

  var reason = @reason_for_omissions()
  for each, _ in @failures { reason = combined(reason, each) }
  reason
}

// Why the statements that aren't among the candidates fail.
fn Scan.reason_for_omissions(self) -> Reason {
  if @lesson is some(lesson) { lesson.reason } else { [:premise(@premise)] }
}

// Adds the costliest reason to what was known, if it wasted more than `tolerated` tries. To add the
// rare ones too would tie the lesson to more words, and it would seldom apply again. It also
// returns what that reason wasted.
pub fn Scan.new_lesson(self, table: Table, tolerated: Size) -> (Lesson, Size)? {
  wasted = @failures.map((_, failures) => failures.wasted)
  costliest = try wasted.find_max_by(each => each)
  if wasted[costliest] <= tolerated { return none }

  reason = combined(@reason_for_omissions(), @failures.key_at(costliest))
  var is_kept = List.filled(max(@tried, @kept().size), true)
  for each, failures in @failures {
    if combined(reason, each) == reason {
      for position in failures.positions { is_kept[position] = false }
    }
  }

  var kept = List<Size>()
  for position, keeps in is_kept {
    if keeps { kept.push(@id_at(table, position)) }
  }

  end = max(@id_at(table, @tried - 1) + 1, @lesson?.end else 0)
  (Lesson { reason, kept: Frozen.of(kept), end }, wasted[costliest])
}
