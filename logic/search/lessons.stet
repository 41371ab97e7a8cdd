// What the search for copies has learned about candidates that lead nowhere, so that it needn't try
// them again. Forgetting a lesson only costs time.

import ./reasons { Condition, Reason }

// All that decides which of a premise's candidates fail for a reason.
pub data Situation {
  rule: Size,
  first_new: Size,
  premise: Size,
  reason: Reason,
  words: Text,
  // Where the part of its table that each of the reason's premises may use starts, and its size.
  // This premise's own size is left out, since a lesson says how far it goes.
  stretches: List<(Size, Size?)>,
}

// Every candidate with an id below `end` fails for this reason, apart from those that are kept.
pub data Lesson { reason: Reason, kept: Frozen<List<Size>>, end: Size }

pub type Lessons {
  all: Map<Situation, Lesson> = Map(),
  // The reasons of the latest lessons about each list of candidates. A list is known by the
  // situation that has just its own premise for a reason.
  reasons: Map<Situation, List<Reason>> = Map(),
  rough_bytes: Size = 0,
}

// Some rules teach many lessons that never apply again. These limit the time and memory they take.
const max_reasons = 8
const max_bytes = 128 << 20

pub fn Lessons.new() -> Lessons { Lessons {} }

// The lessons about a premise that apply now. `situation` gives the present one for any reason.
pub fn Lessons.recall(
  self,
  premise: Size,
  situation: fn([Condition]) -> Situation,
) -> List<Lesson> {
  if @all.is_empty() { return [] }
  reasons = @reasons.get(situation([:premise(premise)])) else return []
  reasons.filter_map(reason => copy @all.get(situation(reason)))
}

pub fn Lessons.add(
  edit self,
  premise: Size,
  take lesson: Lesson,
  situation: fn([Condition]) -> Situation,
) {
  if @rough_bytes > max_bytes { self = Lessons() }
  @rough_bytes += 512 + 128 * lesson.reason.size + 8 * lesson.kept.value.size

  edit reasons = @reasons.get_or_insert(situation([:premise(premise)]), [])
  reasons.retain(reason => reason != lesson.reason)
  if reasons.size == max_reasons { _ = reasons.remove(0) }
  reasons.push(lesson.reason)
  key = situation(lesson.reason)
  @all.put(key, lesson)
}
