// What the search for copies has learned about candidates that lead nowhere, so that it needn't try
// them again. Forgetting a lesson only costs time.

import ../pattern { Binding }
import ./goals { Goal }
import ./reached { Reached }
import ./reasons { Condition, Reason, premises_in, words_behind }

// All that decides which of a premise's candidates fail for a reason. A lesson is only recalled in
// an equal situation, so to leave anything out of this would lose copies.
pub type Situation {
  rule: Size,
  first_new: Size,
  premise: Size,
  reason: Reason,
  words: Text,
  // Where the part of its table that each of the reason's premises may use starts, and its size.
  // This premise's own size is left out, since a lesson says how far it goes.
  stretches: List<(Size, Size?)>,
}

// The binding has just the words that were known before this premise was chosen.
pub fn Situation.new(
  goal: Goal,
  reached: Reached,
  premise: Size,
  reason: [Condition],
  binding: Binding,
) -> Situation {
  words = words_behind(goal.template, reason, binding)
  stretches: List<(Size, Size?)> = premises_in(reason).map(each => {
    span = goal.span(reached, each)
    (span.start, if each == premise { none } else { span.size })
  })

  Situation { rule: goal.template.id, first_new: goal.first_new, premise, reason, words, stretches }
}

// Every candidate with an id below `end` fails for this reason, apart from those that are kept.
pub data Lesson { reason: Reason, kept: Frozen<List<Size>>, end: Size }

// These estimate the memory that a lesson takes, and only decide when all of them are forgotten.
// Its fixed cost is an entry in each of the two maps, with their situations and lists.
const bytes_per_lesson = 512

// A condition is in the lesson, in its situation and among the latest reasons, and brings the words
// behind it and a stretch.
const bytes_per_condition = 128
const bytes_per_id = 8

fn Lesson.rough_bytes(self) -> Size {
  bytes_per_lesson + bytes_per_condition * @reason.size + bytes_per_id * @kept.value.size
}

pub type Lessons {
  all: Map<Situation, Lesson> = Map(),
  // The reasons of the latest lessons about each list of candidates. A list is known by the
  // situation that has just its own premise for a reason.
  reasons: Map<Situation, List<Reason>> = Map(),
  rough_bytes: Size = 0,
}

// Some rules teach many lessons that never apply again. These limit the time and memory they take.
const max_reasons = 8
const max_bytes = 128 << 20

pub fn Lessons.new() -> Lessons { Lessons {} }

// The lessons about a premise that apply now. `situation` gives the present one for any reason.
pub fn Lessons.recall(
  self,
  premise: Size,
  situation: fn([Condition]) -> Situation,
) -> List<Lesson> {
  if @all.is_empty() { return [] }
  reasons = @reasons.get(situation([:premise(premise)])) else return []
  reasons.filter_map(reason => copy @all.get(situation(reason)))
}

pub fn Lessons.add(
  edit self,
  premise: Size,
  take lesson: Lesson,
  situation: fn([Condition]) -> Situation,
) {
  if @rough_bytes > max_bytes { self = Lessons() }
  @rough_bytes += lesson.rough_bytes()

  edit reasons = @reasons.get_or_insert(situation([:premise(premise)]), [])
  reasons.retain(reason => reason != lesson.reason)
  if reasons.size == max_reasons { _ = reasons.remove(0) }
  reasons.push(lesson.reason)
  key = situation(lesson.reason)
  @all.put(key, lesson)
}
