// What the search for copies has learned about candidates that lead nowhere, so that it needn't try
// them again. Forgetting a lesson only costs time.

import ../pattern { Binding }
import ../templates { Template }

// Some conditions of a rule that can't all be met, given the words that are known. They're in
// order, and are numbered with the rule's premises first, and then its pairs that must differ.
pub type Reason = List<Size>

pub fn combined(one: [Size], other: [Size]) -> Reason {
  var both = one + other
  both.sort()
  both.dedup()
  both
}

// No other variable's word has any bearing on whether this condition is met.
fn each_variable(template: Template, condition: Size, visit: fn(Size)) {
  if template.premises.get(condition) is some(premise) {
    for variable in premise.variables { visit(variable) }
  } else {
    (one, other) = template.differ.key_at(condition - template.premises.size)
    visit(one)
    visit(other)
  }
}

pub fn depends_on(template: Template, reason: [Size], variables: [Size]) -> Bool {
  reason.any(condition => {
    var does = false
    each_variable(template, condition, variable => {
      if variables.has(variable) { does = true }
    })

    does
  })
}

// What's known of each variable that has a bearing on a reason, with a space after each. No word is
// empty or has a space, so this is unambiguous.
pub fn words_behind(template: Template, reason: [Size], binding: Binding) -> Text {
  var words = ""
  for condition in reason {
    each_variable(template, condition, variable => {
      if binding[variable] is some(word) { words.add(word) }
      words.push(' ')
    })
  }

  words
}

// All that decides which of a premise's candidates fail for a reason.
pub data Situation {
  rule: Size,
  first_new: Size,
  premise: Size,
  reason: Reason,
  words: Text,
  // Where the part of its table that each of the reason's premises may use starts, and its size.
  // This premise's own size is left out, since a lesson says how far it goes.
  stretches: List<(Size, Size?)>,
}

// Every candidate with an id below `end` fails for this reason, apart from those that are kept.
pub data Lesson { reason: Reason, kept: Frozen<List<Size>>, end: Size }

pub type Lessons {
  all: Map<Situation, Lesson> = Map(),
  // The reasons of the latest lessons about each list of candidates. A list is known by the
  // situation that has just its own premise for a reason.
  reasons: Map<Situation, List<Reason>> = Map(),
  rough_bytes: Size = 0,
}

// Some rules teach many lessons that never apply again. These limit the time and memory they take.
const max_reasons = 8
const max_bytes = 128 << 20

pub fn Lessons.new() -> Lessons { Lessons {} }

// The lessons about a premise that apply now. `situation` gives the present one for any reason.
pub fn Lessons.recall(self, premise: Size, situation: fn([Size]) -> Situation) -> List<Lesson> {
  if @all.is_empty() { return [] }
  reasons = @reasons.get(situation([premise])) else return []
  reasons.filter_map(reason => copy @all.get(situation(reason)))
}

pub fn Lessons.add(
  edit self,
  premise: Size,
  take lesson: Lesson,
  situation: fn([Size]) -> Situation,
) {
  if @rough_bytes > max_bytes { self = Lessons() }
  @rough_bytes += 512 + 128 * lesson.reason.size + 8 * lesson.kept.value.size

  edit reasons = @reasons.get_or_insert(situation([premise]), [])
  reasons.retain(reason => reason != lesson.reason)
  if reasons.size == max_reasons { _ = reasons.remove(0) }
  reasons.push(lesson.reason)
  key = situation(lesson.reason)
  @all.put(key, lesson)
}
