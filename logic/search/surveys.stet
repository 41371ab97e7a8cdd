// Indexes that span several premises, such as the place and the time of a booking.
//
// A lesson only helps when the same words come up again. If a search keeps learning the same kind
// for different words, a survey works it out for all words at once.

import ../pattern { Binding }
import ./goals { Goal }
import ./lessons { Lesson }
import ./reached { Reached }
import ./reasons { Condition, Reason, premises_in }

// A kind of lesson, whose reason has only premises. `known` has their variables that have words.
data Topic { premise: Size, reason: Reason, known: List<Size> }

// For each key, the premise's statements with which the reason's premises can all be met.
type Survey { topic: Topic, keys: Set<Text>, kept: List<Frozen<List<Size>>> }

// They hold for one search, since another goal's premises may use other statements.
pub type Surveys { wasted: Map<Topic, Size> = Map(), latest: List<Survey> = [] }

// Each is about as large as a table.
const max_surveys = 8

// A survey is given up if it averages more tries than this, for each statement and each premise.
const max_tries = 3

// Every candidate is a try, so a longer list than that is worth narrowing by an index.
const short_list = max_tries

pub fn Surveys.new() -> Surveys { Surveys {} }

// The lessons that they give about a premise, for these words.
pub fn Surveys.recall(self, goal: Goal, premise: Size, binding: Binding) -> List<Lesson> {
  @latest.filter_map(survey => {
    if survey.topic.premise != premise { return none }
    at = survey.keys.position(try survey.topic.key(binding))
    kept = if at is some(found) { survey.kept[found] } else { Frozen.of(List<Size>()) }
    Lesson { reason: survey.topic.reason, kept, end: goal.new.end }
  })
}

// The words of the known variables, if they all have one.
fn Topic.key(self, binding: Binding) -> Text? {
  var key = ""
  for variable in @known { key.add("{try binding[variable]} ") }
  key
}

// Notes what a lesson cost, and makes a survey once its kind has cost as much as that would.
pub fn Surveys.note(
  edit self,
  goal: Goal,
  edit reached: Reached,
  premise: Size,
  reason: [Condition],
  binding: Binding,
  cost: Size,
) {
  // One premise alone has its table's indexes, and a pair has no statements to look words up in.
  if reason.size < 2 or reason.any(condition => condition is :pair(_)) { return }
  variables = premises_in(reason).flat_map(each => goal.template.premises[each].variables)
  topic = Topic { premise, reason, known: variables.filter(each => binding[each] is not none) }
  enough = reason.size * goal.span(reached, premise).size
  edit wasted = @wasted.get_or_insert(topic, 0)
  if wasted >= enough { return }

  wasted += cost
  if wasted >= enough and topic.survey(goal, edit reached) is some(survey) {
    if @latest.size == max_surveys { _ = @latest.remove(0) }
    @latest.push(survey)
  }
}

fn Topic.survey(self, goal: Goal, edit reached: Reached) -> Survey? {
  template = goal.template
  ids = copy goal.table(reached, @premise).ids(goal.span(reached, @premise))
  others = premises_in(@reason).filter(each => each != @premise)
  var keys = Set<Text>(), kept = List<List<Size>>()
  var tries_left = max_tries * @reason.size * ids.size
  for id in ids {
    statement = reached.statements.key_at(id)
    var ways: List<Binding> = [
      template.premises[@premise].fit(statement, template.variables) else continue,
    ]
    for other in others {
      for way in replace(edit ways, []) {
        span = goal.candidates(edit reached, other, way, short_list)
        tries_left -= span.size
        if tries_left < 0 { return none }
        for candidate in goal.table(reached, other).ids(span) {
          var longer = copy way
          if template.premises[other].bind(reached.statements.key_at(candidate), edit longer) {
            ways.push(longer)
          }
        }
      }
    }

    for way in ways {
      key = @key(way) else panic("every premise was met")
      at = keys.position(key) else keys.size
      if keys.put(key) { kept.push([]) }
      if kept[at].last() != id { kept[at].push(id) }
    }
  }

  Survey { topic: self, keys, kept: kept.map(each => Frozen.of(each)) }
}
