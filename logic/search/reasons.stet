// Why the search for copies came to a dead end.

import ../pattern { Binding }
import ../templates { Template }

// Something that each copy of a rule has to meet: one of its premises, or one of its pairs that
// must differ. Each is known by its position among those.
pub type Condition = premise(Size) | pair(Size)

// Some conditions that can't all be met, given the words that are known. They're in order, each
// once, so that the same conditions always make an equal reason.
pub type Reason = List<Condition>

// Merges two reasons. Sorting them together would slow down a rule that has many dead ends.
pub fn combined(one: [Condition], other: [Condition]) -> Reason {
  var both = Reason(), rest = other
  both.reserve(one.size + other.size)
  for condition in one {
    while rest is [next, ..] and not condition.is_before(next) {
      if next != condition { both.push(next) }
      rest = rest[1..]
    }

    both.push(condition)
  }

  both.extend(rest)
  both
}

fn Condition.is_before(self, other: Condition) -> Bool {
  match (self, other) {
    (:premise(at), :premise(later)) | (:pair(at), :pair(later)) => at < later
    (:premise(_), :pair(_)) => true
    (:pair(_), :premise(_)) => false
  }
}

pub fn premises_in(reason: [Condition]) -> List<Size> {
  reason.filter_map(condition => if condition is :premise(at) { at } else { none })
}

// No other variable's word has any bearing on whether this condition is met.
fn Condition.each_variable(self, template: Template, visit: fn(Size)) {
  match self {
    :premise(at) => for variable in template.premises[at].variables { visit(variable) }
    :pair(at) => {
      (one, other) = template.differ.key_at(at)
      visit(one)
      visit(other)
    }
  }
}

pub fn depends_on(template: Template, reason: [Condition], variables: [Size]) -> Bool {
  reason.any(condition => {
    var does = false
    condition.each_variable(template, variable => {
      if variables.has(variable) { does = true }
    })

    does
  })
}

// What's known of each variable that has a bearing on a reason, with a space after each. No word is
// empty or has a space, so this is unambiguous.
pub fn words_behind(template: Template, reason: [Condition], binding: Binding) -> Text {
  var words = ""
  for condition in reason {
    condition.each_variable(template, variable => {
      if binding[variable] is some(word) { words.add(word) }
      words.push(' ')
    })
  }

  words
}
