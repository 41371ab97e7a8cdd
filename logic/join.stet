// Finds the ways to fill in a rule so that all of its premises are among the reached statements,
// and the variables that must differ do.
//
// At each step it prefers the premise with the fewest candidates, so the order that they're written
// in doesn't matter. It keeps its own stack of choices, since a rule may have any number of them.

import ./pattern { Binding }
import ./reached { Age, Reached }
import ./tables { Span }
import ./templates { Template }

// Returns the copies that the latest round brought in reach, or none if there are more than `room`.
pub fn new_copies(
  template: Template,
  edit reached: Reached,
  room: Size,
  tolerance: Size,
) -> List<Binding>? {
  claim if result is some(copies) { are_kept_apart(template, copies) }

  var found = List<Binding>()
  for first_new, outline in template.outlines {
    if reached.matches(outline, :new_only) {
      var join = Join { template, first_new, tolerance }
      if not join.add_copies(edit reached, edit found, room) { return none }
    }

    // The later joins all need an old statement here.
    if not reached.matches(outline, :old_only) { break }
  }

  found
}

pub spec fn are_kept_apart(template: Template, copies: [Binding]) -> Bool {
  every binding in copies { template.keeps_apart(binding) }
}

// A search for the copies whose first new premise is this one. So no copy is found twice.
type Join {
  template: read Template,
  first_new: Size,
  tolerance: Size,
  jumps: Jumps = :allowed,
  // How many times it has come to words that can't be part of a copy.
  wasted: Size = 0,
}

// A jump takes a premise that has no known word, ahead of those that have one. That can save
// reading a long list, but several jumps try every combination of their words. So once a search
// that jumps has wasted more than it could have saved, it starts again without them.
type Jumps = allowed | taken | banned

// A premise that's being tried against each of its candidates in turn.
type Choice {
  premise: Size,
  candidates: Span,
  tried: Size = 0,
  // The variables that it gives words to.
  unknown: List<Size>,
  // It has several candidates, and no known word to narrow them.
  is_unlinked: Bool = false,
  // The premises that are left to meet after it.
  rest: List<Size> = [],
}

// Returns false if `found` would have more than `room`.
fn Join.add_copies(
  edit self,
  edit reached: Reached,
  edit found: List<Binding>,
  room: Size,
) -> Bool {
  proved require are_kept_apart(@template, found)
  claim are_kept_apart(@template, found)

  Template { variables, premises, outlines, .. } = @template
  found_before = found.size
  most_saved = outlines.sum(outline => reached.tables[outline].all.size)
  var binding = Binding.filled(variables.size, none)

  // Whether each variable's word has played a part in anything since it was chosen.
  var mattered = List.filled(variables.size, true)
  all_premises = List<Size>.filled_by(premises.size, at => at)
  var choices = List<Choice>(), pending = all_premises
  loop {
    // The binding starts with no words, and `advance` only returns to here with pairs unbroken.
    invariant are_kept_apart(@template, found) and @template.keeps_apart(binding)

    if @jumps == :taken and @wasted > most_saved + @tolerance {
      @jumps = :banned
      found.truncate(found_before)
      binding.fill(none)
      choices.clear()
      pending = all_premises
    }

    if @choose(edit reached, pending, binding) is some(choice) {
      for variable in premises[choice.premise].variables() { mattered[variable] = true }
      choices.push(choice)
    } else {
      if found.size == room { return false }
      found.push(binding)
      mattered.fill(true)
    }

    loop {
      edit choice = choices.last() else return true
      if @advance(reached, edit choice, edit binding, edit mattered) {
        pending = choice.rest
        break
      }

      _ = choices.pop()
    }
  }
}

// Picks the premise with the fewest candidates, or returns none if they're all met.
fn Join.choose(edit self, edit reached: Reached, pending: [Size], binding: Binding) -> Choice? {
  var open = List<Choice>()
  for premise in pending {
    pattern = @template.premises[premise]
    variables = pattern.variables()
    unknown = variables.filter(variable => binding[variable] is none)
    if not unknown.is_empty() {
      candidates = reached.candidates(@template, premise, binding, @age(premise), @tolerance)
      is_unlinked = candidates.size > 1 and unknown.size == variables.size
      open.push(Choice { premise, candidates, unknown, is_unlinked })
    } else if not reached.has(pattern.fill(@template.variables, binding), @age(premise)) {
      @wasted += 1
      return Choice { premise, candidates: Span.empty(), unknown }
    }
  }

  best =
    try open.find_min_by(each => (@jumps == :banned and each.is_unlinked, each.candidates.size))
  var choice = open.remove(best)
  if choice.is_unlinked and not open.all(each => each.is_unlinked) { @jumps = :taken }
  if choice.candidates.size == 0 { @wasted += 1 }
  choice.rest = open.map(each => each.premise)
  choice
}

// Moves on to the next candidate that fits. If there's none, it forgets the choice's words.
fn Join.advance(
  edit self,
  reached: Reached,
  edit choice: Choice,
  edit binding: Binding,
  edit mattered: [Bool],
) -> Bool {
  claim if result { @template.keeps_apart(binding) }

  // If the later premises failed whatever these words were, they'd fail again with any others.
  if not choice.unknown.any(variable => mattered[variable]) {
    choice.tried = choice.candidates.size
  }

  ids = reached.tables[@template.outlines[choice.premise]].ids(choice.candidates)
  loop {
    for variable in choice.unknown { binding[variable] = none }
    id = ids.get(choice.tried) else return false
    choice.tried += 1
    statement = reached.statements.key_at(id)
    if not @template.premises[choice.premise].bind(statement, edit binding) {
      @wasted += 1
      continue
    }

    if @template.broken_pair(binding) is some((one, other)) {
      // This candidate may do once an earlier choice has another word.
      for variable in [one, other] { mattered[variable] = true }
      @wasted += 1
      continue
    }

    for variable in choice.unknown { mattered[variable] = false }
    return true
  }
}

fn Join.age(self, premise: Size) -> Age {
  if premise < @first_new { :old_only } else if premise == @first_new { :new_only } else { :either }
}
