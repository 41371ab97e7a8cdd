// Finds the copies that are in reach: those whose premises follow from the facts by strict and
// usual rules, ignoring all clashes and objections.
//
// Any other copy has a premise that nothing could establish, so it can't affect a status.

import ./copies { Origin, are_known }
import ./search/join { are_kept_apart, new_copies }
import ./search/lessons { Lessons }
import ./pattern { Binding }
import ./search/reached { Reached }
import ./rules { Statement }
import ./search/tables { IdRange }
import ./search/thresholds { Thresholds }
import ./templates { Template, Templates }

// More than `limit` copies of rules with variables are in reach.
pub data TooManyCopies { limit: Size }

pub TooManyCopies is Shown {
  fn text(self) -> Text {
    "more than {@limit.with_commas()} copies of rules with variables are in reach"
  }
}

// Lists the copies in the order of their rules. A rule without variables is its own one copy, and
// is listed whether it's in reach or not.
pub fn copies_in_reach(
  templates: Templates,
  facts: [Statement],
  limit: Size,
  thresholds: Thresholds = Thresholds {},
) -> List<Origin> fails TooManyCopies {
  claim if succeeds {
    are_known(templates, result) and break_no_pair(templates, result)
  }

  Templates { all, premises, .. } = templates
  var copies: List<List<Binding>> =
    all.map(each => if each.variables.is_empty() { [[]] } else { [] })
  var reached = Reached(facts, premises), lessons = Lessons(), room = limit
  for template in all {
    if template.premises.is_empty() { follow(template, [[]], edit reached) }
  }

  // For each rule, how many of its premises nothing has matched yet.
  var unmatched = all.map(template => template.premises.size)

  // For each rule, how many statements its last search covered, and how many tries it has wasted.
  var seen = List<Size>.filled(all.size, 0), wasted = List<Size>.filled(all.size, 0)

  // The rules that have new statements to look at, by rank. A round runs just the least wasteful,
  // so that the others don't go through their long lists again at each step of a chain.
  var due = Map<Int, Set<Size>>()
  loop {
    invariant copies.size == all.size and every id, own in copies { are_kept_apart(all[id], own) }

    earlier = IdRange { start: 0, end: reached.filed }
    for outline in reached.next_round(premises) {
      is_first = not reached.matches(outline, earlier)
      for id in premises.rules[outline] {
        if is_first { unmatched[id] -= 1 }
        if unmatched[id] == 0 {
          rank = (wasted[id] / (thresholds.wasted_tries + 1)).bit_width()
          due.get_or_insert(rank, Set()).add(id)
        }
      }
    }

    lowest = due.keys().min() else break
    for id in due[lowest] {
      template = all[id]
      if template.variables.is_empty() {
        follow(template, [[]], edit reached)
        continue
      }

      new = IdRange { start: seen[id], end: reached.filed }
      seen[id] = new.end
      found = new_copies(
        template,
        new,
        edit reached,
        edit lessons,
        edit wasted[id],
        room,
        thresholds,
      ) else fail TooManyCopies { limit }
      reached.trim(template)
      room -= found.size
      follow(template, found, edit reached)
      copies[id].append(found)
    }

    due.swap_remove(lowest)
  }

  var origins = List<Origin>()
  for template, bindings in take copies {
    for binding in take bindings { origins.push(Origin { template, binding }) }
  }

  origins
}

// No copy gives the same word to two variables that must differ.
pub spec fn break_no_pair(templates: Templates, origins: [Origin]) -> Bool {
  every origin in origins {
    templates.all.get(origin.template) is some(template) and template.keeps_apart(origin.binding)
  }
}

// Brings the statements of these copies in reach.
fn follow(template: Template, copies: [Binding], edit reached: Reached) {
  if template.rule.kind == :objection { return }
  for binding in copies {
    reached.add(template.conclusion.fill(template.variables, binding))
  }
}
