// Finds the copies that are in reach: those whose premises follow from the facts by strict and
// usual rules, ignoring all clashes and objections.
//
// Any other copy has a premise that nothing could establish, so it can't affect a status.
//
// It goes in rounds. Each runs some rules (schedule.stet), which find the copies that are new to
// them (search/join.stet), and then files those copies' statements for the next round.

import ./copies { Origin, are_known }
import ./pattern { Binding }
import ./rules { Statement }
import ./schedule { Schedule }
import ./search/join { Haul, are_kept_apart, new_copies }
import ./search/lessons { Lessons }
import ./search/reached { Reached }
import ./search/tables { IdRange }
import ./search/thresholds { Thresholds }
import ./templates { Template, Templates }

// More than `limit` copies of rules with variables are in reach.
pub data TooManyCopies { limit: Size }

pub TooManyCopies is Shown {
  fn text(self) -> Text {
    "more than {@limit.with_commas()} copies of rules with variables are in reach"
  }
}

// Lists the copies in the order of their rules. A rule without variables is its own one copy, and
// is listed whether it's in reach or not.
pub fn copies_in_reach(
  templates: Templates,
  facts: [Statement],
  limit: Size,
  thresholds: Thresholds = Thresholds {},
) -> List<Origin> fails TooManyCopies {
  claim if succeeds {
    are_known(templates, result) and break_no_pair(templates, result)
  }

  Templates { all, premises, .. } = templates
  var reached = Reached(facts, premises), lessons = Lessons()
  var schedule = Schedule(templates, thresholds.wasted_tries), listing = Listing(all, limit)
  loop {
    invariant listing.suits(all)

    for id in schedule.take_due() {
      // Premises without variables are met once they're matched, so there's nothing to search for.
      if all[id].variables.is_empty() {
        follow(all[id], [[]], edit reached)
        continue
      }

      new = IdRange { start: schedule.seen(id), end: reached.filed }
      Haul { copies, wasted } = new_copies(
        all[id],
        new,
        edit reached,
        edit lessons,
        listing.room,
        thresholds,
      ) else fail TooManyCopies { limit }
      schedule.note_search(id, new.end, wasted)
      follow(all[id], copies, edit reached)
      listing.add(id, copies)
    }

    schedule.note_matches(premises, reached.next_round(premises))
    if schedule.is_idle() { return listing.into_origins() }
  }
}

// No copy gives the same word to two variables that must differ.
pub spec fn break_no_pair(templates: Templates, origins: [Origin]) -> Bool {
  every origin in origins {
    templates.all.get(origin.template) is some(template) and template.keeps_apart(origin.binding)
  }
}

// Brings the statements of these copies in reach.
fn follow(template: Template, copies: [Binding], edit reached: Reached) {
  if template.rule.kind == :objection { return }
  for binding in copies {
    reached.add(template.conclusion.fill(template.variables, binding))
  }
}

// Each rule's copies so far, and how many more the limit leaves room for.
type Listing { copies: List<List<Binding>>, room: Size }

// The rules without variables are listed from the start, and take up no room.
fn Listing.new(all: [Template], limit: Size) -> Listing {
  Listing {
    copies: all.map(each => if each.variables.is_empty() { [[]] } else { [] }),
    room: limit,
  }
}

spec fn Listing.suits(self, all: [Template]) -> Bool {
  @copies.size == all.size and every id, own in @copies { are_kept_apart(all[id], own) }
}

fn Listing.add(edit self, id: Size, take found: List<Binding>) {
  @room -= found.size
  @copies[id].append(found)
}

fn Listing.into_origins(take self) -> List<Origin> {
  var origins = List<Origin>()
  for template, bindings in take @copies {
    for binding in take bindings { origins.push(Origin { template, binding }) }
  }

  origins
}
