// Decides which rules each round of the search for copies runs.
//
// A rule is due when each of its premises has been matched by some statement, and one of those
// statements is new to it. A round runs just the least wasteful of the rules that are due, so that
// the others don't go through their long lists again at each step of a chain. They stay due, and
// when they do run, all that they've missed is new to them. So waiting loses no copy.

import ./outlines { Outlines }
import ./templates { Templates }

pub type Schedule {
  rules: List<Progress>,
  // For each outline of a premise, whether any statement has matched it.
  is_matched: List<Bool>,
  // The rules that are due, by their tiers.
  due: Map<Int, List<Size>> = Map(),
  tolerated: Size,
}

type Progress {
  // How many of the rule's premises nothing has matched yet.
  unmatched: Size,
  // How many statements its searches have covered, and how many tries they've wasted.
  seen: Size = 0,
  wasted: Size = 0,
  is_due: Bool = false,
}

// A rule isn't held back until it has wasted more than `tolerated` tries.
pub fn Schedule.new(templates: Templates, tolerated: Size) -> Schedule {
  var schedule = Schedule {
    rules: templates.all.map(template => Progress { unmatched: template.premises.size }),
    is_matched: List.filled(templates.premises.rules.size, false),
    tolerated,
  }

  for id in 0..templates.all.size { schedule.wake(id) }
  schedule
}

// Notes that new statements match these outlines of the rules' premises.
pub fn Schedule.note_matches(edit self, premises: Outlines, matched: Set<Size>) {
  for outline in matched {
    was_matched = replace(edit @is_matched[outline], true)
    for id in premises.rules[outline] {
      if not was_matched { @rules[id].unmatched -= 1 }
      @wake(id)
    }
  }
}

// Makes a rule due, unless it's still waiting for a premise.
fn Schedule.wake(edit self, id: Size) {
  if @rules[id].is_due or @rules[id].unmatched > 0 { return }
  @rules[id].is_due = true
  @due.get_or_insert(@tier(id), []).push(id)
}

// A rule goes up a tier each time that its waste doubles. So rules that waste about as much share a
// round, and there are few tiers to look through.
fn Schedule.tier(self, id: Size) -> Int { (@rules[id].wasted / (@tolerated + 1)).bit_width() }

pub fn Schedule.is_idle(self) -> Bool { @due.is_empty() }

// The rules that the next round runs, which are then no longer due.
pub fn Schedule.take_due(edit self) -> List<Size> {
  lowest = @due.keys().min() else return []
  ids = @due.swap_remove(lowest) else panic("it's one of the keys")
  for id in ids { @rules[id].is_due = false }
  ids
}

// The id of the first statement that's new to a rule.
pub fn Schedule.seen(self, id: Size) -> Size { @rules[id].seen }

// Notes that a rule has been searched with all the statements before `end`.
pub fn Schedule.note_search(edit self, id: Size, end: Size, wasted: Size) {
  @rules[id].seen = end
  @rules[id].wasted += wasted
}
