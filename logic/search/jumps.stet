// Picks the premise that a search meets next, which is usually the one with the fewest candidates.
//
// It's a jump to take a premise that has no known word, ahead of those that have one. That can save
// reading a long list, but several jumps try every combination of their words. So once a search
// that jumps has wasted more than it could have saved, it has to start again without them.

import ../pattern { Binding }
import ../templates { Template }
import ./reached { Reached }
import ./tables { Span }

// A premise that has variables left.
pub type Open {
  pub readonly premise: Size,
  pub readonly candidates: Span,
  // It has several candidates, and no known word to narrow them.
  is_unlinked: Bool,
}

pub fn Open.new(template: Template, premise: Size, candidates: Span, binding: Binding) -> Open {
  is_unlinked = candidates.size > 1
    and template.premises[premise].variables.all(variable => binding[variable] is none)
  Open { premise, candidates, is_unlinked }
}

pub type Jumps { state: State = :allowed, most_wasted: Size }

type State = allowed | taken | banned

pub fn Jumps.new(template: Template, reached: Reached, tolerated: Size) -> Jumps {
  // The most that jumps could save is one reading of each premise's table.
  most_saved = template.outlines.sum(outline => reached.tables[outline].all.size)
  Jumps { most_wasted: most_saved + tolerated }
}

pub fn Jumps.pick(edit self, open: [Open]) -> Open {
  best = open.min_by(each => (@state == :banned and each.is_unlinked, each.candidates.size))
    else panic("some premise is open")
  if best.is_unlinked and not open.all(each => each.is_unlinked) { @state = :taken }
  best
}

// Whether a search that has wasted this many tries has to start again. It never does after `ban`.
pub fn Jumps.have_failed(self, wasted: Size) -> Bool { @state == :taken and wasted > @most_wasted }

pub fn Jumps.ban(edit self) { @state = :banned }
