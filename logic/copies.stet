// Writes out copies of rules, and the priorities between them, as a theory without variables.

import ./blocs { Blocs }
import ./pattern { Binding }
import ./rules { Rule, Statement }
import ./templates { Templates, Terms }
import ./theory { Theory }

// Which rule a copy is of, and how it's filled in.
pub data Origin { template: Size, binding: Binding }

// The theory has a rule for each origin, in order. They're known by their ids, and need no names.
pub fn write_out(templates: Templates, origins: [Origin]) -> Theory {
  proved require are_known(templates, origins)
  claim is_written_out(templates, origins, result)

  rules = List<Rule>.filled_by(origins.size, id => {
    templates.all[origins[id].template].fill("", origins[id].binding)
  })

  blocs = form_blocs(templates, origins, rules)
  Theory.of_blocs(rules, blocs, proof_only(origins.map(origin => templates.ranks[origin.template])))
}

pub spec fn are_known(templates: Templates, origins: [Origin]) -> Bool {
  every origin in origins { origin.template < templates.all.size }
}

// Each copy has its rule's kind, and one beats another exactly when they clash and a priority holds
// between them.
pub spec fn is_written_out(templates: Templates, origins: [Origin], theory: Theory) -> Bool {
  are_known(templates, origins)
    and theory.rules.size == origins.size
    and every winner, high in theory.rules {
      high.kind == templates.all[origins[winner].template].rule.kind
        and every loser, low in theory.rules {
          theory.beats(winner, loser)
            == (high.conclusion == low.conclusion.opposite()
              and has_priority(templates, origins[winner], origins[loser]))
        }
    }
}

// The one's rule is declared to beat the other's, and the two give the same word to each variable
// that the priority lists.
spec fn has_priority(templates: Templates, high: Origin, low: Origin) -> Bool {
  templates.losses.get(low.template) is some(losses) and any terms in losses {
    terms.winner == high.template and every variable in terms.agree {
      word_in(templates, high, variable) == word_in(templates, low, variable)
    }
  }
}

pub spec fn word_in(templates: Templates, origin: Origin, variable: Text) -> Text? {
  template = try templates.all.get(origin.template)
  try origin.binding.get(try template.variables.position(variable))
}

// The copies of one winner that have this conclusion, and these words for the variables that have
// to agree. They all beat the same copies.
data Bloc { terms: Terms, conclusion: Statement, words: List<Text?> }

fn Bloc.new(templates: Templates, terms: Terms, conclusion: Statement, origin: Origin) -> Bloc {
  claim every bloc: Bloc {
    (bloc == result) == (bloc.terms == terms and bloc.fits(templates, conclusion, origin))
  }

  variables = templates.all[origin.template].variables
  words = terms.agree.map(variable => {
    origin.binding[variables.position(variable) else panic("the priority was checked")]
  })

  Bloc { terms, conclusion, words }
}

spec fn Bloc.fits(self, templates: Templates, side: Statement, origin: Origin) -> Bool {
  @conclusion == side
    and @words.size == @terms.agree.size
    and every at, variable in @terms.agree { @words[at] == word_in(templates, origin, variable) }
}

fn form_blocs(templates: Templates, origins: [Origin], rules: [Rule]) -> Blocs {
  proved require are_known(templates, origins) and rules.size == origins.size
  claim result.joined.size == rules.size
  claim every one, high in origins {
    every other, low in origins {
      result.beats(one, other)
        == (rules[one].conclusion == rules[other].conclusion.opposite()
          and has_priority(templates, high, low))
    }
  }

  claim every one, high in origins {
    every other, fellow in origins {
      every bloc in result.joined[one] {
        if result.joined[other].has(bloc) { high.template == fellow.template }
      }
    }
  }

  var register = Register {}
  for id, origin in origins {
    invariant every done in 0..id {
      register.has_all(templates, rules[done].conclusion, origins[done])
    }

    register.enter(templates, rules[id].conclusion, origin)
  }

  var joined = List<List<Size>>(), over = List<List<Size>>()
  for id, origin in origins {
    invariant joined.size == id and over.size == id and every done in 0..id {
      register.are_joined(joined[done], templates, rules[done].conclusion, origins[done])
        and register.are_over(over[done], templates, rules[done].conclusion, origins[done])
    }

    side = rules[id].conclusion
    joined.push(register.find(templates, templates.wins[origin.template].keys(), side, origin))
    over.push(register.find(templates, templates.losses[origin.template], side.opposite(), origin))
  }

  prove every one, high in origins {
    every other, low in origins {
      (any id in over[other] { joined[one].has(id) })
        == (rules[one].conclusion == rules[other].conclusion.opposite()
          and has_priority(templates, high, low))
    }
  } by {
    beats_by_priority(
      register,
      templates,
      joined[one],
      rules[one].conclusion,
      high,
      over[other],
      rules[other].conclusion,
      low,
    )
  }

  Blocs(register.blocs.size, joined, over)
}

// The blocs that some copy is in. A bloc's id is its position.
type Register {
  blocs: Set<Bloc> = Set(),
  // The rules with a bloc on each side. A rule may lose to many others, of which few are here.
  winners: Map<Statement, Set<Size>> = Map(),
}
  claim every bloc in @blocs {
    @winners.get(bloc.conclusion) is some(ids) and ids.has(bloc.terms.winner)
  }

// Adds the blocs that a copy with this conclusion is in.
fn Register.enter(edit self, templates: Templates, side: Statement, origin: Origin) {
  claim @has_all(templates, side, origin) and every bloc in old @blocs { @blocs.has(bloc) }

  for terms in templates.wins[origin.template] {
    @blocs.put(Bloc(templates, terms, side, origin))
    @winners.get_or_insert(side, Set()).add(terms.winner)
  }
}

spec fn Register.has_all(self, templates: Templates, side: Statement, origin: Origin) -> Bool {
  templates.wins.get(origin.template) is some(wins) and every terms in wins {
    any bloc in @blocs { bloc.terms == terms and bloc.fits(templates, side, origin) }
  }
}

// The ids of the blocs on this side that have one of these priorities, and agree with a copy.
fn Register.find(
  self,
  templates: Templates,
  priorities: [Terms],
  side: Statement,
  origin: Origin,
) -> List<Size> {
  claim every id: Size {
    result.has(id)
      == (id < @blocs.size
        and priorities.has(@blocs.key_at(id).terms)
        and @blocs.key_at(id).fits(templates, side, origin))
  }

  present = @winners.get(side) else return []
  var found = List<Size>()
  for at, terms in priorities {
    invariant every id: Size {
      found.has(id)
        == (id < @blocs.size
          and priorities[..at].has(@blocs.key_at(id).terms)
          and @blocs.key_at(id).fits(templates, side, origin))
    }

    if present.has(terms.winner)
        and @blocs.position(Bloc(templates, terms, side, origin)) is some(id) {
      found.push(id)
    }
  }

  found
}

// These are just the blocs that a copy with this conclusion is in.
spec fn Register.are_joined(
  self,
  ids: [Size],
  templates: Templates,
  side: Statement,
  origin: Origin,
) -> Bool {
  templates.wins.get(origin.template) is some(wins) and every id: Size {
    ids.has(id)
      == (id < @blocs.size
        and wins.has(@blocs.key_at(id).terms)
        and @blocs.key_at(id).fits(templates, side, origin))
  }
}

// And these are just the blocs that beat it.
spec fn Register.are_over(
  self,
  ids: [Size],
  templates: Templates,
  side: Statement,
  origin: Origin,
) -> Bool {
  templates.losses.get(origin.template) is some(losses) and every id: Size {
    ids.has(id)
      == (id < @blocs.size
        and losses.has(@blocs.key_at(id).terms)
        and @blocs.key_at(id).fits(templates, side.opposite(), origin))
  }
}

// One copy is in a bloc that beats another exactly when they clash and a priority holds.
proof fn beats_by_priority(
  register: Register,
  templates: Templates,
  joined: [Size],
  high_side: Statement,
  high: Origin,
  over: [Size],
  low_side: Statement,
  low: Origin,
) {
  require register.has_all(templates, high_side, high)
  require register.are_joined(joined, templates, high_side, high)
  require register.are_over(over, templates, low_side, low)
  claim (any id in over { joined.has(id) })
    == (high_side == low_side.opposite() and has_priority(templates, high, low))

  prove every id in over {
    if joined.has(id) {
      high_side == low_side.opposite() and has_priority(templates, high, low)
    }
  } by {
    bloc = register.blocs.key_at(id)
    prove templates.losses[low.template].has(bloc.terms)
  }

  prove every bloc in register.blocs {
    if templates.losses[low.template].has(bloc.terms)
        and templates.wins[high.template].has(bloc.terms)
        and bloc.fits(templates, high_side, high)
        and bloc.fits(templates, low_side.opposite(), low) {
      any id in over { joined.has(id) }
    }
  } by {
    if register.blocs.position(bloc) is some(id) {
      prove over.has(Size(id)) and joined.has(Size(id))
    }
  }
}
