// Writes out copies of rules, and the priorities between them, as a theory without variables.

import ./blocs { Blocs }
import ./pattern { Binding }
import ./rules { Rule, Statement }
import ./templates { Templates, Terms }
import ./theory { Theory }

// Which rule a copy is of, and how it's filled in.
pub data Origin { template: Size, binding: Binding }

// The theory has a rule for each origin, in order, which is named by its id.
pub fn write_out(templates: Templates, origins: [Origin]) -> Theory {
  rules = List<Rule>.filled_by(origins.size, id => {
    templates.all[origins[id].template].fill("{id}", origins[id].binding)
  })

  blocs = form_blocs(templates, origins, rules)
  Theory.of_blocs(rules, blocs, proof_only(origins.map(origin => templates.ranks[origin.template])))
}

pub fn id_of(written_out: Rule) -> Size {
  Size(written_out.name.to_int() else panic("a copy is named by its id"))
}

// The copies of one winner that have this conclusion, and these words for the variables that have
// to agree. They all beat the same copies.
data Bloc { terms: Terms, conclusion: Statement, words: List<Text?> }

fn Bloc.new(templates: Templates, terms: Terms, conclusion: Statement, origin: Origin) -> Bloc {
  template = templates.all[origin.template]
  words = terms.agree.map(variable => template.word_for(variable, origin.binding))
  Bloc { terms, conclusion, words }
}

fn form_blocs(templates: Templates, origins: [Origin], rules: [Rule]) -> Blocs {
  var blocs = Set<Bloc>()

  // A rule may lose to many others, of which few have a copy that clashes with a given one.
  var winners = Map<Statement, Set<Size>>()
  for id, origin in origins {
    for terms in templates.wins[origin.template] {
      blocs.put(Bloc(templates, terms, rules[id].conclusion, origin))
      winners.get_or_insert(rules[id].conclusion, Set()).add(terms.winner)
    }
  }

  joined = List<List<Size>>.filled_by(origins.size, id => {
    templates.wins[origins[id].template].filter_map(terms => {
      blocs.position(Bloc(templates, terms, rules[id].conclusion, origins[id]))
    })
  })

  over = List<List<Size>>.filled_by(origins.size, id => {
    opposite = rules[id].conclusion.opposite()
    rivals = winners.get(opposite) else return []
    templates.losses[origins[id].template].filter_map(terms => {
      if not rivals.has(terms.winner) { return none }
      blocs.position(Bloc(templates, terms, opposite, origins[id]))
    })
  })

  Blocs(blocs.size, joined, over)
}
