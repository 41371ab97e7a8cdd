// Finds rules by the statements in them, and by the blocs that beat them.

import ./rules { Rule, Statement }

// For each statement, some positions in a list of rules.
pub type Index = Map<Statement, List<Size>>

pub fn index_conclusions(rules: [Rule]) -> Index {
  claim indexes_conclusions(result, rules, rules.size)

  var index = Index()
  for id, rule in rules {
    invariant indexes_conclusions(index, rules, id)

    index.get_or_insert(rule.conclusion, []).push(id)
  }

  index
}

pub fn index_premises(rules: [Rule]) -> Index {
  claim indexes_premises(result, rules, rules.size)

  var index = Index()
  for id, rule in rules {
    invariant indexes_premises(index, rules, id)

    for at, premise in rule.premises {
      invariant indexes_premises(index, rules, id)
      invariant every done in 0..at { lists(index, rule.premises[done], id) }

      index.get_or_insert(premise, []).push(id)
    }
  }

  index
}

// Turns each rule's list of the blocs that beat it into each bloc's list of losers.
pub fn index_losers(bloc_count: Size, over: [List<Size>]) -> List<List<Size>> {
  proved require every blocs in over {
    every bloc in blocs { bloc < bloc_count }
  }

  claim result.size == bloc_count and indexes_losers(result, over)

  var losers = List.filled(bloc_count, List<Size>())
  for loser, blocs in over {
    for at, bloc in blocs {
      invariant every high in 0..losers.size {
        every low in 0..over.size {
          losers[high].has(low)
            == ((low < loser and over[low].has(high)) or (low == loser and blocs[..at].has(high)))
        }
      }

      losers[bloc].push(loser)
    }
  }

  losers
}

// Each rule is under just the blocs that beat it.
pub spec fn indexes_losers(losers: [List<Size>], over: [List<Size>]) -> Bool {
  every bloc in 0..losers.size {
    every loser in 0..over.size { losers[bloc].has(loser) == over[loser].has(bloc) }
  }
}

// Each of the first `count` rules is under its conclusion, once and in order, and nothing else is.
pub spec fn indexes_conclusions(index: Index, rules: [Rule], count: Int) -> Bool {
  (every id, rule in rules {
    if id < count { lists(index, rule.conclusion, id) }
  })
    and every statement: Statement {
      if index.get(statement) is some(ids) {
        is_increasing(ids) and every id in ids {
          id < count and id < rules.size and rules[id].conclusion == statement
        }
      }
    }
}

// Each of the first `count` rules is under all of its premises.
pub spec fn indexes_premises(index: Index, rules: [Rule], count: Int) -> Bool {
  (every id, rule in rules {
    if id < count {
      every premise in rule.premises { lists(index, premise, id) }
    }
  })
    and every statement: Statement {
      if index.get(statement) is some(ids) {
        every id in ids { id < rules.size }
      }
    }
}

spec fn lists(index: Index, statement: Statement, id: Int) -> Bool {
  index.get(statement) is some(ids) and any each in ids { each == id }
}

pub spec fn is_increasing(ids: [Size]) -> Bool {
  every at, id in ids {
    every earlier in 0..at { ids[earlier] < id }
  }
}
