// Finds rules by the statements in them, and by the rules that beat them.

import ./rules { Rule, Statement }

// For each statement, some positions in a list of rules.
pub type Index = Map<Statement, List<Size>>

pub fn index_conclusions(rules: [Rule]) -> Index {
  claim indexes_conclusions(result, rules, rules.size)

  var index = Index()
  for id, rule in rules {
    invariant indexes_conclusions(index, rules, id)

    index.get_or_insert(rule.conclusion, []).push(id)
  }

  index
}

pub fn index_premises(rules: [Rule]) -> Index {
  claim indexes_premises(result, rules, rules.size)

  var index = Index()
  for id, rule in rules {
    invariant indexes_premises(index, rules, id)

    for at, premise in rule.premises {
      invariant indexes_premises(index, rules, id)
      invariant every done in 0..at { lists(index, rule.premises[done], id) }

      index.get_or_insert(premise, []).push(id)
    }
  }

  index
}

// Turns each rule's list of winners into each rule's list of losers.
pub fn index_losers(beaten_by: [List<Size>]) -> List<List<Size>> {
  proved require every winners in beaten_by {
    every winner in winners { winner < beaten_by.size }
  }

  claim indexes_losers(result, beaten_by, beaten_by.size)

  var losers = List.filled(beaten_by.size, List<Size>())
  for loser, winners in beaten_by {
    for at, winner in winners {
      invariant every high in 0..losers.size {
        every low in 0..losers.size {
          losers[high].has(low)
            == ((low < loser and beaten_by[low].has(high))
              or (low == loser and winners[..at].has(high)))
        }
      }

      losers[winner].push(loser)
    }
  }

  losers
}

// Each of the first `count` rules is under just the rules that beat it.
pub spec fn indexes_losers(losers: [List<Size>], beaten_by: [List<Size>], count: Int) -> Bool {
  losers.size == beaten_by.size and every winner in 0..losers.size {
    every loser in 0..losers.size {
      losers[winner].has(loser) == (loser < count and beaten_by[loser].has(winner))
    }
  }
}

// Each of the first `count` rules is under its conclusion, once and in order, and nothing else is.
pub spec fn indexes_conclusions(index: Index, rules: [Rule], count: Int) -> Bool {
  (every id, rule in rules {
    if id < count { lists(index, rule.conclusion, id) }
  })
    and every statement: Statement {
      if index.get(statement) is some(ids) {
        is_increasing(ids) and every id in ids {
          id < count and id < rules.size and rules[id].conclusion == statement
        }
      }
    }
}

// Each of the first `count` rules is under all of its premises.
pub spec fn indexes_premises(index: Index, rules: [Rule], count: Int) -> Bool {
  (every id, rule in rules {
    if id < count {
      every premise in rule.premises { lists(index, premise, id) }
    }
  })
    and every statement: Statement {
      if index.get(statement) is some(ids) {
        every id in ids { id < rules.size }
      }
    }
}

spec fn lists(index: Index, statement: Statement, id: Int) -> Bool {
  index.get(statement) is some(ids) and any each in ids { each == id }
}

pub spec fn is_increasing(ids: [Size]) -> Bool {
  every at, id in ids {
    every earlier in 0..at { ids[earlier] < id }
  }
}
