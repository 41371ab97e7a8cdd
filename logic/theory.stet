// Checks a set of rules and priorities, and indexes them. A rule's id is its position in the list.

import graph

import ./blocs { Blocs }
import ./groups { Groups }
import ./index {
  Index, index_conclusions, index_premises, indexes_conclusions, indexes_premises, is_increasing,
}
import ./rules { Priority, Rule, Statement }

pub type Invalid =
  // Two rules have this name, so a priority or an explanation could mean either.
  | duplicate_name(Text)
  // A priority has this name, and no rule does. To ignore it would silently leave a clash open.
  | unknown_rule(Text)
  // Each of these rules beats the next, and the last beats the first. Both sides of a clash could
  // then win it.
  | circular_priorities(List<Text>)

pub Invalid is Shown {
  fn text(self) -> Text {
    match self {
      :duplicate_name(name) => "two rules are named \"{name}\""
      :unknown_rule(name) => "a priority names \"{name}\", but no rule has that name"
      :circular_priorities(names) => {
        circle = (names + names.first_items(1)).map(name => "\"{name}\"")
        "the priorities go in a circle: {circle.join(" beats ")}"
      }
    }
  }
}

pub type Theory {
  pub readonly rules: List<Rule>,
  pub readonly blocs: Blocs,
  // For each rule, the rules that clash with it and are declared to beat it.
  pub readonly beaten_by: ProofOnly<List<List<Size>>>,
  // The rules' conclusions, in groups that depend only on themselves and on earlier groups.
  pub readonly groups: Groups,
  by_conclusion: Index,
  by_premise: Index,
  pub readonly ranks: ProofOnly<List<Int>>,
}
  claim indexes_conclusions(@by_conclusion, @rules, @rules.size)
  claim indexes_premises(@by_premise, @rules, @rules.size)
  claim @groups.are_in_order(@rules)
  claim @blocs.suit(@rules, @ranks)
  claim @beaten_by.size == @rules.size and @ranks.size == @rules.size
  claim every loser in 0..@rules.size {
    every winner: Size { @beaten_by[loser].has(winner) == @blocs.beats(winner, loser) }
  }
  // A rule is only beaten by one that clashes with it and has an earlier rank, so never in a
  // circle.
  claim every loser in 0..@rules.size {
    @ranks[loser] >= 0 and every winner in @beaten_by[loser] {
      winner < @rules.size
        and clash(@rules[winner], @rules[loser])
        and @ranks[winner] < @ranks[loser]
    }
  }

pub fn Theory.new(rules: [Rule], priorities: [Priority]) -> Theory fails Invalid {
  claim if succeeds {
    result.follows(rules, priorities) and are_well_named(rules, priorities)
  }

  claim if fails problem { is_true_of_names(problem, rules, priorities) }

  pairs = resolve_names(rules, priorities)
  ranks = rank(rules, pairs)
  Theory.of_blocs(rules, lone_winners(rules, pairs), ranks)
}

pub fn Theory.of_blocs(
  take rules: List<Rule>,
  take blocs: Blocs,
  ranks: ProofOnly<List<Int>>,
) -> Theory {
  proved require blocs.suit(rules, ranks)
  claim result.rules == rules
  claim every winner in 0..rules.size {
    every loser in 0..rules.size { result.beats(winner, loser) == blocs.beats(winner, loser) }
  }

  by_conclusion = index_conclusions(rules)
  by_premise = index_premises(rules)
  groups = Groups(rules, by_conclusion.keys())
  spec winners = range_list(0, rules.size).map(loser => winners_over(blocs, loser))
  Theory { rules, blocs, beaten_by: proof_only(winners), groups, by_conclusion, by_premise, ranks }
}

spec fn winners_over(blocs: Blocs, loser: Int) -> List<Size> {
  claim every winner: Size { result.has(winner) == blocs.beats(winner, loser) }

  range_list(0, blocs.joined.size).filter(winner => blocs.beats(winner, loser)).map(id => Size(id))
}

// The rules that take a statement's side, including the objections to its opposite.
pub fn Theory.rules_for(self, statement: Statement) -> [Size] {
  claim every id in result { id < @rules.size and @rules[id].conclusion == statement }
  claim every id in 0..@rules.size {
    if @rules[id].conclusion == statement { result.has(id) }
  }

  claim is_increasing(result)

  @by_conclusion.get(statement) else []
}

// The rules that have a statement as a premise.
pub fn Theory.rules_needing(self, statement: Statement) -> [Size] {
  claim every id in result { id < @rules.size }
  claim every id in 0..@rules.size {
    if @rules[id].premises.has(statement) { result.has(id) }
  }

  @by_premise.get(statement) else []
}

// Whether any of these blocs beats a rule.
pub fn Theory.is_beaten(self, id: Size, rivals: Set<Size>) -> Bool {
  proved require id < @rules.size
  claim never panics

  @blocs.over[id].any(bloc => rivals.has(bloc))
}

// It has these rules, and one beats another exactly when they clash and a priority says so.
pub spec fn Theory.follows(self, rules: [Rule], priorities: [Priority]) -> Bool {
  @rules == rules and every winner, high in rules {
    every loser, low in rules {
      @beats(winner, loser)
        == (high.conclusion == low.conclusion.opposite() and is_declared(priorities, high, low))
    }
  }
}

pub spec fn Theory.beats(self, winner: Int, loser: Int) -> Bool {
  0 <= loser < @beaten_by.size and any id in @beaten_by[loser] { id == winner }
}

spec fn is_declared(priorities: [Priority], winner: Rule, loser: Rule) -> Bool {
  any priority in priorities {
    priority.winner == winner.name and priority.loser == loser.name
  }
}

// No two rules share a name, and each priority names two rules.
pub spec fn are_well_named(rules: [Rule], priorities: [Priority]) -> Bool {
  (every name: Text { not is_shared(rules, name) }) and every priority in priorities {
    has_name(rules, priority.winner) and has_name(rules, priority.loser)
  }
}

// A refusal blames a name that really is at fault. Which circles are reported is only tested.
pub spec fn is_true_of_names(problem: Invalid, rules: [Rule], priorities: [Priority]) -> Bool {
  match problem {
    :duplicate_name(name) => is_shared(rules, name)
    :unknown_rule(name) => not has_name(rules, name)
      and any priority in priorities { priority.winner == name or priority.loser == name }
    :circular_priorities(_) => true
  }
}

spec fn has_name(rules: [Rule], name: Text) -> Bool {
  any rule in rules { rule.name == name }
}

spec fn is_shared(rules: [Rule], name: Text) -> Bool {
  any at, rule in rules {
    rule.name == name and any earlier in 0..at { rules[earlier].name == name }
  }
}

fn clash(a: Rule, b: Rule) -> Bool { a.conclusion == b.conclusion.opposite() }

// Returns the ids of each priority's winner and loser.
pub fn resolve_names(rules: [Rule], priorities: [Priority]) -> List<(Size, Size)> fails Invalid {
  claim if succeeds {
    every a in 0..rules.size {
      every b in 0..rules.size {
        if rules[a].name == rules[b].name { a == b }
      }
    }
  }

  claim if succeeds {
    result.size == priorities.size
      and every at in 0..result.size { resolves(rules, priorities[at], result[at]) }
  }

  claim if fails problem { is_true_of_names(problem, rules, priorities) }

  var ids = Map<Text, Size>()
  for id, rule in rules {
    invariant every earlier in 0..id { ids.get(rules[earlier].name) == earlier }
    invariant every name, earlier in ids { earlier < id and rules[earlier].name == name }

    if ids.put(rule.name, id) is not none { fail :duplicate_name(rule.name) }
  }

  var pairs = List<(Size, Size)>()
  for priority in priorities {
    winner = ids.get(priority.winner) else fail :unknown_rule(priority.winner)
    loser = ids.get(priority.loser) else fail :unknown_rule(priority.loser)
    pairs.push((winner, loser))
  }

  pairs
}

spec fn resolves(rules: [Rule], priority: Priority, pair: (Size, Size)) -> Bool {
  pair.0 < rules.size
    and pair.1 < rules.size
    and rules[pair.0].name == priority.winner
    and rules[pair.1].name == priority.loser
}

// Refuses a circle of priorities. The ranks are the proof that there isn't one.
pub fn rank(rules: [Rule], pairs: [(Size, Size)]) -> ProofOnly<List<Int>> fails Invalid {
  proved require every pair in pairs { pair.0 < rules.size and pair.1 < rules.size }
  claim if succeeds {
    result.size == rules.size
      and (every place in result { place >= 0 })
      and every pair in pairs { result[pair.0] < result[pair.1] }
  }

  edges: List<(Int, Int)> = pairs.map(((winner, loser)) => (Int(winner), Int(loser)))
  beats = graph.Graph.from_edges(rules.size, edges) else panic("over 2^30 rules or priorities")
  order = beats.reverse_toposort() catch circle {
    fail :circular_priorities(circle.nodes.map(id => rules[id].name))
  }

  prove every id in 0..rules.size { place_of(order, id) < order.size }
  proof_only(range_list(0, rules.size).map(id => order.size - place_of(order, id)))
}

spec fn place_of(order: [u32], id: Int) -> Int {
  claim 0 <= result <= order.size
  claim result == order.size or order[result] == id
  claim every at in 0..result { order[at] != id }

  order.find_where(each => each == id) else order.size
}

// Gives each rule that beats any other a bloc of its own, with the same id.
fn lone_winners(rules: [Rule], pairs: [(Size, Size)]) -> Blocs {
  claim lists_winners(result.joined, result.over, rules, pairs)
  claim every winner, high in rules {
    every loser, low in rules {
      result.beats(winner, loser)
        == (clash(high, low) and any pair in pairs { pair.0 == winner and pair.1 == loser })
    }
  }

  var joined = List.filled(rules.size, List<Size>()), over = List.filled(rules.size, List<Size>())
  for (winner, loser) in pairs {
    if not clash(rules[winner], rules[loser]) { continue }
    joined[winner].push_unique(winner)
    over[loser].push(winner)
  }

  Blocs(rules.size, joined, over)
}

spec fn lists_winners(
  joined: [List<Size>],
  over: [List<Size>],
  rules: [Rule],
  pairs: [(Size, Size)],
) -> Bool {
  joined.size == rules.size
    and over.size == rules.size
    and (every id in 0..rules.size {
      every bloc in joined[id] { bloc == id }
    })
    and (every loser in 0..rules.size {
      every winner in over[loser] {
        winner < rules.size
          and joined[winner].has(winner)
          and clash(rules[winner], rules[loser])
          and any pair in pairs { pair.0 == winner and pair.1 == loser }
      }
    })
    and every pair in pairs {
      if pair.0 < rules.size and pair.1 < rules.size and clash(rules[pair.0], rules[pair.1]) {
        over[pair.1].has(pair.0)
      }
    }
}
