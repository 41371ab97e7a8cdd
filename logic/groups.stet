// Sorts the rules' conclusions into groups that can be settled one after another.
//
// A statement depends on the premises of the rules for it and of those against it, so it's always
// in the same group as its opposite.

import graph

import ./rules { Rule, Statement }

pub type Groups {
  pub readonly members: List<List<Statement>>,
  // A number for each subject that some rule concludes, and the group of each number.
  numbers: ProofOnly<Set<Text>>,
  levels: ProofOnly<List<u32>>,
}

// The position of a statement's group, or -1 if no rule concludes it or its opposite.
pub spec fn Groups.level(self, statement: Statement) -> Int {
  level_of(@numbers, @levels, statement.subject)
}

spec fn level_of(numbers: Set<Text>, levels: [u32], subject: Text) -> Int {
  if numbers.position(subject) is some(number) and levels.get(number) is some(level) {
    Int(level)
  } else {
    -1
  }
}

// Each conclusion is in one group, and depends only on that group and earlier ones.
pub spec fn Groups.are_in_order(self, rules: [Rule]) -> Bool {
  (every at, group in @members {
    every statement in group { @level(statement) == at }
  })
    and every rule in rules {
      0 <= @level(rule.conclusion) < @members.size
        and @members[@level(rule.conclusion)].has(rule.conclusion)
        and every premise in rule.premises { @level(premise) <= @level(rule.conclusion) }
    }
}

pub fn Groups.new(rules: [Rule], conclusions: [Statement]) -> Groups {
  proved require every rule in rules { conclusions.has(rule.conclusion) }
  claim result.are_in_order(rules)

  numbers = Set.of(conclusions.map(statement => statement.subject))
  edges = dependencies(rules, numbers)
  needs = graph.Graph.from_edges(numbers.size, edges) else panic("over 2^30 rules or premises")
  components = needs.strongly_connected_components()
  levels = components.labels

  // The library doesn't prove this of its components, and an answer would be wrong without it.
  if edges.any(edge => levels[edge.0] < levels[edge.1]) { panic("the groups are out of order") }

  var members = List.filled(components.count, List<Statement>())
  for done, statement in conclusions {
    invariant members.size == components.count
    invariant every at, group in members {
      every each in group { level_of(numbers, levels, each.subject) == at }
    }

    invariant every each in conclusions[..done] {
      0 <= level_of(numbers, levels, each.subject) < members.size
        and members[level_of(numbers, levels, each.subject)].has(each)
    }

    members[levels[number_of(numbers, statement)]].push(statement)
  }

  Groups { members, numbers: proof_only(numbers), levels: proof_only(levels) }
}

fn number_of(numbers: Set<Text>, conclusion: Statement) -> Int {
  numbers.position(conclusion.subject) else panic("every conclusion was listed")
}

// Returns an edge from each rule's conclusion to each of its premises that has a number.
fn dependencies(rules: [Rule], numbers: Set<Text>) -> List<(Int, Int)> {
  claim every rule in rules {
    every premise in rule.premises { has_edge(result, numbers, rule.conclusion, premise) }
  }

  var edges = List<(Int, Int)>()
  for rule in rules {
    from = number_of(numbers, rule.conclusion)
    for premise in rule.premises {
      if numbers.position(premise.subject) is some(to) { edges.push((from, to)) }
    }
  }

  edges
}

spec fn has_edge(edges: [(Int, Int)], numbers: Set<Text>, from: Statement, to: Statement) -> Bool {
  if numbers.position(from.subject) is some(start) and numbers.position(to.subject) is some(end) {
    any edge in edges { edge.0 == start and edge.1 == end }
  }
}
