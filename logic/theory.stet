// Checks a set of rules and priorities, and indexes them. A rule's id is its position in the list.

import graph

import ./rules { Priority, Rule, Statement }

pub type Invalid =
  // Two rules have this name, so a priority or an explanation could mean either.
  | duplicate_name(Text)
  // A priority has this name, and no rule does. To ignore it would silently leave a clash open.
  | unknown_rule(Text)
  // Each of these rules beats the next, and the last beats the first. Both sides of a clash could
  // then win it.
  | circular_priorities(List<Text>)

pub Invalid is Shown {
  fn text(self) -> Text {
    match self {
      :duplicate_name(name) => "two rules are named \"{name}\""
      :unknown_rule(name) => "a priority names \"{name}\", but no rule has that name"
      :circular_priorities(names) => {
        circle = (names + names.first_items(1)).map(name => "\"{name}\"")
        "the priorities go in a circle: {circle.join(" beats ")}"
      }
    }
  }
}

pub type Theory {
  pub readonly rules: List<Rule>,
  // For each rule, the rules that clash with it and are declared to beat it.
  pub readonly beaten_by: List<List<Size>>,
  // The rules' conclusions, in groups that depend only on themselves and on earlier groups.
  pub readonly groups: List<List<Statement>>,
  by_conclusion: Map<Statement, List<Size>>,
  by_premise: Map<Statement, List<Size>>,
}

pub fn Theory.new(rules: [Rule], priorities: [Priority]) -> Theory fails Invalid {
  pairs = resolve_names(rules, priorities)
  refuse_circles(rules, pairs)

  var beaten_by = List.filled(rules.size, List<Size>())
  for (winner, loser) in pairs {
    is_clash = rules[winner].conclusion == rules[loser].conclusion.opposite()
    if is_clash { beaten_by[loser].push(winner) }
  }

  var by_conclusion = Map<Statement, List<Size>>(), by_premise = Map<Statement, List<Size>>()
  for id, rule in rules {
    by_conclusion.get_or_insert(rule.conclusion, []).push(id)
    for premise in rule.premises { by_premise.get_or_insert(premise, []).push(id) }
  }

  groups = dependency_groups(rules, by_conclusion.keys())
  Theory { rules, beaten_by, groups, by_conclusion, by_premise }
}

// The rules that take a statement's side, including the objections to its opposite.
pub fn Theory.rules_for(self, statement: Statement) -> [Size] {
  @by_conclusion.get(statement) else []
}

// The rules that have a statement as a premise.
pub fn Theory.rules_needing(self, statement: Statement) -> [Size] {
  @by_premise.get(statement) else []
}

// Returns the ids of each priority's winner and loser.
fn resolve_names(rules: [Rule], priorities: [Priority]) -> List<(Size, Size)> fails Invalid {
  var ids = Map<Text, Size>()
  for id, rule in rules {
    if ids.put(rule.name, id) is not none { fail :duplicate_name(rule.name) }
  }

  var pairs = List<(Size, Size)>()
  for priority in priorities {
    winner = ids.get(priority.winner) else fail :unknown_rule(priority.winner)
    loser = ids.get(priority.loser) else fail :unknown_rule(priority.loser)
    pairs.push((winner, loser))
  }

  pairs
}

fn refuse_circles(rules: [Rule], pairs: [(Size, Size)]) fails Invalid {
  ids = List<Size>.filled_by(rules.size, id => id)
  if graph.dependency_order(ids, pairs) is :cycle(circle) {
    fail :circular_priorities(circle.map(id => rules[id].name))
  }
}

// A statement depends on the premises of the rules for it and of those against it, so it's always
// in the same group as its opposite.
fn dependency_groups(rules: [Rule], conclusions: [Statement]) -> List<List<Statement>> {
  sides = conclusions.group_by(statement => copy statement.subject)
  var edges = List<(Int, Int)>()
  for rule in rules {
    from = sides.position(rule.conclusion.subject) else panic("every conclusion was listed")
    for premise in rule.premises {
      if sides.position(premise.subject) is some(to) { edges.push((from, to)) }
    }
  }

  components = graph.strongly_connected_components(List.filled_by(sides.size, at => at), edges)
  components.map(members => members.flat_map(at => sides.value_at(at)))
}
