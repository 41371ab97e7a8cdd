// Checks rules that have variables, their priorities and the pairs that must differ. A rule's id is
// its position in the list.

import ./outlines { Outlines }
import ./pattern { Binding, Pattern, is_well_spelled, mistyped_word }
import ./rules { Rule, Statement }
import ./theory { Invalid, rank, resolve_names }

// Each copy of the winner beats each copy of the loser that it clashes with, so long as the two
// give the same word to each variable in `agree`, such as "?drug".
pub data Priority { winner: Text, loser: Text, agree: List<Text> = [] }

// No copy of the rule with this name gives the same word to these two variables.
pub data MustDiffer { rule: Text, one: Text, other: Text }

pub type InvalidVariable =
  // This word of the rule starts with "?" and isn't a variable, as in "?other_drug". To take it as
  // plain text would silently keep the rule from applying.
  | mistyped(rule: Text, word: Text)
  // The rule's statement has this variable and none of its premises does, so there'd be a copy in
  // reach for every word that there is.
  | not_in_premises(rule: Text, variable: Text)
  // A priority lists this variable, and one of its two rules lacks it.
  | not_in_rule(rule: Text, variable: Text)
  // A pair that must differ has this variable, and its rule lacks it.
  | paired_but_missing(rule: Text, variable: Text)
  // A pair has this variable twice, so its rule could have no copy.
  | paired_with_itself(rule: Text, variable: Text)
  // A pair has this name, and no rule does. To ignore it would silently keep unwanted copies.
  | paired_in_unknown_rule(rule: Text)

pub InvalidVariable is Shown {
  fn text(self) -> Text {
    match self {
      :mistyped(rule, word) =>
        "\"{rule}\" has \"{word}\", but only ASCII letters and digits can follow a variable's \"?\""
      :not_in_premises(rule, variable) =>
        "the statement of \"{rule}\" has \"{variable}\", but none of its premises does"
      :not_in_rule(rule, variable) =>
        "a priority lists \"{variable}\", but \"{rule}\" has no such variable"
      :paired_but_missing(rule, variable) =>
        "a pair that must differ has \"{variable}\", but \"{rule}\" has no such variable"
      :paired_with_itself(rule, variable) => "\"{variable}\" can't differ from itself in \"{rule}\""
      :paired_in_unknown_rule(rule) =>
        "a pair that must differ names \"{rule}\", but no rule has that name"
    }
  }
}

// A rule as it was written, ready to be filled in.
pub data Template {
  id: Size,
  rule: Rule,
  variables: Set<Text>,
  premises: List<Pattern>,
  // The id of each premise's outline.
  outlines: List<Size>,
  conclusion: Pattern,
  // The pairs of variables that must differ, each with its earlier variable first.
  differ: Set<(Size, Size)> = Set(),
}

fn Template.new(id: Size, rule: Rule, edit index: Outlines) -> Template fails InvalidVariable {
  claim if succeeds { result.rule == rule and result.differ.is_empty() }

  var variables = Set<Text>()
  premises = rule.premises.map(premise => Pattern(premise, edit variables))
  count = variables.size
  conclusion = Pattern(rule.conclusion, edit variables)
  if variables.size > count { fail :not_in_premises(rule.name, variables.key_at(count)) }
  outlines = premises.map(premise => index.add(premise, id))
  Template { id, rule, variables, premises, outlines, conclusion }
}

// The copy that has these words, under this name.
pub fn Template.fill(self, name: Str, binding: Binding) -> Rule {
  claim result.kind == @rule.kind

  premises = @premises.map(premise => premise.fill(@variables, binding))
  Rule { name, kind: @rule.kind, premises, conclusion: @conclusion.fill(@variables, binding) }
}

// Finds the position of a pair whose variables have the same word, and so can't be part of a copy.
pub fn Template.broken_pair(self, binding: Binding) -> Size? {
  claim (result is none) == @keeps_apart(binding)

  for at in 0..@differ.size {
    (one, other) = @differ.key_at(at)
    if binding[one] is not none and binding[one] == binding[other] { return at }
  }

  none
}

// No two variables that must differ have the same word.
pub spec fn Template.keeps_apart(self, binding: Binding) -> Bool {
  every pair in @differ {
    not (binding.get(pair.0) is some(some(one))
      and binding.get(pair.1) is some(some(other))
      and one == other)
  }
}

// A priority, apart from its loser.
pub data Terms { winner: Size, agree: List<Text> }

pub type Templates {
  pub readonly all: List<Template>,
  pub readonly premises: Outlines,
  // The conclusions of the rules that have variables.
  conclusions: Outlines,
  // For each rule, the priorities that it wins, and those that it loses.
  pub readonly wins: List<Set<Terms>>,
  pub readonly losses: List<List<Terms>>,
  pub readonly ranks: ProofOnly<List<Int>>,
}
  claim @ranks.size == @all.size and every place in @ranks { place >= 0 }
  claim are_ranked(@wins, @losses, @ranks)

// Each rule wins just its own priorities, and ranks before each rule that loses one of them.
spec fn are_ranked(wins: [Set<Terms>], losses: [List<Terms>], ranks: [Int]) -> Bool {
  wins.size == ranks.size and losses.size == ranks.size and every id in 0..ranks.size {
    (every terms in wins[id] { terms.winner == id }) and every terms in losses[id] {
      terms.winner < ranks.size
        and wins[terms.winner].has(terms)
        and ranks[terms.winner] < ranks[id]
    }
  }
}

// It has these rules, and each of them loses just the priorities that say so.
pub spec fn Templates.follows(self, written: [Rule], priorities: [Priority]) -> Bool {
  @all.size == written.size and every id, rule in written {
    @all[id].rule == rule and every terms: Terms {
      @losses[id].has(terms) == any priority in priorities {
        written.get(terms.winner) is some(winner)
          and priority.winner == winner.name
          and priority.loser == rule.name
          and priority.agree == terms.agree
      }
    }
  }
}

pub spec fn are_well_spelled(written: [Rule]) -> Bool {
  every rule in written {
    is_well_spelled(rule.conclusion) and every premise in rule.premises { is_well_spelled(premise) }
  }
}

// Each rule has just the pairs that name it.
pub spec fn have_pairs(all: [Template], differ: [MustDiffer]) -> Bool {
  every template in all {
    every positions: (Size, Size) {
      template.differ.has(positions) == any pair in differ {
        pair.rule == template.rule.name and pair.is_at(template.variables, positions)
      }
    }
  }
}

spec fn MustDiffer.is_at(self, variables: Set<Text>, positions: (Size, Size)) -> Bool {
  variables.position(@one) is some(one)
    and variables.position(@other) is some(other)
    and positions.0 == min(one, other)
    and positions.1 == max(one, other)
}

pub fn Templates.new(
  written: [Rule],
  priorities: [Priority],
  differ: [MustDiffer] = [],
) -> Templates fails Invalid | InvalidVariable {
  claim if succeeds { result.follows(written, priorities) }
  claim if succeeds { have_pairs(result.all, differ) }
  claim if succeeds { are_well_spelled(written) }
  claim if fails InvalidVariable.mistyped(_, _) { not are_well_spelled(written) }

  pairs = resolve_names(written, priorities.map(without_variables))
  ranks = rank(written, pairs)
  check_spelling(written)
  var all = List<Template>(), premises = Outlines(), conclusions = Outlines()
  for id, rule in written {
    invariant all.size == id and every done in 0..id { all[done].rule == written[done] }

    template = Template(id, rule, edit premises)
    if not template.variables.is_empty() { _ = conclusions.add(template.conclusion, id) }
    all.push(template)
  }

  var wins = List.filled(all.size, Set<Terms>()), losses = List.filled(all.size, List<Terms>())
  for at, (winner, loser) in pairs {
    invariant are_ranked(wins, losses, ranks)
    invariant every id in 0..written.size {
      every each: Terms {
        losses[id].has(each) == any done in 0..at {
          pairs[done].0 == each.winner
            and pairs[done].1 == id
            and priorities[done].agree == each.agree
        }
      }
    }

    terms = Terms { winner, agree: priorities[at].agree }
    for variable in terms.agree {
      for id in [winner, loser] {
        if not all[id].variables.has(variable) {
          fail InvalidVariable.not_in_rule(written[id].name, variable)
        }
      }
    }

    wins[winner].add(terms)
    losses[loser].push(terms)
  }

  add_pairs(edit all, differ)
  Templates { all, premises, conclusions, wins, losses, ranks }
}

fn check_spelling(written: [Rule]) fails InvalidVariable {
  claim succeeds == are_well_spelled(written)

  for rule in written {
    for premise in rule.premises {
      if mistyped_word(premise) is some(word) { fail :mistyped(rule.name, word) }
    }

    if mistyped_word(rule.conclusion) is some(word) { fail :mistyped(rule.name, word) }
  }
}

// Gives each rule its pairs of variables that must differ.
fn add_pairs(edit all: [Template], differ: [MustDiffer]) fails InvalidVariable {
  proved require every template in all { template.differ.is_empty() }
  proved require every a, one in all {
    every b, other in all {
      if one.rule.name == other.rule.name { a == b }
    }
  }

  claim every id, template in all { template.rule == (old all)[id].rule }
  claim if succeeds { have_pairs(all, differ) }

  if differ.is_empty() { return }
  var ids = Map<Text, Size>()
  for id, template in all {
    invariant every name, done in ids { done < id and all[done].rule.name == name }

    ids[template.rule.name] = id
  }

  for at, pair in differ {
    invariant every each, template in all { template.rule == (old all)[each].rule }
    invariant have_pairs(all, differ[..at])

    id = ids.get(pair.rule) else fail :paired_in_unknown_rule(pair.rule)
    all[id].differ.add(pair.positions(all[id].variables))
  }
}

fn MustDiffer.positions(self, variables: Set<Text>) -> (Size, Size) fails InvalidVariable {
  claim succeeds == (variables.has(@one) and variables.has(@other) and @one != @other)
  claim if succeeds { @is_at(variables, result) }

  one = variables.position(@one) else fail :paired_but_missing(@rule, @one)
  other = variables.position(@other) else fail :paired_but_missing(@rule, @other)
  if one == other { fail :paired_with_itself(@rule, @one) }
  (min(one, other), max(one, other))
}

// The rules with variables that could be filled in to take this statement's side.
pub fn Templates.fitting(self, side: Statement) -> List<Size> {
  ids = @conclusions.matching(side).flat_map(outline => @conclusions.rules[outline])
  ids.filter(id => @all[id].conclusion.fit(side, @all[id].variables) is not none)
}

fn without_variables(priority: Priority) -> rules.Priority {
  rules.Priority { winner: priority.winner, loser: priority.loser }
}
