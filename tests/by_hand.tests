// Small random cases with variables, and every copy of their rules written out by hand.
// This shares no code with the package's own way of finding copies.

import random

import defeasible
import defeasible/variables { Conclusions, Kind, MustDiffer, Priority, Rule, Rulebook, Statement }

import ./cases { Case }

// The words of the random cases below. Only a fact can give the first.
const usual_words: List<Text> = ["?x", "a", "b"]
const variable_names: List<Text> = ["?x", "?y", "?z"]

pub data VariableCase {
  facts: List<Statement>,
  rules: List<Rule>,
  priorities: List<Priority>,
  differ: List<MustDiffer> = [],
  // All that a variable can stand for in this case.
  vocabulary: List<Text> = usual_words,
}

// `filled` has a name of its own.
pub data HandCopy { name: Text, words: Map<Text, Text>, filled: Rule }

pub fn VariableCase.conclude(self) -> Conclusions {
  facts = @facts.map(fact => "{fact}")
  Rulebook(@rules, @priorities, @differ).conclude_despite_conflicts(facts)
}

// In the order that they're first written.
pub fn variables_in(statements: [Statement]) -> List<Text> {
  words = statements.flat_map(each => each.subject.split(' ').map(word => Text(word)))
  Set.of(words.filter(word => word.starts_with("?"))).into_list()
}

pub fn filled_in(statement: Statement, words: Map<Text, Text>) -> Statement {
  Statement("{statement}".split(' ').map(word => Text(words.get(word) else word)).join(" "))
}

pub fn rule_filled_in(rule: Rule, words: Map<Text, Text>) -> Rule {
  premises = rule.premises.map(premise => filled_in(premise, words))
  Rule { ..rule, premises, conclusion: filled_in(rule.conclusion, words) }
}

// Every way to give each of these variables a word.
pub fn VariableCase.fillings(self, names: [Text]) -> List<Map<Text, Text>> {
  var all: List<Map<Text, Text>> = [Map()]
  for name in names {
    all = all.flat_map(words => @vocabulary.map(word => {
      var more = copy words
      more[name] = word
      more
    }))
  }

  all
}

pub fn renamed(filled: Rule, words: Map<Text, Text>) -> Rule {
  Rule { ..filled, name: "{filled.name} {words}" }
}

pub fn VariableCase.is_copy(self, name: Str, words: Map<Text, Text>) -> Bool {
  @differ.all(pair => pair.rule != name or words[pair.one] != words[pair.other])
}

pub fn VariableCase.copies(self) -> List<HandCopy> {
  @rules.flat_map(rule => @fillings(variables_in(rule.premises)).filter_map(words => {
    if not @is_copy(rule.name, words) { return none }
    HandCopy { name: rule.name, words, filled: renamed(rule_filled_in(rule, words), words) }
  }))
}

// The copies in reach, and the rules without variables.
pub fn VariableCase.copies_in_reach(self) -> List<HandCopy> {
  copies = @copies()
  var reached = Set.of(@facts)
  loop {
    before = reached.size
    for each in copies {
      if each.filled.kind != :objection and each.is_met_by(reached) {
        reached.add(each.filled.conclusion)
      }
    }

    if reached.size == before {
      return copies.filter(each => each.words.is_empty() or each.is_met_by(reached))
    }
  }
}

fn HandCopy.is_met_by(self, reached: Set<Statement>) -> Bool {
  @filled.premises.all(premise => reached.has(premise))
}

// The case without variables that has these copies, and their priorities.
pub fn VariableCase.written_out(self, copies: [HandCopy]) -> Case {
  var priorities = List<defeasible.Priority>()
  for priority in @priorities {
    losers = copies.filter(each => each.name == priority.loser)
    for high in copies.filter(each => each.name == priority.winner) {
      for low in losers {
        if high.filled.conclusion == low.filled.conclusion.opposite()
            and priority.agree.all(name => high.words[name] == low.words[name]) {
          priorities.push(defeasible.Priority { winner: high.filled.name, loser: low.filled.name })
        }
      }
    }
  }

  rules = copies.map(each => each.filled)
  mentioned = @facts + rules.flat_map(rule => rule.premises + [rule.conclusion])
  statements = Set.of(mentioned + mentioned.map(each => each.opposite())).into_list()
  Case { statements, facts: @facts, rules, priorities }
}

pub fn random_variable_case(edit rng: random.Rng) -> VariableCase {
  kinds: List<Kind> = [:strict, :usual, :usual, :usual, :usual, :objection]
  var rules = List<Rule>()
  for n in 0..1 + rng.below(7) {
    var premises =
      List.filled_by(one_of(edit rng, [0, 1, 1, 1, 2, 2, 3]), _ => random_pattern(edit rng))
    var conclusion = random_statement(edit rng, variables_in(premises) + ["a", "b"])

    // The facts settle most short statements, so many rules are about a longer one.
    if rng.below(2) == 0 { conclusion = Statement("{conclusion} a b") }

    // Half of the rules take on an earlier one, with other conditions on the same variables.
    if rng.below(2) == 0 and rng.choice(rules) is some(rival) {
      premises = variables_in(rival.premises).map(name => {
        Statement(one_of(edit rng, [name, name, "{name} a", "b {name}"]))
      })

      conclusion = rival.conclusion.opposite()
    }

    rules.push(Rule { name: "r{n}", kind: one_of(edit rng, kinds), premises, conclusion })
  }

  // Only an earlier rule beats a later one, so there's no circle of priorities.
  rng.shuffle(edit rules)
  var priorities = List<Priority>()
  for at, loser in rules {
    for winner in rules[..at] {
      shared = variables_in(winner.premises).filter(name => variables_in(loser.premises).has(name))
      for _ in 0..one_of(edit rng, [0, 1, 1, 2]) {
        agree = shared.filter(_ => rng.below(3) > 0)
        priorities.push(Priority { winner: winner.name, loser: loser.name, agree })
      }
    }
  }

  rng.shuffle(edit rules)
  facts = List.filled_by(rng.below(12), _ => random_statement(edit rng, usual_words))
  VariableCase { facts, rules, priorities }
}

// A pair may come either way round, and more than once.
pub fn VariableCase.with_random_pairs(self, edit rng: random.Rng) -> VariableCase {
  var differ = List<MustDiffer>()
  for rule in @rules {
    var names = variables_in(rule.premises)
    if names.size < 2 { continue }
    for _ in 0..rng.below(4) {
      rng.shuffle(edit names)
      differ.push(MustDiffer { rule: rule.name, one: names[0], other: names[1] })
    }
  }

  rng.shuffle(edit differ)
  VariableCase { ..self, differ }
}

// One rule with up to three variables, many facts to fill it in from, and pairs. It may feed
// itself.
pub fn random_crowded_case(edit rng: random.Rng) -> VariableCase {
  premises =
    List.filled_by(2 + rng.below(3), _ => { random_statement(edit rng, variable_names + ["a"]) })

  conclusion = Statement(variables_in(premises).join(" "))
  rule = Rule { name: "r", kind: :usual, premises, conclusion }
  facts = List.filled_by(rng.below(30), _ => random_statement(edit rng, usual_words))
  VariableCase { facts, rules: [rule], priorities: [] }.with_random_pairs(edit rng)
}

pub fn random_pattern(edit rng: random.Rng) -> Statement {
  random_statement(edit rng, variable_names + ["?x", "?y", "a", "b"])
}

// Now and then it has a "not" or an extra space, which no variable can stand for.
fn random_statement(edit rng: random.Rng, words: [Text]) -> Statement {
  oddities: List<Text> = ["not", ""]
  parts = List.filled_by(one_of(edit rng, [1, 1, 1, 2, 2, 2, 2, 3]), _ => {
    one_of(edit rng, if rng.below(30) == 0 { oddities[..] } else { words })
  })

  statement = Statement(parts.join(" "))
  if rng.below(5) == 0 { statement.opposite() } else { statement }
}

fn one_of<T: Copy + Owned>(edit rng: random.Rng, choices: [T]) -> T {
  choices[rng.below(choices.size)]
}
