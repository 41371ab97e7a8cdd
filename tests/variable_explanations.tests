// Audits the explanations of random cases with variables, as those of the copies written by hand.

import random

import defeasible
import defeasible/variables { Argument, Explanation, Rule, RuleCopy, Statement }

import ./by_hand {
  HandCopy, VariableCase, filled_in, random_variable_case, renamed, rule_filled_in, variables_in,
}
import ./explanations { audit_all, audit_in_full }

// What's listed of a rule: its name and words, and whether no copy is said to apply.
type Entry = (Text, Map<Text, Text>, Bool)

// Each copy in reach that takes this side, and each rule that fits and has none.
fn expected_entries(
  case: VariableCase,
  rules: [Rule],
  in_reach: [HandCopy],
  side: Statement,
) -> List<Entry> {
  rules.flat_map(rule => {
    copies = in_reach.filter(each => each.name == rule.name and each.filled.conclusion == side)
    if not copies.is_empty() { return copies.map(each => (rule.name, each.words, false)) }

    fits = case.fillings(variables_in([rule.conclusion]))
      .filter(words => filled_in(rule.conclusion, words) == side)
    fits.map(words => {
      has_no_copy = words.size < variables_in(rule.premises).size
        or (not case.is_copy(rule.name, words)
          and lacking(case, rule_filled_in(rule, words)) is none)
      (rule.name, words, has_no_copy)
    })
  })
}

// What a rule with these premises would lack, if it were added to the copies and affected nothing.
fn lacking(case: VariableCase, filled: Rule) -> Statement? {
  var probed = case.written_out(case.copies())
  probed.rules.push(Rule { ..Rule.usual("probe", [], "probe"), premises: filled.premises })
  [:rule(_, :lacks(premise))] = probed.conclude().explain("probe").arguments_for else return none
  premise
}

fn entries(arguments: [Argument]) -> List<Entry> {
  arguments.filter_map(argument => {
    :rule(listed, outcome) = argument else return none
    (listed.rule.name, listed.words, outcome is :no_copy_applies)
  })
}

// The rule that stands for a copy in the case that's written out by hand.
fn by_hand(case: VariableCase, listed: RuleCopy) -> Rule {
  written = case.rules.first_where(rule => rule.name == listed.rule.name) else panic("no such rule")
  expect listed.rule == rule_filled_in(written, listed.words)
  renamed(listed.rule, listed.words)
}

fn all_by_hand(case: VariableCase, arguments: [Argument]) -> List<defeasible.Argument> {
  arguments.filter_map(argument => {
    :rule(listed, outcome) = argument else return defeasible.Argument.fact
    rule = by_hand(case, listed)
    plain: defeasible.Outcome = match outcome {
      :stands => :stands
      :lacks(premise) => :lacks(premise)
      :overridden => :overridden
      :beaten_by(winner) => :beaten_by(Frozen.of(by_hand(case, winner)))
      :blocked_by(winner) => :blocked_by(Frozen.of(by_hand(case, winner)))
      :hangs_on(premise) => :hangs_on(premise)
      :no_copy_applies => return none
    }

    defeasible.Argument.rule(rule, plain)
  })
}

fn whole_by_hand(case: VariableCase, explanation: Explanation) -> defeasible.Explanation {
  defeasible.Explanation {
    statement: explanation.statement,
    status: explanation.status,
    arguments_for: all_by_hand(case, explanation.arguments_for),
    arguments_against: all_by_hand(case, explanation.arguments_against),
  }
}

fn audit(case: VariableCase) {
  conclusions = case.conclude()
  in_reach = case.copies_in_reach()
  written_out = case.written_out(in_reach)
  everything = case.written_out(case.copies())
  reference = everything.conclude()

  // What only a broken pair would mention is asked about too.
  asked = case.written_out(VariableCase { ..case, differ: [] }.copies()).statements
  explanations = asked.map(statement => {
    Explanation { statement: explained, status, arguments_for, arguments_against } =
      conclusions.explain("{statement}")
    expect explained == statement
    expect entries(arguments_against)
      == expected_entries(case, case.rules, in_reach, statement.opposite())
    if status is :disputed | :unsupported {
      supporters = case.rules.filter(rule => rule.kind != :objection)
      expect entries(arguments_for) == expected_entries(case, supporters, in_reach, statement)
    }

    // A copy that's out of reach lacks the same premise as it would if it were written out.
    full = reference.explain("{statement}")
    var (own, against) = (all_by_hand(case, arguments_for), all_by_hand(case, arguments_against))
    for argument in own + against {
      if is_out_of(everything.rules, argument) {
        expect argument is :rule(broken, :lacks(premise)) and lacking(case, broken) == premise
      } else if is_out_of(written_out.rules, argument) {
        expect argument is :rule(_, :lacks(_))
        expect (full.arguments_for + full.arguments_against).has(argument)
      }
    }

    own.retain(argument => not is_out_of(written_out.rules, argument))
    against.retain(argument => not is_out_of(written_out.rules, argument))
    defeasible.Explanation { statement, status, arguments_for: own, arguments_against: against }
  })

  audit_all(written_out, explanations)
}

fn is_out_of(rules: [Rule], argument: defeasible.Argument) -> Bool {
  argument is :rule(rule, _) and not rules.has(rule)
}

test "any case's explanations are true, complete and free of circles" (seed: Int) {
  var rng = random.new(seed)
  audit(random_variable_case(edit rng))
}

test "so are those of two thousand fixed cases" {
  set_time_limit(120s)
  var rng = random.new(6)
  for _ in 0..2000 { audit(random_variable_case(edit rng)) }
}

test "so are those of two thousand fixed cases with pairs that must differ" {
  set_time_limit(120s)
  var rng = random.new(9)
  for _ in 0..2000 {
    audit(random_variable_case(edit rng).with_random_pairs(edit rng))
  }
}

test "the full explanations of a thousand fixed cases pass the same audit as plain ones" {
  set_time_limit(120s)
  var rng = random.new(7)
  for _ in 0..1000 {
    case = random_variable_case(edit rng)
    conclusions = case.conclude()
    for statement, _ in conclusions.statuses() {
      full = conclusions.explain_fully("{statement}")
      audit_in_full(
        statement,
        full,
        each => conclusions.explain("{each}"),
        item => whole_by_hand(case, item),
      )
    }
  }
}
