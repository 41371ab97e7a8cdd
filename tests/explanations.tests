// Audits the explanations of random cases, as a reader who distrusts them would.

import random

import defeasible { Argument, Conclusions, Explanation, Outcome, Rule, Statement, Status }

import ./cases { Case, random_case }

type Audit { case: Case, conclusions: Conclusions }

fn Audit.status(self, statement: Statement) -> Status { @conclusions.status("{statement}") }
fn Audit.holds(self, statement: Statement) -> Bool { @status(statement) is :certain | :presumed }
fn Audit.applies(self, rule: Rule) -> Bool { rule.premises.all(premise => @holds(premise)) }

fn Audit.is_conclusive(self, rule: Rule) -> Bool {
  rule.kind == :strict and rule.premises.all(premise => @status(premise) == :certain)
}

fn Audit.prevails_over(self, winner: Rule, loser: Rule) -> Bool {
  @case.rules.has(winner)
    and @case.beats(winner, loser)
    and winner.conclusion == loser.conclusion.opposite()
    and @applies(winner)
    and @status(loser.conclusion) != :certain
}

fn Audit.is_true(self, rule: Rule, outcome: Outcome) -> Bool {
  is_opposite_certain = @status(rule.conclusion.opposite()) == :certain
  match outcome {
    :stands => {
      is_answered = is_opposite_certain or @is_beaten(rule)
      @applies(rule) and (@is_conclusive(rule) or not is_answered)
    }
    :lacks(premise) => rule.premises.has(premise) and not @holds(premise)
    :overridden => is_opposite_certain and not @is_conclusive(rule)
    :beaten_by(winner) => winner.kind != :objection and @prevails_over(winner, rule)
    // It still counts against the other side, so that side can't hold.
    :blocked_by(winner) => winner.kind == :objection
      and @prevails_over(winner, rule)
      and rule.premises.all(premise => @status(premise) != :unsupported)
      and not @holds(winner.conclusion)
    :hangs_on(premise) => rule.premises.has(premise) and @status(premise) == :disputed
  }
}

// One objection can't beat another.
fn Audit.is_beaten(self, rule: Rule) -> Bool {
  @case.rules.any(other => {
    @prevails_over(other, rule) and (rule.kind != :objection or other.kind != :objection)
  })
}

fn rules_in(arguments: [Argument]) -> List<Rule> {
  arguments.filter_map(argument => if argument is :rule(rule, _) { rule } else { none })
}

fn is_answered(argument: Argument) -> Bool {
  argument is :rule(_, :lacks(_) | :overridden | :beaten_by(_))
}

fn Audit.check(self, explanation: Explanation) {
  Explanation { statement, status, arguments_for, arguments_against } = explanation
  opposite = statement.opposite()
  expect status == @status(statement)
  for argument in arguments_for + arguments_against {
    if argument is :rule(rule, outcome) { expect @is_true(rule, outcome) }
  }

  expect rules_in(arguments_against) == @case.rules.filter(rule => rule.conclusion == opposite)
  expect arguments_against.has(:fact) == @case.facts.has(opposite)
  expect arguments_for.has(:fact) == @case.facts.has(statement)

  supporters = @case.rules.filter(rule => rule.conclusion == statement and rule.kind != :objection)
  if @holds(statement) {
    expect arguments_for is [:fact] | [:rule(_, :stands)]
    for rule in rules_in(arguments_for) {
      expect supporters.has(rule) and @is_conclusive(rule) == (status == :certain)
    }

    expect arguments_against.all(is_answered) == not @holds(opposite)
  } else {
    expect rules_in(arguments_for) == supporters
    expect arguments_for.any(argument => argument is :rule(_, :stands | :hangs_on(_)))
      == (status == :disputed)

    // An argument that stands is only ever held back by one that isn't answered.
    if arguments_for.any(argument => argument is :rule(_, :stands)) {
      expect not arguments_against.all(is_answered)
    }
  }
}

// The premises of a conclusion's argument, and of the rules that defend it.
fn grounds(explanation: Explanation) -> List<Statement> {
  defenders = explanation.arguments_against.filter_map(argument => {
    if argument is :rule(_, :beaten_by(winner)) { winner.value } else { none }
  })

  (rules_in(explanation.arguments_for) + defenders).flat_map(rule => rule.premises)
}

fn audit(case: Case) {
  conclusions = case.conclude()
  audit_all(case, case.statements.map(statement => conclusions.explain("{statement}")))
}

// There's an explanation for each of the case's statements.
pub fn audit_all(case: Case, explanations: [Explanation]) {
  auditor = Audit { case, conclusions: case.conclude() }
  for explanation in explanations { auditor.check(explanation) }

  // Each conclusion can be accepted after its grounds, so none of the explanations is circular.
  concluded = explanations.filter(explanation => auditor.holds(explanation.statement))
  var accepted = Set<Statement>()
  for _ in concluded {
    for explanation in concluded {
      if accepted.has_all(Set.of(grounds(explanation))) { accepted.add(explanation.statement) }
    }
  }

  expect accepted.size == concluded.size
}

test "any case's explanations are true, complete and free of circles" (seed: Int) {
  var rng = random.new(seed)
  audit(random_case(edit rng))
}

test "so are those of ten thousand fixed cases" {
  set_time_limit(120s)
  var rng = random.new(2)
  for _ in 0..10_000 { audit(random_case(edit rng)) }
}

// The statements that a reader has to take on trust, to accept what's said of this argument.
fn taken_on_trust(argument: Argument) -> List<Statement> {
  match argument {
    :fact => []
    :rule(rule, :stands) => rule.premises
    :rule(rule, :overridden) => [rule.conclusion.opposite()]
    :rule(_, :lacks(premise) | :hangs_on(premise)) => [premise]
    :rule(_, :beaten_by(winner) | :blocked_by(winner)) => winner.premises
  }
}

// Expects a full explanation to leave nothing to trust, and to have nothing twice or unasked for.
// Each item has to be what `explain` gives, and `plainly` restates one without variables.
pub fn audit_in_full<Item: Equal>(
  statement: Statement,
  full: [Item],
  explain: fn(Statement) -> Item,
  plainly: fn(Item) -> Explanation,
) {
  var asked = Set.of([statement]), answered = Set<Statement>()
  for item in full {
    explanation = plainly(item)
    expect asked.has(explanation.statement) and answered.add(explanation.statement)
    expect item == explain(explanation.statement)
    asked.extend(
      (explanation.arguments_for + explanation.arguments_against).flat_map(taken_on_trust)
    )
  }

  expect answered == asked
}

test "a full explanation leaves nothing to trust, and has nothing twice or unasked for" {
  set_time_limit(120s)
  var rng = random.new(4)
  for _ in 0..2000 {
    case = random_case(edit rng)
    conclusions = case.conclude()
    for statement in case.statements {
      full = conclusions.explain_fully("{statement}")
      audit_in_full(statement, full, each => conclusions.explain("{each}"), item => item)
    }
  }
}
