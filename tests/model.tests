// Compares the package with a slow model. The model follows the textbook's conditions for proving
// and refuting a statement, with unfounded sets for circles, and shares no reasoning with the code.

import random

import defeasible { Rule, Statement, Status }

import ./cases { Case, random_case }

type Model {
  case: Case,
  certain: Set<Statement> = Set(),
  proved: Set<Statement> = Set(),
  refuted: Set<Statement> = Set(),
}

fn Model.new(case: Case) -> Model {
  var model = Model { case, certain: Set.of(case.facts) }
  for _ in case.statements {
    for rule in case.rules {
      if rule.kind == :strict and all_in(rule, model.certain) { model.certain.add(rule.conclusion) }
    }
  }

  loop {
    proved = Set.of(case.statements.filter(statement => model.is_provable(statement)))
    refuted = model.greatest_unfounded_set()
    if proved == model.proved and refuted == model.refuted { return model }
    model.proved = proved
    model.refuted = refuted
  }
}

fn all_in(rule: Rule, set: Set<Statement>) -> Bool { rule.premises.all(each => set.has(each)) }
fn any_in(rule: Rule, set: Set<Statement>) -> Bool { rule.premises.any(each => set.has(each)) }

fn Model.arguments(self, statement: Statement) -> List<Rule> {
  @case.rules.filter(rule => rule.conclusion == statement and rule.kind != :objection)
}

fn Model.attacks(self, statement: Statement) -> List<Rule> {
  @case.rules.filter(rule => rule.conclusion == statement.opposite())
}

fn Model.is_provable(self, statement: Statement) -> Bool {
  if @certain.has(statement) { return true }
  if @certain.has(statement.opposite()) { return false }

  team = @arguments(statement).filter(rule => all_in(rule, @proved))
  not team.is_empty() and @attacks(statement).all(attack => {
    any_in(attack, @refuted) or team.any(rule => @case.beats(rule, attack))
  })
}

// Whether a statement fails, if all of `failed` do.
fn Model.is_refutable(self, statement: Statement, failed: Set<Statement>) -> Bool {
  if @certain.has(statement) { return false }
  if @certain.has(statement.opposite()) { return true }

  team = @arguments(statement).filter(rule => not any_in(rule, failed))
  team.is_empty() or @attacks(statement).any(attack => {
    all_in(attack, @proved) and not team.any(rule => @case.beats(rule, attack))
  })
}

fn Model.greatest_unfounded_set(self) -> Set<Statement> {
  var failed = Set.of(@case.statements)
  loop {
    fewer = failed.filter(statement => @is_refutable(statement, failed))
    if fewer == failed { return failed }
    failed = fewer
  }
}

fn Model.status(self, statement: Statement) -> Status {
  if @certain.has(statement) { return :certain }
  if @proved.has(statement) { return :presumed }
  if @proved.has(statement.opposite()) { return :unsupported }
  if not @refuted.has(statement) { return :disputed }

  attacks = @attacks(statement).filter(attack => all_in(attack, @proved))
  all_lost = @arguments(statement).all(rule => {
    any_in(rule, @refuted) or attacks.any(attack => @case.beats(attack, rule))
  })

  if all_lost { :unsupported } else { :disputed }
}

// Expects the package to agree with the model, and returns the model.
fn compare(case: Case) -> Model {
  model = Model(case)
  conclusions = case.conclude()
  for statement in case.statements {
    expect conclusions.status("{statement}") == model.status(statement)

    is_conflict = model.certain.has(statement) and model.certain.has(statement.opposite())
    expect conclusions.conflicts().count(each => each == statement)
      == if is_conflict and not statement.is_denied { 1 } else { 0 }
  }

  model
}

test "any case agrees with the model" (seed: Int) {
  var rng = random.new(seed)
  _ = compare(random_case(edit rng))
}

test "ten thousand fixed cases agree with the model, and reach every outcome often" {
  set_time_limit(120s)
  var rng = random.new(1), seen = Map<Status, Int>(), undecided = 0
  for _ in 0..10_000 {
    model = compare(random_case(edit rng))
    for statement in model.case.statements {
      seen.increment(model.status(statement))
      if not model.proved.has(statement) and not model.refuted.has(statement) { undecided += 1 }
    }
  }

  expect Status.all.all(status => seen[status] > 2000)
  expect undecided > 500
}

test "the order of rules, premises, priorities and facts doesn't matter" (seed: Int) {
  var rng = random.new(seed)
  case = random_case(edit rng)
  (first, second) = (case.conclude(), case.shuffled(edit rng).conclude())
  for statement in case.statements {
    expect first.status("{statement}") == second.status("{statement}")
  }
}
