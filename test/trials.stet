// What the scripts share for checking and timing a large case with variables.

import random
import tasks

import defeasible/variables { MustDiffer, Priority, Rule, Rulebook }

// A case, and how many statements that fit the pattern should be presumed. No other should be
// found.
pub data Trial {
  rules: List<Rule>,
  priorities: List<Priority> = [],
  differ: List<MustDiffer> = [],
  facts: List<Text>,
  pattern: Text,
  expected: Int,
  // Some of those statements.
  among: List<Text> = [],
}

pub data WrongAnswer { title: Text }

// The facts that these words make with each number below `count`, as in "p7 is here".
pub fn numbered(count: Int, before: Str, after: Str) -> List<Text> {
  List.filled_by(count, n => "{before}{n}{after}")
}

pub fn run(title: Str, trial: Trial) {
  start = Clock.monotonic()
  conclusions = Rulebook(trial.rules, trial.priorities, trial.differ).conclude(trial.facts)
  found = conclusions.search(trial.pattern)
  concluded = Clock.monotonic()
  if found.size != trial.expected
      or found.any(each => each.status != :presumed)
      or trial.among.any(each => conclusions.status(each) != :presumed) {
    fail WrongAnswer { title }
  }

  for each in found {
    if conclusions.explain_fully("{each.statement}")[0].status != :presumed {
      fail WrongAnswer { title }
    }
  }

  explained = Clock.monotonic()
  Console.print("{title}: concluded in {(concluded - start).ms()} ms")
  Console.print("  explained in {(explained - concluded).ms()} ms")
}

// Runs a case as it's written, and then with its premises and facts reversed, and shuffled.
pub fn run_in_three_orders(title: Str, take trial: Trial) {
  run_briefly(title, trial)
  trial.facts.reverse()
  for edit rule in trial.rules { rule.premises.reverse() }
  run_briefly("{title}, reversed", trial)

  var rng = random.new(1)
  run_shuffled("{title}, shuffled", trial, edit rng)
}

pub fn run_shuffled(title: Str, take trial: Trial, edit rng: random.Rng) {
  rng.shuffle(edit trial.facts)
  rng.shuffle(edit trial.differ)
  for edit rule in trial.rules { rng.shuffle(edit rule.premises) }
  run_briefly(title, trial)
}

fn run_briefly(title: Str, trial: Trial) {
  tasks.isolated(limits: tasks.Limits { cpu: :total(20s) }, () => run(title, trial))
}
