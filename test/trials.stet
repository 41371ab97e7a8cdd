// What the scripts share for checking and timing a large case.

import random
import tasks

import defeasible/variables { MustDiffer, Priority, Rule, Rulebook }

// A case with variables, and how many statements that fit the pattern should be presumed. No other
// should be found.
pub data Trial {
  rules: List<Rule>,
  priorities: List<Priority> = [],
  differ: List<MustDiffer> = [],
  facts: List<Text>,
  pattern: Text,
  expected: Int,
  // Some of those statements.
  among: List<Text> = [],
  // How many of them to explain in full, if not all.
  most_explained: Size? = none,
}

pub data WrongAnswer { title: Text }

// A case is stopped at a limit that's far above what it needs, and far below what it would take if
// its work grew with the square of its size.
const brief_limits = tasks.Limits { cpu: :total(20s) }
pub const generous_limits = tasks.Limits { cpu: :total(60s), memory: 4 << 30 }

// The facts that these words make with each number below `count`, as in "p7 is here".
pub fn numbered(count: Int, before: Str, after: Str) -> List<Text> {
  List.filled_by(count, n => "{before}{n}{after}")
}

// The same case, but its facts are concluded one after another, along a timeline.
pub fn one_at_a_time(take trial: Trial, edit rng: random.Rng) -> Trial {
  rng.shuffle(edit trial.facts)
  var facts: List<Text> = ["t0 has come"], widths = Set<Int>()
  for n, fact in trial.facts {
    facts.push("t{n + 1} follows t{n}")
    facts.push("t{n} brings news that {fact}")
    widths.add(fact.split(' ').count())
  }

  trial.rules.push(Rule.usual("time", ["?t has come", "?u follows ?t"], "?u has come"))
  for width in widths {
    news = numbered(width, "?w", "").join(" ")
    trial.rules.push(Rule.usual(news, ["?t has come", "?t brings news that {news}"], news))
  }

  // Each full explanation goes back along the timeline.
  Trial { ..trial, facts, most_explained: 1 }
}

fn run(title: Str, trial: Trial) {
  start = Clock.monotonic()
  conclusions = Rulebook(trial.rules, trial.priorities, trial.differ).conclude(trial.facts)
  found = conclusions.search(trial.pattern)
  concluded = Clock.monotonic()
  if found.size != trial.expected
      or found.any(each => each.status != :presumed)
      or trial.among.any(each => conclusions.status(each) != :presumed) {
    fail WrongAnswer { title }
  }

  for each in found.first_items(trial.most_explained else found.size) {
    if conclusions.explain_fully("{each.statement}")[0].status != :presumed {
      fail WrongAnswer { title }
    }
  }

  explained = Clock.monotonic()
  Console.print("{title}: concluded in {(concluded - start).ms()} ms")
  Console.print("  explained in {(explained - concluded).ms()} ms")
}

// Runs a case as it's written, and then with its premises and facts reversed, and shuffled.
pub fn run_in_three_orders(title: Str, take trial: Trial) {
  run_briefly(title, trial)
  trial.facts.reverse()
  for edit rule in trial.rules { rule.premises.reverse() }
  run_briefly("{title}, reversed", trial)

  var rng = random.new(1)
  run_shuffled("{title}, shuffled", trial, edit rng)
}

pub fn run_shuffled(title: Str, take trial: Trial, edit rng: random.Rng) {
  rng.shuffle(edit trial.facts)
  rng.shuffle(edit trial.differ)
  for edit rule in trial.rules { rng.shuffle(edit rule.premises) }
  run_briefly(title, trial)
}

pub fn run_briefly(title: Str, trial: Trial) {
  tasks.isolated(limits: brief_limits, () => run(title, trial))
}

pub fn run_at_length(title: Str, trial: Trial) {
  tasks.isolated(limits: generous_limits, () => run(title, trial))
}
