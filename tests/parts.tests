// A statement's fields are public, so a program can fill them in without calling `Statement.new`.

import sim
import tasks

import defeasible { Rule, Rulebook, Statement }

// What's concluded, as it's printed, from "usually flies" and a usual rule for this statement.
fn concluded_beside_flies(conclusion: Statement) -> List<Text> {
  rules = [Rule.usual("a", [], "flies"), Rule { name: "b", kind: :usual, premises: [], conclusion }]
  Rulebook(rules).conclude([]).statuses().filter_map((statement, status) => {
    if status is :certain | :presumed { "{statement}" } else { none }
  })
}

fn built(subject: Str, is_denied: Bool) -> Statement { Statement { subject, is_denied } }

fn edited(subject: Str, is_denied: Bool) -> Statement {
  var statement = Statement("x")
  statement.subject = subject
  statement.is_denied = is_denied
  statement
}

test "a statement that's made from its parts clashes as any other does" {
  expect concluded_beside_flies(each(built("flies", true), edited("flies", true))).is_empty()
  expect concluded_beside_flies(built("notified", false)) == ["flies", "notified"]
}

// It would print as "not flies" and clash with nothing, so both sides would be concluded.
test "a statement can't have \"not \" at the front of its subject" {
  is_edited = each(false, true)
  sim.allow_panics(1)
  expect tasks.isolated(() => {
    concluded_beside_flies(
      if is_edited { edited("not flies", false) } else { built("not flies", false) }
    )
  }) fails tasks.StopReport { reason: :panic, .. }
}
