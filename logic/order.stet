// Shows that it doesn't matter in which order the rules, premises, priorities and facts are
// written.

import ./caution {
  concludes_no_more, conclusions_are_forced, have_same_certainties, ruling_out_is_forced,
}
import ./marks { Marks, is_certain, is_concluded, is_undecided, step_of }
import ./rules { Priority, Rule, Statement }
import ./standards {
  argues, gives_hope, has_hope, has_unbeaten_argument, is_argument, is_lost, is_met, is_open,
  is_possible, is_won, may_argue, meets_standards, wins,
}
import ./status { rightful_status }
import ./strict { certainties_are_founded, strict_rules_hold }
import ./theory { Theory }

// Each rule of the first list is in the second, though maybe with its premises in another order.
pub spec fn are_among(these: [Rule], those: [Rule]) -> Bool {
  every rule in these {
    any other in those { are_alike(rule, other) }
  }
}

spec fn are_alike(a: Rule, b: Rule) -> Bool {
  a.name == b.name
    and a.kind == b.kind
    and a.conclusion == b.conclusion
    and (every premise in a.premises { b.premises.has(premise) })
    and every premise in b.premises { a.premises.has(premise) }
}

// The two have the same rules, and the same ones beat each other.
pub spec fn agree(a: Theory, b: Theory) -> Bool {
  opaque
  are_among(a.rules, b.rules)
    and are_among(b.rules, a.rules)
    and keeps_winners(a, b)
    and keeps_winners(b, a)
}

spec fn keeps_winners(a: Theory, b: Theory) -> Bool {
  every id, rule in a.rules {
    every twin, other in b.rules {
      if are_alike(rule, other) {
        every winner in a.beaten_by[id] {
          any each in b.beaten_by[twin] { are_alike(a.rules[winner], b.rules[each]) }
        }
      }
    }
  }
}

pub proof fn same_priorities_keep_winners(
  a: Theory,
  a_priorities: [Priority],
  b: Theory,
  b_priorities: [Priority],
) {
  require a.follows(a.rules, a_priorities), b.follows(b.rules, b_priorities)
  require are_among(a.rules, b.rules), every priority in a_priorities { b_priorities.has(priority) }
  claim keeps_winners(a, b)
}

// Each of the standards is made of these two, with different tests on the rules.
spec fn has_any(theory: Theory, side: Statement, counts: fn(Rule) -> Bool) -> Bool {
  any rule in theory.rules { rule.conclusion == side and counts(rule) }
}

spec fn are_all_beaten(
  theory: Theory,
  side: Statement,
  counts: fn(Rule) -> Bool,
  can_beat: fn(Rule) -> Bool,
) -> Bool {
  every id, rule in theory.rules {
    if rule.conclusion == side and counts(rule) {
      any winner in theory.beaten_by[id] { can_beat(theory.rules[winner]) }
    }
  }
}

spec fn ignores_order(counts: fn(Rule) -> Bool) -> Bool {
  every a: Rule {
    every b: Rule {
      if are_alike(a, b) and counts(a) { counts(b) }
    }
  }
}

proof fn beaten_carries_over(
  a: Theory,
  b: Theory,
  side: Statement,
  counts: fn(Rule) -> Bool,
  can_beat: fn(Rule) -> Bool,
) {
  require are_among(b.rules, a.rules),
    keeps_winners(a, b),
    ignores_order(counts),
    ignores_order(can_beat)
  claim if are_all_beaten(a, side, counts, can_beat) { are_all_beaten(b, side, counts, can_beat) }
}

proof fn tests_agree(
  a: Theory,
  b: Theory,
  side: Statement,
  counts: fn(Rule) -> Bool,
  can_beat: fn(Rule) -> Bool,
) {
  require agree(a, b), ignores_order(counts), ignores_order(can_beat)
  claim has_any(a, side.opposite(), can_beat) == has_any(b, side.opposite(), can_beat)

  claim are_all_beaten(a, side, counts, can_beat) == are_all_beaten(b, side, counts, can_beat) by {
    beaten_carries_over(a, b, side, counts, can_beat)
    beaten_carries_over(b, a, side, counts, can_beat)  // And back.
  }
}

proof fn cases_go_the_same_way(
  a: Theory,
  b: Theory,
  marks: Marks,
  statement: Statement,
  step: Int,
) {
  require agree(a, b)

  spec against = statement.opposite()
  claim if is_won(a, marks, statement, step) { is_won(b, marks, statement, step) } by {
    tests_agree(a, b, against, rule => is_possible(marks, rule), rule => argues(marks, rule, step))
  }

  claim wins(a, marks, statement) == wins(b, marks, statement) by {
    tests_agree(a, b, against, rule => is_possible(marks, rule), rule => is_argument(marks, rule))
  }

  claim if has_hope(a, marks, statement, step) { has_hope(b, marks, statement, step) } by {
    tests_agree(a, b, against, rule => is_met(marks, rule), rule => gives_hope(marks, rule, step))
  }

  claim if is_lost(a, marks, statement) { is_lost(b, marks, statement) } by {
    tests_agree(a, b, against, rule => is_met(marks, rule), rule => may_argue(marks, rule))
  }

  claim has_unbeaten_argument(a, marks, statement)
      == has_unbeaten_argument(b, marks, statement) by {
    tests_agree(a, b, statement, rule => may_argue(marks, rule), rule => is_met(marks, rule))
  }
}

proof fn standards_carry_over(a: Theory, b: Theory, marks: Marks) {
  require agree(a, b), meets_standards(a, marks)
  claim meets_standards(b, marks)

  prove every each: Statement {
    if marks.get(each) is some(:presumed(step)) { is_won(b, marks, each, step) }
  } by {
    if marks.get(each) is some(:presumed(step)) { cases_go_the_same_way(a, b, marks, each, step) }
  }

  prove every each: Statement { marks.has(each) or is_lost(b, marks, each) }

  prove every each: Statement {
    if is_undecided(marks, each) { is_open(b, marks, each) }
  } by {
    if marks.get(each) is some(:undecided(step)) { cases_go_the_same_way(a, b, marks, each, step) }
  }
}

pub proof fn certainty_carries_over(
  a: Theory,
  b: Theory,
  facts: Set<Statement>,
  marks: Marks,
  other: Marks,
  statement: Statement,
) {
  require are_among(a.rules, b.rules), certainties_are_founded(a, facts, marks)
  require strict_rules_hold(b, other), every fact in facts { is_certain(other, fact) }
  decreases step_of(marks, statement) else 0
  claim if is_certain(marks, statement) { is_certain(other, statement) }

  if marks.get(statement) is some(:certain(step)) {
    prove every each: Statement {
      if marks.get(each) is some(:certain(earlier)) and earlier < step { is_certain(other, each) }
    } by {
      certainty_carries_over(a, b, facts, marks, other, each)
    }
  }
}

// Each answer meets the other theory's standards, so neither concludes or rules out more.
pub proof fn statuses_agree(
  a: Theory,
  b: Theory,
  marks: Marks,
  other: Marks,
  statement: Statement,
) {
  require agree(a, b), have_same_certainties(marks, other)
  require meets_standards(a, marks), conclusions_are_forced(a, marks)
  require meets_standards(b, other), conclusions_are_forced(b, other)
  claim rightful_status(a, marks, statement) == rightful_status(b, other, statement)

  standards_carry_over(a, b, marks)
  standards_carry_over(b, a, other)  // And back.

  // So each concludes only what the other does, and the same statements lose their cases.
  prove concludes_no_more(marks, other) and concludes_no_more(other, marks)
  prove every each: Statement { marks.has(each) == other.has(each) } by {
    ruling_out_is_forced(a, marks, other, each)
    ruling_out_is_forced(a, other, marks, each)  // And back.
  }

  steps_are_ignored(a, marks, other, statement)
  cases_go_the_same_way(a, b, other, statement, 0)
}

proof fn steps_are_ignored(theory: Theory, marks: Marks, other: Marks, statement: Statement) {
  require have_same_certainties(marks, other)
  require every each: Statement {
    marks.has(each) == other.has(each) and is_concluded(marks, each) == is_concluded(other, each)
  }

  claim rightful_status(theory, marks, statement) == rightful_status(theory, other, statement)

  prove every rule in theory.rules {
    is_met(marks, rule) == is_met(other, rule)
      and is_possible(marks, rule) == is_possible(other, rule)
  }

  prove wins(theory, marks, statement) == wins(theory, other, statement)
  prove has_unbeaten_argument(theory, marks, statement)
    == has_unbeaten_argument(theory, other, statement)
}
