// Finds the ways to fill in a rule so that all of its premises are among the reached statements,
// and the variables that must differ do. Read this file first.
//
// The search itself is plain backtracking. It picks a premise, tries each candidate statement for
// it, and goes on to the other premises with that candidate's words. The rest of this folder is
// short cuts. They're listed in the order that the search meets them, each with what keeps it from
// losing a copy.
//
// 1. It only seeks copies that use a new statement (goals.stet). Any other copy was found by an
//    earlier search, and each of these has just one first new premise, which is its goal.
// 2. It looks candidates up by the words that are known (reached.stet, tables.stet). An index only
//    leaves out statements that lack one of those words.
// 3. It picks the premise with the fewest candidates, and starts again, at most once, if that goes
//    badly (jumps.stet). Any order of premises finds the same copies, and a second start drops
//    those that the first had found.
// 4. It backs up past a choice that has no bearing on a dead end (choices.stet). Each dead end has
//    a reason (reasons.stet), which is some conditions that can't all be met with the words that
//    are known. If the choice gave none of their variables a word, its other candidates would fail
//    the same way. A choice that led to a copy passes no reason back, so nothing before it is
//    skipped.
// 5. It skips the candidates that a lesson rules out (lessons.stet). A pass over a premise's
//    candidates notes the reason why each failed (scan.stet), and the costliest makes a lesson.
//    That's only recalled when its conditions have the same words, and the same statements to use.
//    It never rules out a candidate that came after it was learned.
// 6. If one kind of lesson keeps being learned for different words, a survey works it out for all
//    words at once (surveys.stet). It keeps every candidate with which its premises can all be met,
//    and is dropped when the goal changes.
//
// So the last three build on each other: reasons make lessons, and lessons lead to surveys
// (learner.stet). The restart, the lessons and the surveys only begin once tries have been wasted.
//
// None of that is proved. What's proved is that no copy that's found breaks a pair. reach.tests, in
// the folder above, compares the search with trying every word for every variable, and lowers the
// thresholds (thresholds.stet) so that small cases take every short cut.

import ../pattern { Binding }
import ../templates { Template }
import ./choices { Choice }
import ./goals { Goal }
import ./jumps { Jumps, Open }
import ./learner { Learner }
import ./lessons { Lessons }
import ./reached { Reached }
import ./reasons { Reason }
import ./scan { Scan }
import ./tables { IdRange }
import ./thresholds { Thresholds }

// What one rule's search found, and how many of its tries led nowhere.
pub data Haul { copies: List<Binding>, wasted: Size }

// Finds the copies that the `new` statements bring in reach, or none if there are more than `room`.
pub fn new_copies(
  template: Template,
  new: IdRange,
  edit reached: Reached,
  edit lessons: Lessons,
  room: Size,
  thresholds: Thresholds,
) -> Haul? {
  claim if result is some(haul) { are_kept_apart(template, haul.copies) }

  var found = List<Binding>(), wasted: Size = 0
  for first_new, outline in template.outlines {
    if reached.matches(outline, new) {
      var join = Join(Goal { template, new, first_new }, reached, thresholds)
      if not join.add_copies(edit reached, edit lessons, edit found, room) { return none }
      wasted += join.wasted
    }

    // The later joins all need an old statement here.
    if not reached.matches(outline, new.all_before()) { break }
  }

  reached.trim(template)
  Haul { copies: found, wasted }
}

pub spec fn are_kept_apart(template: Template, copies: [Binding]) -> Bool {
  every binding in copies { template.keeps_apart(binding) }
}

// A search for one goal's copies.
type Join {
  goal: Goal,
  jumps: Jumps,
  learner: Learner,
  short_list: Size,
  // How many times it has come to words that can't be part of a copy.
  wasted: Size = 0,
}

fn Join.new(goal: Goal, reached: Reached, thresholds: Thresholds) -> Join {
  from goal

  Join {
    goal,
    jumps: Jumps(goal.template, reached, thresholds.wasted_tries),
    learner: Learner(goal, thresholds.wasted_tries),
    short_list: thresholds.short_list,
  }
}

// Returns false if `found` would have more than `room`.
fn Join.add_copies(
  edit self,
  edit reached: Reached,
  edit lessons: Lessons,
  edit found: List<Binding>,
  room: Size,
) -> Bool {
  proved require are_kept_apart(@goal.template, found)
  claim are_kept_apart(@goal.template, found)

  found_before = found.size
  var ending = @search(edit reached, edit lessons, edit found, room)
  if ending == :jumps_failed {
    // The second search finds the first one's copies again.
    found.truncate(found_before)
    @jumps.ban()
    ending = @search(edit reached, edit lessons, edit found, room)
  }

  ending != :out_of_room
}

type Ending = finished | out_of_room | jumps_failed

// It keeps its own stack of choices, since a rule may have any number of premises.
fn Join.search(
  edit self,
  edit reached: Reached,
  edit lessons: Lessons,
  edit found: List<Binding>,
  room: Size,
) -> Ending {
  proved require are_kept_apart(@goal.template, found)
  claim are_kept_apart(@goal.template, found)

  var binding = Binding.filled(@goal.template.variables.size, none)

  // A premise without variables offers no choice, so it's looked up once, before the rest.
  var pending = List<Size>()
  for premise, pattern in @goal.template.premises {
    if not pattern.variables.is_empty() {
      pending.push(premise)
    } else if not @goal.is_met(reached, premise, binding) {
      return :finished
    }
  }

  var choices = List<Choice>()
  loop {
    // The binding starts with no words, and `move_on` only returns to here with pairs unbroken.
    invariant are_kept_apart(@goal.template, found) and @goal.template.keeps_apart(binding)

    if @jumps.have_failed(@wasted) { return :jumps_failed }
    var dead_end: Reason? = none
    match @next_step(edit reached, lessons, pending, binding) {
      :choose(choice) => choices.push(choice)
      :unmet(premise) => {
        @wasted += 1
        dead_end = [:premise(premise)]
      }
      :all_met => {
        if found.size == room { return :out_of_room }
        found.push(binding)
      }
    }

    pending = @move_on(edit reached, edit lessons, edit choices, edit binding, dead_end)
      else return :finished
  }
}

type Step = choose(Choice) | unmet(premise: Size) | all_met

fn Join.next_step(
  edit self,
  edit reached: Reached,
  lessons: Lessons,
  pending: [Size],
  binding: Binding,
) -> Step {
  if pending.is_empty() { return :all_met }
  var open = List<Open>()
  for premise in pending {
    candidates = @goal.candidates(edit reached, premise, binding, @short_list)
    if candidates.size == 0 { return :unmet(premise) }
    open.push(Open(@goal.template, premise, candidates, binding))
  }

  Open { premise, candidates, .. } = @jumps.pick(open)
  learned = @learner.recall(reached, lessons, premise, binding)
  scan = Scan(premise, @goal.table(reached, premise), candidates, learned)
  :choose(Choice(@goal, scan, pending, binding))
}

// Takes the next candidate of the latest choice that has one worth trying, and returns the premises
// that are then left to meet. Returns none if the search is over.
fn Join.move_on(
  edit self,
  edit reached: Reached,
  edit lessons: Lessons,
  edit choices: List<Choice>,
  edit binding: Binding,
  take dead_end: Reason?,
) -> List<Size>? {
  claim if result is not none { @goal.template.keeps_apart(binding) }

  loop {
    edit choice = choices.last() else return none
    if choice.move_on(@goal, reached, edit binding, edit dead_end, edit @wasted) {
      return choice.rest
    }

    @learner.learn(edit reached, edit lessons, choice.scan, binding)
    _ = choices.pop()
  }
}
