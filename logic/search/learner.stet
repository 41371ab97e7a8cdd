// What one search learns from each pass over a premise's candidates, and recalls before the next.

import ../pattern { Binding }
import ./goals { Goal }
import ./lessons { Lesson, Lessons, Situation }
import ./reached { Reached }
import ./scan { Scan }
import ./surveys { Surveys }

// Its surveys hold for just this goal. The lessons outlast it, so they're passed to each call.
pub type Learner { goal: Goal, tolerated: Size, surveys: Surveys = Surveys() }

// A reason has to waste more than `tolerated` tries in one pass to be worth a lesson.
pub fn Learner.new(goal: Goal, tolerated: Size) -> Learner { Learner { goal, tolerated } }

// The lessons that hold for a premise, given the words that are known before it's chosen.
pub fn Learner.recall(
  self,
  reached: Reached,
  lessons: Lessons,
  premise: Size,
  binding: Binding,
) -> List<Lesson> {
  lessons.recall(premise, reason => Situation(@goal, reached, premise, reason, binding))
    + @surveys.recall(@goal, premise, binding)
}

// Learns from a pass that's over. The binding has to be back to what it was before the pass.
pub fn Learner.learn(
  edit self,
  edit reached: Reached,
  edit lessons: Lessons,
  scan: Scan,
  binding: Binding,
) {
  premise = scan.premise
  (lesson, cost) = scan.new_lesson(@goal.table(reached, premise), @tolerated) else return
  @surveys.note(@goal, edit reached, premise, lesson.reason, binding, cost)
  lessons.add(premise, lesson, reason => Situation(@goal, reached, premise, reason, binding))
}
