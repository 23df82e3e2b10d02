// Where a promoted worker lands in their new grade.

import time
import ./policy { Grade, Rate, Step }

pub data Placement { step: Step, rate: Rate }

// Whether the rate is that of the step, or else a higher one that's kept.
pub spec fn Placement.fits(self, grade: Grade) -> Bool {
  @step <= grade.top_step() and @rate >= grade.rate(@step)
}

// Whether the grade has this step, and every qualification up to it is held on `day`.
pub spec fn can_reach(
  grade: Grade,
  step: Int,
  qualified_since: Map<Text, time.DayNumber>,
  day: time.DayNumber,
) -> Bool {
  step <= grade.top_step() and every at, raise in grade.raises {
    if at + 2 <= step and raise.qualification is some(name) {
      qualified_since.get(name) is some(earned) and earned <= day
    }
  }
}

// Whether it's where the rules put a worker who is promoted from `old_rate` on `day`.
pub spec fn Placement.is_promotion_from(
  self,
  old_rate: Rate,
  grade: Grade,
  increase: Rate,
  qualified_since: Map<Text, time.DayNumber>,
  day: time.DayNumber,
  agreed_step: Step?,
) -> Bool {
  if not can_reach(grade, @step, qualified_since, day) { return false }

  is_highest = not can_reach(grade, @step + 1, qualified_since, day)
  is_its_step = if agreed_step is some(agreed) {
    @step == agreed or (is_highest and @step < agreed)
  } else {
    (is_highest or grade.rate(@step) >= old_rate + increase)
      and every lower in 1..@step { grade.rate(lower) < old_rate + increase }
  }

  is_its_step and @rate == max(old_rate, grade.rate(@step))
}

// Of the steps that the worker's qualifications reach on `day`, returns the agreed one, or with no
// agreement the lowest that pays at least `increase` more than `old_rate`. If they reach no such
// step, it's the highest of them. The worker keeps their old rate if that's more.
pub fn place(
  grade: Grade,
  old_rate: Rate,
  increase: Rate,
  qualified_since: Map<Text, time.DayNumber>,
  day: time.DayNumber,
  agreed_step: Step? = none,
) -> Placement {
  // A promotion never lowers the hourly rate.
  claim result.rate >= old_rate

  claim result.fits(grade)
    and result.is_promotion_from(old_rate, grade, increase, qualified_since, day, agreed_step)

  highest = highest_step(grade, qualified_since, day)
  if agreed_step is some(agreed) {
    step = min(agreed, highest)
    return Placement { step, rate: max(old_rate, grade.rate(step)) }
  }

  for step in 1..highest {
    rate = grade.rate(step)
    if rate - old_rate >= increase { return Placement { step, rate } }
  }

  Placement { step: highest, rate: max(old_rate, grade.rate(highest)) }
}

// Returns the step below the first one whose qualification is lacking on `day`, or else the top.
fn highest_step(
  grade: Grade,
  qualified_since: Map<Text, time.DayNumber>,
  day: time.DayNumber,
) -> Step {
  claim can_reach(grade, result, qualified_since, day)
    and not can_reach(grade, result + 1, qualified_since, day)

  for at, raise in grade.raises {
    name = raise.qualification else continue
    is_held = qualified_since.get(name) is some(earned) and earned <= day
    if not is_held { return at + 1 }
  }

  grade.top_step()
}
