// Where a promoted worker lands in their new grade.

import ./policy { Grade, Rate, Step }

pub data Placement { step: Step, rate: Rate }

// Whether the rate is that of the step, or else a higher one that's kept on the top step.
pub spec fn Placement.fits(self, grade: Grade) -> Bool {
  @step <= grade.top_step()
    and (@rate == grade.rate(@step) or (@step == grade.top_step() and @rate > grade.rate(@step)))
}

// Whether it's where the rules put a worker who is promoted from `old_rate`.
pub spec fn Placement.is_promotion_from(
  self,
  old_rate: Rate,
  grade: Grade,
  increase: Rate,
) -> Bool {
  @step <= grade.top_step()
    and @rate == max(old_rate, grade.rate(@step))
    and (@step == grade.top_step() or grade.rate(@step) >= old_rate + increase)
    and every lower in 1..@step { grade.rate(lower) < old_rate + increase }
}

// Returns the lowest step that pays at least `increase` more than `old_rate`. If none does, it's
// the top step, and the worker keeps their old rate if that's higher.
pub fn place(grade: Grade, old_rate: Rate, increase: Rate) -> Placement {
  // A promotion never lowers the hourly rate.
  claim result.rate >= old_rate

  claim result.fits(grade) and result.is_promotion_from(old_rate, grade, increase)

  for step in 1..grade.top_step() {
    rate = grade.rate(step)
    if rate - old_rate >= increase { return Placement { step, rate } }
  }

  Placement { step: grade.top_step(), rate: max(old_rate, grade.rate(grade.top_step())) }
}
