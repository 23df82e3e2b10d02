// Where a promoted worker lands in their new grade.

import ./policy { Grade, Rate, Step }

pub data Placement { step: Step, rate: Rate }

// Whether the rate is that of the step, or else a higher one that's kept on the top step.
pub spec fn Placement.fits(self, grade: Grade) -> Bool {
  @step <= grade.top_step()
    and (@rate == grade.rate(@step) or (@step == grade.top_step() and @rate > grade.rate(@step)))
}

// Returns the lowest step that pays at least `increase` more than `old_rate`. If none does, it's
// the top step, and the worker keeps their old rate if that's higher.
pub fn place(grade: Grade, old_rate: Rate, increase: Rate) -> Placement {
  // A promotion never lowers the hourly rate.
  claim result.rate >= old_rate

  claim result.fits(grade) and result.rate == max(old_rate, grade.rate(result.step))
  claim result.step == grade.top_step() or grade.rate(result.step) >= old_rate + increase
  claim every lower in 1..result.step { grade.rate(lower) < old_rate + increase }

  for step in 1..grade.top_step() {
    rate = grade.rate(step)
    if rate - old_rate >= increase { return Placement { step, rate } }
  }

  Placement { step: grade.top_step(), rate: max(old_rate, grade.rate(grade.top_step())) }
}
