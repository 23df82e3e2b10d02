// Where a promoted worker lands in their new grade.

import time
import ./policy { Grade, Rate, Step }
import ./status { Withheld }

pub data Placement { step: Step, rate: Rate, withheld: Withheld? = none }

// Whether the rate is that of the step, or else a higher one that's kept.
pub spec fn Placement.fits(self, grade: Grade) -> Bool {
  @step <= grade.top_step() and @rate >= grade.rate(@step)
}

// Whether the grade has this step, and every qualification up to it is held on `day`.
pub spec fn can_reach(
  grade: Grade,
  step: Int,
  qualified_since: Map<Text, time.DayNumber>,
  day: time.DayNumber,
) -> Bool {
  step <= grade.top_step() and every at, raise in grade.raises {
    if at + 2 <= step and raise.qualification is some(name) {
      qualified_since.get(name) is some(earned) and earned <= day
    }
  }
}

// Whether it's where the rules put a worker who is promoted from `old_rate` on `day`.
pub spec fn Placement.is_promotion_from(
  self,
  old_rate: Rate,
  grade: Grade,
  increase: Rate,
  qualified_since: Map<Text, time.DayNumber>,
  day: time.DayNumber,
  agreed_step: Step?,
) -> Bool {
  if not can_reach(grade, @step, qualified_since, day) { return false }

  aim = @withheld?.step else @step
  is_its_aim = if agreed_step is some(agreed) {
    aim == agreed
  } else {
    aim <= grade.top_step()
      and (aim == grade.top_step() or grade.rate(aim) >= old_rate + increase)
      and every lower in 1..aim { grade.rate(lower) < old_rate + increase }
  }

  // Only a lacking qualification keeps it below its aim, and that one is named.
  is_explained = @withheld is not some(withheld)
    or (@step < aim
      and not can_reach(grade, @step + 1, qualified_since, day)
      and grade.raises.get(@step - 1)?.qualification == withheld.qualification)

  is_its_aim and is_explained and @rate == max(old_rate, grade.rate(@step))
}

// Aims for the agreed step, or with no agreement the policy's, but stays below the first step whose
// qualification is lacking on `day`. The worker keeps their old rate if that's more.
pub fn place(
  grade: Grade,
  old_rate: Rate,
  increase: Rate,
  qualified_since: Map<Text, time.DayNumber>,
  day: time.DayNumber,
  agreed_step: Step? = none,
) -> Placement {
  require agreed_step is not some(agreed) or agreed <= grade.top_step()

  // A promotion never lowers the hourly rate.
  claim result.rate >= old_rate

  claim result.fits(grade)
    and result.is_promotion_from(old_rate, grade, increase, qualified_since, day, agreed_step)

  aim = agreed_step else policys_step(grade, old_rate, increase)
  step = min(aim, highest_step(grade, qualified_since, day))
  lacking = if step < aim { grade.raise_from(step)?.qualification } else { none }
  Placement {
    step,
    rate: max(old_rate, grade.rate(step)),
    withheld: lacking.map(qualification => Withheld { step: aim, qualification }),
  }
}

// Returns the lowest step that pays at least `increase` more than `old_rate`, or else the top.
fn policys_step(grade: Grade, old_rate: Rate, increase: Rate) -> Step {
  for step in 1..grade.top_step() {
    if grade.rate(step) - old_rate >= increase { return step }
  }

  grade.top_step()
}

// Returns the step below the first one whose qualification is lacking on `day`, or else the top.
fn highest_step(
  grade: Grade,
  qualified_since: Map<Text, time.DayNumber>,
  day: time.DayNumber,
) -> Step {
  claim can_reach(grade, result, qualified_since, day)
    and not can_reach(grade, result + 1, qualified_since, day)

  for at, raise in grade.raises {
    name = raise.qualification else continue
    is_held = qualified_since.get(name) is some(earned) and earned <= day
    if not is_held { return at + 1 }
  }

  grade.top_step()
}
