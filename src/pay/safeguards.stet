// Things that a worker must never find in their report or their forecast. They're worded from the
// records and the answer alone, and are proved from the definitions in rules.stet and the files
// like it. So a mistake that got into both those and the code would still have to get past these.
//
// Here and in the lemmas, `on` is the report's day. `until` is the last day that's replayed, which
// is a forecast's last day, or for a report is `on` again. `today` is `until` as a day number.

part forecast_lemmas, safeguard_lemmas, wage_review

import time { Date, date_of_epoch_day, epoch_day, month_length }
import ./career_rules {
  are_first_earned, are_jobs_of, begins, go_upward, has_distinct_roles, is_career_of, is_job_of,
}
import ./careers { Career, Job, Posting, Work }
import ./crediting { is_owed, owed_credits }
import ./forecast { Forecast, HeldBack }
import ./forecast_rules {
  are_held_back, coming_steps, has_worked_roster, held_back_items, is_by_date,
}
import ./hours { Credit, completed_beforehand }
import ./outcomes { Outcome, Stint }
import ./policy { Grade, Policy, Raise, Rate }
import ./progression { Service, Standing }
import ./records { Promotion, Role, RosterLine, Worker }
import ./replay { replay }
import ./roster { Pattern }
import ./roster_rules { are_patterns_of, is_pattern_of, is_pattern_work, is_roster_work, is_worked }
import ./rules {
  are_outcomes_of, are_stints_of, is_next_step, is_outcome_of, is_service_of, is_stint_of,
  started_jobs, sums_up,
}
import ./status { Cutoff, NextStep, PayStep, RoleStatus }
import ./waiting { anniversary }

// Whether the status is for one of the worker's roles, and neither its history nor its next step
// does them any harm.
pub spec fn is_harmless_status(
  policy: Policy,
  worker: Worker,
  on: Date,
  status: RoleStatus,
) -> Bool {
  any role in worker.roles {
    role.name == status.role
      and are_sound(policy, worker, role, on, on, status.history)
      and (status.next is not some(next) or is_honest(role, on, next))
  }
}

// Whether each step of a forecast is still to come, and is as sound as one in a report. Nobody is
// held back without cause.
pub spec fn is_harmless_forecast(
  policy: Policy,
  worker: Worker,
  on: Date,
  until: Date,
  forecast: Forecast,
) -> Bool {
  (every step in forecast.expected {
    epoch_day(step.pay.from) > epoch_day(on) and any role in worker.roles {
      role.name == step.role and are_sound(policy, worker, role, on, until, [step.pay])
    }
  }) and every held in forecast.held_back { is_fairly_held(worker, on, until, held) }
}

// Whoever is held back lacks something. It's never for a raise that their role's end or promotion
// rules out, unless that day is named and is within the forecast.
spec fn is_fairly_held(worker: Worker, on: Date, until: Date, held: HeldBack) -> Bool {
  lacks_something(held.next) and held.next.ruled_out_by is none and any role in worker.roles {
    role.name == held.role
      and if held.cutoff is some(cutoff) {
        epoch_day(cutoff.date) > epoch_day(on) and is_real_miss(role, until, held.next, cutoff)
      } else {
        is_honest(role, until, held.next)
      }
  }
}

spec fn lacks_something(next: NextStep) -> Bool {
  next.minutes_needed > 0 or next.missing_qualification is not none
}

// The steps are those up to `until`, with the roster worked after `on`. A report has the same day
// for both, so none of its steps can be put down to a roster.
spec fn are_sound(
  policy: Policy,
  worker: Worker,
  role: Role,
  on: Date,
  until: Date,
  steps: [PayStep],
) -> Bool {
  every pay in steps {
    keeps_its_minutes(policy, pay)
      and is_in_time(role, until, pay)
      and has_served_its_months(policy, role, pay)
      and skips_no_qualification(policy, worker, role, pay)
      and keeps_its_agreement(policy, worker, role, pay)
      and names_real_work(policy, worker, role, on, pay)
  }
}

// No minute is dropped where the policy carries them, and none is carried where it doesn't.
spec fn keeps_its_minutes(policy: Policy, pay: PayStep) -> Bool {
  if policy.carry_over { pay.dropped_minutes == 0 } else { pay.carried_minutes == 0 }
}

// No step begins before the role does, after it has ended, or after the last day that's replayed.
spec fn is_in_time(role: Role, until: Date, pay: PayStep) -> Bool {
  epoch_day(role.starts)
    <= epoch_day(pay.from)
    <= min(epoch_day(until), epoch_day(role.ends else until))
}

// No raise is paid until the months in the role and those that were recognized add up to its wait.
spec fn has_served_its_months(policy: Policy, role: Role, pay: PayStep) -> Bool {
  pay.reason is not :raise or any grade in policy.grades {
    grade.name == pay.grade
      and grade.raises.get(pay.step - 2) is some(raise)
      and months_served(role, pay.from) >= raise.months
  }
}

// A month is whole on the same day of the next one, or on its last day if it's too short.
spec fn months_served(role: Role, by_day: Date) -> Int {
  recognized = role.prior_service?.months else 0
  months = recognized + (by_day.year - role.starts.year) * 12 + by_day.month - role.starts.month
  is_whole = by_day.day >= min(role.starts.day, month_length(by_day.year, by_day.month))
  if is_whole { months } else { months - 1 }
}

// Nobody is put on or above a step whose qualification they lack that day, unless their role
// started there or higher.
spec fn skips_no_qualification(policy: Policy, worker: Worker, role: Role, pay: PayStep) -> Bool {
  given_step = if pay.grade == role.grade { role.step } else { 1 }
  any grade in policy.grades {
    grade.name == pay.grade and qualifies_above(worker, grade, given_step, pay)
  }
}

spec fn qualifies_above(worker: Worker, grade: Grade, given_step: Int, pay: PayStep) -> Bool {
  every at, raise in grade.raises {
    if given_step < at + 2 <= pay.step { qualifies(worker, raise, pay.from) }
  }
}

spec fn qualifies(worker: Worker, raise: Raise, by_day: Date) -> Bool {
  name = raise.qualification else return true
  any held in worker.qualifications {
    held.name == name and epoch_day(held.earned) <= epoch_day(by_day)
  }
}

// A promotion never passes its agreed step, and only a lacking qualification keeps it below. Then
// it names both.
spec fn keeps_its_agreement(policy: Policy, worker: Worker, role: Role, pay: PayStep) -> Bool {
  every promotion in role.promotions {
    if is_entry_by(promotion, pay) and promotion.step is some(agreed) {
      any grade in policy.grades {
        grade.name == promotion.grade == pay.grade and is_as_agreed(worker, grade, agreed, pay)
      }
    }
  }
}

spec fn is_entry_by(promotion: Promotion, pay: PayStep) -> Bool {
  pay.reason is :promotion and epoch_day(pay.from) == epoch_day(promotion.date)
}

spec fn is_as_agreed(worker: Worker, grade: Grade, agreed: Int, pay: PayStep) -> Bool {
  qualifies_above(worker, grade, 1, pay)
    and if pay.withheld is some(withheld) {
      pay.step < agreed == withheld.step
        and grade.raises.get(pay.step - 1) is some(raise)
        and raise.qualification == withheld.qualification
        and not qualifies(worker, raise, pay.from)
    } else {
      pay.step == agreed
    }
}

// A step is never put down to a shift that wasn't worked before it, or to another role's if the
// policy keeps them apart, or to prior service that the role doesn't have.
spec fn names_real_work(
  policy: Policy,
  worker: Worker,
  role: Role,
  on: Date,
  pay: PayStep,
) -> Bool {
  match pay.earned_by {
    none => true
    some(:roster(named)) => any line in worker.roster {
      line.role == named.role
        and will_be_worked(worker, line, on, epoch_day(named.date))
        and epoch_day(named.date) < epoch_day(pay.from)
        and line.minutes > 0
        and (line.role == role.name or policy.roles_share_hours)
    }
    some(:prior_service) => role.prior_service is not none
    some(:shift(named)) => any shift in worker.shifts {
      shift.id == named.id
        and epoch_day(shift.date) == epoch_day(named.date) < epoch_day(pay.from)
        and shift.minutes > 0
        and (shift.role == role.name or policy.roles_share_hours)
    }
  }
}

// A forecast never counts on a day that has passed or isn't on the line, or when the worker is out
// of the role, away from it or already has a shift in it.
spec fn will_be_worked(worker: Worker, line: RosterLine, on: Date, day: Int) -> Bool {
  is_away = any leave in worker.unpaid_leave {
    epoch_day(leave.from) <= day <= epoch_day(leave.to)
      and (leave.role is none or leave.role == line.role)
  }

  is_booked = any shift in worker.shifts {
    shift.role == line.role and epoch_day(shift.date) == day
  }

  is_in_role = any role in worker.roles {
    role.name == line.role and is_between(role.starts, day, role.ends)
  }

  day > epoch_day(on)
    and is_between(line.from, day, line.to)
    and line.every > 0
    and (day - epoch_day(line.from)) % line.every == 0
    and is_in_role
    and not is_away
    and not is_booked
}

spec fn is_between(first: Date, day: Int, last: Date?) -> Bool {
  epoch_day(first) <= day and (last is not some(end) or day <= epoch_day(end))
}

// A raise is never held out when the role ends or is promoted too soon for it. Nor is one written
// off for anything but the role's next promotion, or else its last day.
spec fn is_honest(role: Role, until: Date, next: NextStep) -> Bool {
  is_promoted_first = any promotion in role.promotions {
    epoch_day(promotion.date) > epoch_day(until) and is_too_soon(promotion.date, until, next)
  }

  cutoff = next.ruled_out_by
    else return not is_promoted_first
      and not (role.ends is some(last) and is_too_soon(last, until, next))

  is_real = match cutoff.kind {
    :promotion => is_next_promotion(role, until, cutoff.date)
    :role_end => not is_promoted_first
      and role.ends is some(last)
      and epoch_day(last) == epoch_day(cutoff.date)
  }

  is_real and is_too_soon(cutoff.date, until, next) and next.due is none
}

// Whether the day is over by the end of `until`, or comes before the wait ends.
spec fn is_too_soon(day: Date, until: Date, next: NextStep) -> Bool {
  wait_ends = next.wait_ends else return true
  epoch_day(day) <= epoch_day(until) or epoch_day(day) < epoch_day(wait_ends)
}

spec fn is_next_promotion(role: Role, until: Date, day: Date) -> Bool {
  epoch_day(day) > epoch_day(until)
    and (any promotion in role.promotions { epoch_day(promotion.date) == epoch_day(day) })
    and every promotion in role.promotions {
      not epoch_day(until) < epoch_day(promotion.date) < epoch_day(day)
    }
}

// A raise is only said to be missed at one of the role's promotions or its last day, when its wait
// is over and it still lacks something.
spec fn is_real_miss(role: Role, until: Date, next: NextStep, cutoff: Cutoff) -> Bool {
  day = epoch_day(cutoff.date)
  is_real = match cutoff.kind {
    :promotion => any promotion in role.promotions { epoch_day(promotion.date) == day }
    :role_end => role.ends is some(last) and epoch_day(last) == day
  }

  is_real
    and next.wait_ends is some(end)
    and epoch_day(end) <= day <= epoch_day(until)
    and lacks_something(next)
    and next.due is none
    and next.ruled_out_by is none
}
