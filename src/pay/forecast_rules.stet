// What `forecast` is proved to return. Like those in rules.stet, these are definitions for claims.

import time { Date, epoch_day }
import ./careers { Career, Work }
import ./forecast { ExpectedStep, Forecast, HeldBack }
import ./outcomes { Outcome }
import ./policy { Policy }
import ./records { Worker }
import ./roster { Pattern }
import ./roster_rules { are_patterns_of, is_roster_work }
import ./rules { are_outcomes_of }
import ./status { NextStep }

// Whether it's drawn from the true outcomes for `until`, on the career with the roster's shifts
// listed after its own.
pub spec fn is_forecast_of(
  policy: Policy,
  worker: Worker,
  career: Career,
  on: Date,
  until: Date,
  forecast: Forecast,
) -> Bool {
  any worked: Career {
    has_worked_roster(policy, worker, career, on, until, worked) and any outcomes: List<Outcome> {
      are_outcomes_of(policy, worked, until.day_number(), outcomes)
        and is_by_date(forecast.expected, coming_steps(worker.id, outcomes, on))
        and are_held_back(worker.id, outcomes, on, until, forecast.held_back)
    }
  }
}

// Whether `worked` is the career with the roster's shifts added, and nothing else changed.
pub spec fn has_worked_roster(
  policy: Policy,
  worker: Worker,
  career: Career,
  on: Date,
  until: Date,
  worked: Career,
) -> Bool {
  recorded = career.work.size
  identical(worked, Career { ..career, work: worked.work })
    and worked.work.size >= recorded
    and worked.work[..recorded] == career.work
    and any patterns: List<Pattern> {
      are_patterns_of(policy, worker.roster, career.jobs, patterns)
        and is_roster_work(
          career,
          patterns,
          epoch_day(on),
          epoch_day(until),
          worked.work[recorded..],
        )
    }
}

// The steps after `on`, in the order of the roles and their histories.
pub spec fn coming_steps(worker: Text, outcomes: [Outcome], on: Date) -> [ExpectedStep] {
  outcomes.flat_map(outcome => {
    outcome.status.history
      .filter(pay => pay.from > on)
      .map(pay => ExpectedStep { worker, role: outcome.status.role, pay })
  })
}

// Whether it has just the `given` steps in order of date, with those of one day in their own order.
pub spec fn is_by_date(steps: [ExpectedStep], given: [ExpectedStep]) -> Bool {
  keeps_ties(steps, given, (a, b) => a.pay.from < b.pay.from)
    and every at in 1..steps.size { steps[at - 1].pay.from <= steps[at].pay.from }
}

pub spec fn are_held_back(
  worker: Text,
  outcomes: [Outcome],
  on: Date,
  until: Date,
  held_back: [HeldBack],
) -> Bool {
  held_back == outcomes.flat_map(outcome => held_back_items(worker, outcome, on, until))
}

// Each raise that the role misses after `on`, and then one that's overdue at the end of `until`.
pub spec fn held_back_items(worker: Text, outcome: Outcome, on: Date, until: Date) -> [HeldBack] {
  role = outcome.status.role
  cut_off = outcome.missed.filter(missed => missed.cutoff.date > on).map(missed => HeldBack {
    worker,
    role,
    grade: missed.grade,
    next: missed.next,
    cutoff: missed.cutoff,
  })

  if outcome.status.next is some(next) and is_overdue(next, until) {
    cut_off + [HeldBack { worker, role, grade: outcome.status.current.grade, next }]
  } else {
    cut_off
  }
}

// Whether a report for `day` says that it needs something, and then "Its wait is over."
spec fn is_overdue(next: NextStep, day: Date) -> Bool {
  (next.minutes_needed > 0 or next.missing_qualification is not none)
    and next.due is none
    and next.ruled_out_by is none
    and next.wait_ends is some(end)
    and epoch_day(end) <= epoch_day(day)
}
