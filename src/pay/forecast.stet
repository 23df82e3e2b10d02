// The library's other entry point, which says what's to come if a worker's later records all happen
// and their roster is worked.

import json { Json }
import time { epoch_day }
import ./career_rules { is_career_of, jobs_have_no_gaps }
import ./checks { check_career, check_records }
import ./forecast_rules {
  coming_steps, has_worked_roster, held_back_items, is_by_date, is_forecast_of,
}
import ./outcomes { Outcome }
import ./policy { Policy }
import ./records { Worker }
import ./replay { replay_career }
import ./roster { rostered_work }
import ./roster_rules { is_valid_line }
import ./safeguards { forecast_rules_imply_safeguards, is_harmless_forecast }
import ./status { Cutoff, NextStep, PayStep }

pub data Forecast {
  expected: List<ExpectedStep>,  // in order of date, then of the roles, then of a role's history
  held_back: List<HeldBack>,     // in the order of the roles, and a role's earliest first
}

pub Forecast is Json

pub data ExpectedStep { worker: Text, role: Text, pay: PayStep }

// A role whose wait is over, but which still lacks hours or a qualification. That's as it leaves
// the grade at `cutoff`, or with none, at the end of the forecast's last day.
pub data HeldBack { worker: Text, role: Text, grade: Text, next: NextStep, cutoff: Cutoff? = none }

const max_days = 3660

pub data OutOfRange {}

pub OutOfRange is Shown {
  fn text(self) -> Text {
    "a forecast must end 1 to {max_days} days after the report's day"
  }
}

pub fn is_in_range(on: time.Date, until: time.Date) -> Bool {
  1 <= until.day_number() - on.day_number() <= max_days
}

// Returns the steps after the day `on`, up to and including `until`, and the roles that are held
// back in that time. Fails with OutOfRange, or with a Problem as `replay` does.
pub fn forecast(policy: Policy, worker: Worker, on: time.Date, until: time.Date) -> Forecast
    uses nothing {
  claim (fails OutOfRange) == not 1 <= epoch_day(until) - epoch_day(on) <= 3660
  claim if succeeds {
    every line in worker.roster { is_valid_line(policy, worker, line) }
  }

  // It follows the same rules as a report, with the rostered shifts worked.
  claim if succeeds and check_career(policy, worker) returns checked {
    is_career_of(policy, worker, checked)
      and is_forecast_of(policy, worker, checked, on, until, result)
  }

  // No step is one that a report couldn't hold, or is put down to a shift that won't be worked.
  // Whoever is held back can be told what they lack.
  claim if succeeds { is_harmless_forecast(policy, worker, on, until, result) }

  if not is_in_range(on, until) { fail OutOfRange {} }

  var (career, patterns) = check_records(policy, worker)
  last_day = until.day_number()
  proof jobs_have_no_gaps(policy, worker.roles, career.jobs)

  // Shifts on one day count in the order that they're listed, so the recorded ones go first.
  spec recorded = career
  career.work.append(rostered_work(career, patterns, on.day_number(), last_day))
  outcomes = replay_career(policy, career, last_day)
  answer = Forecast {
    expected: steps_after(worker.id, outcomes, on),
    held_back: outcomes.flat_map(outcome => held_back(worker.id, outcome, on, until)),
  }

  proof forecast_rules_imply_safeguards(
    policy, worker, recorded, career, on, until, last_day, outcomes, answer,
  )
  answer
}

// Joins several workers' forecasts. Within a day, and among those held back, they keep their order.
pub fn combine(forecasts: [Forecast]) -> Forecast {
  claim is_by_date(result.expected, forecasts.flat_map(one => one.expected))

  Forecast {
    expected: forecasts.flat_map(one => one.expected).sorted_by(step => step.pay.from),
    held_back: forecasts.flat_map(one => one.held_back),
  }
}

fn steps_after(worker: Text, outcomes: [Outcome], on: time.Date) -> List<ExpectedStep> {
  claim is_by_date(result, coming_steps(worker, outcomes, on))

  steps = outcomes.flat_map(outcome => {
    outcome.status.history
      .filter(pay => pay.from > on)
      .map(pay => ExpectedStep { worker, role: outcome.status.role, pay })
  })

  steps.sorted_by(step => step.pay.from)
}

fn held_back(worker: Text, outcome: Outcome, on: time.Date, until: time.Date) -> List<HeldBack> {
  claim result == held_back_items(worker, outcome, on, until)

  status = outcome.status
  role = status.role
  var held = outcome.missed.filter(missed => missed.cutoff.date > on).map(missed => HeldBack {
    worker,
    role,
    grade: missed.grade,
    next: missed.next,
    cutoff: missed.cutoff,
  })

  next = status.next else return held
  is_lacking = next.minutes_needed > 0 or next.missing_qualification is not none
  is_open = next.due is none and next.ruled_out_by is none
  if is_lacking and is_open and next.wait_ends is some(end) and end <= until {
    held.push(HeldBack { worker, role, grade: status.current.grade, next })
  }

  held
}
