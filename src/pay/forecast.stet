// The library's other entry point, which says what's to come if a worker's later records all happen
// and their roster is worked.

import json { Json }
import time
import ./career_rules { jobs_have_no_gaps }
import ./careers { Career }
import ./policy { Policy }
import ./records { Worker }
import ./replay { replay_career }
import ./roster { check_roster, rostered_work }
import ./status { NextStep, PayStep, RoleStatus }

pub data Forecast {
  expected: List<ExpectedStep>,  // in order of date, then of the roles, then of a role's history
  held_back: List<HeldBack>,     // in the order of the roles
}

pub Forecast is Json

pub data ExpectedStep { worker: Text, role: Text, pay: PayStep }

// A role whose wait is over by the forecast's last day, but which still lacks hours or a
// qualification.
pub data HeldBack { worker: Text, role: Text, grade: Text, next: NextStep }

const max_days = 3660

pub data OutOfRange {}

pub OutOfRange is Shown {
  fn text(self) -> Text {
    "a forecast must end 1 to {max_days} days after the report's day"
  }
}

pub fn is_in_range(on: time.Date, until: time.Date) -> Bool {
  1 <= until.day_number() - on.day_number() <= max_days
}

// Returns the steps after the day `on`, up to and including `until`, and the roles that are held
// back then. Fails with OutOfRange, or with a careers.Problem as `replay` does.
pub fn forecast(policy: Policy, worker: Worker, on: time.Date, until: time.Date) -> Forecast
    uses nothing {
  if not is_in_range(on, until) { fail OutOfRange {} }

  var career = Career(policy, worker)
  patterns = check_roster(policy, career.jobs, worker.roster)
  last_day = until.day_number()
  proof jobs_have_no_gaps(policy, worker.roles, career.jobs)

  // Shifts on one day count in the order that they're listed, so the recorded ones go first.
  career.work.append(rostered_work(career, patterns, on.day_number(), last_day))
  statuses = replay_career(policy, career, last_day)
  Forecast {
    expected: steps_after(worker.id, statuses, on),
    held_back: statuses.filter_map(status => held_back(worker.id, status, until)),
  }
}

// Joins several workers' forecasts. Within a day, and among those held back, they keep their order.
pub fn combine(forecasts: [Forecast]) -> Forecast {
  Forecast {
    expected: forecasts.flat_map(one => one.expected).sorted_by(step => step.pay.from),
    held_back: forecasts.flat_map(one => one.held_back),
  }
}

fn steps_after(worker: Text, statuses: [RoleStatus], on: time.Date) -> List<ExpectedStep> {
  steps = statuses.flat_map(status => {
    status.history
      .filter(pay => pay.from > on)
      .map(pay => ExpectedStep { worker, role: status.role, pay })
  })

  steps.sorted_by(step => step.pay.from)
}

fn held_back(worker: Text, status: RoleStatus, until: time.Date) -> HeldBack? {
  next = try status.next
  if next.due is not none or next.ruled_out_by is not none { return none }
  if (try next.wait_ends) > until { return none }
  HeldBack { worker, role: status.role, grade: status.current.grade, next }
}
