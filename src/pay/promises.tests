// Checks rules 10 to 12 in NOTES.md, by comparing a forecast with the reports before and after it.

import ./forecast { ExpectedStep, forecast }
import ./model { ForecastCase, as_forecast, days_after, random_forecast_case, with_roster_worked }
import ./records { Worker }
import ./replay { replay }

// Payroll runs a report each day, with just the shifts that have been worked by then.
fn live_through(seed: u64) {
  ForecastCase { rules, worker, on, until } = random_forecast_case(seed)
  worked = with_roster_worked(worker, on, until)
  var granted = List<ExpectedStep>()
  for today in days_after(on, 1).through(until) {
    so_far = Worker { ..worked, shifts: worked.shifts.filter(shift => shift.date <= today) }
    for status in replay(rules, so_far, today) {
      for pay in status.history.filter(pay => pay.from == today) {
        granted.push(ExpectedStep { worker: worker.id, role: status.role, pay: as_forecast(pay) })
      }
    }
  }

  expect granted == forecast(rules, worker, on, until).expected
}

test "working what's booked and rostered brings just the steps that were forecast" (seed: u64) {
  live_through(seed)
}

test "the same, on a fixed set of cases" {
  set_time_limit(120s)
  live_through(u64(each(0..1000)))
}

// Returns what the report said of each raise that's due or won't come.
fn check_outlooks(seed: u64) -> List<Text> {
  ForecastCase { rules, worker, on, until } = random_forecast_case(seed)
  var outlooks = List<Text>()
  for status in replay(rules, worker, on) {
    next = status.next else continue
    if next.due is none and next.ruled_out_by is none { continue }
    outlooks.push(if next.due is none { "won't come" } else { "due" })

    for last_day in [until, next.due else until, days_after(on, 3660)] {
      raises = forecast(rules, worker, on, last_day).expected.filter(step => {
        step.role == status.role
          and step.pay.grade == status.current.grade
          and step.pay.step == next.step
      })

      if next.due is some(due) and due <= last_day {
        expect raises.map(step => (step.pay.from, step.pay.rate)) == [(due, next.rate)]
      } else {
        expect raises.is_empty()
      }
    }
  }

  outlooks
}

test "a raise that's due is forecast on its day, and one that won't come never is" (seed: u64) {
  _ = check_outlooks(seed)
}

test "the same, on a fixed set that has both" {
  set_time_limit(120s)
  var outlooks = List<Text>()
  for seed in 0..5000 { outlooks.append(check_outlooks(u64(seed))) }
  for kind in ["due", "won't come"] { expect outlooks.count(outlook => outlook == kind) > 100 }
}

test "a report is the same with a roster as without" (seed: u64) {
  ForecastCase { rules, worker, until, .. } = random_forecast_case(seed)
  expect replay(rules, worker, until) == replay(rules, Worker { ..worker, roster: [] }, until)
}
