// Checks rules 10, 12 and 15 in NOTES.md, by comparing a forecast with the reports around it.

import time { Date }
import ../fixtures { days_after }
import ../forecast { ExpectedStep, forecast }
import ../records { Role, Worker }
import ../replay { replay }
import ../status { CutoffKind }
import ./clerk { as_forecast, with_roster_worked }
import ./generators { ForecastCase, random_forecast_case }

// Payroll runs a report each day, with just the shifts that have been worked by then.
fn live_through(seed: u64) {
  ForecastCase { rules, worker, on, until } = random_forecast_case(seed)
  worked = with_roster_worked(worker, on, until)
  var granted = List<ExpectedStep>()
  for today in days_after(on, 1).through(until) {
    so_far = Worker { ..worked, shifts: worked.shifts.filter(shift => shift.date <= today) }
    for status in replay(rules, so_far, today) {
      for pay in status.history.filter(pay => pay.from == today) {
        granted.push(ExpectedStep { worker: worker.id, role: status.role, pay: as_forecast(pay) })
      }
    }
  }

  expect granted == forecast(rules, worker, on, until).expected
}

test "working what's booked and rostered brings just the steps that were forecast" (seed: u64) {
  live_through(seed)
}

test "the steps that were forecast are the ones that come, on a fixed set of careers" {
  set_time_limit(120s)
  live_through(u64(each(0..1000)))
}

test "a report is the same with a roster as without" (seed: u64) {
  ForecastCase { rules, worker, until, .. } = random_forecast_case(seed)
  expect replay(rules, worker, until) == replay(rules, Worker { ..worker, roster: [] }, until)
}

// Each day on which the role leaves its grade, with the role as it would be if it stayed.
fn departures(role: Role) -> List<(CutoffKind, Date, Role)> {
  endless = Role { ..role, ends: none }
  var all = role.promotions.map(promotion => {
    earlier = role.promotions.filter(other => other.date < promotion.date)
    (CutoffKind.promotion, promotion.date, Role { ..endless, promotions: earlier })
  })

  if role.ends is some(last_day) { all.push((:role_end, last_day, endless)) }
  all
}

// What she lacks on leaving is what that day's report would say, if she stayed and didn't work that
// day. Returns what cut off each raise whose wait was over.
fn check_departures(seed: u64) -> List<CutoffKind> {
  ForecastCase { rules, worker, on, until } = random_forecast_case(seed)
  held_back = forecast(rules, worker, on, until).held_back
  worked = with_roster_worked(worker, on, until)
  var kinds = List<CutoffKind>()
  for at, role in worker.roles {
    for (kind, day, staying) in departures(role) {
      if not on < day <= until { continue }

      var stayed = Worker { ..worked, shifts: worked.shifts.filter(shift => shift.date < day) }
      stayed.roles[at] = staying
      report = replay(rules, stayed, day)
      status = report.first_where(status => status.role == role.name) else panic("it has started")
      next = status.next else continue
      if next.wait_ends is some(end) and end <= day {
        expect held_back.any(held => {
          held.role == role.name and held.grade == status.current.grade and held.next == next
        })

        kinds.push(kind)
      }
    }
  }

  kinds
}

test "a worker who'll leave a grade short of a raise is told what she lacks" (seed: u64) {
  _ = check_departures(seed)
}

test "a worker is told what she lacks, on a fixed set that has both ways to leave a grade" {
  set_time_limit(120s)
  var kinds = List<CutoffKind>()
  for seed in 0..5000 { kinds.append(check_departures(u64(seed))) }
  for kind in CutoffKind.all { expect kinds.count(other => other == kind) > 100 }
}
