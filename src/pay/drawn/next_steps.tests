// Checks what a report says of the next step against a later report, and against a forecast.

import random
import ../fixtures { date, days_after }
import ../forecast { forecast }
import ../records { Qualification, Shift }
import ../replay { replay }
import ./generators { ForecastCase, random_forecast_case, random_policy, random_worker, report_day }

// The worker does all that they can. They work enough on the report's day for any step, earn every
// qualification the next day, and go on working. Returns what ruled out each role's raise.
fn try_for_each_raise(seed: u64) -> List<Text> {
  var rng = random.new(seed), outcomes = List<Text>()
  rules = random_policy(edit rng)
  worker = random_worker(edit rng, rules)
  on = report_day(edit rng, worker)

  var keen = copy worker
  for name in ["Cert", "CPR"] {
    keen.qualifications.push(Qualification { name, earned: days_after(on, 1) })
  }

  for role in worker.roles {
    for worked in [on, days_after(on, 1), days_after(on, 2 + rng.below(60))] {
      if not role.starts <= worked <= (role.ends else worked) { continue }
      id = "{role.name} {worked}"
      keen.shifts.push(Shift { id, role: role.name, date: worked, minutes: 1440 })
    }
  }

  years_later = replay(rules, keen, date("2030-01-01"))
  for status in replay(rules, worker, on) {
    next = status.next else continue
    later = years_later.first_where(role => role.role == status.role) else panic("it has started")
    has_come = later.history.any(pay => pay.grade == status.current.grade and pay.step == next.step)
    expect has_come == (next.ruled_out_by is none)
    outcomes.push(next.ruled_out_by?.kind.name else "nothing")
  }

  outcomes
}

test "a raise is ruled out just when no shift or qualification can bring it" (seed: u64) {
  _ = try_for_each_raise(seed)
}

test "only a raise that can't come is ruled out, on a fixed set that has each cutoff" {
  var outcomes = List<Text>()
  for seed in 0..5000 { outcomes.append(try_for_each_raise(u64(seed))) }
  for kind in ["nothing", "role_end", "promotion"] {
    expect outcomes.count(outcome => outcome == kind) > 100
  }
}

// Returns what the report said of each raise that's due or won't come.
fn forecast_each_raise(seed: u64) -> List<Text> {
  ForecastCase { rules, worker, on, until } = random_forecast_case(seed)
  var verdicts = List<Text>()
  for status in replay(rules, worker, on) {
    next = status.next else continue
    if next.due is none and next.ruled_out_by is none { continue }
    verdicts.push(if next.due is none { "won't come" } else { "due" })

    for last_day in [until, next.due else until, days_after(on, 3660)] {
      raises = forecast(rules, worker, on, last_day).expected.filter(step => {
        step.role == status.role
          and step.pay.grade == status.current.grade
          and step.pay.step == next.step
      })

      if next.due is some(due) and due <= last_day {
        expect raises.map(step => (step.pay.from, step.pay.rate)) == [(due, next.rate)]
      } else {
        expect raises.is_empty()
      }
    }
  }

  verdicts
}

test "a raise that's due is forecast on its day, and one that won't come never is" (seed: u64) {
  _ = forecast_each_raise(seed)
}

test "a forecast keeps to the report on a fixed set of raises that are due or won't come" {
  set_time_limit(120s)
  var verdicts = List<Text>()
  for seed in 0..5000 { verdicts.append(forecast_each_raise(u64(seed))) }
  for kind in ["due", "won't come"] { expect verdicts.count(verdict => verdict == kind) > 100 }
}
