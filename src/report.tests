import ./pay/drawn/clerk { with_roster_worked }
import ./pay/drawn/generators { ForecastCase, random_forecast_case }
import ./pay/fixtures { date }
import ./pay/forecast { forecast }
import ./pay/policy { Grade, Policy, Raise }
import ./pay/replay { replay }

test "amounts are shown exactly" {
  expect money(30) == "30.00" and money(30.5) == "30.50" and money(30.125) == "30.125"
  expect money(30.0001) == "30.0001"
  expect hours(0) == "0h 00m" and hours(118_565) == "1976h 05m"
}

test "the next step says all that it's waiting for" {
  today = date("2025-01-01")
  var next = NextStep {
    step: 2,
    rate: 22,
    minutes_counted: 0,
    minutes_needed: 90,
    wait_ends: today,
    missing_qualification: "Cert IV",
    due: none,
    ruled_out_by: none,
  }

  expect describe_next(next, today)
    == "Step 2 at 22.00 needs 1h 30m more, and Cert IV. Its wait is over."
  next = NextStep { ..next, minutes_needed: 0, missing_qualification: none, wait_ends: none }
  expect describe_next(next, today)
    == "Step 2 at 22.00 needs no more hours. Its wait has no end date."
  next.due = date("2025-01-02")
  expect describe_next(next, today) == "Step 2 at 22.00 is due on 2025-01-02."
}

test "a name can't add a line to the report" {
  text = as_text([WorkerStatus { worker: "a\nb", roles: [] }], date("2025-01-01"))
  expect text == "a\u{FFFD}b: no role has started\n"
}

test "the roles held back with no cutoff are those whose report will say that the wait is over" {
  ForecastCase { rules, worker, on, until } = random_forecast_case(u64(each(0..1000)))
  overdue = replay(rules, with_roster_worked(worker, on, until), until)
    .filter(role => role_section(worker.id, role, until).ends_with("Its wait is over.\n"))
  held_back = forecast(rules, worker, on, until).held_back.filter(held => held.cutoff is none)
  expect held_back.map(held => held.role) == overdue.map(role => role.role)
}

fn asking_no_qualification(rules: Policy, grade_name: Str) -> Policy {
  grades = rules.grades.map(grade => {
    if grade.name != grade_name { return grade }
    Grade { ..grade, raises: grade.raises.map(raise => Raise { ..raise, qualification: none }) }
  })

  Policy { ..rules, grades }
}

// Rule 16 in NOTES.md: a promotion is lowered if it would land higher in a grade that asked for no
// qualification. Returns how many were.
fn check_promotions(seed: u64) -> Int {
  ForecastCase { rules, worker, until, .. } = random_forecast_case(seed)
  var lowered = 0
  for at, role in replay(rules, worker, until) {
    for pay in role.history.filter(pay => pay.reason is :promotion) {
      unhindered = replay(asking_no_qualification(rules, pay.grade), worker, until)[at]
      aim = unhindered.history.first_where(other => other.grade == pay.grade) else panic("it came")
      if aim.step == pay.step {
        expect describe_reason(pay) == "promotion"
        continue
      }

      grade = rules.grades.first_where(grade => grade.name == pay.grade) else panic("it exists")
      lacking = grade.raises[pay.step - 1].qualification else panic("something stopped her")
      expect describe_reason(pay) == "promotion, step {aim.step} withheld for lack of {lacking}"
      lowered += 1
    }
  }

  lowered
}

test "a promotion says so just when a qualification lowers its step" (seed: u64) {
  _ = check_promotions(seed)
}

test "each lowered promotion is explained, on a fixed set in which many are lowered" {
  set_time_limit(120s)
  expect List.filled_by(5000, seed => check_promotions(u64(seed))).sum() > 100
}
