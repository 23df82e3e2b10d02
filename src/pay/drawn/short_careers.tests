// Compares `replay` and `forecast` with the clerk, on short careers whose events often share a day.

import random
import ../forecast { Forecast, forecast }
import ../replay { replay }
import ../status { CutoffKind, Reason }
import ./clerk { clerks_forecast, clerks_report }
import ./generators { ForecastCase, random_forecast_case, random_policy, random_worker, report_day }

fn compare(seed: u64) {
  var rng = random.new(seed)
  rules = random_policy(edit rng)
  worker = random_worker(edit rng, rules)
  on = report_day(edit rng, worker)
  expect replay(rules, worker, on) == clerks_report(rules, worker, on)
}

test "a replay agrees with a clerk who goes day by day" (seed: u64) { compare(seed) }

test "a replay agrees with the clerk on a fixed set of short careers" {
  compare(u64(each(0..5000)))
}

test "any shift is refused if it's negative or longer than a day, and otherwise counts" (
  seed: u64,
) {
  var rng = random.new(seed)
  rules = random_policy(edit rng)
  var worker = random_worker(edit rng, rules)
  on = report_day(edit rng, worker)
  if worker.shifts.is_empty() { return }

  at = rng.below(worker.shifts.size)
  minutes = each(-1, 0, 1440, 1441, rng.below(3000), Int(u32.max_value()), 1 << 32)
  worker.shifts[at].minutes = minutes
  if minutes > 24 * 60 {
    expect replay(rules, worker, on) fails :shift_too_long(id) and id == worker.shifts[at].id
  } else if minutes < 0 {
    expect replay(rules, worker, on) fails :negative_shift(id) and id == worker.shifts[at].id
  } else {
    expect replay(rules, worker, on) == clerks_report(rules, worker, on)
  }
}

fn compare_forecasts(seed: u64) -> Forecast {
  ForecastCase { rules, worker, on, until } = random_forecast_case(seed)
  expected = clerks_forecast(rules, worker, on, until)
  expect forecast(rules, worker, on, until) == expected
  expected
}

test "a forecast agrees with the clerk" (seed: u64) { _ = compare_forecasts(seed) }

test "a forecast agrees with the clerk on a fixed set that has each kind of line" {
  set_time_limit(120s)
  forecasts = List.filled_by(5000, seed => compare_forecasts(u64(seed)))
  steps = forecasts.flat_map(one => one.expected)
  for reason in Reason.all { expect steps.count(step => step.pay.reason == reason) > 100 }
  expect steps.count(step => step.pay.earned_by is some(:roster(by)) and by.role == step.role) > 100
  expect steps.count(step => step.pay.earned_by is some(:roster(by)) and by.role != step.role) > 100

  held_back = forecasts.flat_map(one => one.held_back)
  expect held_back.count(held => held.next.minutes_needed > 0) > 100
  expect held_back.count(held => held.next.minutes_needed == 0) > 100
  for kind in CutoffKind.all {
    expect held_back.count(held => held.cutoff?.kind == kind) > 100
  }
}
