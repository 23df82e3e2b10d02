// Compares `replay` and `forecast` with the clerk, on careers of real size: ten years or so of
// weekly rosters, steps of about 12 months and 1,000 hours, and years of prior service.

import random
import time { Date }
import ../fixtures { date, days_after, months_after }
import ../forecast { forecast }
import ../policy { Grade, HigherDutiesRule, LeaveRule, Policy, Raise, Rate }
import ../records { Leave, PriorService, Qualification, Role, RosterLine, Shift, Worker }
import ../replay { replay }
import ../status { PayStep }
import ./clerk { clerks_forecast, clerks_report }
import ./generators { pick, random_promotion }

const first_day = Date { year: 2012, month: 1, day: 1 }
const last_day = Date { year: 2024, month: 12, day: 31 }

fn cents(amount: Int) -> Rate { Rate.units(100 * amount) }

// The grades' rates overlap, so a promotion can land on any step.
fn award(edit rng: random.Rng) -> Policy {
  var grades = List<Grade>()
  for rank, name in ["A", "B", "C"] {
    starting_rate = cents(3000 + 200 * rank + rng.below(100))
    var raises = List<Raise>(), rate = starting_rate
    for _ in 0..3 + rng.below(8) {
      rate += cents(50 + rng.below(100))
      months = u32(pick(edit rng, [12, 12, 12, 12, 6, 18, 24]))
      hours = u32(pick(edit rng, [1000, 1000, 1000, 988, 500, 1976]))
      qualification: Text? = if rng.below(8) == 0 { "Cert" } else { none }
      raises.push(Raise { rate, months, hours, qualification })
    }

    grades.push(Grade { name, starting_rate, raises })
  }

  counted_days = u32(pick(edit rng, [14, 30, 91]))
  Policy {
    grades,
    carry_over: rng.below(2) == 0,
    roles_share_hours: rng.below(2) == 0,
    higher_duties: pick(edit rng, HigherDutiesRule.all),
    unpaid_leave: pick(edit rng, [LeaveRule.counts, :pauses, :pauses_after(counted_days)]),
    promotion_increase: cents(pick(edit rng, [0, 50, 125])),
  }
}

// A day after `from`, within about that many years. A third are the last of a month.
fn day_within(edit rng: random.Rng, from: Date, years: Int) -> Date {
  day = days_after(from, 1 + rng.below(365 * years))
  if rng.below(3) == 0 { days_after(months_after(day.with_day(1), 1), -1) } else { day }
}

fn long_role(edit rng: random.Rng, rules: Policy, name: Str) -> Role {
  rank = pick(edit rng, [0, 0, 0, 1])
  starts = if rng.below(8) == 0 { date("2012-02-29") } else { day_within(edit rng, first_day, 4) }
  var role = Role { name, grade: rules.grades[rank].name, starts }, latest = starts
  if rng.below(4) == 0 { role.step = 1 + rng.below(3) }
  if rng.below(2) == 0 {
    months = if rng.below(2) == 0 { 12 * (1 + rng.below(15)) } else { rng.below(180) }
    yearly_hours = pick(edit rng, [400, 999, 1000, 1000, 1976])
    role.prior_service = PriorService { months, minutes: months * yearly_hours * 5 }
  }

  for higher in rules.grades[rank + 1..] {
    if rng.below(2) == 0 { continue }
    latest = day_within(edit rng, latest, 6)
    role.promotions.push(random_promotion(edit rng, higher, latest))
  }

  if rng.below(4) == 0 { role.ends = day_within(edit rng, latest, 6) }
  role
}

// One to five shifts a week, with spells of higher duties. Some lengths divide 1,000 hours exactly.
fn roster(edit rng: random.Rng, role: Role) -> List<Shift> {
  days_a_week = 1 + rng.below(5)
  usual_minutes = pick(edit rng, [240, 456, 480, 600])
  is_regular = rng.below(2) == 0
  var shifts = List<Shift>(), grade: Text? = none
  for number, today in role.starts.through(role.ends else last_day) {
    if number % 28 == 0 {
      grade = if rng.below(8) == 0 { pick(edit rng, ["B", "C"]) } else { none }
    }

    if number % 7 >= days_a_week { continue }
    minutes = if is_regular { usual_minutes } else { usual_minutes - 90 + rng.below(181) }
    shifts.push(Shift { id: "{role.name} {today}", role: role.name, date: today, minutes, grade })
  }

  shifts
}

fn long_worker(edit rng: random.Rng, rules: Policy) -> Worker {
  var worker = Worker { id: "Ann", roles: [] }
  for number in 0..1 + rng.below(3) {
    role = long_role(edit rng, rules, "r{number}")
    worker.shifts.append(roster(edit rng, role))
    worker.roles.push(role)
  }

  // Long leave is often extended, by a record that begins the next day.
  for _ in 0..rng.below(8) {
    var from = day_within(edit rng, first_day, 13)
    role: Text? = if rng.below(3) == 0 { pick(edit rng, worker.roles).name } else { none }
    for _ in 0..1 + rng.below(2) {
      to = days_after(from, rng.below(pick(edit rng, [7, 42, 400])))
      worker.unpaid_leave.push(Leave { from, to, role })
      worker.shifts.retain(
        shift => not (from <= shift.date <= to and (role else shift.role) == shift.role)
      )
      from = days_after(to, 1)
    }
  }

  if rng.below(4) > 0 {
    earned = day_within(edit rng, date("2005-01-01"), 15)
    worker.qualifications.push(Qualification { name: "Cert", earned })
  }

  rng.shuffle(edit worker.shifts)
  worker
}

// Compares the reports for the last day, and for the eve and the first day of one step. Returns
// the steps of all the roles.
fn compare(seed: u64) -> List<PayStep> {
  var rng = random.new(seed)
  rules = award(edit rng)
  worker = long_worker(edit rng, rules)
  expected = clerks_report(rules, worker, last_day)
  expect replay(rules, worker, last_day) == expected

  steps = expected.flat_map(role => role.history)
  began = pick(edit rng, steps).from
  for on in [days_after(began, -1), began] {
    expect replay(rules, worker, on) == clerks_report(rules, worker, on)
  }

  steps
}

test "a career of many years agrees with the clerk" (seed: u64) {
  set_time_limit(120s)
  _ = compare(seed)
}

test "long careers agree with the clerk on a fixed set that has the cases which need years" {
  set_time_limit(120s)
  var steps = List<PayStep>()
  for seed in 0..300 { steps.append(compare(u64(seed))) }

  raises = steps.filter(pay => pay.reason is :raise)
  expect raises.size > 1000 and raises.any(pay => pay.step >= 10)
  expect raises.any(pay => pay.earned_by == :prior_service and pay.step >= 8)
  expect raises.any(pay => pay.carried_minutes > 5000 * 60)
  expect raises.any(pay => pay.dropped_minutes > 1000 * 60)
  expect raises.any(pay => pay.from.month == 2 and pay.from.day == 29)
  expect steps.any(pay => pay.reason is :promotion and pay.step >= 5)

  // Some raises waited for their last shift, which had not a minute to spare.
  expect raises.any(pay => {
    pay.earned_by is some(:shift(last))
      and days_after(last.date, 1) == pay.from
      and pay.carried_minutes + pay.dropped_minutes == 0
  })
}

// The records stop on the report's day, and weekly and fortnightly lines take over.
test "a forecast of 3,660 days agrees with the clerk" {
  set_time_limit(120s)
  var rng = random.new(u64(each(0..40)))
  rules = award(edit rng)
  var worker = long_worker(edit rng, rules)
  on = days_after(last_day, -3660)
  worker.shifts.retain(shift => shift.date <= on)
  for _ in 0..3 + rng.below(8) {
    worker.roster.push(RosterLine {
      role: pick(edit rng, worker.roles).name,
      from: day_within(edit rng, first_day, 4),
      every: pick(edit rng, [7, 14]),
      minutes: pick(edit rng, [240, 456, 480, 600]),
      grade: if rng.below(8) == 0 { "B" } else { none },
    })
  }

  expect forecast(rules, worker, on, last_day) == clerks_forecast(rules, worker, on, last_day)
}
