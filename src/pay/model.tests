// Compares `replay` and `forecast` with a payroll clerk who goes through the calendar one day at a
// time. The clerk shares only the input and output types with the library, and has to stay that
// way.

import random
import time { Date }
import ./fixtures { date }
import ./forecast { ExpectedStep, Forecast, HeldBack, forecast }
import ./policy { Grade, HigherDutiesRule, LeaveRule, Policy, Raise, Rate }
import ./records { Leave, PriorService, Promotion, Qualification, Role, RosterLine, Shift, Worker }
import ./replay { replay }
import ./status {
  Cutoff, CutoffKind, EarningShift, NextStep, PayStep, Reason, RoleStatus, RosteredShift, Source,
  Withheld,
}

pub fn days_after(from: Date, days: Int) -> Date {
  from.plus_days(days) else panic("it's in range")
}

pub fn months_after(from: Date, months: Int) -> Date {
  from.plus_months(months) else panic("it's in range")
}

data Slip { source: Source, minutes: Int }

data Clerk {
  rules: Policy,
  worker: Worker,
  role: Role,
  grade: Int,
  step: Int,
  wait_ends: Date,
  slips: List<Slip> = [],             // the minutes toward the next step, oldest first
  set_aside: List<(Int, Slip)> = [],  // higher duties, with their grade
  history: List<PayStep> = [],
  cut_off: List<HeldBack> = [],  // the raises that were overdue when the role left a grade
}

fn grade_named(rules: Policy, name: Str) -> Int {
  rules.grades.find_where(grade => grade.name == name) else panic("the grade exists")
}

fn grade_on(rules: Policy, role: Role, today: Date) -> Int {
  var grade = grade_named(rules, role.grade)
  for promotion in role.promotions {
    if promotion.date <= today { grade = max(grade, grade_named(rules, promotion.grade)) }
  }

  grade
}

fn Clerk.rates(self) -> List<Rate> {
  grade = @rules.grades[@grade]
  [grade.starting_rate] + grade.raises.map(raise => raise.rate)
}

fn Clerk.rate(self) -> Rate { @history[@history.size - 1].rate }

fn Clerk.next_raise(self) -> Raise? { @rules.grades[@grade].raises.get(@step - 1) }

fn Clerk.is_away(self, today: Date) -> Bool {
  today >= @role.starts and @worker.unpaid_leave.any(leave => {
    leave.from <= today <= leave.to and (leave.role is none or leave.role == @role.name)
  })
}

fn Clerk.is_paused(self, today: Date) -> Bool {
  match @rules.unpaid_leave {
    :counts => false
    :pauses => @is_away(today)
    :pauses_after(days) => every back in 0..=Int(days) { @is_away(days_after(today, -back)) }
  }
}

fn Clerk.lacks(self, raise: Raise, today: Date) -> Text? {
  name = try raise.qualification
  if @worker.qualifications.any(held => held.name == name and held.earned <= today) { return none }
  name
}

// Months of prior service are counted back from the role's first day, and so are waits that begin
// with one of them.
fn Clerk.months_on(self, today: Date, months: Int) -> Date {
  for back in 1..=(@role.prior_service?.months else 0) {
    if months_after(@role.starts, -back) == today {
      return months_after(@role.starts, months - back)
    }
  }

  months_after(today, months)
}

// Writes down the step that begins today, and counts off the wait for the next one.
fn Clerk.begin_step(edit self, today: Date, rate: Rate, reason: Reason) {
  from = if today < @role.starts { @role.starts } else { today }
  @history.push(PayStep { from, grade: @rules.grades[@grade].name, step: @step, rate, reason })
  raise = @next_raise() else return
  var days_left = time.days_between(today, @months_on(today, raise.months))
  @wait_ends = today
  while days_left > 0 {
    if not @is_paused(@wait_ends) { days_left -= 1 }
    @wait_ends = days_after(@wait_ends, 1)
  }
}

fn Clerk.grant_raises(edit self, today: Date) {
  while @next_raise() is some(raise) {
    var owed = Int(raise.hours) * 60, earned_by: Source? = none
    if today < @wait_ends or @slips.sum(slip => slip.minutes) < owed { return }
    if @lacks(raise, today) is not none { return }

    for edit slip in @slips {
      spent = min(owed, slip.minutes)
      if spent > 0 { earned_by = slip.source }
      slip.minutes -= spent
      owed -= spent
    }

    left_over = @slips.sum(slip => slip.minutes)
    if not @rules.carry_over { @slips.clear() }
    @step += 1
    @begin_step(today, max(raise.rate, @rate()), :raise)
    edit granted = @history[@history.size - 1]
    granted.earned_by = earned_by
    if @rules.carry_over {
      granted.carried_minutes = left_over
    } else {
      granted.dropped_minutes = left_over
    }
  }
}

fn Clerk.promote(edit self, today: Date, grade: Int, agreed_step: Int?) {
  old_rate = @rate()
  @grade = grade
  rates = @rates()
  enough = rates.find_where(rate => rate >= old_rate + @rules.promotion_increase)
  aim = agreed_step else (if enough is some(at) { at + 1 } else { rates.size })
  var withheld: Withheld? = none
  @step = 1
  while @step < aim and @next_raise() is some(raise) {
    if @lacks(raise, today) is some(qualification) {
      withheld = Withheld { step: aim, qualification }
      break
    }

    @step += 1
  }

  @slips = @set_aside.filter(aside => aside.0 == grade).map(aside => aside.1)
  @begin_step(today, max(old_rate, rates[@step - 1]), :promotion)
  @history[@history.size - 1].withheld = withheld
}

fn Clerk.file_shift(edit self, shift: Shift) {
  is_own = shift.role == @role.name
  if not is_own and not @rules.roles_share_hours { return }

  role = @worker.roles.first_where(role => role.name == shift.role) else panic("the role exists")
  held = grade_on(@rules, role, shift.date)
  worked = if shift.grade is some(name) { grade_named(@rules, name) } else { held }
  grades: List<Int> = match @rules.higher_duties {
    _ if worked <= held => [held]
    :own_grade => [held]
    :higher_grade => [worked]
    :both_grades => [held, worked]
  }

  slip = Slip {
    source: :shift(EarningShift { id: shift.id, date: shift.date }),
    minutes: shift.minutes,
  }

  for grade in grades {
    if grade == @grade { @slips.push(slip) } else if is_own { @set_aside.push((grade, slip)) }
  }
}

fn Clerk.cutoff_between(self, today: Date, due: Date) -> Cutoff? {
  promotions = @role.promotions.map(promotion => promotion.date).filter(day => today < day < due)
  if promotions.min() is some(first) { return Cutoff { kind: :promotion, date: first } }
  last_day = try @role.ends
  if last_day < due { Cutoff { kind: :role_end, date: last_day } } else { none }
}

fn Clerk.next_step(self, today: Date) -> NextStep? {
  raise = try @next_raise()
  minutes_counted = @slips.sum(slip => slip.minutes)
  minutes_needed = max(0, Int(raise.hours) * 60 - minutes_counted)
  missing_qualification = @lacks(raise, today)
  due = if @wait_ends > today { @wait_ends } else { days_after(today, 1) }
  ruled_out_by = @cutoff_between(today, due)
  is_ready = minutes_needed == 0 and missing_qualification is none and ruled_out_by is none
  NextStep {
    step: @step + 1,
    rate: max(raise.rate, @rate()),
    minutes_counted,
    minutes_needed,
    wait_ends: @wait_ends,
    missing_qualification,
    due: if is_ready { due } else { none },
    ruled_out_by,
  }
}

// The clerk does this after the day's raises, and before filing its shifts.
fn Clerk.leave_grade(edit self, today: Date, kind: CutoffKind) {
  next = @next_step(today) else return
  if today < @wait_ends { return }
  @cut_off.push(HeldBack {
    worker: @worker.id,
    role: @role.name,
    grade: @rules.grades[@grade].name,
    next: NextStep { ..next, ruled_out_by: none },
    cutoff: Cutoff { kind, date: today },
  })
}

// Returns the role's status, and the raises that were cut off.
fn clerks_status(
  rules: Policy,
  worker: Worker,
  role: Role,
  on: Date,
) -> (RoleStatus, List<HeldBack>) {
  prior = role.prior_service else PriorService { months: 0, minutes: 0 }
  began = months_after(role.starts, -prior.months)
  grade = grade_named(rules, role.grade)
  var clerk = Clerk { rules, worker, role, grade, step: role.step, wait_ends: began }
  clerk.begin_step(began, clerk.rates()[role.step - 1], :start)
  if prior.months == 0 {
    clerk.slips.push(Slip { source: :prior_service, minutes: prior.minutes })
  }

  ended: Date? = if role.ends is some(last_day) and last_day < on { last_day } else { none }
  timesheets = worker.shifts.group_by(shift => shift.date)
  var months_served = 0, minutes_served = 0
  for today in began.through(ended else on) {
    if months_served < prior.months
        and today == months_after(role.starts, months_served + 1 - prior.months) {
      months_served += 1
      share = prior.minutes * months_served / prior.months - minutes_served
      minutes_served += share
      clerk.slips.push(Slip { source: :prior_service, minutes: share })
    }

    clerk.grant_raises(today)
    for promotion in role.promotions {
      if promotion.date != today { continue }
      clerk.leave_grade(today, :promotion)
      clerk.promote(today, grade_named(rules, promotion.grade), promotion.step)
      clerk.grant_raises(today)
    }

    if role.ends == today { clerk.leave_grade(today, :role_end) }
    if today >= role.starts and timesheets.get(today) is some(shifts) {
      for shift in shifts { clerk.file_shift(shift) }
    }
  }

  status = RoleStatus {
    role: role.name,
    ended,
    current: clerk.history[clerk.history.size - 1],
    next: if ended is none { clerk.next_step(on) } else { none },
    history: clerk.history,
  }

  (status, clerk.cut_off)
}

fn clerks_statuses(rules: Policy, worker: Worker, on: Date) -> List<(RoleStatus, List<HeldBack>)> {
  worker.roles.filter(role => role.starts <= on).map(role => clerks_status(rules, worker, role, on))
}

pub fn clerks_report(rules: Policy, worker: Worker, on: Date) -> List<RoleStatus> {
  clerks_statuses(rules, worker, on).map(((status, _)) => status)
}

// The records as they'll be if the roster is worked after `on`, up to and including `until`.
pub fn with_roster_worked(worker: Worker, on: Date, until: Date) -> Worker {
  var worked = copy worker
  timesheets = worker.shifts.group_by(shift => shift.date)
  var turns = worker.roster.map(line => line.from)
  for today in days_after(on, 1).through(until) {
    for at, line in worker.roster {
      while turns[at] < today { turns[at] = days_after(turns[at], line.every) }
      if turns[at] != today or today > (line.to else today) { continue }

      role = worker.roles.first_where(role => role.name == line.role) else panic("the role exists")
      is_away = worker.unpaid_leave.any(leave => {
        leave.from <= today <= leave.to and (leave.role else role.name) == role.name
      })

      is_booked =
        timesheets.get(today) is some(shifts) and shifts.any(shift => shift.role == role.name)
      if is_away or is_booked or not role.starts <= today <= (role.ends else today) { continue }

      id = "line {at} on {today}/{role.name}"
      worked.shifts.push(Shift {
        id,
        role: role.name,
        date: today,
        minutes: line.minutes,
        grade: line.grade,
      })
    }
  }

  worked
}

// Names the roster in place of a shift that `with_roster_worked` wrote down.
pub fn as_forecast(pay: PayStep) -> PayStep {
  some(:shift(shift)) = pay.earned_by else return pay
  role = shift.id.cut('/').1 else return pay
  PayStep { ..pay, earned_by: :roster(RosteredShift { role, date: shift.date }) }
}

pub fn clerks_forecast(rules: Policy, worker: Worker, on: Date, until: Date) -> Forecast {
  report = clerks_statuses(rules, with_roster_worked(worker, on, until), until)
  var outlook = Forecast { expected: [], held_back: [] }
  for today in days_after(on, 1).through(until) {
    for (status, _) in report {
      for pay in status.history {
        if pay.from != today { continue }
        outlook.expected.push(ExpectedStep {
          worker: worker.id,
          role: status.role,
          pay: as_forecast(pay),
        })
      }
    }
  }

  for (status, cut_off) in report {
    outlook.held_back.append(
      cut_off.filter(held => held.cutoff is some(cutoff) and cutoff.date > on)
    )
    next = status.next else continue
    is_lacking = next.minutes_needed > 0 or next.missing_qualification is not none
    if is_lacking and next.ruled_out_by is none and next.wait_ends is some(end) and end <= until {
      outlook.held_back.push(HeldBack {
        worker: worker.id,
        role: status.role,
        grade: status.current.grade,
        next,
      })
    }
  }

  outlook
}

// The random cases have short steps and few dates, so that events often fall on the same day.

pub fn pick<T: Copy + Owned>(edit rng: random.Rng, choices: [T]) -> T {
  choices[rng.below(choices.size)]
}

pub fn random_policy(edit rng: random.Rng) -> Policy {
  var grades = List<Grade>()
  for name in ["A", "B", "C"] {
    starting_rate = Rate.units(10_000 * (20 + rng.below(4)))
    var raises = List<Raise>(), rate = starting_rate
    for _ in 0..rng.below(5) {
      rate += Rate.units(10_000 * rng.below(3))
      qualification: Text? = if rng.below(5) == 0 { pick(edit rng, ["Cert", "CPR"]) } else { none }
      raises.push(Raise {
        rate,
        months: u32(rng.below(3)),
        hours: u32(rng.below(5)),
        qualification,
      })
    }

    grades.push(Grade { name, starting_rate, raises })
  }

  Policy {
    grades,
    carry_over: rng.below(2) == 0,
    roles_share_hours: rng.below(2) == 0,
    higher_duties: pick(edit rng, HigherDutiesRule.all),
    unpaid_leave: pick(edit rng, [LeaveRule.counts, :pauses, :pauses_after(u32(rng.below(12)))]),
    promotion_increase: Rate.units(10_000 * rng.below(2)),
  }
}

fn random_day(edit rng: random.Rng, from: Date, days: Int) -> Date {
  days_after(from, if rng.below(2) == 0 { rng.below(days) } else { rng.below(days) / 30 * 30 })
}

// A third have an agreed step, which may pay less than the worker gets or need a qualification.
pub fn random_promotion(edit rng: random.Rng, grade: Grade, on: Date) -> Promotion {
  step: Int? = if rng.below(3) == 0 { 1 + rng.below(grade.raises.size + 1) } else { none }
  Promotion { grade: grade.name, date: on, step }
}

fn random_role(edit rng: random.Rng, rules: Policy, name: Str) -> Role {
  grade = pick(edit rng, [0, 0, 1, 2])
  starts = random_day(edit rng, date("2024-01-01"), 70)
  var role = Role { name, grade: rules.grades[grade].name, starts }, latest = starts
  if rng.below(4) == 0 {
    role.step = 1 + rng.below(rules.grades[grade].raises.size + 1)
  }

  if rng.below(3) == 0 {
    role.prior_service = PriorService { months: rng.below(5), minutes: 20 * rng.below(40) }
  }

  for higher in rules.grades[grade + 1..] {
    if rng.below(2) == 0 { continue }
    latest = random_day(edit rng, days_after(latest, 1), 90)
    role.promotions.insert(0, random_promotion(edit rng, higher, latest))
  }

  if rng.below(4) == 0 { role.ends = random_day(edit rng, latest, 100) }
  role
}

pub fn random_worker(edit rng: random.Rng, rules: Policy) -> Worker {
  var worker = Worker { id: "Ann", roles: [] }
  for number in 0..1 + rng.below(3) { worker.roles.push(random_role(edit rng, rules, "r{number}")) }

  for number in 0..rng.below(40) {
    role = pick(edit rng, worker.roles)
    days = if role.ends is some(last_day) {
      time.days_between(role.starts, last_day) + 1
    } else {
      200
    }

    worked = random_day(edit rng, role.starts, days)
    minutes = pick(edit rng, [0, 1, 59, 60, 60, 120])
    grade: Text? = if rng.below(3) == 0 { pick(edit rng, rules.grades).name } else { none }
    worker.shifts.push(Shift { id: "s{number}", role: role.name, date: worked, minutes, grade })
  }

  for _ in 0..rng.below(5) {
    from = random_day(edit rng, date("2023-12-15"), 200)
    role: Text? = if rng.below(2) == 0 { pick(edit rng, worker.roles).name } else { none }
    worker.unpaid_leave.push(Leave { from, to: random_day(edit rng, from, 35), role })
  }

  for _ in 0..rng.below(3) {
    earned = random_day(edit rng, date("2023-11-01"), 250)
    worker.qualifications.push(Qualification {
      name: pick(edit rng, ["Cert", "Cert", "CPR"]),
      earned,
    })
  }

  worker
}

// Half of the reports are for a day when something happens, or the day on either side of it.
pub fn report_day(edit rng: random.Rng, worker: Worker) -> Date {
  if rng.below(2) == 0 { return random_day(edit rng, date("2024-01-01"), 280) }

  var days = worker.qualifications.map(held => held.earned)
  for role in worker.roles {
    days.push(role.ends else role.starts)
    days.append(role.promotions.map(promotion => promotion.date))
  }

  days_after(pick(edit rng, days), rng.below(3) - 1)
}

pub data ForecastCase { rules: Policy, worker: Worker, on: Date, until: Date }

pub fn random_forecast_case(seed: u64) -> ForecastCase {
  var rng = random.new(seed)
  rules = random_policy(edit rng)
  var worker = random_worker(edit rng, rules)

  // With fewer recorded shifts, more is left to the roster.
  if rng.below(2) == 0 { worker.shifts.truncate(rng.below(8)) }
  for _ in 0..rng.below(5) {
    from = random_day(edit rng, date("2023-12-01"), 200)
    worker.roster.push(RosterLine {
      role: pick(edit rng, worker.roles).name,
      from,
      to: if rng.below(3) == 0 { random_day(edit rng, from, 150) } else { none },
      every: pick(edit rng, [1, 2, 7, 14, 30, 30]),
      minutes: pick(edit rng, [0, 1, 20, 59, 60, 120]),
      grade: if rng.below(3) == 0 { pick(edit rng, rules.grades).name } else { none },
    })
  }

  days = [report_day(edit rng, worker), report_day(edit rng, worker)].sorted()
  until = if days[0] < days[1] { days[1] } else { days_after(days[0], 1) }
  ForecastCase { rules, worker, on: days[0], until }
}

fn compare(seed: u64) {
  var rng = random.new(seed)
  rules = random_policy(edit rng)
  worker = random_worker(edit rng, rules)
  on = report_day(edit rng, worker)
  expect replay(rules, worker, on) == clerks_report(rules, worker, on)
}

test "a replay agrees with a clerk who goes day by day" (seed: u64) { compare(seed) }

test "the same, on a fixed set of cases" { compare(u64(each(0..5000))) }

test "any shift is refused if it's negative or longer than a day, and otherwise counts" (
  seed: u64,
) {
  var rng = random.new(seed)
  rules = random_policy(edit rng)
  var worker = random_worker(edit rng, rules)
  on = report_day(edit rng, worker)
  if worker.shifts.is_empty() { return }

  at = rng.below(worker.shifts.size)
  minutes = each(-1, 0, 1440, 1441, rng.below(3000), Int(u32.max_value()), 1 << 32)
  worker.shifts[at].minutes = minutes
  if minutes > 24 * 60 {
    expect replay(rules, worker, on) fails :shift_too_long(id) and id == worker.shifts[at].id
  } else if minutes < 0 {
    expect replay(rules, worker, on) fails :negative_shift(id) and id == worker.shifts[at].id
  } else {
    expect replay(rules, worker, on) == clerks_report(rules, worker, on)
  }
}

fn compare_forecasts(seed: u64) -> Forecast {
  ForecastCase { rules, worker, on, until } = random_forecast_case(seed)
  expected = clerks_forecast(rules, worker, on, until)
  expect forecast(rules, worker, on, until) == expected
  expected
}

test "a forecast agrees with the clerk" (seed: u64) { _ = compare_forecasts(seed) }

test "the same, on a fixed set that has each kind of line" {
  set_time_limit(120s)
  forecasts = List.filled_by(5000, seed => compare_forecasts(u64(seed)))
  steps = forecasts.flat_map(outlook => outlook.expected)
  for reason in Reason.all { expect steps.count(step => step.pay.reason == reason) > 100 }
  expect steps.count(step => step.pay.earned_by is some(:roster(by)) and by.role == step.role) > 100
  expect steps.count(step => step.pay.earned_by is some(:roster(by)) and by.role != step.role) > 100

  held_back = forecasts.flat_map(outlook => outlook.held_back)
  expect held_back.count(held => held.next.minutes_needed > 0) > 100
  expect held_back.count(held => held.next.minutes_needed == 0) > 100
  for kind in CutoffKind.all {
    expect held_back.count(held => held.cutoff?.kind == kind) > 100
  }
}
