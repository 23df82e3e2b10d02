// A payroll clerk who goes through the calendar one day at a time, as a model of `replay` and
// `forecast`. The clerk shares only the input and output types with the library, and has to stay
// that way.

import time { Date }
import ../fixtures { days_after, months_after }
import ../forecast { ExpectedStep, Forecast, HeldBack }
import ../policy { Policy, Raise, Rate }
import ../records { PriorService, Role, Shift, Worker }
import ../status {
  Cutoff, CutoffKind, EarningShift, NextStep, PayStep, Reason, RoleStatus, RosteredShift, Source,
  Withheld,
}

data Slip { source: Source, minutes: Int }

data Clerk {
  rules: Policy,
  worker: Worker,
  role: Role,
  grade: Int,
  step: Int,
  wait_ends: Date,
  slips: List<Slip> = [],             // the minutes toward the next step, oldest first
  set_aside: List<(Int, Slip)> = [],  // higher duties, with their grade
  history: List<PayStep> = [],
  cut_off: List<HeldBack> = [],  // the raises that were overdue when the role left a grade
}

fn grade_named(rules: Policy, name: Str) -> Int {
  rules.grades.find_where(grade => grade.name == name) else panic("the grade exists")
}

fn grade_on(rules: Policy, role: Role, today: Date) -> Int {
  var grade = grade_named(rules, role.grade)
  for promotion in role.promotions {
    if promotion.date <= today { grade = max(grade, grade_named(rules, promotion.grade)) }
  }

  grade
}

fn Clerk.rates(self) -> List<Rate> {
  grade = @rules.grades[@grade]
  [grade.starting_rate] + grade.raises.map(raise => raise.rate)
}

fn Clerk.rate(self) -> Rate { @history[@history.size - 1].rate }

fn Clerk.next_raise(self) -> Raise? { @rules.grades[@grade].raises.get(@step - 1) }

fn Clerk.is_away(self, today: Date) -> Bool {
  today >= @role.starts and @worker.unpaid_leave.any(leave => {
    leave.from <= today <= leave.to and (leave.role is none or leave.role == @role.name)
  })
}

fn Clerk.is_paused(self, today: Date) -> Bool {
  match @rules.unpaid_leave {
    :counts => false
    :pauses => @is_away(today)
    :pauses_after(days) => every back in 0..=Int(days) { @is_away(days_after(today, -back)) }
  }
}

fn Clerk.lacks(self, raise: Raise, today: Date) -> Text? {
  name = try raise.qualification
  if @worker.qualifications.any(held => held.name == name and held.earned <= today) { return none }
  name
}

// Months of prior service are counted back from the role's first day, and so are waits that begin
// with one of them.
fn Clerk.months_on(self, today: Date, months: Int) -> Date {
  for back in 1..=(@role.prior_service?.months else 0) {
    if months_after(@role.starts, -back) == today {
      return months_after(@role.starts, months - back)
    }
  }

  months_after(today, months)
}

// Writes down the step that begins today, and counts off the wait for the next one.
fn Clerk.begin_step(edit self, today: Date, rate: Rate, reason: Reason) {
  from = if today < @role.starts { @role.starts } else { today }
  @history.push(PayStep { from, grade: @rules.grades[@grade].name, step: @step, rate, reason })
  raise = @next_raise() else return
  var days_left = time.days_between(today, @months_on(today, raise.months))
  @wait_ends = today
  while days_left > 0 {
    if not @is_paused(@wait_ends) { days_left -= 1 }
    @wait_ends = days_after(@wait_ends, 1)
  }
}

fn Clerk.grant_raises(edit self, today: Date) {
  while @next_raise() is some(raise) {
    var owed = Int(raise.hours) * 60, earned_by: Source? = none
    if today < @wait_ends or @slips.sum(slip => slip.minutes) < owed { return }
    if @lacks(raise, today) is not none { return }

    for edit slip in @slips {
      spent = min(owed, slip.minutes)
      if spent > 0 { earned_by = slip.source }
      slip.minutes -= spent
      owed -= spent
    }

    left_over = @slips.sum(slip => slip.minutes)
    if not @rules.carry_over { @slips.clear() }
    @step += 1
    @begin_step(today, max(raise.rate, @rate()), :raise)
    edit granted = @history[@history.size - 1]
    granted.earned_by = earned_by
    if @rules.carry_over {
      granted.carried_minutes = left_over
    } else {
      granted.dropped_minutes = left_over
    }
  }
}

fn Clerk.promote(edit self, today: Date, grade: Int, agreed_step: Int?) {
  old_rate = @rate()
  @grade = grade
  rates = @rates()
  enough = rates.find_where(rate => rate >= old_rate + @rules.promotion_increase)
  aim = agreed_step else (if enough is some(at) { at + 1 } else { rates.size })
  var withheld: Withheld? = none
  @step = 1
  while @step < aim and @next_raise() is some(raise) {
    if @lacks(raise, today) is some(qualification) {
      withheld = Withheld { step: aim, qualification }
      break
    }

    @step += 1
  }

  @slips = @set_aside.filter(aside => aside.0 == grade).map(aside => aside.1)
  @begin_step(today, max(old_rate, rates[@step - 1]), :promotion)
  @history[@history.size - 1].withheld = withheld
}

fn Clerk.file_shift(edit self, shift: Shift) {
  is_own = shift.role == @role.name
  if not is_own and not @rules.roles_share_hours { return }

  role = @worker.roles.first_where(role => role.name == shift.role) else panic("the role exists")
  held = grade_on(@rules, role, shift.date)
  worked = if shift.grade is some(name) { grade_named(@rules, name) } else { held }
  grades: List<Int> = match @rules.higher_duties {
    _ if worked <= held => [held]
    :own_grade => [held]
    :higher_grade => [worked]
    :both_grades => [held, worked]
  }

  slip = Slip {
    source: :shift(EarningShift { id: shift.id, date: shift.date }),
    minutes: shift.minutes,
  }

  for grade in grades {
    if grade == @grade { @slips.push(slip) } else if is_own { @set_aside.push((grade, slip)) }
  }
}

fn Clerk.cutoff_between(self, today: Date, due: Date) -> Cutoff? {
  promotions = @role.promotions.map(promotion => promotion.date).filter(day => today < day < due)
  if promotions.min() is some(first) { return Cutoff { kind: :promotion, date: first } }
  last_day = try @role.ends
  if last_day < due { Cutoff { kind: :role_end, date: last_day } } else { none }
}

fn Clerk.next_step(self, today: Date) -> NextStep? {
  raise = try @next_raise()
  minutes_counted = @slips.sum(slip => slip.minutes)
  minutes_needed = max(0, Int(raise.hours) * 60 - minutes_counted)
  missing_qualification = @lacks(raise, today)
  due = if @wait_ends > today { @wait_ends } else { days_after(today, 1) }
  ruled_out_by = @cutoff_between(today, due)
  is_ready = minutes_needed == 0 and missing_qualification is none and ruled_out_by is none
  NextStep {
    step: @step + 1,
    rate: max(raise.rate, @rate()),
    minutes_counted,
    minutes_needed,
    wait_ends: @wait_ends,
    missing_qualification,
    due: if is_ready { due } else { none },
    ruled_out_by,
  }
}

// The clerk does this after the day's raises, and before filing its shifts.
fn Clerk.leave_grade(edit self, today: Date, kind: CutoffKind) {
  next = @next_step(today) else return
  if today < @wait_ends { return }
  @cut_off.push(HeldBack {
    worker: @worker.id,
    role: @role.name,
    grade: @rules.grades[@grade].name,
    next: NextStep { ..next, ruled_out_by: none },
    cutoff: Cutoff { kind, date: today },
  })
}

// Returns the role's status, and the raises that were cut off.
fn clerks_status(
  rules: Policy,
  worker: Worker,
  role: Role,
  on: Date,
) -> (RoleStatus, List<HeldBack>) {
  prior = role.prior_service else PriorService { months: 0, minutes: 0 }
  began = months_after(role.starts, -prior.months)
  grade = grade_named(rules, role.grade)
  var clerk = Clerk { rules, worker, role, grade, step: role.step, wait_ends: began }
  clerk.begin_step(began, clerk.rates()[role.step - 1], :start)
  if prior.months == 0 {
    clerk.slips.push(Slip { source: :prior_service, minutes: prior.minutes })
  }

  ended: Date? = if role.ends is some(last_day) and last_day < on { last_day } else { none }
  timesheets = worker.shifts.group_by(shift => shift.date)
  var months_served = 0, minutes_served = 0
  for today in began.through(ended else on) {
    if months_served < prior.months
        and today == months_after(role.starts, months_served + 1 - prior.months) {
      months_served += 1
      share = prior.minutes * months_served / prior.months - minutes_served
      minutes_served += share
      clerk.slips.push(Slip { source: :prior_service, minutes: share })
    }

    clerk.grant_raises(today)
    for promotion in role.promotions {
      if promotion.date != today { continue }
      clerk.leave_grade(today, :promotion)
      clerk.promote(today, grade_named(rules, promotion.grade), promotion.step)
      clerk.grant_raises(today)
    }

    if role.ends == today { clerk.leave_grade(today, :role_end) }
    if today >= role.starts and timesheets.get(today) is some(shifts) {
      for shift in shifts { clerk.file_shift(shift) }
    }
  }

  status = RoleStatus {
    role: role.name,
    ended,
    current: clerk.history[clerk.history.size - 1],
    next: if ended is none { clerk.next_step(on) } else { none },
    history: clerk.history,
  }

  (status, clerk.cut_off)
}

fn clerks_statuses(rules: Policy, worker: Worker, on: Date) -> List<(RoleStatus, List<HeldBack>)> {
  worker.roles.filter(role => role.starts <= on).map(role => clerks_status(rules, worker, role, on))
}

pub fn clerks_report(rules: Policy, worker: Worker, on: Date) -> List<RoleStatus> {
  clerks_statuses(rules, worker, on).map(((status, _)) => status)
}

// The records as they'll be if the roster is worked after `on`, up to and including `until`.
pub fn with_roster_worked(worker: Worker, on: Date, until: Date) -> Worker {
  var worked = copy worker
  timesheets = worker.shifts.group_by(shift => shift.date)
  var turns = worker.roster.map(line => line.from)
  for today in days_after(on, 1).through(until) {
    for at, line in worker.roster {
      while turns[at] < today { turns[at] = days_after(turns[at], line.every) }
      if turns[at] != today or today > (line.to else today) { continue }

      role = worker.roles.first_where(role => role.name == line.role) else panic("the role exists")
      is_away = worker.unpaid_leave.any(leave => {
        leave.from <= today <= leave.to and (leave.role else role.name) == role.name
      })

      is_booked =
        timesheets.get(today) is some(shifts) and shifts.any(shift => shift.role == role.name)
      if is_away or is_booked or not role.starts <= today <= (role.ends else today) { continue }

      id = "line {at} on {today}/{role.name}"
      worked.shifts.push(Shift {
        id,
        role: role.name,
        date: today,
        minutes: line.minutes,
        grade: line.grade,
      })
    }
  }

  worked
}

// Names the roster in place of a shift that `with_roster_worked` wrote down.
pub fn as_forecast(pay: PayStep) -> PayStep {
  some(:shift(shift)) = pay.earned_by else return pay
  role = shift.id.cut('/').1 else return pay
  PayStep { ..pay, earned_by: :roster(RosteredShift { role, date: shift.date }) }
}

pub fn clerks_forecast(rules: Policy, worker: Worker, on: Date, until: Date) -> Forecast {
  report = clerks_statuses(rules, with_roster_worked(worker, on, until), until)
  var forecast = Forecast { expected: [], held_back: [] }
  for today in days_after(on, 1).through(until) {
    for (status, _) in report {
      for pay in status.history {
        if pay.from != today { continue }
        forecast.expected.push(ExpectedStep {
          worker: worker.id,
          role: status.role,
          pay: as_forecast(pay),
        })
      }
    }
  }

  for (status, cut_off) in report {
    forecast.held_back.append(
      cut_off.filter(held => held.cutoff is some(cutoff) and cutoff.date > on)
    )
    next = status.next else continue
    is_lacking = next.minutes_needed > 0 or next.missing_qualification is not none
    if is_lacking and next.ruled_out_by is none and next.wait_ends is some(end) and end <= until {
      forecast.held_back.push(HeldBack {
        worker: worker.id,
        role: status.role,
        grade: status.current.grade,
        next,
      })
    }
  }

  forecast
}
