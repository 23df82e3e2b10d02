// Draws policies and workers at random. They have short steps and few dates, so that events often
// fall on the same day.

import random
import time { Date }
import ../fixtures { date, days_after }
import ../policy { Grade, HigherDutiesRule, LeaveRule, Policy, Raise, Rate }
import ../records { Leave, PriorService, Promotion, Qualification, Role, RosterLine, Shift, Worker }

pub fn pick<T: Copy + Owned>(edit rng: random.Rng, choices: [T]) -> T {
  choices[rng.below(choices.size)]
}

pub fn random_policy(edit rng: random.Rng) -> Policy {
  var grades = List<Grade>()
  for name in ["A", "B", "C"] {
    starting_rate = Rate.units(10_000 * (20 + rng.below(4)))
    var raises = List<Raise>(), rate = starting_rate
    for _ in 0..rng.below(5) {
      rate += Rate.units(10_000 * rng.below(3))
      qualification: Text? = if rng.below(5) == 0 { pick(edit rng, ["Cert", "CPR"]) } else { none }
      raises.push(Raise {
        rate,
        months: u32(rng.below(3)),
        hours: u32(rng.below(5)),
        qualification,
      })
    }

    grades.push(Grade { name, starting_rate, raises })
  }

  Policy {
    grades,
    carry_over: rng.below(2) == 0,
    roles_share_hours: rng.below(2) == 0,
    higher_duties: pick(edit rng, HigherDutiesRule.all),
    unpaid_leave: pick(edit rng, [LeaveRule.counts, :pauses, :pauses_after(u32(rng.below(12)))]),
    promotion_increase: Rate.units(10_000 * rng.below(2)),
  }
}

fn random_day(edit rng: random.Rng, from: Date, days: Int) -> Date {
  days_after(from, if rng.below(2) == 0 { rng.below(days) } else { rng.below(days) / 30 * 30 })
}

// A third have an agreed step, which may pay less than the worker gets or need a qualification.
pub fn random_promotion(edit rng: random.Rng, grade: Grade, on: Date) -> Promotion {
  step: Int? = if rng.below(3) == 0 { 1 + rng.below(grade.raises.size + 1) } else { none }
  Promotion { grade: grade.name, date: on, step }
}

fn random_role(edit rng: random.Rng, rules: Policy, name: Str) -> Role {
  grade = pick(edit rng, [0, 0, 1, 2])
  starts = random_day(edit rng, date("2024-01-01"), 70)
  var role = Role { name, grade: rules.grades[grade].name, starts }, latest = starts
  if rng.below(4) == 0 {
    role.step = 1 + rng.below(rules.grades[grade].raises.size + 1)
  }

  if rng.below(3) == 0 {
    role.prior_service = PriorService { months: rng.below(5), minutes: 20 * rng.below(40) }
  }

  for higher in rules.grades[grade + 1..] {
    if rng.below(2) == 0 { continue }
    latest = random_day(edit rng, days_after(latest, 1), 90)
    role.promotions.insert(0, random_promotion(edit rng, higher, latest))
  }

  if rng.below(4) == 0 { role.ends = random_day(edit rng, latest, 100) }
  role
}

pub fn random_worker(edit rng: random.Rng, rules: Policy) -> Worker {
  var worker = Worker { id: "Ann", roles: [] }
  for number in 0..1 + rng.below(3) { worker.roles.push(random_role(edit rng, rules, "r{number}")) }

  for number in 0..rng.below(40) {
    role = pick(edit rng, worker.roles)
    days = if role.ends is some(last_day) {
      time.days_between(role.starts, last_day) + 1
    } else {
      200
    }

    worked = random_day(edit rng, role.starts, days)
    minutes = pick(edit rng, [0, 1, 59, 60, 60, 120])
    grade: Text? = if rng.below(3) == 0 { pick(edit rng, rules.grades).name } else { none }
    worker.shifts.push(Shift { id: "s{number}", role: role.name, date: worked, minutes, grade })
  }

  for _ in 0..rng.below(5) {
    from = random_day(edit rng, date("2023-12-15"), 200)
    role: Text? = if rng.below(2) == 0 { pick(edit rng, worker.roles).name } else { none }
    worker.unpaid_leave.push(Leave { from, to: random_day(edit rng, from, 35), role })
  }

  for _ in 0..rng.below(3) {
    earned = random_day(edit rng, date("2023-11-01"), 250)
    worker.qualifications.push(Qualification {
      name: pick(edit rng, ["Cert", "Cert", "CPR"]),
      earned,
    })
  }

  worker
}

// Half of the reports are for a day when something happens, or the day on either side of it.
pub fn report_day(edit rng: random.Rng, worker: Worker) -> Date {
  if rng.below(2) == 0 { return random_day(edit rng, date("2024-01-01"), 280) }

  var days = worker.qualifications.map(held => held.earned)
  for role in worker.roles {
    days.push(role.ends else role.starts)
    days.append(role.promotions.map(promotion => promotion.date))
  }

  days_after(pick(edit rng, days), rng.below(3) - 1)
}

pub data ForecastCase { rules: Policy, worker: Worker, on: Date, until: Date }

pub fn random_forecast_case(seed: u64) -> ForecastCase {
  var rng = random.new(seed)
  rules = random_policy(edit rng)
  var worker = random_worker(edit rng, rules)

  // With fewer recorded shifts, more is left to the roster.
  if rng.below(2) == 0 { worker.shifts.truncate(rng.below(8)) }
  for _ in 0..rng.below(5) {
    from = random_day(edit rng, date("2023-12-01"), 200)
    worker.roster.push(RosterLine {
      role: pick(edit rng, worker.roles).name,
      from,
      to: if rng.below(3) == 0 { random_day(edit rng, from, 150) } else { none },
      every: pick(edit rng, [1, 2, 7, 14, 30, 30]),
      minutes: pick(edit rng, [0, 1, 20, 59, 60, 120]),
      grade: if rng.below(3) == 0 { pick(edit rng, rules.grades).name } else { none },
    })
  }

  days = [report_day(edit rng, worker), report_day(edit rng, worker)].sorted()
  until = if days[0] < days[1] { days[1] } else { days_after(days[0], 1) }
  ForecastCase { rules, worker, on: days[0], until }
}
