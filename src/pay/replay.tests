import ./fixtures { date, long_work, promotion, role, sample_policy, shift, worker }
import ./policy { LeaveRule, Raise }
import ./records { Leave, PriorService, Qualification, Role, Shift }
import ./status { Cutoff }

fn status_on(on: Str, ann: Worker, rules: Policy = sample_policy()) -> RoleStatus {
  replay(rules, ann, date(on))[0]
}

fn steady_worker() -> Worker {
  worker(
    [role("day")],
    long_work("third", "day", "2024-11-01", 30)
      + long_work("first", "day", "2024-02-01", 60)
      + long_work("second", "day", "2024-06-01", 50),
  )
}

test "a role reports its step, the shift that earned it and the hours still needed" {
  report = status_on("2025-03-01", steady_worker())
  expect report.current == PayStep {
    from: date("2025-01-01"),
    grade: "A",
    step: 2,
    rate: 22,
    reason: :raise,
    earned_by: :shift(EarningShift { id: "second 2", date: date("2024-06-01") }),
    carried_minutes: 40 * 60,
  }

  expect report.next == NextStep {
    step: 3,
    rate: 24,
    minutes_counted: 40 * 60,
    minutes_needed: 60 * 60,
    wait_ends: date("2026-01-01"),
    missing_qualification: none,
    due: none,
    ruled_out_by: none,
  }

  expect report.history.map(pay => pay.reason) == [:start, :raise]
}

test "a report counts its own day's shifts, and no later ones" {
  expect replay(sample_policy(), steady_worker(), date("2023-12-31")).is_empty()
  expect status_on("2024-05-31", steady_worker()).next?.minutes_needed == 40 * 60
  expect status_on("2024-05-31", steady_worker()).next?.due is none
  expect status_on("2024-06-01", steady_worker()).next?.minutes_needed == 0
  expect status_on("2024-06-01", steady_worker()).next?.due == date("2025-01-01")
}

test "booked leave moves the day that a raise is due" {
  var ann = steady_worker()
  ann.unpaid_leave = [Leave { from: date("2024-12-01"), to: date("2024-12-10") }]
  expect status_on("2024-06-01", ann).next?.due == date("2025-01-11")
}

test "a qualification is missing until the day that it's earned" {
  var rules = sample_policy(), ann = steady_worker()
  rules.grades[0].raises[0].qualification = "Cert"
  ann.qualifications = [Qualification { name: "Cert", earned: date("2025-04-01") }]
  expect status_on("2025-03-31", ann, rules).next?.missing_qualification == "Cert"
  expect status_on("2025-03-31", ann, rules).next?.due is none
  expect status_on("2025-04-01", ann, rules).current.step == 2
}

test "a role earns nothing after its last day" {
  var ann = steady_worker()
  ann.roles[0].ends = date("2024-12-31")
  last_day = status_on("2024-12-31", ann)
  expect last_day.ended is none
    and last_day.next?.minutes_needed == 0
    and last_day.next?.due is none
  later = status_on("2026-01-01", ann)
  expect later.ended == date("2024-12-31") and later.current.step == 1 and later.next is none
}

test "the end of the calendar rules out a raise only for a role that ends" {
  var rules = sample_policy(), ann = worker([role("day")])
  has_endless_wait = each(true, false)
  if has_endless_wait { rules.grades[0].raises[0].months = 100_000 }
  on = if has_endless_wait { "2024-06-01" } else { "9999-12-31" }
  expect status_on(on, ann, rules).next is some(next) and next.ruled_out_by is none

  ann.roles[0].ends = date("9999-12-31")
  expect status_on(on, ann, rules).next?.ruled_out_by
    == Cutoff { kind: :role_end, date: date("9999-12-31") }
}

test "a wait with no end is later than any promotion" {
  var rules = sample_policy(), ann = worker([role("day")])
  rules.grades[0].raises[0].months = 100_000
  ann.roles[0].promotions = [promotion("B", "9999-12-31")]
  expect status_on("2024-06-01", ann, rules).next?.ruled_out_by
    == Cutoff { kind: :promotion, date: date("9999-12-31") }
}

test "the top of a grade has no next step, even on the calendar's last day" {
  report = status_on("9999-12-31", worker([Role { ..role("day"), step: 3 }]))
  expect report.current.rate == 24 and report.next is none and report.ended is none
}

// The claims say nothing about a replay that panics or refuses valid records.
test "the largest and smallest dates and amounts are replayed" {
  most = u32.max_value()
  var rules = sample_policy()
  rules.carry_over = each(true, false)
  rules.unpaid_leave = each(LeaveRule.pauses, :pauses_after(most))
  rules.promotion_increase = Rate.units(Int.max_value())
  raise = Raise {
    rate: Rate.units(Int.max_value()),
    months: each(0, 1, most),
    hours: each(0, most),
  }

  rules.grades[0].raises = [raise, raise]

  starts = each("0000-01-02", "9999-12-30")
  var ann = worker([role("day", starts: starts)])
  ann.roles[0].prior_service = PriorService { months: u32(date(starts).year * 12), minutes: most }
  if each(true, false) { ann.roles[0].promotions = [promotion("B", "9999-12-31")] }
  ann.unpaid_leave = [Leave { from: date("0000-01-01"), to: date("9999-12-31") }]
  for on in [starts, "9999-12-31"] {
    ann.shifts.push(Shift { id: on, role: "day", date: date(on), minutes: 1440 })
  }

  report = status_on("9999-12-31", ann, rules)
  expect report.history[0].from == date(starts)
  expect report.current.grade == if ann.roles[0].promotions.is_empty() { "A" } else { "B" }
}

fn steps_of(report: RoleStatus) -> List<Text> {
  report.history.map(pay => "{pay.from} {pay.grade}{pay.step} {pay.reason.name}")
}

test "a promotion starts the wait and the hours again" {
  var ann = steady_worker()
  ann.roles[0].promotions = [promotion("B", "2024-11-01")]
  expect status_on("2024-10-31", ann).current.grade == "A"
  expect status_on("2024-10-31", ann).next?.due is none

  report = status_on("2025-03-01", ann)
  expect steps_of(report) == ["2024-01-01 A1 start", "2024-11-01 B1 promotion"]
  expect report.next?.minutes_counted == 30 * 60 and report.next?.wait_ends == date("2025-11-01")
}

test "a raise that's due on the day of a promotion counts toward its placement" {
  var ann = steady_worker()
  ann.roles[0].promotions = [promotion("B", "2025-01-01")]
  expect steps_of(status_on("2025-01-01", ann))
    == ["2024-01-01 A1 start", "2025-01-01 A2 raise", "2025-01-01 B2 promotion"]
}

test "a worker who is paid more than the new grade's top step keeps their rate" {
  ann = worker([Role { ..role("day", "B"), step: 4, promotions: [promotion("C", "2024-06-01")] }])
  report = status_on("2025-01-01", ann)
  expect report.current.grade == "C" and report.current.step == 2 and report.current.rate == 27
  expect report.next is none
}

test "a rate that's kept on an agreed step lasts through raises, and places the next promotion" {
  var ann = worker([Role { ..role("day"), step: 3 }], long_work("s", "day", "2024-07-01", 100))
  ann.roles[0].promotions = [promotion("B", "2024-06-01", step: 1), promotion("C", "2025-07-01")]
  report = status_on("2025-07-01", ann)
  expect steps_of(report)[1..]
    == ["2024-06-01 B1 promotion", "2025-06-01 B2 raise", "2025-07-01 C2 promotion"]
  expect report.history.map(pay => pay.rate) == [24, 24, 24, 26]
}

test "a role's starting step needs no qualification, then or for the raises after it" {
  var rules = sample_policy(), ann = steady_worker()
  rules.grades[0].raises[0].qualification = "Cert"
  ann.roles[0].step = 2
  expect steps_of(status_on("2025-01-01", ann, rules))
    == ["2024-01-01 A2 start", "2025-01-01 A3 raise"]
}

// The next three show what leave can do to a later step, which is a limit in README.md.

fn with_a_day_off(ann: Worker, on: Str) -> Worker {
  Worker { ..ann, unpaid_leave: [Leave { from: date(on), to: date(on) }] }
}

test "a step that leave moves into the next month can move the one after it further" {
  var rules = sample_policy()
  rules.grades[0].raises[1].months = 6
  ann = worker([role("day", starts: "2022-02-28")], long_work("s", "day", "2022-03-01", 200))
  expect steps_of(status_on("2024-01-01", ann, rules))[1..]
    == ["2023-02-28 A2 raise", "2023-08-28 A3 raise"]
  expect steps_of(status_on("2024-01-01", with_a_day_off(ann, "2022-06-01"), rules))[1..]
    == ["2023-03-01 A2 raise", "2023-09-01 A3 raise"]
}

test "a step that leave moves into the next month can bring the one after it forward" {
  var rules = sample_policy()
  for edit raise in rules.grades[0].raises { raise.months = 6 }
  var ann = worker([role("day", starts: "2025-02-28")], long_work("s", "day", "2025-03-01", 200))
  ann.unpaid_leave = [Leave { from: date("2025-08-28"), to: date("2025-08-30") }]
  expect steps_of(status_on("2027-01-01", ann, rules))[1..]
    == ["2025-08-28 A2 raise", "2026-03-03 A3 raise"]

  ann.unpaid_leave.push(Leave { from: date("2025-06-02"), to: date("2025-06-02") })
  expect steps_of(status_on("2027-01-01", ann, rules))[1..]
    == ["2025-09-01 A2 raise", "2026-03-01 A3 raise"]
}

test "without carry-over, the shifts worked while leave holds a step back are dropped" {
  rules = Policy { ..sample_policy(), carry_over: false }
  ann = worker(
    [role("day")],
    long_work("first year", "day", "2024-02-01", 100)
      + [shift("anniversary", "day", "2025-01-01", 8)]
      + long_work("second year", "day", "2025-02-01", 92)
      + [shift("much later", "day", "2026-06-30", 8)],
  )

  expect steps_of(status_on("2027-01-01", ann, rules))[1..]
    == ["2025-01-01 A2 raise", "2026-01-01 A3 raise"]

  delayed = status_on("2027-01-01", with_a_day_off(ann, "2024-06-01"), rules)
  expect steps_of(delayed)[1..] == ["2025-01-02 A2 raise", "2026-07-01 A3 raise"]
  expect delayed.history[1].dropped_minutes == 8 * 60
}
