import ./fixtures { date, promotion, role, roster_line, sample_policy, shift, worker }
import ./records { Leave, PriorService, Role, RosterLine }
import ./status { EarningShift, RosteredShift, Source }

// Ann's wait ends on 2025-01-01, and a day on this line is a fifth of a step's hours.
fn daily(role_name: Str = "day") -> RosterLine { roster_line(role_name, "2024-01-01", 1, 20 * 60) }

fn rostered(take lines: List<RosterLine>) -> Worker {
  Worker { ..worker([role("day"), role("night")]), roster: lines }
}

fn march(ann: Worker, rules: Policy = sample_policy()) -> Forecast {
  forecast(rules, ann, date("2025-02-28"), date("2025-03-31"))
}

fn steps_of(answer: Forecast) -> List<Text> {
  answer.expected.map(step => "{step.pay.from} {step.role} {step.pay.grade}{step.pay.step}")
}

test "only the rostered shifts after the report's day count" {
  answer = march(rostered([daily()]))
  expect steps_of(answer) == ["2025-03-06 day A2"]
  expect answer.expected[0].pay.earned_by
    == :roster(RosteredShift { role: "day", date: date("2025-03-05") })
  expect answer.held_back.map(held => held.role) == ["night"]
}

test "a line's last day can have a shift" {
  expect steps_of(march(rostered([RosterLine { ..daily(), to: date("2025-03-05") }])))
    == ["2025-03-06 day A2"]
  short = march(rostered([RosterLine { ..daily(), to: date("2025-03-04") }]))
  expect short.expected.is_empty() and short.held_back[0].next.minutes_needed == 20 * 60
}

test "a shift is skipped for its own role's leave, whatever the policy says, and not another's" {
  rules = Policy { ..sample_policy(), unpaid_leave: each(:counts, :pauses, :pauses_after(14)) }
  var ann = rostered([daily()])
  away = Leave { from: date("2025-03-02"), to: date("2025-03-03") }
  ann.unpaid_leave = [each(away, Leave { ..away, role: "day" })]
  expect steps_of(march(ann, rules)) == ["2025-03-08 day A2"]
  ann.unpaid_leave = [Leave { ..away, role: "night" }]
  expect steps_of(march(ann, rules)) == ["2025-03-06 day A2"]
}

test "a shift is skipped for its own role's recorded one, and not another's" {
  var ann = rostered([daily()])
  ann.shifts = [shift("s", "day", "2025-03-01", 0)]
  expect steps_of(march(ann)) == ["2025-03-07 day A2"]
  ann.shifts[0].role = "night"
  expect steps_of(march(ann)) == ["2025-03-06 day A2"]
}

test "two lines for one role both count on one day" {
  expect steps_of(march(rostered([daily(), daily()]))) == ["2025-03-04 day A2"]
}

test "a day's rostered shifts follow its recorded ones, in the order of their lines" {
  rules = Policy { ..sample_policy(), roles_share_hours: true }
  third = date("2025-03-03")

  // Two days give 80 hours, so the first shift of the third completes the step.
  (first, second) = each(("day", "night"), ("night", "day"))
  var ann = rostered([daily(first), daily(second)])
  expect march(ann, rules).expected[0].pay.earned_by
    == :roster(RosteredShift { role: first, date: third })
  ann.shifts = [shift("s", second, "2025-03-03", 20)]
  expect march(ann, rules).expected[0].pay.earned_by
    == :shift(EarningShift { id: "s", date: third })
}

test "steps are in order of date, then of the roles, then of a role's history" {
  veteran = Role {
    ..role("night", starts: "2025-03-31"),
    prior_service: PriorService { months: 12, minutes: 6000 },
  }

  ann = worker([
    veteran,
    Role {
      ..role("day"),
      promotions: [promotion("B", "2025-03-01"), promotion("C", "2025-03-31")],
    },
    role("already", starts: "2025-02-28"),
    role("too late", starts: "2025-04-01"),
  ])

  expect steps_of(march(ann))
    == ["2025-03-01 day B1", "2025-03-31 night A1", "2025-03-31 night A2", "2025-03-31 day C1"]
}

test "a forecast ends 1 to 3,660 days after the report's day" {
  on = date("2025-05-31")
  ann = rostered([daily()])
  too_near_or_far = date(each("2025-05-30", "2025-05-31", "2035-06-09"))
  expect forecast(sample_policy(), ann, on, too_near_or_far) fails OutOfRange {}
  expect forecast(sample_policy(), ann, on, date("2025-06-01")).expected.size == 0
  expect forecast(sample_policy(), ann, on, date("2035-06-08")).expected.size == 2
}

test "a forecast refuses the records that a report does" {
  expect march(rostered([daily(), daily("camp")])) fails :bad_roster_line(2, :unknown_role("camp"))
  expect march(worker([role("day", "Z")])) fails :unknown_grade("Z")
}

test "a roster can begin and end with the calendar" {
  var ann = worker([role("day", starts: "0000-01-01")])
  ann.roster = [roster_line("day", "0000-01-01", 1, 1440)]
  first = forecast(sample_policy(), ann, date("0000-01-01"), date("0001-01-01"))
  expect steps_of(first) == ["0001-01-01 day A2"]
  last = forecast(sample_policy(), ann, date("9999-12-25"), date("9999-12-31"))
  expect steps_of(last) == ["9999-12-31 day A2"]

  ann.roster[0].every = Int.max_value()
  never_again = forecast(sample_policy(), ann, date("9999-12-25"), date("9999-12-31"))
  expect never_again.held_back[0].next.minutes_counted == 0
}

test "a promotion on a role's last day can cut off one raise, and the role's end another" {
  var rules = sample_policy()
  rules.grades[1].raises[0].months = 0
  last_day = "2025-03-10"
  ann = worker([
    Role { ..role("day"), ends: date(last_day), promotions: [promotion("B", last_day)] },
    role("night"),
  ])

  lines = march(ann, rules).held_back.map(held => {
    "{held.role} {held.grade}{held.next.step} {held.cutoff?.kind.name else "open"}"
  })

  expect lines == ["day A2 promotion", "day B2 role_end", "night A2 open"]
}

test "a role can end on the calendar's first day, and be held back on its last" {
  first_day = Role { ..role("day", starts: "0000-01-01"), ends: date("0000-01-01") }
  expect march(worker([first_day])).held_back.is_empty()

  ann = Worker { ..worker([Role { ..role("day"), ends: date("9999-12-31") }]), roster: [daily()] }
  [held] = forecast(sample_policy(), ann, date("9999-12-26"), date("9999-12-31")).held_back
    else panic("she's held back once")
  expect held.next.minutes_needed == 20 * 60 and held.cutoff?.date == date("9999-12-31")
}
