import ./fixtures { date, day, promotion, role, roster_line, sample_policy, shift, worker }
import ./records { PriorService, Promotion }
import ./replay { replay }
import ./status { RoleStatus }

fn career(records: Worker) -> Career { check_career(sample_policy(), records) }

fn leave(from: Str, to: Str) -> Leave { Leave { from: date(from), to: date(to) } }

test "a role has to fit the policy" {
  expect career(worker([role("day"), role("day")])) fails :repeated_role("day")
  expect career(worker([role("day", "Z")])) fails :unknown_grade("Z")
  expect career(worker([Role { ..role("day"), step: 3 }])).jobs[0].first_step == 3
  expect career(worker([Role { ..role("day"), step: 4 }])) fails :unknown_step("day", 4)
  expect career(worker([
    Role { ..role("day"), ends: date("2023-12-31") },
  ])) fails :ends_before_start("day")
}

test "a shift is listed once, within the dates of its role" {
  one_day = Role { ..role("day"), ends: date("2024-01-01") }
  worked = shift("s", "day", "2024-01-01", 1)
  expect career(worker([one_day], [worked])).work.size == 1
  expect career(worker([one_day], [worked, worked])) fails :repeated_shift("s")
  expect career(worker([role("night")], [worked])) fails :unknown_role("day")
  expect career(
    worker([one_day], [shift("s", "day", each("2023-12-31", "2024-01-02"), 1)])
  ) fails :shift_outside_role("s", "day")
}

test "the limit is on each shift, and not on a day's total or prior service" {
  veteran = Role { ..role("day"), prior_service: PriorService { months: 0, minutes: 100_000 } }
  whole_days = [shift("s", "day", "2024-01-01", 24), shift("t", "day", "2024-01-01", 24)]
  expect career(worker([veteran], whole_days)).work.sum(work => work.minutes) == 2880
  expect career(worker([veteran], [shift("s", "day", "2024-01-01", 25)])) fails :shift_too_long("s")
}

test "leave is from the role that it names, or else from every role that has started" {
  var ann = worker([role("day"), role("night", starts: "2024-03-10")])
  ann.unpaid_leave = [
    leave("2024-02-01", "2024-02-02"),
    leave("2024-03-01", "2024-03-20"),
    Leave { ..leave("2024-05-01", "2024-05-01"), role: "day" },
  ]

  jobs = career(ann).jobs
  expect jobs[0].leave.size == 3
  expect jobs[1].leave == [Span { first: day("2024-03-10"), last: day("2024-03-20") }]

  ann.unpaid_leave = [leave("2024-02-02", "2024-02-01")]
  expect career(ann) fails :backward_leave(_)
  ann.unpaid_leave = [Leave { ..leave("2024-02-01", "2024-02-01"), role: "camp" }]
  expect career(ann) fails :unknown_role("camp")
}

test "a qualification that was earned twice is held from the first time" {
  var ann = worker([])
  for earned in ["2023-01-01", "2020-01-01", "2025-01-01"] {
    ann.qualifications.push(Qualification { name: "Cert", earned: date(earned) })
  }

  expect career(ann).qualified_since.get("Cert") == day("2020-01-01")
}

fn promoted(take promotions: List<Promotion>) -> Career {
  career(worker([Role { ..role("day"), ends: date("2024-12-31"), promotions }]))
}

test "promotions divide a role's days among its grades" {
  expect promoted([promotion("C", "2024-12-31"), promotion("B", "2024-01-02")]).jobs[0].postings
    == [
      Posting { rank: 0, days: Span { first: day("2024-01-01"), last: day("2024-01-01") } },
      Posting { rank: 1, days: Span { first: day("2024-01-02"), last: day("2024-12-30") } },
      Posting { rank: 2, days: Span { first: day("2024-12-31"), last: day("2024-12-31") } },
    ]
}

test "a promotion is to a higher grade, on a day of its own within the role" {
  expect promoted([promotion("B", each("2024-01-01", "2025-01-01"))]) fails :misdated_promotion(
    _, _,
  )
  expect promoted([
    promotion("B", "2024-05-01"),
    promotion("C", "2024-05-01"),
  ]) fails :misdated_promotion(_, _)
  expect promoted([promotion("A", "2024-05-01")]) fails :not_a_promotion("day", "A")
  expect promoted([
    promotion("C", "2024-05-01"),
    promotion("B", "2024-06-01"),
  ]) fails :not_a_promotion("day", "B")
  expect promoted([promotion("Z", "2024-05-01")]) fails :unknown_grade("Z")
}

test "an agreed step goes with its own promotion" {
  step = each(1, 4)
  job = promoted([promotion("C", "2024-06-01"), promotion("B", "2024-05-01", step)]).jobs[0]
  expect job.postings[1].agreed_step == step and job.postings[2].agreed_step is none
}

test "an agreed step is one that the new grade has" {
  step = each(Int.min_value(), -1, 0, 3, Int.max_value())
  expect promoted([promotion("C", "2024-05-01", step)]) fails problem
    and problem == :unknown_agreed_step("day", date("2024-05-01"), step)
}

fn weekly() -> RosterLine { roster_line("day", "2024-01-01", 7, 60) }

fn report_with(take second: RosterLine) -> List<RoleStatus> {
  ann = Worker { ..worker([role("day")]), roster: [weekly(), second] }
  replay(sample_policy(), ann, date("2026-01-01"))
}

test "a bad roster line is refused by its number, even in a report" {
  expect report_with(RosterLine { ..weekly(), role: "night" }) fails :bad_roster_line(
    2,
    :unknown_role("night"),
  )
  expect report_with(RosterLine { ..weekly(), grade: "Z" }) fails :bad_roster_line(
    2,
    :unknown_grade("Z"),
  )
  expect report_with(RosterLine {
    ..weekly(),
    minutes: each(-1, 1441, Int.max_value()),
  }) fails :bad_roster_line(2, :impossible_minutes)

  expect report_with(RosterLine { ..weekly(), every: each(0, -7) }) fails :bad_roster_line(
    2,
    :impossible_interval,
  )
  expect report_with(RosterLine { ..weekly(), to: date("2023-12-31") }) fails :bad_roster_line(
    2,
    :ends_before_start,
  )
}

test "a roster line at the limits is accepted, and leaves the report as it was" {
  from = date(each("0000-01-01", "2024-01-01", "9999-12-31"))
  line = RosterLine {
    role: "day",
    from,
    to: if each(true, false) { from } else { none },
    every: each(1, Int.max_value()),
    minutes: each(0, 1440),
    grade: "B",
  }

  expect report_with(line) == replay(sample_policy(), worker([role("day")]), date("2026-01-01"))
}
