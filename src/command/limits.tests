// Answers that could surprise a provider, which README.md gives under "Limits".

import server/scenarios
import ../pay/fixtures { role, roster_line }
import ../pay/policy { Policy }
import ../pay/records { PriorService }
import ./helpers {
  as_leader, daily_shifts, day_shift, demo_policy, first_line, kim, leave, made_leader, prints,
  qualification, run_forecast, run_report, with_workers,
}

test "each weekend breaks leave that's entered from Monday to Friday" with scenarios {
  one_record = kim(shifts: daily_shifts(4), unpaid_leave: [leave("2025-03-03", "2025-03-28")])
  by_the_week = kim(shifts: daily_shifts(4), unpaid_leave: [
    leave("2025-03-03", "2025-03-07"),
    leave("2025-03-10", "2025-03-14"),
    leave("2025-03-17", "2025-03-21"),
    leave("2025-03-24", "2025-03-28"),
  ])

  (worker, raised) = each((one_record, "2025-07-18"), (by_the_week, "2025-07-06"))
  with_workers([worker], () => {
    expect run_report("2025-09-30").stdout
      .lines()[2]
      .starts_with("  {raised}  Support Worker step 2")
  })
}

test "a shift during leave counts, with no warning" with scenarios {
  report = `
    kim, Day: Support Worker step 2 at 34.45
      2025-01-06  Support Worker step 1  33.40  start
      2025-07-18  Support Worker step 2  34.45  raise, earned by shift s4 on 2025-03-20, 0h 24m carried forward
      Step 3 at 35.50 needs 29h 36m more, and Certificate IV. Its wait ends on 2026-01-18.
    `

  shifts = daily_shifts(3) + [day_shift("s4", "2025-03-20")]
  with_workers([kim(shifts: shifts, unpaid_leave: [leave("2025-03-03", "2025-03-28")])], () => {
    expect run_report("2025-09-30") == prints([report])
  })
}

test "work that's entered twice under new ids counts twice, with no warning" with scenarios {
  twice = daily_shifts(2) + [day_shift("s3", "2025-01-10"), day_shift("s4", "2025-01-11")]
  with_workers([kim(shifts: twice)], () => {
    report = run_report("2025-09-30")
    expect first_line(report) == "kim, Day: Support Worker step 2 at 34.45" and report.stderr == ""
  })
}

test "a qualification that's earned late holds up the waits above it, despite prior service"
    with scenarios {
  held_up = `
    kim, Day: Support Worker step 2 at 34.45
      2025-01-06  Support Worker step 1  33.40  start
      2025-01-06  Support Worker step 2  34.45  raise, earned by prior service, 30h 00m carried forward
      Step 3 at 35.50 is due on 2025-07-06.
    `

  var rules = demo_policy()
  rules.grades[0].raises[0].qualification = "Certificate IV"
  rules.grades[0].raises[1].qualification = none
  is_late = each(false, true)
  earned = if is_late { "2025-01-06" } else { "2020-01-01" }
  var veteran = kim(qualifications: [qualification("Certificate IV", earned)])
  veteran.roles[0].prior_service = PriorService { months: 12, minutes: 3600 }
  with_workers([veteran], rules, () => {
    report = run_report("2025-01-06")
    if is_late {
      expect report == prints([held_up])
    } else {
      expect first_line(report) == "kim, Day: Support Worker step 3 at 35.50"
    }
  })
}

fn crediting_higher_grade() -> Policy { Policy { ..demo_policy(), higher_duties: :higher_grade } }

test "higher duties are kept for a promotion in the role that worked them" with scenarios {
  acting = kim(promotions: [made_leader("2025-02-01")], shifts: as_leader(daily_shifts(4)))
  with_workers([acting], crediting_higher_grade(), () => {
    expect run_report("2025-09-30").stdout
      .contains("2025-08-01  Team Leader step 2     37.35  raise, earned by shift s4 ")
  })
}

test "higher duties that are kept in one role don't pass to a new role" with scenarios {
  report = `
    kim, Day: Support Worker step 1 at 33.40
      2025-01-06  Support Worker step 1  33.40  start
      Step 2 at 34.45 needs 30h 00m more. Its wait is over.

    kim, Lead: Team Leader step 1 at 34.80
      2025-02-01  Team Leader step 1  34.80  start
      Step 2 at 37.35 needs 30h 00m more. Its wait is over.
    `

  var acting = kim(shifts: as_leader(daily_shifts(4)))
  acting.roles.push(role("Lead", "Team Leader", starts: "2025-02-01"))
  with_workers([acting], crediting_higher_grade(), () => {
    expect run_report("2025-09-30") == prints([report])
  })
}

test "any recorded shift cancels all of its role's rostered shifts that day" with scenarios {
  half = roster_line("Day", "2025-08-04", 28, 228)
  split = kim(shifts: daily_shifts(3), roster: [half, half])
  var with_meeting = copy split
  with_meeting.shifts.push(day_shift("s4", "2025-08-04", 30))
  raise = "kim, Day: Support Worker step 2 at 34.45, raise, earned by the Day roster"
  (worker, line) = each(
    (split, "2025-08-05  {raise} on 2025-08-04, 0h 24m carried forward"),
    (with_meeting, "2025-09-02  {raise} on 2025-09-01, 0h 54m carried forward"),
  )

  with_workers([worker], () => {
    expect run_forecast("2025-07-31", "2025-12-31") == prints([line])
  })
}
