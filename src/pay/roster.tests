import ./fixtures { date, role, roster_line, sample_policy, worker }
import ./records { Worker }
import ./replay { replay }
import ./status { RoleStatus }

fn weekly() -> RosterLine { roster_line("day", "2024-01-01", 7, 60) }

fn report_with(take second: RosterLine) -> List<RoleStatus> {
  ann = Worker { ..worker([role("day")]), roster: [weekly(), second] }
  replay(sample_policy(), ann, date("2026-01-01"))
}

test "a bad line is refused by its number, even in a report" {
  expect report_with(RosterLine { ..weekly(), role: "night" }) fails :bad_roster_line(
    2,
    :unknown_role("night"),
  )
  expect report_with(RosterLine { ..weekly(), grade: "Z" }) fails :bad_roster_line(
    2,
    :unknown_grade("Z"),
  )
  expect report_with(RosterLine {
    ..weekly(),
    minutes: each(-1, 1441, Int.max_value()),
  }) fails :bad_roster_line(2, :impossible_minutes)

  expect report_with(RosterLine { ..weekly(), every: each(0, -7) }) fails :bad_roster_line(
    2,
    :impossible_interval,
  )
  expect report_with(RosterLine { ..weekly(), to: date("2023-12-31") }) fails :bad_roster_line(
    2,
    :ends_before_start,
  )
}

test "a line at the limits is accepted, and leaves the report as it was" {
  from = date(each("0000-01-01", "2024-01-01", "9999-12-31"))
  line = RosterLine {
    role: "day",
    from,
    to: if each(true, false) { from } else { none },
    every: each(1, Int.max_value()),
    minutes: each(0, 1440),
    grade: "B",
  }

  expect report_with(line) == replay(sample_policy(), worker([role("day")]), date("2026-01-01"))
}
