import ./fixtures { day }

fn leave(first: Str, last: Str) -> Span { Span { first: day(first), last: day(last) } }

// The end of a wait that begins on the role's first day.
fn Pauses.first_wait_end(self, starts: time.DayNumber, months: u32) -> time.DayNumber? {
  @wait_end(starts, months, starts)
}

fn year_end(spans: [Span], rule: LeaveRule) -> time.DayNumber? {
  Pauses(spans, rule).first_wait_end(day("2025-01-01"), 12)
}

test "a wait ends on its anniversary, or on the last day of a shorter month" {
  no_leave = Pauses([], :pauses)
  expect no_leave.first_wait_end(day("2024-02-29"), 12) == day("2025-02-28")
  expect no_leave.first_wait_end(day("2024-01-31"), 1) == day("2024-02-29")
  expect no_leave.first_wait_end(day("2024-01-31"), 0) == day("2024-01-31")
}

test "only a wait from whole months before the role keeps the day that the role starts on" {
  starts = day("2025-05-31")
  expect anniversary(day("2025-02-28"), 6, starts) == day("2025-08-31")
  expect anniversary(day("2025-02-27"), 6, starts) == day("2025-08-27")
  expect anniversary(day("2026-02-28"), 6, starts) == day("2026-08-28")
}

test "leave delays the wait as the rule says" {
  march = [leave("2025-03-01", "2025-03-20")]
  expect year_end(march, :counts) == day("2026-01-01")
  expect year_end(march, :pauses) == day("2026-01-21")
  expect year_end(march, :pauses_after(14)) == day("2026-01-07")
  expect year_end(march, :pauses_after(20)) == day("2026-01-01")
}

test "only leave during the wait delays it" {
  expect year_end([leave("2024-12-01", "2025-01-02")], :pauses) == day("2026-01-03")
  expect year_end([leave("2026-01-01", "2026-01-31")], :pauses) == day("2026-01-01")
  expect year_end([leave("2025-12-31", "2026-01-31")], :pauses) == day("2026-02-02")
}

test "leave that overlaps or touches is one absence" {
  spans = [
    leave("2025-03-11", "2025-03-20"),
    leave("2025-03-01", "2025-03-10"),
    leave("2025-03-02", "2025-03-03"),
  ]

  expect year_end(spans, :pauses) == day("2026-01-21")
  expect year_end(spans, :pauses_after(14)) == day("2026-01-07")
}

test "a wait has no end if the calendar ends first" {
  expect year_end([leave("2025-06-01", "9999-12-31")], :pauses) is none
  expect Pauses([], :pauses).first_wait_end(day("9999-01-01"), 12) is none
}

test "leave never shortens a wait, and adds no more days than were taken" (
  taken: List<(u8, u8)>,
  rule: LeaveRule,
) {
  spans = taken.map(((first, days)) => Span { first: Int(first), last: Int(first) + days })
  days_away =
    Set.of(spans.flat_map(span => List.filled_by(span.last + 1 - span.first, n => span.first + n)))
  end = Pauses(spans, rule).first_wait_end(0, 3) else panic("the calendar is long enough")
  expect 90 <= end <= 90 + days_away.size
}
