// When a step's waiting time is over, given the worker's unpaid leave.

import time
import ./policy { LeaveRule }

// A date as a count of days. It has no range, since a wait can end after the calendar does.
pub type Day = Int

// The days from `first` to `last`, including both.
pub data Span { first: time.DayNumber, last: time.DayNumber } where first <= last

pub fn Span.has(self, day: Day) -> Bool { @first <= day <= @last }

// The days that don't count toward a wait.
pub type Pauses { spans: List<Span> } where are_apart(spans)

fn are_apart(spans: [Span]) -> Bool {
  every at in 1..spans.size { spans[at - 1].last < spans[at].first }
}

// The leave may be in any order, and may overlap.
pub fn Pauses.new(leave: [Span], rule: LeaveRule) -> Pauses {
  counted_days = match rule {
    :counts => return Pauses { spans: [] }
    :pauses => 0
    :pauses_after(days) => Int(days)
  }

  spans = unbroken_absences(leave).filter_map(absence => {
    first = absence.first + counted_days
    if first <= absence.last { Span { first, last: absence.last } } else { none }
  })

  Pauses { spans }
}

// Joins leave that overlaps or touches, so that splitting an absence into two records changes
// nothing.
fn unbroken_absences(leave: [Span]) -> List<Span> {
  var absences = List<Span>()
  for span in leave.sorted_by(span => span.first) {
    if absences.last() is some(latest) and span.first <= latest.last + 1 {
      absences[absences.size - 1] = Span { first: latest.first, last: max(latest.last, span.last) }
    } else {
      absences.push(span)
    }
  }

  absences
}

// The same day of a later month, or that month's last day if it's too short. Returns none after the
// year 9999.
pub fn anniversary(since: time.DayNumber, months: u32) -> time.DayNumber? {
  time.Date.from_day_number(since).plus_months(months)?.day_number()
}

// How many of a span's days are on or after `since`, and before `day`.
spec fn overlap(span: Span, since: Day, day: Day) -> Int {
  max(0, min(span.last + 1, day) - max(span.first, since))
}

spec fn days_served(spans: [Span], since: Day, day: Day) -> Int {
  day - since - spans.sum(span => overlap(span, since, day))
}

// Whether, as `day` begins, the worker has served as many unpaused days as there are from `since`
// to its anniversary.
pub spec fn Pauses.has_waited(self, since: time.DayNumber, months: u32, day: Day) -> Bool {
  due = anniversary(since, months) else return false
  day >= since and days_served(@spans, since, day) >= due - since
}

// Returns the first day on which a wait that began on `since` is over, or none if the calendar ends
// first.
pub fn Pauses.wait_end(self, since: time.DayNumber, months: u32) -> time.DayNumber? {
  claim every day: time.DayNumber {
    @has_waited(since, months, day) == (result is some(end) and end <= day)
  }

  due = try anniversary(since, months)
  var end: Day = max(due, since)
  for at, pause in @spans {
    invariant every day: Day {
      (day >= since and days_served(@spans[..at], since, day) >= due - since) == (end <= day)
    }

    first = max(pause.first, since)

    // The earlier pauses are over by `first`, so this one delays the end by its own days.
    prove every day: Day {
      if day >= first {
        days_served(@spans[..at], since, day)
          == days_served(@spans[..at], since, first) + day - first
      }
    } by {
      no_more_pauses(@spans[..at], since, first, day)
    }

    prove if first < end { days_served(@spans[..at], since, end - 1) < due - since }
    prove days_served(@spans[..at], since, end) >= due - since
    if first < end and first <= pause.last { end += pause.last + 1 - first }
  }

  time.DayNumber.of(end)
}

// Once the pauses are over, every day is served.
proof fn no_more_pauses(spans: [Span], since: Day, from: Day, day: Day) {
  require every span in spans { span.last < from }
  claim if day >= from {
    days_served(spans, since, day) == days_served(spans, since, from) + day - from
  }
}
