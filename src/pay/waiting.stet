// When a step's waiting time is over, given the worker's unpaid leave.

import time
import ./policy { LeaveRule }

// A date as a count of days. It has no range, since a wait can end after the calendar does.
pub type Day = Int

internal fn date_of(day: time.DayNumber) -> time.Date { time.Date.from_day_number(day) }

// The days from `first` to `last`, including both.
pub data Span { first: time.DayNumber, last: time.DayNumber } where first <= last

pub fn Span.has(self, day: Day) -> Bool { @first <= day <= @last }

// The days that don't count toward a wait.
pub type Pauses { spans: List<Span> } where are_apart(spans)

fn are_apart(spans: [Span]) -> Bool {
  every at in 1..spans.size { spans[at - 1].last < spans[at].first }
}

// Whether one of the spans has this day.
pub spec fn covers(spans: [Span], day: Day) -> Bool {
  any span in spans { span.first <= day <= span.last }
}

// Whether the policy leaves this day out of a wait.
pub spec fn is_paused(leave: [Span], rule: LeaveRule, day: Day) -> Bool {
  match rule {
    :counts => false
    :pauses => covers(leave, day)
    :pauses_after(days) => every earlier in day - days..day + 1 { covers(leave, earlier) }
  }
}

// Whether its days are exactly those that the rule leaves out of a wait.
pub spec fn Pauses.follows(self, leave: [Span], rule: LeaveRule) -> Bool {
  every day: Day { covers(@spans, day) == is_paused(leave, rule, day) }
}

// The leave may be in any order, and may overlap.
pub fn Pauses.new(leave: [Span], rule: LeaveRule) -> Pauses {
  claim result.follows(leave, rule)

  counted_days = match rule {
    :counts => return Pauses { spans: [] }
    :pauses => 0
    :pauses_after(days) => Int(days)
  }

  absences = unbroken_absences(leave)
  spans = absences.filter_map(absence => {
    first = absence.first + counted_days
    if first <= absence.last { Span { first, last: absence.last } } else { none }
  })

  prove every day: Day { covers(spans, day) == is_paused(leave, rule, day) } by {
    a_run_is_one_absence(absences, day - counted_days, day)
  }

  Pauses { spans }
}

// Whether they're in order, with at least a day between each and the next.
spec fn have_gaps(spans: [Span]) -> Bool {
  every later in 0..spans.size {
    every earlier in 0..later { spans[earlier].last + 1 < spans[later].first }
  }
}

// Joins leave that overlaps or touches, so that splitting an absence into two records changes
// nothing.
fn unbroken_absences(leave: [Span]) -> List<Span> {
  claim every day: Day { covers(result, day) == covers(leave, day) }
  claim have_gaps(result)

  var absences = List<Span>()
  in_order = leave.sorted_by(span => span.first)
  for at, span in in_order {
    invariant every day: Day { covers(absences, day) == covers(in_order[..at], day) }
    invariant every absence in absences {
      every later in in_order[at..] { absence.first <= later.first }
    }

    if absences.last() is some(latest) and span.first <= latest.last + 1 {
      absences[absences.size - 1] = Span { first: latest.first, last: max(latest.last, span.last) }
    } else {
      absences.push(span)
    }
  }

  absences
}

// The same day of a later month, or that month's last day if it's too short. Returns none after the
// year 9999.
//
// A wait that began whole months before `role_starts`, in prior service, keeps the day of the month
// that the role starts on. Three months before 31 May is 28 February, and six from there have to
// end on 31 August, or the worker would gain three days that nobody recognized.
pub fn anniversary(
  since: time.DayNumber,
  months: u32,
  role_starts: time.DayNumber,
) -> time.DayNumber? {
  spec began = time.date_of_epoch_day(since)
  spec final_month = began.year * 12 + began.month + months
  spec role_day = time.date_of_epoch_day(role_starts).day
  spec is_months_before_role =
    since < role_starts and began.day == min(role_day, time.month_length(began.year, began.month))
  spec kept_day = if is_months_before_role { role_day } else { began.day }

  claim (result is none) == (final_month > 9999 * 12 + 12)
  claim if result is some(day) {
    ends = time.date_of_epoch_day(day)
    ends.year * 12 + ends.month == final_month
      and ends.day == min(kept_day, time.month_length(ends.year, ends.month))
  }

  claim if result is some(day) { day >= since }

  from = time.Date.from_day_number(since)
  starts = time.Date.from_day_number(role_starts)
  day_of_month = if from < starts and from == from.with_day(starts.day) {
    starts.day
  } else {
    from.day
  }

  from.plus_months(months)?.with_day(day_of_month).day_number()
}

// How many of a span's days are on or after `since`, and before `day`.
spec fn overlap(span: Span, since: Day, day: Day) -> Int {
  max(0, min(span.last + 1, day) - max(span.first, since))
}

spec fn days_served(spans: [Span], since: Day, day: Day) -> Int {
  day - since - spans.sum(span => overlap(span, since, day))
}

// How many of the days from `since` up to `day` are in any of the spans.
spec fn days_covered(spans: [Span], since: Day, day: Day) -> Int {
  range_list(since, day).count(each => covers(spans, each))
}

// Whether, as `day` begins, the worker has served as many unpaused days as there are from `since`
// to its anniversary.
pub spec fn Pauses.has_waited(
  self,
  since: time.DayNumber,
  months: u32,
  role_starts: time.DayNumber,
  day: Day,
) -> Bool {
  due = anniversary(since, months, role_starts) else return false
  day >= since and day - days_covered(@spans, since, day) >= due
}

// Returns the first day on which a wait that began on `since` is over, or none if the calendar ends
// first.
pub fn Pauses.wait_end(
  self,
  since: time.DayNumber,
  months: u32,
  role_starts: time.DayNumber,
) -> time.DayNumber? {
  claim every day: time.DayNumber {
    @has_waited(since, months, role_starts, day) == (result is some(end) and end <= day)
  }

  due = try anniversary(since, months, role_starts)
  var end: Day = max(due, since)
  for at, pause in @spans {
    invariant every day: Day {
      (day >= since and days_served(@spans[..at], since, day) >= due - since) == (end <= day)
    }

    first = max(pause.first, since)

    // The earlier pauses are over by `first`, so this one delays the end by its own days.
    prove every day: Day {
      if day >= first {
        days_served(@spans[..at], since, day)
          == days_served(@spans[..at], since, first) + day - first
      }
    }

    prove if first < end { days_served(@spans[..at], since, end - 1) < due - since }
    prove days_served(@spans[..at], since, end) >= due - since
    if first < end and first <= pause.last { end += pause.last + 1 - first }
  }

  prove every day: time.DayNumber {
    if day >= since {
      days_served(@spans, since, day) == day - since - days_covered(@spans, since, day)
    }
  } by {
    overlaps_count_days(@spans, since, day)
  }

  time.DayNumber.of(end)
}

// Rule 6 in NOTES.md, for any pauses that `Pauses.new` returns.
pub proof fn leave_costs_at_most_its_days(
  pauses: Pauses,
  leave: [Span],
  rule: LeaveRule,
  since: time.DayNumber,
  months: u32,
  role_starts: time.DayNumber,
) {
  require pauses.follows(leave, rule)

  // A wait is longer by just the days in it that the policy leaves out.
  claim if pauses.wait_end(since, months, role_starts) returns some(end) {
    anniversary(since, months, role_starts) is some(due)
      and end - due == range_list(since, end).count(day => is_paused(leave, rule, day))
  }

  // Whatever the policy, leave never shortens a wait, or costs more days than the worker was away.
  claim if pauses.wait_end(since, months, role_starts) returns some(end) {
    anniversary(since, months, role_starts) is some(due)
      and 0 <= end - due <= days_covered(leave, since, end)
  }

  if pauses.wait_end(since, months, role_starts) returns some(end) {
    // The wait is over on `end`, so enough days were served.
    prove pauses.has_waited(since, months, role_starts, end)

    // It wasn't over the day before, so none were served beyond those.
    prove if end > since { not pauses.has_waited(since, months, role_starts, end - 1) }
    count_same(
      range_list(since, end),
      day => covers(pauses.spans, day),
      day => is_paused(leave, rule, day),
    )
  }
}

// Consecutive days of leave are all in one absence, since the day before an absence isn't leave.
proof fn a_run_is_one_absence(absences: [Span], from: Day, to: Day) {
  require have_gaps(absences), from <= to
  claim (every day in from..to + 1 { covers(absences, day) })
    == any absence in absences { absence.first <= from and to <= absence.last }

  prove every absence in absences { not covers(absences, absence.first - 1) }

  if absences.first_where(absence => absence.first <= to <= absence.last) is some(latest) {
    prove not covers(absences, latest.first - 1)
  } else {
    prove not covers(absences, to)
  }
}

// Pauses are apart, so adding up their overlaps counts no day twice.
proof fn overlaps_count_days(spans: [Span], since: Day, day: Day) {
  require are_apart(spans), since <= day
  claim spans.sum(span => overlap(span, since, day)) == days_covered(spans, since, day)
  decreases day - since

  if day > since {
    overlaps_count_days(spans, since, day - 1)
    one_more_day(spans, since, day - 1)
  }
}

proof fn one_more_day(spans: [Span], since: Day, day: Day) {
  require are_apart(spans), since <= day
  claim spans.sum(span => overlap(span, since, day + 1))
    == spans.sum(span => overlap(span, since, day)) + Int(covers(spans, day))
}
