// The step above the one that a role has reached in a grade: what it needs, and whether it can
// still come. `last_chance` is the last day on which it could, which is the day of any cutoff.

import time
import ./careers { Job, Posting }
import ./outcomes { MissedRaise }
import ./policy { Grade, Raise, Rate }
import ./progression { Service, Standing }
import ./rules { is_missed_raise, is_next_step, is_ruled_out_rightly }
import ./status { Cutoff, CutoffKind, NextStep }
import ./waiting { Day, date_of }

// Returns none if the role stays in the posting's grade for good.
internal fn cutoff_of(job: Job, posting: Posting) -> CutoffKind? {
  if posting.days.last < job.days.last { return :promotion }
  if job.has_end { :role_end } else { none }
}

// Returns the step above as a report shows it at the end of `today`, or none at the top.
internal fn next_step(
  grade: Grade,
  service: Service,
  standing: Standing,
  current_rate: Rate,
  last_chance: time.DayNumber,
  cutoff: CutoffKind?,
  today: time.DayNumber,
) -> NextStep? {
  claim is_next_step(grade, service, standing, current_rate, last_chance, today, result)
  claim if result is some(next) { is_ruled_out_rightly(cutoff, last_chance, today, next) }

  // With any other shifts and qualifications, a raise that's ruled out still isn't complete on any
  // of the days that are left.
  claim if result?.ruled_out_by is not none and grade.raise_from(standing.step) is some(raise) {
    every other: Service {
      keener = Service { ..service, ledger: other.ledger, qualified_since: other.qualified_since }
      every day in today + 1..last_chance + 1 { not keener.is_complete(standing, raise, day) }
    }
  }

  var next = try step_above(grade, service, standing, current_rate, last_chance, today + 1)
  has_time = next.wait_ends is some(end) and max(end.day_number(), today + 1) <= last_chance
  if not has_time and cutoff is some(kind) {
    next.ruled_out_by = Cutoff { kind, date: date_of(last_chance) }
  }

  next
}

// Returns the step above, if its wait is over when the role leaves the grade on `last_chance`.
internal fn missed_raise(
  grade: Grade,
  service: Service,
  standing: Standing,
  current_rate: Rate,
  last_chance: time.DayNumber,
  kind: CutoffKind,
) -> MissedRaise? {
  claim is_missed_raise(grade, service, standing, current_rate, last_chance, kind, result)

  // A shift on the day itself is too late, so the hours are those as it begins.
  next = try step_above(grade, service, standing, current_rate, last_chance, day: last_chance)
  cutoff = Cutoff { kind, date: date_of(last_chance) }
  wait_ends = try next.wait_ends
  if wait_ends <= cutoff.date { MissedRaise { grade: grade.name, next, cutoff } } else { none }
}

// Returns the step above with what it needs as `day` begins, and doesn't ask if it's ruled out.
// `day` is a Day because a report for the calendar's last day asks about the one after it.
fn step_above(
  grade: Grade,
  service: Service,
  standing: Standing,
  current_rate: Rate,
  last_chance: time.DayNumber,
  day: Day,
) -> NextStep? {
  claim is_next_step(grade, service, standing, current_rate, last_chance, day - 1, result)
  claim result?.ruled_out_by is none

  raise = try grade.raise_from(standing.step)
  minutes_counted = service.ledger.minutes_before(day) - standing.used_minutes
  wait_ends = service.pauses.wait_end(standing.since, raise.months, service.role_starts)
  due = service.due_day(standing, raise)
  NextStep {
    step: standing.step + 1,
    rate: max(current_rate, raise.rate),
    minutes_counted,
    minutes_needed: max(0, raise.minutes() - minutes_counted),
    wait_ends: wait_ends.map(date_of),
    missing_qualification: missing_qualification(service, raise),
    due: if due is some(first) and first <= last_chance { date_of(first) } else { none },
    ruled_out_by: none,
  }
}

fn missing_qualification(service: Service, raise: Raise) -> Text? {
  name = try raise.qualification
  if service.qualified_since.has(name) { none } else { name }
}
