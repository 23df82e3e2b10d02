// Helpers for the tests of several modules.

import time
import ./policy { Grade, Policy, Raise, Rate }
import ./records { Promotion, Role, RosterLine, Shift, Worker }

pub fn date(text: Str) -> time.Date { time.Date.read(text) else panic("a test's date is valid") }

pub fn day(text: Str) -> time.DayNumber { date(text).day_number() }

pub fn days_after(from: time.Date, days: Int) -> time.Date {
  from.plus_days(days) else panic("it's in range")
}

pub fn months_after(from: time.Date, months: Int) -> time.Date {
  from.plus_months(months) else panic("it's in range")
}

fn grade(name: Str, rates: [Rate]) -> Grade {
  raises = rates[1..].map(rate => Raise { rate, months: 12, hours: 100 })
  Grade { name, starting_rate: rates[0], raises }
}

// Every step takes 12 months and 100 hours.
pub fn sample_policy() -> Policy {
  Policy {
    grades: [grade("A", [20, 22, 24]), grade("B", [21, 23, 25, 27]), grade("C", [22, 26])],
    carry_over: true,
    roles_share_hours: false,
    higher_duties: :both_grades,
    unpaid_leave: :pauses,
    promotion_increase: 0,
  }
}

pub fn role(name: Str, grade_name: Str = "A", starts: Str = "2024-01-01") -> Role {
  Role { name, grade: grade_name, starts: date(starts) }
}

pub fn promotion(grade_name: Str, on: Str, step: Int? = none) -> Promotion {
  Promotion { grade: grade_name, date: date(on), step }
}

pub fn shift(id: Str, role_name: Str, on: Str, hours: u32) -> Shift {
  Shift { id, role: role_name, date: date(on), minutes: hours * 60 }
}

// Work of any length on one date, entered as shifts of up to 24 hours named "ID 1", "ID 2" and on.
pub fn long_work(id: Str, role_name: Str, on: Str, hours: Int) -> List<Shift> {
  List.filled_by(hours.ceil_div(24), at => {
    shift("{id} {at + 1}", role_name, on, u32(min(24, hours - 24 * at)))
  })
}

pub fn roster_line(role_name: Str, from: Str, interval: Int, minutes: Int) -> RosterLine {
  RosterLine { role: role_name, from: date(from), every: interval, minutes }
}

pub fn worker(take roles: List<Role>, take shifts: List<Shift> = []) -> Worker {
  Worker { id: "Ann", roles, shifts }
}

// Returns the words that the attempt fails with, or "accepted".
pub fn refusal<T: Owned, E: Shown>(attempt: fn() -> T fails E) -> Text {
  _ = attempt() catch e { return "{e}" }
  "accepted"
}
