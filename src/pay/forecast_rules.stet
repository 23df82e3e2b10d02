// What `forecast` is proved to return. Like those in rules.stet, these are definitions for claims.

import time { Date, epoch_day }
import ./careers { Career, Work }
import ./forecast { ExpectedStep, Forecast, HeldBack }
import ./policy { Policy }
import ./records { Worker }
import ./roster { Pattern }
import ./roster_rules { are_patterns_of, is_roster_work }
import ./rules { is_report_of }
import ./status { RoleStatus }

// Whether it's drawn from the true report for `until`, on the career with the roster's shifts
// listed after its own.
pub spec fn is_forecast_of(
  policy: Policy,
  worker: Worker,
  career: Career,
  on: Date,
  until: Date,
  forecast: Forecast,
) -> Bool {
  any worked: Career {
    has_worked_roster(policy, worker, career, on, until, worked) and any report: List<RoleStatus> {
      is_report_of(policy, worked, until.day_number(), report)
        and is_by_date(forecast.expected, coming_steps(worker.id, report, on))
        and are_held_back(worker.id, report, until, forecast.held_back)
    }
  }
}

// Whether `worked` is the career with the roster's shifts added, and nothing else changed.
pub spec fn has_worked_roster(
  policy: Policy,
  worker: Worker,
  career: Career,
  on: Date,
  until: Date,
  worked: Career,
) -> Bool {
  recorded = career.work.size
  identical(worked, Career { ..career, work: worked.work })
    and worked.work.size >= recorded
    and worked.work[..recorded] == career.work
    and any patterns: List<Pattern> {
      are_patterns_of(policy, worker.roster, career.jobs, patterns)
        and is_roster_work(
          career,
          patterns,
          epoch_day(on),
          epoch_day(until),
          worked.work[recorded..],
        )
    }
}

// The report's steps after `on`, in the order of its roles and their histories.
pub spec fn coming_steps(worker: Text, report: [RoleStatus], on: Date) -> [ExpectedStep] {
  report.flat_map(status => {
    status.history
      .filter(pay => pay.from > on)
      .map(pay => ExpectedStep { worker, role: status.role, pay })
  })
}

// Whether it has just the `given` steps in order of date, with those of one day in their own order.
pub spec fn is_by_date(steps: [ExpectedStep], given: [ExpectedStep]) -> Bool {
  keeps_ties(steps, given, (a, b) => a.pay.from < b.pay.from)
    and every at in 1..steps.size { steps[at - 1].pay.from <= steps[at].pay.from }
}

pub spec fn are_held_back(
  worker: Text,
  report: [RoleStatus],
  until: Date,
  held_back: [HeldBack],
) -> Bool {
  overdue = report.filter(status => is_wait_over(status, until))
  held_back.size == overdue.size and every at, held in held_back {
    held.worker == worker
      and held.role == overdue[at].role
      and held.grade == overdue[at].current.grade
      and held.next == overdue[at].next
  }
}

// Whether a report for `day` says "Its wait is over."
pub spec fn is_wait_over(status: RoleStatus, day: Date) -> Bool {
  status.next is some(next)
    and next.due is none
    and next.ruled_out_by is none
    and next.wait_ends is some(end)
    and epoch_day(end) <= epoch_day(day)
}
