// The proof of `forecast_does_no_harm`, which builds on the one for reports.

part of safeguards

// `worked` is the career with the roster's shifts, and `outcomes` are its own for `until`.
pub proof fn forecasts_do_no_harm(
  policy: Policy,
  worker: Worker,
  career: Career,
  worked: Career,
  on: Date,
  until: Date,
  last_day: time.DayNumber,
  outcomes: [Outcome],
  forecast: Forecast,
) {
  require last_day == epoch_day(until), is_career_of(policy, worker, career)
  require has_worked_roster(policy, worker, career, on, until, worked)
  require are_outcomes_of(policy, worked, last_day, outcomes)
  require is_by_date(forecast.expected, coming_steps(worker.id, outcomes, on))
  require are_held_back(worker.id, outcomes, on, until, forecast.held_back)
  claim forecast_does_no_harm(policy, worker, on, until, forecast)

  roster_is_grounded(policy, worker, career, worked, on, until)
  started = started_jobs(worked.jobs, worked.jobs.size, last_day)
  prove every at, outcome in outcomes {
    status = outcome.status
    any role in worker.roles {
      role.name == status.role
        and are_sound(policy, worker, role, on, until, status.history)
        and (status.next is not some(next) or is_honest(role, until, next))
    }
  } by {
    status_is_sound(policy, worker, worked, started[at], on, until, last_day, outcome.status)
  }

  prove every step in forecast.expected {
    step.pay.from > on and any outcome in outcomes {
      outcome.status.role == step.role and outcome.status.history.has(step.pay)
    }
  } by {
    prove coming_steps(worker.id, outcomes, on).has(step)
  }
}

proof fn roster_is_grounded(
  policy: Policy,
  worker: Worker,
  career: Career,
  worked: Career,
  on: Date,
  until: Date,
) {
  require is_career_of(policy, worker, career),
    has_worked_roster(policy, worker, career, on, until, worked)
  claim is_grounded(policy, worker, on, worked)

  // Whichever patterns and parts `has_worked_roster` says there are, each shift in them is real.
  prove every patterns: List<Pattern> {
    every parts: List<List<Work>> {
      if are_patterns_of(policy, worker.roster, career.jobs, patterns)
          and parts.size == patterns.size
          and (every at, part in parts {
            is_pattern_work(career, patterns[at], epoch_day(on), epoch_day(until), part)
          }) {
        every work in parts.flat_map(part => part) { is_real_work(worker, on, career.jobs, work) }
      }
    }
  } by {
    prove every at, part in parts {
      every work in part { is_real_work(worker, on, career.jobs, work) }
    } by {
      day_is_free(policy, worker, career, worker.roster[at], patterns[at], on, work.day)
    }
  }
}

proof fn day_is_free(
  policy: Policy,
  worker: Worker,
  career: Career,
  line: RosterLine,
  pattern: Pattern,
  on: Date,
  day: Int,
) {
  require is_career_of(policy, worker, career), is_pattern_of(policy, line, career.jobs, pattern)
  require day > epoch_day(on), is_worked(career, pattern, day)
  claim will_be_worked(worker, line, on, day)

  prove worker.roles[pattern.job].name == line.role
  prove every at, shift in worker.shifts {
    if shift.role == line.role { career.work[at].job == pattern.job }
  }
}
