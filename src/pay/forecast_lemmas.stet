// The proof of `is_harmless_forecast`, which builds on the one for reports.

part of safeguards

// `worked` is the career with the roster's shifts, and `outcomes` are its own for `until`.
pub proof fn forecast_rules_imply_safeguards(
  policy: Policy,
  worker: Worker,
  career: Career,
  worked: Career,
  on: Date,
  until: Date,
  last_day: time.DayNumber,
  outcomes: [Outcome],
  forecast: Forecast,
) {
  require last_day == epoch_day(until), is_career_of(policy, worker, career)
  require has_worked_roster(policy, worker, career, on, until, worked)
  require are_outcomes_of(policy, worked, last_day, outcomes)
  require is_by_date(forecast.expected, coming_steps(worker.id, outcomes, on))
  require are_held_back(worker.id, outcomes, on, until, forecast.held_back)
  claim is_harmless_forecast(policy, worker, on, until, forecast)

  roster_is_grounded(policy, worker, career, worked, on, until)
  started = started_jobs(worked.jobs, worked.jobs.size, last_day)
  prove every at, outcome in outcomes {
    any role in worker.roles {
      role.name == outcome.status.role
        and are_sound(policy, worker, role, on, until, outcome.status.history)
    }
  } by {
    status_is_sound(policy, worker, worked, started[at], on, until, last_day, outcome)
  }

  prove every step in forecast.expected {
    step.pay.from > on and any outcome in outcomes {
      outcome.status.role == step.role and outcome.status.history.has(step.pay)
    }
  } by {
    prove coming_steps(worker.id, outcomes, on).has(step)
  }

  prove every at, outcome in outcomes {
    every held in held_back_items(worker.id, outcome, on, until) {
      is_fairly_held(worker, on, until, held)
    }
  } by {
    role = worker.roles[started[at]]
    status_is_sound(policy, worker, worked, started[at], on, until, last_day, outcome)
    misses_are_real(policy, role, worked, started[at], until, last_day, outcome)
  }
}

proof fn misses_are_real(
  policy: Policy,
  role: Role,
  career: Career,
  position: Size,
  until: Date,
  today: time.DayNumber,
  outcome: Outcome,
) {
  require today == epoch_day(until), position < career.jobs.size
  require is_job_of(policy, role, career.jobs[position])
  require is_outcome_of(policy, career, position, today, outcome)
  claim every missed in outcome.missed { is_real_miss(role, until, missed.next, missed.cutoff) }

  prove every stints: List<Stint> {
    if are_stints_of(policy, career, position, today, stints) {
      every stint in stints {
        stint.missed is not some(missed) or is_real_miss(role, until, missed.next, missed.cutoff)
      }
    }
  } by {
    prove every at, stint in stints {
      stint.missed is not some(missed) or is_real_miss(role, until, missed.next, missed.cutoff)
    } by {
      old_rate = if at == 0 { none } else { stints[at - 1].steps.last()?.rate }
      miss_is_real(policy, role, career, position, at, old_rate, until, today, stint)
    }
  }
}

proof fn miss_is_real(
  policy: Policy,
  role: Role,
  career: Career,
  position: Size,
  at: Size,
  old_rate: Rate?,
  until: Date,
  today: time.DayNumber,
  stint: Stint,
) {
  spec job = career.jobs[position]
  spec posting = job.postings[at]

  require today == epoch_day(until), position < career.jobs.size, is_job_of(policy, role, job)
  require at < job.postings.size
  require is_stint_of(policy, career, position, posting, old_rate, today, stint)

  claim if stint.missed is some(missed) { is_real_miss(role, until, missed.next, missed.cutoff) }

  // A posting that ends before its job does is followed by a promotion.
  if job.postings.get(at + 1) is some(following) {
    prove any promotion in role.promotions { epoch_day(promotion.date) == following.days.first }
  }

  // A raise that was due would have been complete by the last chance, and so granted.
  if stint.missed?.next.due is some(due) {
    latest = stint.standings[stint.standings.size - 1]
    raise = policy.grades[posting.rank].raises[latest.step - 1]
    last_chance = min(job.days.last, posting.days.last + 1)
    day: time.DayNumber = max(epoch_day(due), last_chance)
    prove stint.service.is_complete(latest, raise, min(day, last_chance))
    prove not stint.service.is_complete(latest, raise, last_chance)
  }
}

proof fn roster_is_grounded(
  policy: Policy,
  worker: Worker,
  career: Career,
  worked: Career,
  on: Date,
  until: Date,
) {
  require is_career_of(policy, worker, career),
    has_worked_roster(policy, worker, career, on, until, worked)
  claim is_grounded(policy, worker, on, worked)

  // Whichever patterns and parts `has_worked_roster` says there are, each shift in them is real.
  prove every patterns: List<Pattern> {
    every parts: List<List<Work>> {
      if are_patterns_of(policy, worker.roster, career.jobs, patterns)
          and parts.size == patterns.size
          and (every at, part in parts {
            is_pattern_work(career, patterns[at], epoch_day(on), epoch_day(until), part)
          }) {
        every work in parts.flat_map(part => part) { is_real_work(worker, on, career.jobs, work) }
      }
    }
  } by {
    prove every at, part in parts {
      every work in part { is_real_work(worker, on, career.jobs, work) }
    } by {
      day_is_free(policy, worker, career, worker.roster[at], patterns[at], on, work.day)
    }
  }
}

proof fn day_is_free(
  policy: Policy,
  worker: Worker,
  career: Career,
  line: RosterLine,
  pattern: Pattern,
  on: Date,
  day: Int,
) {
  require is_career_of(policy, worker, career), is_pattern_of(policy, line, career.jobs, pattern)
  require day > epoch_day(on), is_worked(career, pattern, day)
  claim will_be_worked(worker, line, on, day)

  prove worker.roles[pattern.job].name == line.role
  prove every at, shift in worker.shifts {
    if shift.role == line.role { career.work[at].job == pattern.job }
  }
}
