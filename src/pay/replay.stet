// The library's entry point, which replays a worker's records into the status of each role.

import time
import ./career_rules { has_distinct_roles, is_career_of }
import ./careers { Career, Posting }
import ./checks { check_career, check_records }
import ./crediting { shift_credits }
import ./hours { Credit, Ledger }
import ./next_steps { cutoff_of, missed_raise, next_step }
import ./outcomes { MissedRaise, Outcome, Stint }
import ./policy { Grade, Policy, Rate }
import ./progression { Service, Standing }
import ./promotion { Placement, place }
import ./records { RosterLine, Worker }
import ./roster_rules { is_valid_line }
import ./rules {
  are_outcomes_of, are_reported, are_stints_of, is_outcome_of, is_report_of, is_service_of,
  is_stint_of, started_jobs, sums_up,
}
import ./safeguards { is_harmless_status, report_rules_imply_safeguards }
import ./status { EarningShift, NextStep, PayStep, Reason, RoleStatus, RosteredShift, Source }
import ./waiting { Pauses, date_of }

// Returns the status of each role that has started, at the end of the day `on`. Fails with a
// Problem if any of the records, even a later one, contradicts the others or the policy.
pub fn replay(policy: Policy, worker: Worker, on: time.Date) -> List<RoleStatus> uses nothing {
  // Neither a promotion nor a raise ever lowers a role's hourly rate.
  claim if succeeds {
    every role in result {
      never_falls(role.history) and role.history.last() == role.current
    }
  }

  // Every date, earning shift and carried minute is the one that the rules give.
  claim if succeeds and check_career(policy, worker) returns checked {
    is_career_of(policy, worker, checked)
      and is_report_of(policy, checked, time.epoch_day(on), result)
  }

  // No step drops minutes that should carry, has an impossible date, comes before its months were
  // served, skips a qualification, departs from an agreed step for any other reason or names a
  // shift that didn't happen. No raise is held out that won't come.
  claim if succeeds {
    every status in result { is_harmless_status(policy, worker, on, status) }
  }

  // A role's name says which one a status is for.
  claim if succeeds { has_distinct_roles(worker) }

  // No report rests on a shift that's negative or longer than a day.
  claim if succeeds {
    every shift in worker.shifts { 0 <= shift.minutes <= 24 * 60 }
  }

  // Nor on an agreed step that its grade lacks.
  claim if succeeds {
    every role in worker.roles {
      every promotion in role.promotions {
        promotion.step is not some(agreed) or any grade in policy.grades {
          grade.name == promotion.grade and 1 <= agreed <= grade.raises.size + 1
        }
      }
    }
  }

  // It's made from the career alone, which has no roster.
  claim if succeeds {
    check_career(policy, worker) returns checked
      and replay_career(policy, checked, on.day_number()).map(outcome => outcome.status) == result
  }

  // No report is given while a roster's line is bad.
  claim if succeeds {
    every line in worker.roster { is_valid_line(policy, worker, line) }
  }

  (career, _) = check_records(policy, worker)  // Only a forecast uses the roster.
  today = on.day_number()
  outcomes = replay_career(policy, career, today)
  proof report_rules_imply_safeguards(policy, worker, career, on, today, outcomes)
  outcomes.map(outcome => outcome.status)
}

// Rule 12 in NOTES.md: a roster never earns real pay.
pub proof fn reports_ignore_rosters(
  policy: Policy,
  worker: Worker,
  other: List<RosterLine>,
  on: time.Date,
) {
  claim if replay(policy, worker, on) returns report
      and replay(policy, Worker { ..worker, roster: other }, on) returns other_report {
    report == other_report
  }
}

internal fn replay_career(policy: Policy, career: Career, today: time.DayNumber) -> List<Outcome> {
  claim are_outcomes_of(policy, career, today, result)
  claim every outcome in result {
    never_falls(outcome.status.history) and outcome.status.history.last() == outcome.status.current
  }

  var outcomes = List<Outcome>()
  for position, job in career.jobs {
    // Each job so far that has started has its true outcome.
    invariant outcomes.size == started_jobs(career.jobs, position, today).size
    invariant every at, outcome in outcomes {
      is_outcome_of(policy, career, started_jobs(career.jobs, position, today)[at], today, outcome)
    }

    if job.days.first <= today { outcomes.push(replay_job(policy, career, position, today)) }
  }

  outcomes
}

spec fn never_falls(history: [PayStep]) -> Bool {
  every at in 1..history.size { history[at - 1].rate <= history[at].rate }
}

fn replay_job(policy: Policy, career: Career, position: Size, today: time.DayNumber) -> Outcome {
  claim never_falls(result.status.history) and result.status.history.last() == result.status.current
  claim is_outcome_of(policy, career, position, today, result)

  job = career.jobs[position]
  var history = List<PayStep>(), next: NextStep? = none, missed = List<MissedRaise>()
  spec var stints: List<Stint> = []
  for at, posting in job.postings {
    invariant stints.size == at and are_stints_of(policy, career, position, today, stints)
    invariant history == stints.flat_map(stint => stint.steps)
    invariant missed == stints.filter_map(stint => stint.missed)
    invariant if stints.last() is some(latest) {
      history.last() == latest.steps.last() and next == latest.next
    }

    if posting.days.first > today { break }
    old_rate = history.last()?.rate
    stint = replay_posting(policy, career, position, posting, old_rate, today)
    spec stints = stints + [stint]
    history.append(stint.steps)
    next = stint.next
    if stint.missed is some(raise) { missed.push(raise) }
  }

  has_ended = job.days.last < today
  status = RoleStatus {
    role: job.name,
    ended: if has_ended { date_of(job.days.last) } else { none },
    current: history[history.size - 1],
    next: if has_ended { none } else { next },
    history,
  }

  // These are the stints that `is_outcome_of` says there are.
  prove are_stints_of(policy, career, position, today, stints)
    and sums_up(job, stints, today, status)
  Outcome { status, missed }
}

// `old_rate` is what the role paid before this posting, and is none for its first.
fn replay_posting(
  policy: Policy,
  career: Career,
  position: Size,
  posting: Posting,
  old_rate: Rate?,
  today: time.DayNumber,
) -> Stint {
  claim is_stint_of(policy, career, position, posting, old_rate, today, result)
  claim result.steps.size >= 1 and never_falls(result.steps)
  claim if old_rate is some(rate) { rate <= result.steps[0].rate }

  job = career.jobs[position]
  grade = policy.grades[posting.rank]
  (entry, reason) = match old_rate {
    none => (Placement { step: job.first_step, rate: grade.rate(job.first_step) }, Reason.start)
    some(rate) => (
      place(
        grade, rate, policy.promotion_increase, career.qualified_since, posting.days.first,
        posting.agreed_step,
      ),
      Reason.promotion,
    )
  }

  // A raise that's due on the day of a promotion is granted first.
  last_chance = min(job.days.last, posting.days.last + 1)
  last_day = min(today, last_chance)
  service = service_until(policy, career, position, posting, last_day)
  start = Standing { step: entry.step, since: posting.recognized?.since else posting.days.first }
  standings = service.climb(grade, policy.carry_over, start, last_day)
  steps = pay_steps(grade, posting, service, entry, reason, standings)
  latest = standings[standings.size - 1]
  current_rate = steps[steps.size - 1].rate
  cutoff = cutoff_of(job, posting)
  next = next_step(grade, service, latest, current_rate, last_chance, cutoff, today)
  missed: MissedRaise? = if cutoff is some(kind) and last_chance <= today {
    missed_raise(grade, service, latest, current_rate, last_chance, kind)
  } else {
    none
  }

  Stint { service, standings, steps, next, missed }
}

// Later shifts and qualifications are left out, but booked leave isn't.
fn service_until(
  policy: Policy,
  career: Career,
  position: Size,
  posting: Posting,
  last_day: time.DayNumber,
) -> Service {
  claim is_service_of(policy, career, position, posting, last_day, result)

  var credits = shift_credits(policy, career.work, position, posting, last_day)
  if posting.recognized is some(recognized) { credits.extend(recognized.credits) }

  var qualified_since = copy career.qualified_since
  qualified_since.retain((_, earned) => earned <= last_day)
  Service {
    role_starts: career.jobs[position].days.first,
    ledger: Ledger(credits),
    pauses: Pauses(career.jobs[position].leave, policy.unpaid_leave),
    qualified_since,
  }
}

// Describes a climb. Its first standing is where the worker entered the grade.
fn pay_steps(
  grade: Grade,
  posting: Posting,
  service: Service,
  entry: Placement,
  entered_by: Reason,
  standings: [Standing],
) -> List<PayStep> {
  proved require entry.fits(grade)
  proved require every at, standing in standings {
    standing.step == entry.step + at <= grade.top_step()
  }

  claim result.size == standings.size and never_falls(result)
  claim if result.first() is some(first) {
    first.rate == entry.rate and first.reason == entered_by and first.withheld == entry.withheld
  }

  claim are_reported(grade, posting, service, standings, result)

  standings.map(standing => {
    PayStep {
      // A step that prior service earned is paid from the role's first day.
      from: date_of(max(standing.since, posting.days.first)),
      grade: grade.name,
      step: standing.step,
      // A rate that was kept on promotion is paid until a step's own passes it.
      rate: max(entry.rate, grade.rate(standing.step)),
      reason: if standing.step == entry.step { entered_by } else { :raise },
      earned_by: standing.earned_by.map(at => source_of(service.ledger.credits[at])),
      carried_minutes: standing.carried_minutes,
      dropped_minutes: standing.dropped_minutes,
      withheld: if standing.step == entry.step { entry.withheld } else { none },
    }
  })
}

fn source_of(credit: Credit) -> Source {
  match credit.origin {
    :shift(id) => :shift(EarningShift { id, date: date_of(credit.day) })
    :roster(role) => :roster(RosteredShift { role, date: date_of(credit.day) })
    :prior_service => :prior_service
  }
}
