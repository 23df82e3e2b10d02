// The library's entry point, which replays a worker's records into the status of each role.

import time
import ./careers { Career, Job }
import ./hours { Credit, Ledger }
import ./policy { Grade, Policy, Raise }
import ./progression { Service, Standing }
import ./records { Worker }
import ./status { NextStep, PayStep, RoleStatus, Source }
import ./waiting { Pauses }

// Returns the status of each role that has started, at the end of the day `on`. Fails with a
// careers.Problem if any of the records, even a later one, contradicts the others or the policy.
pub fn replay(policy: Policy, worker: Worker, on: time.Date) -> List<RoleStatus> uses nothing {
  career = Career(policy, worker)
  today = on.day_number()
  var statuses = List<RoleStatus>()
  for position, job in career.jobs {
    if job.days.first <= today { statuses.push(replay_job(policy, career, position, today)) }
  }

  statuses
}

fn replay_job(policy: Policy, career: Career, position: Size, today: time.DayNumber) -> RoleStatus {
  job = career.jobs[position]
  grade = policy.grades[job.rank]
  last_day = min(today, job.days.last)
  service = service_until(policy, career, position, last_day)
  start = Standing { step: job.first_step, since: job.days.first }
  standings = service.climb(grade, policy.carry_over, start, last_day)
  history = standings.map(standing => pay_step(grade, service.ledger, standing, start))
  latest = standings[standings.size - 1]
  has_ended = job.days.last < today
  RoleStatus {
    role: job.name,
    ended: if has_ended { date_of(job.days.last) } else { none },
    current: history[history.size - 1],
    next: if has_ended { none } else { next_step(grade, service, latest, job, today) },
    history,
  }
}

// Later shifts and qualifications are left out, but booked leave isn't.
fn service_until(
  policy: Policy,
  career: Career,
  position: Size,
  last_day: time.DayNumber,
) -> Service {
  credits = career.work
    .filter(work => work.job == position and work.day <= last_day)
    .map(work => Credit { day: work.day, minutes: work.minutes, shift_id: work.shift_id })

  var qualified_since = copy career.qualified_since
  qualified_since.retain((_, earned) => earned <= last_day)
  Service {
    ledger: Ledger(credits),
    pauses: Pauses(career.jobs[position].leave, policy.unpaid_leave),
    qualified_since,
  }
}

fn pay_step(grade: Grade, ledger: Ledger, standing: Standing, start: Standing) -> PayStep {
  PayStep {
    from: date_of(standing.since),
    grade: grade.name,
    step: standing.step,
    rate: grade.rate(standing.step),
    reason: if standing.step == start.step { :start } else { :raise },
    earned_by: standing.earned_by.map(at => source_of(ledger.credits[at])),
    carried_minutes: standing.carried_minutes,
    dropped_minutes: standing.dropped_minutes,
  }
}

fn source_of(credit: Credit) -> Source {
  Source { shift: credit.shift_id, date: date_of(credit.day) }
}

fn next_step(
  grade: Grade,
  service: Service,
  standing: Standing,
  job: Job,
  today: time.DayNumber,
) -> NextStep? {
  // The hours still needed are the fewest that would complete the step's hours.
  claim if result is some(next) and grade.raise_from(standing.step) is some(raise) {
    next.minutes_counted == service.counted(standing, today + 1)
      and next.minutes_needed == max(0, Int(raise.hours) * 60 - next.minutes_counted)
  }

  claim (result is none) == (standing.step >= grade.top_step())

  raise = try grade.raise_from(standing.step)
  minutes_counted = service.ledger.minutes_before(today + 1) - standing.used_minutes
  due = service.due_day(standing, raise)
  NextStep {
    step: standing.step + 1,
    rate: raise.rate,
    minutes_counted,
    minutes_needed: max(0, raise.minutes() - minutes_counted),
    wait_ends: service.pauses.wait_end(standing.since, raise.months).map(date_of),
    missing_qualification: missing_qualification(service, raise),
    due: if due is some(day) and job.days.has(day) { date_of(day) } else { none },
  }
}

fn missing_qualification(service: Service, raise: Raise) -> Text? {
  name = try raise.qualification
  if service.qualified_since.has(name) { none } else { name }
}

fn date_of(day: time.DayNumber) -> time.Date { time.Date.from_day_number(day) }
