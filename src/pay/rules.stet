// What `replay` is proved to report about a career. These are definitions for claims, and none of
// them runs. They restate the rules on purpose, so don't have them call the code that they judge.

import time { epoch_day }
import ./careers { Career, Job, Posting }
import ./crediting { owed_credits }
import ./outcomes { MissedRaise, Outcome, Stint }
import ./policy { Grade, Policy, Rate }
import ./progression { Service, Standing }
import ./promotion { Placement }
import ./status { CutoffKind, NextStep, PayStep, RoleStatus }
import ./waiting { Day }

// Whether the statuses are those of the career's true outcomes.
pub spec fn is_report_of(
  policy: Policy,
  career: Career,
  today: time.DayNumber,
  statuses: [RoleStatus],
) -> Bool {
  any outcomes: List<Outcome> {
    are_outcomes_of(policy, career, today, outcomes)
      and statuses == outcomes.map(outcome => outcome.status)
  }
}

// Whether there's a true outcome for each job that has started by `today`, in order, and no other.
pub spec fn are_outcomes_of(
  policy: Policy,
  career: Career,
  today: time.DayNumber,
  outcomes: [Outcome],
) -> Bool {
  started = started_jobs(career.jobs, career.jobs.size, today)
  outcomes.size == started.size
    and every at, outcome in outcomes { is_outcome_of(policy, career, started[at], today, outcome) }
}

// The positions of the jobs that have started, among the first `count`.
pub spec fn started_jobs(jobs: [Job], count: Int, today: time.DayNumber) -> [Int] {
  range_list(0, count).filter(at => jobs.get(at) is some(job) and job.days.first <= today)
}

// Whether its status is made of a true stint for each grade that the job has been in, and it has
// just the raises that those stints missed.
pub spec fn is_outcome_of(
  policy: Policy,
  career: Career,
  position: Int,
  today: time.DayNumber,
  outcome: Outcome,
) -> Bool {
  job = career.jobs.get(position) else return false
  any stints: List<Stint> {
    are_stints_of(policy, career, position, today, stints)
      and sums_up(job, stints, today, outcome.status)
      and outcome.missed == stints.filter_map(stint => stint.missed)
  }
}

// Whether they're the stints of the job's first postings, each entered from the one before.
pub spec fn are_stints_of(
  policy: Policy,
  career: Career,
  position: Size,
  today: time.DayNumber,
  stints: [Stint],
) -> Bool {
  job = career.jobs.get(position) else return false
  stints.size <= job.postings.size and every at, stint in stints {
    old_rate = if at == 0 { none } else { stints[at - 1].steps.last()?.rate }
    job.postings[at].days.first <= today
      and is_stint_of(policy, career, position, job.postings[at], old_rate, today, stint)
  }
}

// Whether the status has all of these stints, and they're all that the job has had by `today`.
pub spec fn sums_up(job: Job, stints: [Stint], today: time.DayNumber, status: RoleStatus) -> Bool {
  latest = stints.last() else return false
  is_one_left_out = job.postings.get(stints.size) is some(posting) and posting.days.first <= today
  has_its_next_step = if job.days.last < today {
    status.ended is some(last_day) and epoch_day(last_day) == job.days.last and status.next is none
  } else {
    status.ended is none and status.next == latest.next
  }

  not is_one_left_out
    and status.role == job.name
    and status.history == stints.flat_map(stint => stint.steps)
    and status.history.last() == status.current
    and has_its_next_step
}

// Whether the stint is what the rules make of a posting by the end of `today`. `old_rate` is what
// the role paid before it, and is none for the role's first.
pub spec fn is_stint_of(
  policy: Policy,
  career: Career,
  position: Size,
  posting: Posting,
  old_rate: Rate?,
  today: time.DayNumber,
  stint: Stint,
) -> Bool {
  job = career.jobs.get(position) else return false
  grade = policy.grades.get(posting.rank) else return false
  entry = stint.steps.first() else return false
  latest = stint.standings.last() else return false
  current = stint.steps.last() else return false

  // A raise can still come on the day of a promotion, but not after the role's last day.
  last_chance = min(job.days.last, posting.days.last + 1)
  last_day = min(today, last_chance)
  since = if posting.recognized is some(prior) { prior.since } else { posting.days.first }
  start = Standing { step: entry.step, since }
  ending: CutoffKind? = if job.has_end { :role_end } else { none }
  cutoff: CutoffKind? = if posting.days.last < job.days.last { :promotion } else { ending }

  is_service_of(policy, career, position, posting, last_day, stint.service)
    and is_entry(policy, career, job, posting, old_rate, entry)
    and is_climb(grade, policy.carry_over, stint.service, start, last_day, stint.standings)
    and are_reported(grade, posting, stint.service, stint.standings, stint.steps)
    and is_next_step(grade, stint.service, latest, current.rate, last_chance, today, stint.next)
    and (stint.next is not some(next) or is_ruled_out_rightly(cutoff, last_chance, today, next))
    and if cutoff is some(kind) and last_chance <= today {
      is_missed_raise(grade, stint.service, latest, current.rate, last_chance, kind, stint.missed)
    } else {
      stint.missed is none
    }
}

// Whether `service` is all that counts toward a posting by the end of `last_day`, and nothing else.
pub spec fn is_service_of(
  policy: Policy,
  career: Career,
  position: Size,
  posting: Posting,
  last_day: time.DayNumber,
  service: Service,
) -> Bool {
  job = career.jobs.get(position) else return false
  worked = owed_credits(policy, career.work, position, posting, last_day)
  credits = if posting.recognized is some(prior) { worked + prior.credits } else { worked }
  has_its_qualifications = every name: Text {
    service.qualified_since.get(name) == match career.qualified_since.get(name) {
      some(earned) if earned <= last_day => some(earned)
      else => none
    }
  }

  service.role_starts == job.days.first
    and service.ledger.holds(credits)
    and service.pauses.follows(job.leave, policy.unpaid_leave)
    and has_its_qualifications
}

// Whether a stint begins on the role's starting step, or else where its promotion places it.
spec fn is_entry(
  policy: Policy,
  career: Career,
  job: Job,
  posting: Posting,
  old_rate: Rate?,
  entry: PayStep,
) -> Bool {
  grade = policy.grades.get(posting.rank) else return false
  placement = Placement { step: entry.step, rate: entry.rate, withheld: entry.withheld }
  if old_rate is some(rate) {
    entry.reason is :promotion
      and placement.is_promotion_from(
        rate, grade, policy.promotion_increase, career.qualified_since, posting.days.first,
        posting.agreed_step,
      )
  } else {
    entry.reason is :start
      and entry.withheld is none
      and entry.step == job.first_step <= grade.top_step()
      and entry.rate == grade.rate(entry.step)
  }
}

// Rules 1, 2 and 4 in NOTES.md: each raise is the one that the service grants next, and none is
// missed.
spec fn is_climb(
  grade: Grade,
  carry_over: Bool,
  service: Service,
  start: Standing,
  last_day: time.DayNumber,
  standings: [Standing],
) -> Bool {
  latest = standings.last() else return false
  are_granted = every at in 1..standings.size {
    grade.raises.get(standings[at - 1].step - 1) is some(raise)
      and service.grants(standings[at - 1], raise, carry_over, standings[at])
      and standings[at].since <= last_day
  }

  is_one_missed = grade.raises.get(latest.step - 1) is some(raise)
    and service.is_complete(latest, raise, last_day)

  standings[0] == start and are_granted and not is_one_missed
}

// Whether each step has its standing's day, earning shift and minutes, and each raise pays the
// greater of its own rate and the one before it.
pub spec fn are_reported(
  grade: Grade,
  posting: Posting,
  service: Service,
  standings: [Standing],
  steps: [PayStep],
) -> Bool {
  steps.size == standings.size and every at, pay in steps {
    standing = standings[at]
    is_raise = at > 0
      and pay.reason is :raise
      and pay.withheld is none
      and grade.raises.get(pay.step - 2) is some(raise)
      and pay.rate == max(raise.rate, steps[at - 1].rate)

    (at == 0 or is_raise)
      and pay.grade == grade.name
      and pay.step == standing.step
      and epoch_day(pay.from) == max(standing.since, posting.days.first)
      and names_its_credit(service, standing, pay)
      and pay.carried_minutes == standing.carried_minutes
      and pay.dropped_minutes == standing.dropped_minutes
  }
}

spec fn names_its_credit(service: Service, standing: Standing, pay: PayStep) -> Bool {
  at = standing.earned_by else return pay.earned_by is none
  credit = service.ledger.credits.get(at) else return false
  match pay.earned_by {
    some(:shift(shift)) => credit.origin == :shift(shift.id) and credit.day == epoch_day(shift.date)
    some(:roster(shift)) =>
      credit.origin == :roster(shift.role) and credit.day == epoch_day(shift.date)
    some(:prior_service) => credit.origin is :prior_service
    none => false
  }
}

// Whether `next` is the step above `standing`, with just what it still needs at the end of `today`.
// That's a Day because a raise that's missed on the calendar's first day asks about the one before.
pub spec fn is_next_step(
  grade: Grade,
  service: Service,
  standing: Standing,
  current_rate: Rate,
  last_chance: time.DayNumber,
  today: Day,
  next: NextStep?,
) -> Bool {
  raise = grade.raises.get(standing.step - 1) else return next is none
  step = next else return false
  counted = service.counted(standing, today + 1)
  is_held = raise.qualification is some(name) and service.qualified_since.has(name)
  dates_its_wait = every day: time.DayNumber {
    service.pauses.has_waited(standing.since, raise.months, service.role_starts, day)
      == (step.wait_ends is some(end) and epoch_day(end) <= day)
  }

  // It's due on the first day that it's complete, unless that comes too late.
  dates_the_raise = every day: time.DayNumber {
    service.is_complete(standing, raise, min(day, last_chance))
      == (step.due is some(due) and epoch_day(due) <= day)
  }

  step.step == standing.step + 1
    and step.rate == max(raise.rate, current_rate)
    and step.minutes_counted == counted
    and step.minutes_needed == max(0, Int(raise.hours) * 60 - counted)
    and step.missing_qualification == (if is_held { none } else { raise.qualification })
    and dates_its_wait
    and dates_the_raise
}

// Whether `next` is ruled out just when there's a cutoff and it comes before the raise's earliest
// day, which is the later of its wait's end and the day after `today`.
pub spec fn is_ruled_out_rightly(
  cutoff: CutoffKind?,
  last_chance: time.DayNumber,
  today: time.DayNumber,
  next: NextStep,
) -> Bool {
  is_too_late = next.wait_ends is not some(end) or last_chance < max(epoch_day(end), today + 1)
  named = next.ruled_out_by else return cutoff is none or not is_too_late
  is_too_late and cutoff == named.kind and epoch_day(named.date) == last_chance
}

// Rule 15 in NOTES.md: whether a role that leaves its grade on `last_chance` misses a raise just
// when its wait is over, and needs what it did as that day began.
pub spec fn is_missed_raise(
  grade: Grade,
  service: Service,
  standing: Standing,
  current_rate: Rate,
  last_chance: time.DayNumber,
  cutoff: CutoffKind,
  missed: MissedRaise?,
) -> Bool {
  is_wait_over = grade.raises.get(standing.step - 1) is some(raise)
    and service.pauses.has_waited(standing.since, raise.months, service.role_starts, last_chance)
  found = missed else return not is_wait_over
  is_wait_over
    and found.grade == grade.name
    and found.cutoff.kind == cutoff
    and epoch_day(found.cutoff.date) == last_chance
    and found.next.ruled_out_by is none
    and is_next_step(
      grade,
      service,
      standing,
      current_rate,
      last_chance,
      last_chance - 1,
      found.next,
    )
}
