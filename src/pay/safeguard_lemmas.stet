// The proof of `is_harmless_status`, from a status down to one credit.

part of safeguards

pub proof fn report_rules_imply_safeguards(
  policy: Policy,
  worker: Worker,
  career: Career,
  on: Date,
  today: time.DayNumber,
  outcomes: [Outcome],
) {
  require today == epoch_day(on)
  require is_career_of(policy, worker, career), are_outcomes_of(policy, career, today, outcomes)
  claim every outcome in outcomes { is_harmless_status(policy, worker, on, outcome.status) }

  started = started_jobs(career.jobs, career.jobs.size, today)
  prove every at, outcome in outcomes {
    is_harmless_status(policy, worker, on, outcome.status)
  } by {
    status_is_sound(policy, worker, career, started[at], on, on, today, outcome)
  }
}

// Whether the career has the worker's roles and qualifications, and no work but their recorded
// shifts and those that they're rostered for after `on`.
spec fn is_grounded(policy: Policy, worker: Worker, on: Date, career: Career) -> Bool {
  are_jobs_of(policy, worker.roles, career.jobs)
    and are_first_earned(worker.qualifications, career.qualified_since)
    and every work in career.work { is_real_work(worker, on, career.jobs, work) }
}

spec fn is_real_work(worker: Worker, on: Date, jobs: [Job], work: Work) -> Bool {
  job = jobs.get(work.job) else return false
  match work.origin {
    :shift(id) => any shift in worker.shifts {
      shift.id == id
        and shift.role == job.name
        and epoch_day(shift.date) == work.day
        and shift.minutes == work.minutes
    }
    :roster(role) => any line in worker.roster {
      line.role == role == job.name
        and will_be_worked(worker, line, on, work.day)
        and line.minutes == work.minutes
    }
    :prior_service => false
  }
}

proof fn status_is_sound(
  policy: Policy,
  worker: Worker,
  career: Career,
  position: Size,
  on: Date,
  until: Date,
  today: time.DayNumber,
  outcome: Outcome,
) {
  spec status = outcome.status

  require today == epoch_day(until), position < worker.roles.size
  require is_grounded(policy, worker, on, career),
    is_outcome_of(policy, career, position, today, outcome)

  claim status.role == worker.roles[position].name
  claim are_sound(policy, worker, worker.roles[position], on, until, status.history)
  claim if status.next is some(next) { is_honest(worker.roles[position], until, next) }

  role = worker.roles[position]
  prove every stints: List<Stint> {
    if are_stints_of(policy, career, position, today, stints) {
      are_sound(policy, worker, role, on, until, stints.flat_map(stint => stint.steps))
    }
  } by {
    prove every at, stint in stints { are_sound(policy, worker, role, on, until, stint.steps) } by {
      old_rate = if at == 0 { none } else { stints[at - 1].steps.last()?.rate }
      stint_is_sound(policy, worker, career, position, at, old_rate, on, until, today, stint)
    }
  }

  job = career.jobs[position]
  prove every stints: List<Stint> {
    if are_stints_of(policy, career, position, today, stints)
        and sums_up(job, stints, today, status)
        and status.next is some(next) {
      is_honest(role, until, next)
    }
  } by {
    at = stints.size - 1
    old_rate = if at == 0 { none } else { stints[at - 1].steps.last()?.rate }
    next_step_is_honest(policy, role, career, position, at, old_rate, until, today, stints[at])
  }
}

// `at` is the posting that the job is in at the end of `today`.
proof fn next_step_is_honest(
  policy: Policy,
  role: Role,
  career: Career,
  position: Size,
  at: Size,
  old_rate: Rate?,
  until: Date,
  today: time.DayNumber,
  stint: Stint,
) {
  spec job = career.jobs[position]
  spec posting = job.postings[at]

  require today == epoch_day(until), position < career.jobs.size, is_job_of(policy, role, job)
  require at < job.postings.size, posting.days.first <= today <= job.days.last
  require job.postings.get(at + 1) is not some(following) or following.days.first > today
  require is_stint_of(policy, career, position, posting, old_rate, today, stint)

  claim if stint.next is some(next) { is_honest(role, until, next) }

  // The promotions up to this posting's have passed.
  prove every other in 0..at + 1 { job.postings[other].days.first <= today } by {
    go_forward(job.postings, other, at)
  }

  // None of the rest comes before its end.
  prove every other in at + 1..job.postings.size {
    posting.days.last < job.postings[other].days.first <= job.days.last
  }

  // So the following posting begins with the role's next promotion.
  if job.postings.get(at + 1) is some(following) {
    prove any promotion in role.promotions { epoch_day(promotion.date) == following.days.first }
    prove every promotion in role.promotions {
      not today < epoch_day(promotion.date) < following.days.first
    }
  }

  if stint.next is some(next) {
    grade = policy.grades[posting.rank]
    latest = stint.standings[stint.standings.size - 1]
    rate = stint.steps[stint.steps.size - 1].rate
    last_chance = min(job.days.last, posting.days.last + 1)
    due_raise_has_time(grade, stint.service, latest, rate, last_chance, today, next)
  }
}

proof fn due_raise_has_time(
  grade: Grade,
  service: Service,
  standing: Standing,
  rate: Rate,
  last_chance: time.DayNumber,
  today: time.DayNumber,
  next: NextStep,
) {
  require is_next_step(grade, service, standing, rate, last_chance, today, next)
  require not service.is_complete(
    standing,
    grade.raises[standing.step - 1],
    min(today, last_chance),
  )
  claim if next.due is not none {
    today < last_chance and next.wait_ends is some(end) and epoch_day(end) <= last_chance
  }

  // A raise that's due is complete by the last chance, so that isn't today.
  if next.due is some(due) {
    raise = grade.raises[standing.step - 1]
    day: time.DayNumber = max(epoch_day(due), last_chance)
    prove service.is_complete(standing, raise, min(day, last_chance))
    prove min(day, last_chance) != min(today, last_chance)
  }
}

proof fn stint_is_sound(
  policy: Policy,
  worker: Worker,
  career: Career,
  position: Size,
  at: Size,
  old_rate: Rate?,
  on: Date,
  until: Date,
  today: time.DayNumber,
  stint: Stint,
) {
  spec job = career.jobs[position]
  spec posting = job.postings[at]
  spec role = worker.roles[position]

  require today == epoch_day(until), is_grounded(policy, worker, on, career)
  require position < career.jobs.size, at < job.postings.size, posting.days.first <= today
  require (old_rate is none) == (at == 0)
  require is_stint_of(policy, career, position, posting, old_rate, today, stint)

  claim are_sound(policy, worker, role, on, until, stint.steps)

  posting_fits_its_role(policy, role, job, at)
  months_are_served(policy, worker, career, position, at, old_rate, today, stint)
  qualifications_are_held(policy, worker, career, position, at, old_rate, today, stint)
  agreement_is_kept(policy, worker, career, position, at, old_rate, today, stint)
  named_work_is_real(policy, worker, career, position, at, old_rate, on, today, stint)
}

proof fn months_are_served(
  policy: Policy,
  worker: Worker,
  career: Career,
  position: Size,
  at: Size,
  old_rate: Rate?,
  today: time.DayNumber,
  stint: Stint,
) {
  spec job = career.jobs[position]
  spec posting = job.postings[at]
  spec role = worker.roles[position]

  require position < career.jobs.size, position < worker.roles.size, at < job.postings.size
  require is_job_of(policy, role, job), (old_rate is none) == (at == 0)
  require is_stint_of(policy, career, position, posting, old_rate, today, stint)

  claim every pay in stint.steps { has_served_its_months(policy, role, pay) }

  posting_fits_its_role(policy, role, job, at)
  grade = policy.grades[posting.rank]

  // A wait can't be over before it begins, so no step is older than the one below it.
  prove every n in 1..stint.standings.size {
    stint.standings[n - 1].since <= stint.standings[n].since
  }

  prove every n, pay in stint.steps { has_served_its_months(policy, role, pay) } by {
    if n > 0 {
      before = stint.standings[n - 1]
      raise = grade.raises[before.step - 1]
      waits_go_forward(stint.standings, n - 1)
      prove stint.service.is_complete(before, raise, stint.standings[n].since)

      // The wait began within the worker's service, so its end shows the months served.
      wait_is_served(role, before.since, raise.months, pay.from)
    }
  }
}

proof fn qualifications_are_held(
  policy: Policy,
  worker: Worker,
  career: Career,
  position: Size,
  at: Size,
  old_rate: Rate?,
  today: time.DayNumber,
  stint: Stint,
) {
  spec job = career.jobs[position]
  spec posting = job.postings[at]
  spec role = worker.roles[position]

  require position < career.jobs.size, position < worker.roles.size, at < job.postings.size
  require is_job_of(policy, role, job), (old_rate is none) == (at == 0)
  require are_first_earned(worker.qualifications, career.qualified_since)
  require is_stint_of(policy, career, position, posting, old_rate, today, stint)

  claim every pay in stint.steps { skips_no_qualification(policy, worker, role, pay) }

  grade = policy.grades[posting.rank]
  given_step = if at == 0 { role.step } else { 1 }

  // The entry skips no qualification, and each raise needs that of the one step that it climbs.
  prove qualifies_above(worker, grade, given_step, stint.steps[0])
  prove every n in 1..stint.steps.size {
    is_qualified_raise(worker, grade, stint.steps[n - 1], stint.steps[n])
  } by {
    before = stint.standings[n - 1]
    raise = grade.raises[before.step - 1]
    prove stint.service.is_complete(before, raise, stint.standings[n].since)
    if raise.qualification is not none {
      qualification_is_real(worker, career.qualified_since, raise, stint.steps[n].from)
    }
  }

  prove every n, pay in stint.steps { skips_no_qualification(policy, worker, role, pay) } by {
    qualifications_add_up(worker, grade, given_step, stint.steps, n)
  }
}

proof fn named_work_is_real(
  policy: Policy,
  worker: Worker,
  career: Career,
  position: Size,
  at: Size,
  old_rate: Rate?,
  on: Date,
  today: time.DayNumber,
  stint: Stint,
) {
  spec job = career.jobs[position]
  spec posting = job.postings[at]
  spec role = worker.roles[position]

  require position < career.jobs.size, position < worker.roles.size, at < job.postings.size
  require is_job_of(policy, role, job), (old_rate is none) == (at == 0)
  require is_grounded(policy, worker, on, career)
  require is_stint_of(policy, career, position, posting, old_rate, today, stint)

  claim every pay in stint.steps { names_real_work(policy, worker, role, on, pay) }

  posting_fits_its_role(policy, role, job, at)
  last_day = min(today, min(job.days.last, posting.days.last + 1))
  grade = policy.grades[posting.rank]
  prove every n, pay in stint.steps { names_real_work(policy, worker, role, on, pay) } by {
    standing = stint.standings[n]
    if standing.earned_by is some(earning) {
      before = stint.standings[n - 1]
      target = before.used_minutes + grade.raises[before.step - 1].hours * 60
      completed_beforehand(stint.service.ledger, target, earning, standing.since)
      credit = stint.service.ledger.credits[earning]
      credit_is_owed(policy, career, position, posting, last_day, stint.service, credit)
    }
  }
}

proof fn agreement_is_kept(
  policy: Policy,
  worker: Worker,
  career: Career,
  position: Size,
  at: Size,
  old_rate: Rate?,
  today: time.DayNumber,
  stint: Stint,
) {
  spec job = career.jobs[position]
  spec posting = job.postings[at]
  spec role = worker.roles[position]

  require position < career.jobs.size, position < worker.roles.size, at < job.postings.size
  require is_job_of(policy, role, job), (old_rate is none) == (at == 0)
  require are_first_earned(worker.qualifications, career.qualified_since)
  require is_stint_of(policy, career, position, posting, old_rate, today, stint)

  claim every pay in stint.steps { keeps_its_agreement(policy, worker, role, pay) }

  // No two postings begin on one day, so a promotion on this one's first day is its own.
  prove every other in 0..job.postings.size {
    other == at or job.postings[other].days.first != posting.days.first
  } by {
    if other < at { go_forward(job.postings, other, at - 1) }
    if other > at { go_forward(job.postings, at + 1, other) }
  }

  prove every promotion in role.promotions {
    if epoch_day(promotion.date) == posting.days.first { begins(policy, promotion, posting) }
  }

  // Only the first step can be a promotion, and its placement keeps to the agreement.
  entry = stint.steps[0]
  grade = policy.grades[posting.rank]
  prove every n in 1..stint.steps.size { stint.steps[n].reason is :raise }
  if entry.reason is :promotion and posting.agreed_step is some(agreed) {
    prove epoch_day(entry.from) == posting.days.first
    prove qualifies_above(worker, grade, 1, entry)
    prove is_as_agreed(worker, grade, agreed, entry)
  }

  prove keeps_its_agreement(policy, worker, role, entry)
}

proof fn waits_go_forward(standings: [Standing], to: Size) {
  require to < standings.size
  require every at in 1..standings.size { standings[at - 1].since <= standings[at].since }
  claim standings[0].since <= standings[to].since
  decreases to

  if to > 0 { waits_go_forward(standings, to - 1) }
}

// A wait that began within the worker's service ends only when they have served its months.
proof fn wait_is_served(role: Role, since: time.DayNumber, months: u32, from: Date) {
  require role.prior_service is not some(prior) or prior.months >= 0
  require months_served(role, date_of_epoch_day(since)) >= 0
  require anniversary(since, months, epoch_day(role.starts)) is some(due) and due <= epoch_day(from)
  claim months_served(role, from) >= months
}

spec fn is_qualified_raise(worker: Worker, grade: Grade, before: PayStep, after: PayStep) -> Bool {
  after.step == before.step + 1
    and epoch_day(before.from) <= epoch_day(after.from)
    and grade.raises.get(after.step - 2) is some(raise)
    and qualifies(worker, raise, after.from)
}

proof fn qualification_is_real(
  worker: Worker,
  qualified_since: Map<Text, time.DayNumber>,
  raise: Raise,
  from: Date,
) {
  require are_first_earned(worker.qualifications, qualified_since)
  require raise.qualification is some(name)
    and qualified_since.get(name) is some(since)
    and since <= epoch_day(from)
  claim qualifies(worker, raise, from)
}

proof fn qualifications_add_up(
  worker: Worker,
  grade: Grade,
  given_step: Int,
  steps: [PayStep],
  to: Size,
) {
  require to < steps.size, qualifies_above(worker, grade, given_step, steps[0])
  require every at in 1..steps.size { is_qualified_raise(worker, grade, steps[at - 1], steps[at]) }
  claim qualifies_above(worker, grade, given_step, steps[to])
  decreases to

  if to > 0 {
    qualifications_add_up(worker, grade, given_step, steps, to - 1)
  }
}

proof fn posting_fits_its_role(policy: Policy, role: Role, job: Job, at: Size) {
  require is_job_of(policy, role, job), at < job.postings.size
  claim job.days.first <= job.postings[at].days.first <= job.days.last
  claim if job.postings[at].recognized is some(prior) {
    role.prior_service is not none
      and prior.since <= job.days.first
      and every credit in prior.credits { credit.origin is :prior_service }
  }

  go_forward(job.postings, 0, at)
}

proof fn go_forward(postings: [Posting], from: Size, to: Size) {
  require go_upward(postings), from <= to < postings.size
  claim postings[from].days.first <= postings[to].days.first
  decreases to

  if from < to { go_forward(postings, from, to - 1) }
}

proof fn credit_is_owed(
  policy: Policy,
  career: Career,
  position: Size,
  posting: Posting,
  last_day: time.DayNumber,
  service: Service,
  credit: Credit,
) {
  require is_service_of(policy, career, position, posting, last_day, service)
  require service.ledger.credits.has(credit)
  claim (posting.recognized is some(prior) and prior.credits.has(credit))
    or any work in career.work {
      credit.origin == work.origin
        and credit.day == work.day
        and credit.minutes == work.minutes
        and (work.job == position or policy.roles_share_hours)
    }
}
