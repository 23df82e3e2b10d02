// What `check_career` is proved to make of a worker's records. Like those in rules.stet, these are
// definitions for claims.

import time { epoch_day }
import ./careers { Career, Job, Posting, Work }
import ./policy { Policy, Rank }
import ./records { Leave, Promotion, Qualification, Role, Shift, Worker }
import ./waiting { Day, covers }

// Whether the career says what the records do, with nothing added, changed or left out.
pub spec fn is_career_of(policy: Policy, worker: Worker, career: Career) -> Bool {
  are_jobs_of(policy, worker.roles, career.jobs)
    and (every job in career.jobs { has_its_leave(worker.unpaid_leave, job) })
    and is_work_of(policy, worker.shifts, career.jobs, career.work)
    and are_first_earned(worker.qualifications, career.qualified_since)
}

pub spec fn has_distinct_roles(worker: Worker) -> Bool {
  every at, role in worker.roles {
    every earlier in 0..at { worker.roles[earlier].name != role.name }
  }
}

// Whether there's a job for each role, and no two have the same name.
pub spec fn are_jobs_of(policy: Policy, roles: [Role], jobs: [Job]) -> Bool {
  jobs.size == roles.size and every at, job in jobs {
    is_job_of(policy, roles[at], job) and every earlier in 0..at { jobs[earlier].name != job.name }
  }
}

pub spec fn is_job_of(policy: Policy, role: Role, job: Job) -> Bool {
  first = job.postings.first() else return false
  latest = job.postings.last() else return false
  last_day = role.ends else time.Date { year: 9999, month: 12, day: 31 }
  has_its_service = if role.prior_service is some(prior) {
    first.recognized is some(recognized) and recognized.spreads(prior, role.starts)
  } else {
    first.recognized is none
  }

  job.name == role.name
    and job.first_step == role.step
    and job.has_end == (role.ends is not none)
    and first.days.first == job.days.first == epoch_day(role.starts)
    and latest.days.last == job.days.last == epoch_day(last_day)
    and is_named(policy, first.rank, role.grade)
    and has_its_service
    and go_upward(job.postings)
    and are_promotions(policy, role.promotions, job.postings)
}

pub spec fn is_named(policy: Policy, rank: Rank, name: Str) -> Bool {
  policy.grades.get(rank) is some(grade) and grade.name == name
}

// Whether each posting after the first is in a higher grade from the day after the one before it,
// and has no prior service.
pub spec fn go_upward(postings: [Posting]) -> Bool {
  every at in 1..postings.size {
    postings[at].rank > postings[at - 1].rank
      and postings[at].days.first == postings[at - 1].days.last + 1
      and postings[at].recognized is none
  }
}

// Whether the postings after the first are the promotions, in order of date.
pub spec fn are_promotions(policy: Policy, promotions: [Promotion], postings: [Posting]) -> Bool {
  postings.size == promotions.size + 1
    and (every at in 1..postings.size {
      any promotion in promotions { begins(policy, promotion, postings[at]) }
    })
    and every promotion in promotions {
      any at in 1..postings.size { begins(policy, promotion, postings[at]) }
    }
}

pub spec fn begins(policy: Policy, promotion: Promotion, posting: Posting) -> Bool {
  is_named(policy, posting.rank, promotion.grade)
    and posting.days.first == epoch_day(promotion.date)
    and match (promotion.step, posting.agreed_step) {
      (some(given), some(agreed)) => given == agreed <= policy.grades[posting.rank].top_step()
      (none, none) => true
      else => false
    }
}

// Whether its days of leave are those from its start on that are recorded for it or for every role.
pub spec fn has_its_leave(records: [Leave], job: Job) -> Bool {
  every day: Day {
    covers(job.leave, day) == records.any(leave => is_absence(leave, job.name, job.days.first, day))
  }
}

pub spec fn is_absence(leave: Leave, role: Text, starts: Day, day: Day) -> Bool {
  max(starts, epoch_day(leave.from)) <= day <= epoch_day(leave.to)
    and (leave.role is none or leave.role == role)
}

// Whether each shift is there, in order, and no two have the same id.
pub spec fn is_work_of(policy: Policy, shifts: [Shift], jobs: [Job], work: [Work]) -> Bool {
  work.size == shifts.size and every at, shift in shifts {
    is_shift(policy, shift, jobs, work[at])
      and every earlier in 0..at { shifts[earlier].id != shift.id }
  }
}

// Whether it has the shift's own id, day, minutes and role, and that role's grade on the day. It
// can't be longer than a day.
pub spec fn is_shift(policy: Policy, shift: Shift, jobs: [Job], work: Work) -> Bool {
  job = jobs.get(work.job) else return false
  has_its_grade = any posting in job.postings {
    posting.days.first <= work.day <= posting.days.last and posting.rank == work.rank
  }

  has_its_duties = match (shift.grade, work.higher_rank) {
    (some(name), some(higher)) => is_named(policy, higher, name)
    (some(name), none) => any rank in 0..=work.rank { is_named(policy, rank, name) }
    (none, higher) => higher is none
  }

  work.origin == :shift(shift.id)
    and work.day == epoch_day(shift.date)
    and work.minutes == shift.minutes <= 24 * 60
    and job.name == shift.role
    and has_its_grade
    and has_its_duties
}

// Whether each qualification is held from the first day that it was earned, and no other is held.
pub spec fn are_first_earned(
  qualifications: [Qualification],
  qualified_since: Map<Text, time.DayNumber>,
) -> Bool {
  (every held in qualifications {
    qualified_since.get(held.name) is some(since) and since <= epoch_day(held.earned)
  })
    and every name, since in qualified_since {
      any held in qualifications { held.name == name and epoch_day(held.earned) == since }
    }
}

// Whether its postings cover just its days.
pub spec fn has_no_gaps(job: Job) -> Bool {
  every day: Day {
    (job.days.first <= day <= job.days.last)
      == any posting in job.postings { posting.days.first <= day <= posting.days.last }
  }
}

pub proof fn jobs_have_no_gaps(policy: Policy, roles: [Role], jobs: [Job]) {
  require are_jobs_of(policy, roles, jobs)
  claim every job in jobs { has_no_gaps(job) }

  prove every job in jobs { has_no_gaps(job) } by {
    postings_join_up(job.postings, job.postings.size - 1)
  }
}

proof fn postings_join_up(postings: [Posting], to: Size) {
  require go_upward(postings), to < postings.size
  claim postings[0].days.first <= postings[to].days.first
  claim every day: Day {
    (postings[0].days.first <= day <= postings[to].days.last)
      == any at in 0..to + 1 { postings[at].days.first <= day <= postings[at].days.last }
  }

  decreases to

  if to > 0 { postings_join_up(postings, to - 1) }
}
