// Which shifts count toward which role's steps.

import time
import ./careers { Posting, Work }
import ./hours { Credit }
import ./policy { Policy, Rank }

// Whether the policy gives a shift's hours to the grade of this rank.
spec fn goes_to(policy: Policy, work: Work, rank: Rank) -> Bool {
  higher = work.higher_rank else return rank == work.rank
  match policy.higher_duties {
    :own_grade => rank == work.rank
    :higher_grade => rank == higher
    :both_grades => rank == work.rank or rank == higher
  }
}

// Rule 5 in NOTES.md: whether a shift is owed to the job at position `job` during `posting`.
pub spec fn is_owed(policy: Policy, work: Work, job: Size, posting: Posting) -> Bool {
  if work.day > posting.days.last or not goes_to(policy, work, posting.rank) { return false }

  // Only a role's own higher duties are kept for its promotion.
  if work.day < posting.days.first { return work.job == job and work.rank < posting.rank }

  work.job == job or policy.roles_share_hours
}

// Whether a shift counts toward the steps that the job at position `job` climbs during `posting`.
fn counts_toward(policy: Policy, work: Work, job: Size, posting: Posting) -> Bool {
  spec is_own_role = work.job == job

  claim result == is_owed(policy, work, job, posting)

  // Where hours are shared, splitting a worker's week between two roles costs them nothing.
  claim if policy.roles_share_hours and posting.days.has(work.day) {
    result == is_owed(policy, Work { ..work, job }, job, posting)
  }

  // A role's work counts for its own grade, unless it's higher duties that the policy sends above.
  claim if is_own_role and work.rank == posting.rank and posting.days.has(work.day) {
    result == (work.higher_rank is none or policy.higher_duties is not :higher_grade)
  }

  // Higher duties are waiting for the worker when they're promoted, if the policy credits them.
  claim if is_own_role and work.rank < posting.rank and work.day < posting.days.first {
    result == (work.higher_rank == posting.rank and policy.higher_duties is not :own_grade)
  }

  // Nothing counts for a grade that it has nothing to do with, or for a role that's kept separate.
  claim if result {
    work.rank == posting.rank or work.higher_rank == posting.rank
  }

  claim if result and not is_own_role { policy.roles_share_hours and posting.days.has(work.day) }

  is_during = posting.days.has(work.day) and (work.job == job or policy.roles_share_hours)
  if work.higher_rank == posting.rank {
    is_before_promotion = work.job == job and work.day < posting.days.first
    return policy.higher_duties.credits_higher and (is_during or is_before_promotion)
  }

  is_during
    and work.rank == posting.rank
    and (work.higher_rank is none or policy.higher_duties.credits_own)
}

// One credit for each shift up to `last_day` that's owed, with that shift's own day, minutes and
// origin, in the order that the shifts are listed.
pub spec fn owed_credits(
  policy: Policy,
  shifts: [Work],
  job: Size,
  posting: Posting,
  last_day: time.DayNumber,
) -> [Credit] {
  shifts
    .filter(work => work.day <= last_day and is_owed(policy, work, job, posting))
    .map(work => Credit { day: work.day, minutes: work.minutes, origin: work.origin })
}

// Returns a credit for each shift up to `last_day` that counts toward the posting.
pub fn shift_credits(
  policy: Policy,
  shifts: [Work],
  job: Size,
  posting: Posting,
  last_day: time.DayNumber,
) -> List<Credit> {
  claim result == owed_credits(policy, shifts, job, posting, last_day)

  // Each shift that counts does so once, and in full.
  claim result.sum(credit => credit.minutes) == shifts.sum(work => {
    if work.day <= last_day and counts_toward(policy, work, job, posting) {
      Int(work.minutes)
    } else {
      0
    }
  })

  shifts
    .filter(work => work.day <= last_day and counts_toward(policy, work, job, posting))
    .map(work => Credit { day: work.day, minutes: work.minutes, origin: work.origin })
}
