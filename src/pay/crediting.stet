// Which shifts count toward which role's steps.

import time
import ./careers { Posting, Work }
import ./hours { Credit }
import ./policy { Policy }

// Whether a shift counts toward the steps that the job at position `job` climbs during `posting`.
fn counts_toward(policy: Policy, work: Work, job: Size, posting: Posting) -> Bool {
  // Work in a role's own grade always counts for it.
  claim if work.job == job and work.rank == posting.rank and posting.days.has(work.day) { result }

  // Nothing counts for a grade that it wasn't worked in, or for a role that's kept separate.
  claim if result {
    work.rank == posting.rank and (work.job == job or policy.roles_share_hours)
  }

  work.rank == posting.rank
    and posting.days.has(work.day)
    and (work.job == job or policy.roles_share_hours)
}

// Returns a credit for each shift up to `last_day` that counts toward the posting.
pub fn shift_credits(
  policy: Policy,
  shifts: [Work],
  job: Size,
  posting: Posting,
  last_day: time.DayNumber,
) -> List<Credit> {
  // Each shift that counts does so once, and in full.
  claim result.sum(credit => credit.minutes) == shifts.sum(work => {
    if work.day <= last_day and counts_toward(policy, work, job, posting) {
      Int(work.minutes)
    } else {
      0
    }
  })

  shifts
    .filter(work => work.day <= last_day and counts_toward(policy, work, job, posting))
    .map(work => Credit { day: work.day, minutes: work.minutes, shift_id: work.shift_id })
}
