// A worker's records once checks.stet has accepted them, with their names resolved.

import time
import ./hours { Origin }
import ./policy { Rank, Step }
import ./problems
import ./recognition { Recognition }
import ./waiting { Span }

pub data Career {
  jobs: List<Job>,  // one for each role, in the same order
  work: List<Work>,
  qualified_since: Map<Text, time.DayNumber>,
}

pub data Job {
  name: Text,
  days: Span,
  has_end: Bool,  // if it has none, its days run to the end of the calendar
  first_step: Step,
  postings: List<Posting>,  // in order, and together they cover its days
  leave: List<Span> = [],
}

// Leave from before the role started is no absence from it.
internal fn Job.add_leave(edit self, days: Span) {
  first = max(days.first, @days.first)
  if first <= days.last { @leave.push(Span { first, last: days.last }) }
}

// The time that a job spends in one grade.
pub data Posting {
  rank: Rank,
  days: Span,
  recognized: Recognition? = none,
  agreed_step: Step? = none,  // that of the promotion which begins it
}

pub data Work {
  origin: Origin,
  job: Size,           // a position in the career's jobs
  rank: Rank,          // the job's grade on that day
  higher_rank: Rank?,  // the grade that it was worked at, if that's higher
  day: time.DayNumber,
  minutes: u32,
} where higher_rank is not some(higher) or higher > rank

// The library's callers may import it from here too.
pub type Problem = problems.Problem
