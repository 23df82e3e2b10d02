// The shifts that a worker expects to work. They're no part of a Career's records, so that they
// can't earn real pay.

import time
import ./career_rules { has_no_gaps }
import ./careers { Career, Work }
import ./policy { Rank }
import ./problems
import ./roster_rules { is_pattern_work, is_roster_work }
import ./waiting { Day, Span }

// A roster's line that has been checked, with its names resolved.
pub data Pattern {
  job: Size,           // a position in the career's jobs
  worked_rank: Rank?,  // the grade that it's worked at, if the line names one
  days: Span,
  interval: Int,  // the days from one shift to the next
  minutes: u32,
} where interval >= 1

// The library's callers may import it from here too.
pub type LineFault = problems.LineFault

// Returns the shifts that the patterns give after `today`, up to and including `last_day`, with
// each pattern's after those of the one before.
pub fn rostered_work(
  career: Career,
  patterns: [Pattern],
  today: time.DayNumber,
  last_day: time.DayNumber,
) -> List<Work> {
  proved require every job in career.jobs { has_no_gaps(job) }

  claim is_roster_work(career, patterns, today, last_day, result)

  var booked = Set<(Size, time.DayNumber)>()
  for work in career.work {
    if today < work.day <= last_day { booked.add((work.job, work.day)) }
  }

  var work = List<Work>()
  spec var parts: List<List<Work>> = []
  for at, pattern in patterns {
    // The work so far is made of one true part for each pattern that's done.
    invariant parts.size == at and work == parts.flat_map(part => part)
    invariant every done, part in parts {
      is_pattern_work(career, patterns[done], today, last_day, part)
    }

    part = pattern.work(career, booked, today, last_day)
    spec parts = parts + [part]
    work.append(part)
  }

  work
}

spec fn are_booked(
  recorded: [Work],
  today: Day,
  last_day: Day,
  booked: Set<(Size, time.DayNumber)>,
) -> Bool {
  every job: Size {
    every day: time.DayNumber {
      booked.has((job, day))
        == (today < day <= last_day
          and any work in recorded { work.job == job and work.day == day })
    }
  }
}

// `booked` has the job and the day of each recorded shift in that time.
fn Pattern.work(
  self,
  career: Career,
  booked: Set<(Size, time.DayNumber)>,
  today: time.DayNumber,
  last_day: time.DayNumber,
) -> List<Work> {
  proved require every job in career.jobs { has_no_gaps(job) }
  proved require are_booked(career.work, today, last_day, booked)

  claim is_pattern_work(career, self, today, last_day, result)

  job = career.jobs[@job]
  var work = List<Work>()
  for day in max(@days.first, today + 1)..min(@days.last, last_day) + 1 {
    invariant is_pattern_work(career, self, today, day - 1, work)

    if (day - @days.first) % @interval != 0 { continue }
    if booked.has((@job, day)) or job.leave.any(leave => leave.has(day)) { continue }

    // There's none outside the role's dates.
    posting = job.postings.first_where(posting => posting.days.has(day)) else continue
    work.push(Work {
      origin: :roster(job.name),
      job: @job,
      rank: posting.rank,
      higher_rank: if @worked_rank is some(rank) and rank > posting.rank { rank } else { none },
      day,
      minutes: @minutes,
    })
  }

  work
}
