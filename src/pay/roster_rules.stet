// What a roster is proved to give. Like those in rules.stet, these are definitions for claims.

import time { epoch_day }
import ./career_rules { is_named }
import ./careers { Career, Job, Work }
import ./policy { Policy }
import ./records { RosterLine, Worker }
import ./roster { Pattern }
import ./waiting { Day, covers }

pub spec fn is_valid_line(policy: Policy, worker: Worker, line: RosterLine) -> Bool {
  (any role in worker.roles { role.name == line.role })
    and (line.grade is not some(name) or any grade in policy.grades { grade.name == name })
    and 0 <= line.minutes <= 24 * 60
    and line.every >= 1
    and epoch_day(line.from) <= epoch_day(line.to else line.from)
}

// Whether there's a pattern for each line, in order.
pub spec fn are_patterns_of(
  policy: Policy,
  lines: [RosterLine],
  jobs: [Job],
  patterns: [Pattern],
) -> Bool {
  patterns.size == lines.size
    and every at, line in lines { is_pattern_of(policy, line, jobs, patterns[at]) }
}

pub spec fn is_pattern_of(policy: Policy, line: RosterLine, jobs: [Job], pattern: Pattern) -> Bool {
  job = jobs.get(pattern.job) else return false
  has_its_grade = if line.grade is some(name) {
    pattern.worked_rank is some(rank) and is_named(policy, rank, name)
  } else {
    pattern.worked_rank is none
  }

  job.name == line.role
    and has_its_grade
    and pattern.days.first == epoch_day(line.from)
    and pattern.days.last == epoch_day(line.to else time.Date { year: 9999, month: 12, day: 31 })
    and pattern.interval == line.every
    and pattern.minutes == line.minutes <= 24 * 60
}

// Whether it's the work of each pattern in turn, after `today` and up to and including `last_day`.
pub spec fn is_roster_work(
  career: Career,
  patterns: [Pattern],
  today: Day,
  last_day: Day,
  work: [Work],
) -> Bool {
  any parts: List<List<Work>> {
    parts.size == patterns.size
      and work == parts.flat_map(part => part)
      and every at, part in parts { is_pattern_work(career, patterns[at], today, last_day, part) }
  }
}

// Whether it has one shift for each day in that time that the pattern is worked, and no other.
pub spec fn is_pattern_work(
  career: Career,
  pattern: Pattern,
  today: Day,
  last_day: Day,
  work: [Work],
) -> Bool {
  (every at in 1..work.size { work[at - 1].day < work[at].day })
    and (every shift in work {
      today < shift.day <= last_day
        and is_worked(career, pattern, shift.day)
        and is_its_shift(career, pattern, shift)
    })
    and every day in today + 1..last_day + 1 {
      if is_worked(career, pattern, day) {
        any shift in work { shift.day == day }
      }
    }
}

// Whether the pattern gives a shift on this day, and it isn't skipped.
pub spec fn is_worked(career: Career, pattern: Pattern, day: Day) -> Bool {
  job = career.jobs.get(pattern.job) else return false
  pattern.days.first <= day <= pattern.days.last
    and (day - pattern.days.first) % pattern.interval == 0
    and job.days.first <= day <= job.days.last
    and not covers(job.leave, day)
    and not any recorded in career.work { recorded.job == pattern.job and recorded.day == day }
}

// Whether it has the pattern's role and minutes, that role's grade on the day, and any higher one.
spec fn is_its_shift(career: Career, pattern: Pattern, work: Work) -> Bool {
  job = career.jobs.get(pattern.job) else return false
  has_its_grade = any posting in job.postings {
    posting.days.first <= work.day <= posting.days.last and posting.rank == work.rank
  }

  is_higher_duties = pattern.worked_rank is some(rank) and rank > work.rank
  work.origin == :roster(job.name)
    and work.job == pattern.job
    and work.minutes == pattern.minutes
    and has_its_grade
    and work.higher_rank == if is_higher_duties { pattern.worked_rank } else { none }
}
