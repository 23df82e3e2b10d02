// Checks a worker's records against each other and the policy, and resolves their names. The two
// checks that `read_workers` also makes, of ids and of stray spaces, are beside it in records.stet.

import time
import ./career_rules {
  are_first_earned, are_jobs_of, are_promotions, begins, go_upward, has_its_leave, is_absence,
  is_career_of, is_job_of, is_shift, is_work_of,
}
import ./careers { Career, Job, Posting, Work }
import ./policy { Policy, Rank }
import ./problems { LineFault, Problem, max_shift_minutes }
import ./recognition { is_countable, recognize }
import ./records { Leave, Qualification, Role, RosterLine, Shift, Worker, check_names }
import ./roster { Pattern }
import ./roster_rules { are_patterns_of, is_pattern_of }
import ./waiting { Day, Span, covers }

const end_of_calendar = time.Date { year: 9999, month: 12, day: 31 }

// Returns the worker's career and their roster's patterns, or fails with the first Problem. It
// looks at the names, the roles, the leave, the shifts and the roster, in that order.
internal fn check_records(policy: Policy, worker: Worker) -> (Career, List<Pattern>) {
  claim if succeeds {
    check_career(policy, worker) returns career and identical(result.0, career)
  }

  claim if succeeds {
    is_career_of(policy, worker, result.0)
      and are_patterns_of(policy, worker.roster, result.0.jobs, result.1)
  }

  check_names(worker)
  career = check_career(policy, worker)
  patterns = check_roster(policy, career.jobs, worker.roster)
  (career, patterns)
}

// A career has no roster, so that one can't earn real pay.
internal fn check_career(policy: Policy, worker: Worker) -> Career {
  claim if succeeds { is_career_of(policy, worker, result) }

  var (jobs, job_positions) = check_roles(policy, worker.roles)
  check_leave(edit jobs, job_positions, worker.unpaid_leave)
  work = check_shifts(policy, worker.shifts, jobs, job_positions)
  Career { jobs, work, qualified_since: first_earned(worker.qualifications) }
}

// Returns a job for each role, with no leave yet, and each one's position by its name.
fn check_roles(policy: Policy, roles: [Role]) -> (List<Job>, Map<Text, Size>) {
  claim if succeeds {
    are_jobs_of(policy, roles, result.0) and are_positions(result.1, result.0)
  }

  claim if succeeds {
    every job in result.0 { job.leave.is_empty() }
  }

  var jobs = List<Job>(), job_positions = Map<Text, Size>()
  for role in roles {
    invariant are_positions(job_positions, jobs)

    if job_positions.has(role.name) { fail Problem.repeated_role(role.name) }
    job_positions[role.name] = jobs.size
    jobs.push(check_role(policy, role))
  }

  (jobs, job_positions)
}

spec fn are_positions(job_positions: Map<Text, Size>, jobs: [Job]) -> Bool {
  (every at, job in jobs { job_positions.get(job.name) == at })
    and every name, at in job_positions { jobs.get(at) is some(job) and job.name == name }
}

fn find_job(job_positions: Map<Text, Size>, role: Str) -> Size {
  job_positions.get(role) else fail Problem.unknown_role(role)
}

fn find_rank(policy: Policy, grade: Str) -> Rank {
  policy.rank_of(grade) else fail Problem.unknown_grade(grade)
}

fn check_role(policy: Policy, role: Role) -> Job {
  claim if succeeds { is_job_of(policy, role, result) and result.leave.is_empty() }

  rank = find_rank(policy, role.grade)
  if not 1 <= role.step <= policy.grades[rank].top_step() {
    fail Problem.unknown_step(role.name, role.step)
  }

  first = role.starts.day_number()
  last = (role.ends else end_of_calendar).day_number()
  if last < first { fail Problem.ends_before_start(role.name) }

  days = Span { first, last }
  var whole = Posting { rank, days }
  if role.prior_service is some(prior) {
    if not is_countable(prior) { fail Problem.uncountable_service(role.name) }
    whole.recognized = recognize(prior, role.starts) else fail Problem.impossible_service(role.name)
  }

  postings = split_at_promotions(policy, role, whole)
  Job { name: role.name, days, has_end: role.ends is not none, first_step: role.step, postings }
}

// Whether the postings begin and end as `whole` does.
spec fn carries_on(whole: Posting, postings: [Posting]) -> Bool {
  first = postings.first() else return false
  first.rank == whole.rank
    and first.recognized == whole.recognized
    and first.days.first == whole.days.first
    and postings[postings.size - 1].days.last == whole.days.last
}

fn split_at_promotions(policy: Policy, role: Role, whole: Posting) -> List<Posting> {
  claim if succeeds {
    are_promotions(policy, role.promotions, result)
      and go_upward(result)
      and carries_on(whole, result)
  }

  var postings = List<Posting>(), rest = whole
  in_order = role.promotions.sorted_by(promotion => promotion.date)
  for at, promotion in in_order {
    invariant postings.size == at
    invariant go_upward(postings + [rest]) and carries_on(whole, postings + [rest])
    invariant every done in 0..at {
      begins(policy, in_order[done], (postings + [rest])[done + 1])
    }

    rank = find_rank(policy, promotion.grade)
    first = promotion.date.day_number()
    if not rest.days.first < first <= rest.days.last {
      fail Problem.misdated_promotion(role.name, promotion.date)
    }

    if rank <= rest.rank { fail Problem.not_a_promotion(role.name, promotion.grade) }
    if promotion.step is some(step) and not 1 <= step <= policy.grades[rank].top_step() {
      fail Problem.unknown_agreed_step(role.name, promotion.date, step)
    }

    postings.push(Posting { ..rest, days: Span { ..rest.days, last: first - 1 } })
    rest = Posting { rank, days: Span { ..rest.days, first }, agreed_step: promotion.step }
  }

  postings + [rest]
}

// Gives each job the leave that's an absence from it.
fn check_leave(edit jobs: List<Job>, job_positions: Map<Text, Size>, records: [Leave]) {
  proved require are_positions(job_positions, jobs)
  proved require every job in jobs { job.leave.is_empty() }

  claim if succeeds {
    differ_only_in_leave(old jobs, jobs) and every job in jobs { has_its_leave(records, job) }
  }

  for leave in records { assign_leave(edit jobs, job_positions, leave) }
}

spec fn differ_only_in_leave(before: [Job], after: [Job]) -> Bool {
  after.size == before.size
    and every at, job in after { identical(job, Job { ..before[at], leave: job.leave }) }
}

fn assign_leave(edit jobs: List<Job>, job_positions: Map<Text, Size>, leave: Leave) {
  proved require are_positions(job_positions, jobs)

  claim if succeeds {
    jobs.size == old jobs.size and every at, job in jobs { gains_leave(leave, (old jobs)[at], job) }
  }

  if leave.to < leave.from { fail Problem.backward_leave(leave.from) }
  days = Span { first: leave.from.day_number(), last: leave.to.day_number() }
  if leave.role is some(role) {
    jobs[find_job(job_positions, role)].add_leave(days)
  } else {
    for edit job in jobs { job.add_leave(days) }
  }
}

// Whether all that has changed is that the job has this leave too, if it's an absence from it.
spec fn gains_leave(leave: Leave, before: Job, after: Job) -> Bool {
  identical(after, Job { ..before, leave: after.leave }) and every day: Day {
    covers(after.leave, day)
      == (covers(before.leave, day) or is_absence(leave, before.name, before.days.first, day))
  }
}

fn check_shifts(
  policy: Policy,
  shifts: [Shift],
  jobs: [Job],
  job_positions: Map<Text, Size>,
) -> List<Work> {
  proved require are_positions(job_positions, jobs)

  claim if succeeds { is_work_of(policy, shifts, jobs, result) }

  var work = List<Work>(), shift_ids = Set<Text>()
  for at, shift in shifts {
    invariant is_work_of(policy, shifts[..at], jobs, work)
    invariant every earlier in shifts[..at] { shift_ids.has(earlier.id) }

    // A timesheet that was exported twice would otherwise double its hours.
    if shift_ids.has(shift.id) { fail Problem.repeated_shift(shift.id) }
    shift_ids.add(shift.id)
    work.push(check_shift(policy, shift, jobs, find_job(job_positions, shift.role)))
  }

  work
}

fn check_shift(policy: Policy, shift: Shift, jobs: [Job], job: Size) -> Work {
  claim if succeeds and jobs[job].name == shift.role { is_shift(policy, shift, jobs, result) }

  day = shift.date.day_number()
  posting = jobs[job].postings.first_where(posting => posting.days.has(day))
    else fail Problem.shift_outside_role(shift.id, shift.role)

  rank = posting.rank
  worked_rank = if shift.grade is some(grade) { find_rank(policy, grade) } else { rank }
  if shift.minutes > max_shift_minutes { fail Problem.shift_too_long(shift.id) }
  if shift.minutes < 0 { fail Problem.negative_shift(shift.id) }

  higher_rank: Rank? = if worked_rank > rank { worked_rank } else { none }
  Work { origin: :shift(shift.id), job, rank, higher_rank, day, minutes: u32(shift.minutes) }
}

// Returns the day on which each qualification was first earned, by its name.
fn first_earned(qualifications: [Qualification]) -> Map<Text, time.DayNumber> {
  claim are_first_earned(qualifications, result)

  var qualified_since = Map<Text, time.DayNumber>()
  for at, qualification in qualifications {
    invariant are_first_earned(qualifications[..at], qualified_since)

    earned = qualification.earned.day_number()
    edit earliest = qualified_since.get_or_insert(qualification.name, earned)
    earliest = min(earliest, earned)
  }

  qualified_since
}

fn check_roster(policy: Policy, jobs: [Job], lines: [RosterLine]) -> List<Pattern> {
  claim if succeeds { are_patterns_of(policy, lines, jobs, result) }

  var patterns = List<Pattern>()
  for at, line in lines {
    pattern = check_line(policy, jobs, line) catch fault {
      fail Problem.bad_roster_line(at + 1, fault)
    }

    patterns.push(pattern)
  }

  patterns
}

fn check_line(policy: Policy, jobs: [Job], line: RosterLine) -> Pattern {
  claim if succeeds { is_pattern_of(policy, line, jobs, result) }

  job = jobs.find_where(job => job.name == line.role) else fail LineFault.unknown_role(line.role)
  var worked_rank: Rank? = none
  if line.grade is some(grade) {
    worked_rank = policy.rank_of(grade) else fail LineFault.unknown_grade(grade)
  }

  if not 0 <= line.minutes <= max_shift_minutes { fail LineFault.impossible_minutes }
  if line.every < 1 { fail LineFault.impossible_interval }

  first = line.from.day_number()
  last = (line.to else end_of_calendar).day_number()
  if last < first { fail LineFault.ends_before_start }

  days = Span { first, last }
  Pattern { job, worked_rank, days, interval: line.every, minutes: u32(line.minutes) }
}
