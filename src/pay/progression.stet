// How a worker climbs the steps of one grade.

import time
import ./hours { Ledger }
import ./policy { Grade, Raise, Step }
import ./waiting { Day, Pauses }

// All that counts toward a role's steps in one grade.
pub data Service {
  role_starts: time.DayNumber,
  ledger: Ledger,
  pauses: Pauses,
  qualified_since: Map<Text, time.DayNumber>,
}

// A worker's time on one step.
pub data Standing {
  step: Step,
  since: time.DayNumber,
  used_minutes: Size = 0,     // the ledger's minutes that the steps so far have spent or dropped
  earned_by: Size? = none,    // the position in the ledger of the credit that completed its hours
  carried_minutes: Size = 0,  // the minutes beyond its hours that count toward the next step
  dropped_minutes: Size = 0,  // the minutes beyond its hours that don't
}

// The minutes that count toward the step after `standing`, as `day` begins.
pub spec fn Service.counted(self, standing: Standing, day: Day) -> Int {
  @ledger.worked_before(day) - standing.used_minutes
}

// Whether all that the raise asks for is complete as `day` begins.
pub spec fn Service.is_complete(self, standing: Standing, raise: Raise, day: Day) -> Bool {
  @pauses.has_waited(standing.since, raise.months, @role_starts, day)
    and @counted(standing, day) >= Int(raise.hours) * 60
    and @is_qualified(raise, day)
}

spec fn Service.is_qualified(self, raise: Raise, day: Day) -> Bool {
  qualification = raise.qualification else return true
  @qualified_since.get(qualification) is some(earned) and earned <= day
}

// Returns the first day on which the raise is complete, or none if the service doesn't complete it.
pub fn Service.due_day(self, standing: Standing, raise: Raise) -> time.DayNumber? {
  claim every day: time.DayNumber {
    @is_complete(standing, raise, day) == (result is some(due) and due <= day)
  }

  var due: Day = try @pauses.wait_end(standing.since, raise.months, @role_starts)
  target = standing.used_minutes + raise.minutes()
  if target > 0 {
    // A day has one rate, so the step starts on the day after the shift that completes it.
    due = max(due, @ledger.credits[try @ledger.find_completing(target)].day + 1)
  }

  if raise.qualification is some(name) { due = max(due, try @qualified_since.get(name)) }

  time.DayNumber.of(due)
}

// Whether `after` is the step that the rules grant next, on the right day and with the right carry.
pub spec fn Service.grants(
  self,
  before: Standing,
  raise: Raise,
  carry_over: Bool,
  after: Standing,
) -> Bool {
  required = Int(raise.hours) * 60
  excess = @counted(before, after.since) - required
  is_on_time = every day: time.DayNumber {
    @is_complete(before, raise, day) == (day >= after.since)
  }

  names_its_shift = match after.earned_by {
    some(at) => required > 0 and @ledger.is_completed_at(before.used_minutes + required, at)
    none => required == 0
  }

  after.step == before.step + 1
    and is_on_time
    and names_its_shift
    and after.carried_minutes == (if carry_over { excess } else { 0 })
    and after.carried_minutes + after.dropped_minutes == excess
    and @counted(after, after.since) == after.carried_minutes
}

// Returns the next step, or none if it isn't due by `last_day`.
fn Service.next_standing(
  self,
  standing: Standing,
  raise: Raise,
  carry_over: Bool,
  last_day: time.DayNumber,
) -> Standing? {
  claim (result is not none) == @is_complete(standing, raise, last_day)
  claim if result is some(next) {
    @grants(standing, raise, carry_over, next) and standing.since <= next.since <= last_day
  }

  due = try @due_day(standing, raise)
  if due > last_day { return none }

  target = standing.used_minutes + raise.minutes()
  excess = @ledger.minutes_before(due) - target
  dropped_minutes = if carry_over { 0 } else { excess }
  Standing {
    step: standing.step + 1,
    since: due,
    used_minutes: target + dropped_minutes,
    earned_by: if raise.hours > 0 { @ledger.find_completing(target) } else { none },
    carried_minutes: excess - dropped_minutes,
    dropped_minutes,
  }
}

// Returns `start`, and then each step that's granted up to and including `last_day`.
pub fn Service.climb(
  self,
  grade: Grade,
  carry_over: Bool,
  start: Standing,
  last_day: time.DayNumber,
) -> List<Standing> {
  require start.step <= grade.top_step()

  claim result.size >= 1 and result[0] == start
  claim every at, standing in result { standing.step == start.step + at <= grade.top_step() }
  claim every at in 1..result.size {
    result[at].since <= last_day
      and @grants(result[at - 1], grade.raises[start.step + at - 2], carry_over, result[at])
  }

  // No raise is missed.
  claim if result.last() is some(latest) and grade.raise_from(latest.step) is some(raise) {
    not @is_complete(latest, raise, last_day)
  }

  // No minute is lost or spent twice: each went toward a step, or was dropped by the policy.
  claim every at in 1..result.size {
    result[at].used_minutes - result[at - 1].used_minutes
      == Int(grade.raises[start.step + at - 2].hours) * 60 + result[at].dropped_minutes
  }

  var standings: List<Standing> = [start]
  loop {
    latest = standings[standings.size - 1]
    raise = grade.raise_from(latest.step) else return standings
    standings.push(@next_standing(latest, raise, carry_over, last_day) else return standings)
  }
}
