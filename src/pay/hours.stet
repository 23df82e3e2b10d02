// The minutes that count toward a role's steps in one grade, in the order they were worked.

import time
import ./waiting { Day }

pub data Credit { day: time.DayNumber, minutes: u32, origin: Origin }

// Where some minutes came from. Only a forecast has rostered ones.
pub type Origin = shift(id: Text) | roster(role: Text) | prior_service

pub type Ledger { pub readonly credits: List<Credit> }
  claim is_in_order(@credits)

spec fn is_in_order(credits: [Credit]) -> Bool {
  every later in 0..credits.size {
    every earlier in 0..later { credits[earlier].day <= credits[later].day }
  }
}

spec fn total(credits: [Credit]) -> Int { credits.sum(credit => credit.minutes) }

spec fn total_before(credits: [Credit], day: Day) -> Int {
  credits.sum(credit => if credit.day < day { Int(credit.minutes) } else { 0 })
}

// The minutes that have been worked as `day` begins.
pub spec fn Ledger.worked_before(self, day: Day) -> Int { total_before(@credits, day) }

// Whether the credit at this position is the one that brings the total up to `target`.
pub spec fn Ledger.is_completed_at(self, target: Int, at: Int) -> Bool {
  0 <= at < @credits.size and total(@credits[..at]) < target <= total(@credits[..at + 1])
}

// Whether it has just these credits, and those on the same day are in the order that's given.
pub spec fn Ledger.holds(self, credits: [Credit]) -> Bool {
  keeps_ties(@credits, credits, (a, b) => a.day < b.day)
}

pub fn Ledger.new(credits: [Credit]) -> Ledger {
  claim is_permutation(result.credits, credits)

  // The order within a day decides which shift is named for a step.
  claim result.holds(credits)

  Ledger { credits: credits.sorted_by(credit => credit.day) }
}

pub fn Ledger.minutes_before(self, day: Day) -> Size {
  claim result == @worked_before(day)

  @credits.sum(credit => if credit.day < day { Int(credit.minutes) } else { 0 })
}

// Returns the position of the credit that brings the total up to `target`, or none if none does.
pub fn Ledger.find_completing(self, target: Int) -> Size? {
  require target > 0

  claim if result is some(at) { @is_completed_at(target, at) }
  claim every day: Day {
    (@worked_before(day) >= target) == (result is some(at) and @credits[at].day < day)
  }

  var minutes = 0
  for at, credit in @credits {
    // Every credit so far has left the total short.
    invariant minutes == total(@credits[..at]) and minutes < target

    minutes += credit.minutes
    if minutes >= target { return at }
  }

  none
}

// If a target was reached by some day, the credit that completed it was worked before that day.
pub proof fn completed_beforehand(ledger: Ledger, target: Int, at: Int, day: Day) {
  require ledger.is_completed_at(target, at), ledger.worked_before(day) >= target
  claim ledger.credits[at].day < day and ledger.credits[at].minutes > 0

  prove total_before(ledger.credits[..at], day) <= total(ledger.credits[..at])
}
