// What a provider knows about its workers. Any of these lists may be in any order.

import json { Json }
import time
import ./careers { Problem }
import ./policy { Name, Step }

pub data Worker {
  id: Name,
  roles: List<Role>,
  shifts: List<Shift> = [],
  qualifications: List<Qualification> = [],
  unpaid_leave: List<Leave> = [],
  roster: List<RosterLine> = [],
}

pub Worker is Json

pub data Role {
  name: Name,
  grade: Name,  // the grade that it starts in
  step: Step = 1,
  starts: time.Date,
  ends: time.Date? = none,  // its last day
  prior_service: PriorService? = none,
  promotions: List<Promotion> = [],
}

// Earlier service that counts toward the steps above the one that the role starts on.
pub data PriorService { months: u32, minutes: u32 }

// The step has no range here, so that a bad one is refused with its worker, role and date.
pub data Promotion {
  grade: Name,
  date: time.Date,    // the first day in the new grade
  step: Int? = none,  // the agreed step, in place of the one that the policy would pick
}

pub data Shift {
  id: Name,
  role: Name,
  date: time.Date,
  minutes: u32,
  grade: Name? = none,  // the grade that it was worked at, for higher duties
}

pub data Qualification { name: Name, earned: time.Date }

// Both dates are days of leave. With no role, it's leave from all of them.
pub data Leave { from: time.Date, to: time.Date, role: Name? = none }

// A shift on `from` and every `every` days after it, which only a forecast counts. The numbers have
// no range here, so that a bad one is refused with its worker and its line.
pub data RosterLine {
  role: Name,
  from: time.Date,
  to: time.Date? = none,  // its last possible day
  every: Int,
  minutes: Int,
  grade: Name? = none,  // the grade that it's worked at, for higher duties
}

pub data RefusedWorker { id: Text, problem: Problem }

pub RefusedWorker is Shown {
  fn text(self) -> Text { "{@id}: {@problem}" }
}

// Fails with a json.Error, or with RefusedWorker for the first id that's repeated. A misspelled
// field is refused, since skipping it could change a worker's pay.
pub fn read_workers(source: [u8]) -> List<Worker> {
  // Nobody's hours are split between two records.
  claim if succeeds { have_distinct_ids(result) }

  workers = json.decode_strict<List<Worker>>(source)
  var ids = Set<Text>()
  for worker in workers {
    if ids.has(worker.id) { fail RefusedWorker { id: worker.id, problem: :repeated_id } }
    ids.add(worker.id)
  }

  workers
}

spec fn have_distinct_ids(workers: [Worker]) -> Bool {
  every at, worker in workers {
    every earlier in 0..at { workers[earlier].id != worker.id }
  }
}
