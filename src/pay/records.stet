// What a provider knows about its workers. Any of these lists may be in any order. The numbers have
// no range here, so that a bad one is refused with its worker, and doesn't hide the others.

import json { Json }
import time
import ./policy { has_stray_space }
import ./problems { Problem }

// Unlike a policy's `Name`, it can hold a stray space, so that one is refused with its worker.
pub type UncheckedName = Text where not it.is_empty(), "can't be blank"

pub data Worker {
  id: UncheckedName,
  roles: List<Role>,
  shifts: List<Shift> = [],
  qualifications: List<Qualification> = [],
  unpaid_leave: List<Leave> = [],
  roster: List<RosterLine> = [],
}

pub Worker is Json

pub data Role {
  name: UncheckedName,
  grade: UncheckedName,  // the grade that it starts in
  step: Int = 1,
  starts: time.Date,
  ends: time.Date? = none,  // its last day
  prior_service: PriorService? = none,
  promotions: List<Promotion> = [],
}

// Earlier service that counts toward the steps above the one that the role starts on.
pub data PriorService { months: Int, minutes: Int }

pub data Promotion {
  grade: UncheckedName,
  date: time.Date,    // the first day in the new grade
  step: Int? = none,  // the agreed step, in place of the one that the policy would pick
}

pub data Shift {
  id: UncheckedName,
  role: UncheckedName,
  date: time.Date,
  minutes: Int,
  grade: UncheckedName? = none,  // the grade that it was worked at, for higher duties
}

pub data Qualification { name: UncheckedName, earned: time.Date }

// Both dates are days of leave. With no role, it's leave from all of them.
pub data Leave { from: time.Date, to: time.Date, role: UncheckedName? = none }

// A shift on `from` and every `every` days after it, which only a forecast counts.
pub data RosterLine {
  role: UncheckedName,
  from: time.Date,
  to: time.Date? = none,  // its last possible day
  every: Int,
  minutes: Int,
  grade: UncheckedName? = none,  // the grade that it's worked at, for higher duties
}

// Adds a worker's id to those seen so far, or fails if it's among them, since two records for one
// person would split their hours.
pub fn add_new_id(edit ids: Set<Text>, id: Text) {
  claim fails == (old ids).has(id)
  claim every other: Text { ids.has(other) == (other == id or (old ids).has(other)) }

  if ids.has(id) { fail Problem.repeated_id }
  ids.add(id)
}

// Fails with the first name or id in the records that begins or ends with white space.
internal fn check_names(worker: Worker) {
  check_name(worker.id)
  for role in worker.roles {
    check_name(role.name)
    check_name(role.grade)
    for promotion in role.promotions { check_name(promotion.grade) }
  }

  for shift in worker.shifts {
    check_name(shift.id)
    check_name(shift.role)
    if shift.grade is some(grade) { check_name(grade) }
  }

  for qualification in worker.qualifications { check_name(qualification.name) }
  for leave in worker.unpaid_leave {
    if leave.role is some(role) { check_name(role) }
  }

  for line in worker.roster {
    check_name(line.role)
    if line.grade is some(grade) { check_name(grade) }
  }
}

fn check_name(name: Str) {
  if has_stray_space(name) { fail Problem.stray_space(name) }
}

pub data RefusedWorker { id: Text, problem: Problem }

pub RefusedWorker is Shown {
  fn text(self) -> Text { "{@id}: {@problem}" }
}

// Fails with a json.Error, or with RefusedWorker for the first repeated id or stray space. A
// misspelled field is refused, since skipping it could change a worker's pay.
pub fn read_workers(source: [u8]) -> List<Worker> {
  // Nobody's hours are split between two records.
  claim if succeeds { have_distinct_ids(result) }

  workers = json.decode_strict<List<Worker>>(source)
  var ids = Set<Text>()
  for worker in workers {
    {
      add_new_id(edit ids, worker.id)
      check_names(worker)
    } catch problem {
      fail RefusedWorker { id: worker.id, problem }
    }
  }

  workers
}

pub spec fn have_distinct_ids(workers: [Worker]) -> Bool {
  every at, worker in workers {
    every earlier in 0..at { workers[earlier].id != worker.id }
  }
}
