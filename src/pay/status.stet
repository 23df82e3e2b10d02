// What a replay reports about a role.

import json { Json }
import time
import ./policy { Rate, Step }

pub data RoleStatus {
  role: Text,
  ended: time.Date?,  // its last day, if that has passed
  current: PayStep,
  next: NextStep?,         // none at the top of the grade, and once the role has ended
  history: List<PayStep>,  // from the role's start, up to and including the current step
}

pub RoleStatus is Json

pub data PayStep {
  from: time.Date,
  grade: Text,
  step: Step,
  rate: Rate,
  reason: Reason,
  earned_by: Source? = none,   // what completed its hours, if it's a raise that asked for any
  carried_minutes: Size = 0,   // the minutes beyond those hours that count toward the next step
  dropped_minutes: Size = 0,   // the minutes beyond those hours that don't
  withheld: Withheld? = none,  // if it's a promotion that a lacking qualification kept lower
}

// The step that a promotion aimed for, and the qualification of the lowest step that it couldn't
// reach that day.
pub data Withheld { step: Step, qualification: Text }

pub type Reason = start | raise | promotion

// Only a forecast names a roster.
pub type Source = shift(EarningShift) | roster(RosteredShift) | prior_service

pub Source is Json { tag = :member("kind") }

pub data EarningShift { id: Text, date: time.Date }

// Its role is the one that works it, which needn't be the one that gets the step.
pub data RosteredShift { role: Text, date: time.Date }

pub data NextStep {
  step: Step,
  rate: Rate,  // the step's own, or the current one if that's more
  minutes_counted: Size,
  minutes_needed: Size,
  wait_ends: time.Date?,  // allows for booked leave, and is none if it's after the year 9999
  missing_qualification: Text?,
  due: time.Date?,        // the day that it starts, once no more hours or qualification are needed
  ruled_out_by: Cutoff?,  // why it won't come, whatever hours or qualification are still needed
}

// What ends a role's time in its grade: the role's last day, or the day of its next promotion. A
// raise can come on that day, but no later.
pub data Cutoff { kind: CutoffKind, date: time.Date }

pub type CutoffKind = role_end | promotion
