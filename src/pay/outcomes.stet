// What a replay works out about a role, on the way to a report or a forecast.

import ./progression { Service, Standing }
import ./status { Cutoff, NextStep, PayStep, RoleStatus }

// What a replay finds of one role. Only a forecast shows the missed raises, earliest first.
pub data Outcome { status: RoleStatus, missed: List<MissedRaise> }

// A raise whose wait was over, but which still lacked something when the role left its grade.
pub data MissedRaise { grade: Text, next: NextStep, cutoff: Cutoff }

// A role's time in one grade: what counted, how far it climbed, and how that's reported.
pub data Stint {
  service: Service,
  standings: List<Standing>,
  steps: List<PayStep>,  // one for each standing
  next: NextStep?,
  missed: MissedRaise?,
}
