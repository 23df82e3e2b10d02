// Checks what a report says of the next raise against what then happens, in a later replay.

import random
import ./fixtures { date, days_after }
import ./drawn/generators { random_policy, random_worker, report_day }
import ./records { Qualification, Shift }
import ./replay { replay }

// The worker does all that they can. They work enough on the report's day for any step, earn every
// qualification the next day, and go on working. Returns what ruled out each role's raise.
fn try_for_each_raise(seed: u64) -> List<Text> {
  var rng = random.new(seed), outcomes = List<Text>()
  rules = random_policy(edit rng)
  worker = random_worker(edit rng, rules)
  on = report_day(edit rng, worker)

  var keen = copy worker
  for name in ["Cert", "CPR"] {
    keen.qualifications.push(Qualification { name, earned: days_after(on, 1) })
  }

  for role in worker.roles {
    for worked in [on, days_after(on, 1), days_after(on, 2 + rng.below(60))] {
      if not role.starts <= worked <= (role.ends else worked) { continue }
      id = "{role.name} {worked}"
      keen.shifts.push(Shift { id, role: role.name, date: worked, minutes: 1440 })
    }
  }

  years_later = replay(rules, keen, date("2030-01-01"))
  for status in replay(rules, worker, on) {
    next = status.next else continue
    later = years_later.first_where(role => role.role == status.role) else panic("it has started")
    has_come = later.history.any(pay => pay.grade == status.current.grade and pay.step == next.step)
    expect has_come == (next.ruled_out_by is none)
    outcomes.push(next.ruled_out_by?.kind.name else "nothing")
  }

  outcomes
}

test "a raise is ruled out just when no shift or qualification can bring it" (seed: u64) {
  _ = try_for_each_raise(seed)
}

test "the same, on a fixed set that has each outcome" {
  var outcomes = List<Text>()
  for seed in 0..5000 { outcomes.append(try_for_each_raise(u64(seed))) }
  for kind in ["nothing", "role_end", "promotion"] {
    expect outcomes.count(outcome => outcome == kind) > 100
  }
}
