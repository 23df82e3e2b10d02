// The steps that a forecast expects from a roster. Who it holds back is in held_back.tests.

import json
import server/scenarios { CommandResult }
import ../pay/fixtures { date, role, roster_line }
import ../pay/policy { Policy }
import ../pay/records { RosterLine, Worker }
import ./helpers {
  day_shift, demo_policy, fortnightly, leave, made_leader, prints, qualification, rostered_kim,
  run_forecast, september_raise, with_workers,
}

// Her second role starts in June, and its weekly line ends that month.
fn kim_with_respite() -> Worker {
  var worker = rostered_kim()
  worker.roles.push(role("Respite", "Support Worker", starts: "2025-06-08"))
  weekly = roster_line("Respite", "2025-05-03", 7, 300)
  worker.roster.push(RosterLine { ..weekly, to: date("2025-06-28") })
  worker
}

const respite_starts = "2025-06-08  kim, Respite: Support Worker step 1 at 33.40, start"

test "--until forecasts the raise that a roster will earn" with scenarios {
  as_json = `
    {"expected": [{"worker": "kim", "role": "Day", "pay": {
      "from": "2025-09-16", "grade": "Support Worker", "step": 2, "rate": 34.4500,
      "reason": "raise", "earned_by": {"kind": "roster", "role": "Day", "date": "2025-09-15"},
      "carried_minutes": 72, "dropped_minutes": 0}}],
     "held_back": []}
    `

  with_workers([rostered_kim()], () => {
    expect run_forecast("2025-05-31", "2025-12-31") == prints([september_raise])
    expect run_forecast("2025-05-31", "2025-09-16") == prints([september_raise])
    expect json.equals(run_forecast("2025-05-31", "2025-12-31", "--json").stdout, as_json)
  })
}

test "--until is 1 to 3,660 days after --on" with scenarios {
  with_workers([rostered_kim()], () => {
    for until in ["2025-05-30", "2025-05-31", "2035-06-09"] {
      expect run_forecast("2025-05-31", until) == CommandResult {
        exit_code: 2,
        stderr: "paysteps: --until must be 1 to 3,660 days after --on (see --help)\n",
      }
    }

    for until in ["2025-06-01", "2035-06-08"] {
      expect run_forecast("2025-05-31", until).exit_code == 0
    }
  })
}

test "a day of leave or a recorded shift of no minutes cancels a rostered shift" with scenarios {
  raise = "2025-09-30  kim, Day: Support Worker step 2 at 34.45, raise, "
    + "earned by the Day roster on 2025-09-29, 1h 12m carried forward"
  var away = rostered_kim(), canceled = rostered_kim()
  away.unpaid_leave = [leave("2025-07-07", "2025-07-07")]
  canceled.shifts.push(day_shift("b1", "2025-06-09", 0))
  with_workers([each(away, canceled)], () => {
    expect run_forecast("2025-05-31", "2025-12-31") == prints([raise])
  })
}

test "a booked shift can earn a forecast raise" with scenarios {
  raise = "2025-07-06  kim, Day: Support Worker step 2 at 34.45, raise, "
    + "earned by shift b1 on 2025-06-09, 2h 12m carried forward"
  var booked = rostered_kim()
  booked.shifts.push(day_shift("b1", "2025-06-09", 900))
  with_workers([booked], () => {
    expect run_forecast("2025-05-31", "2025-12-31") == prints([raise])
  })
}

test "one role's roster can earn another's raise" with scenarios {
  raises = `
    2025-07-06  kim, Day: Support Worker step 2 at 34.45, raise, earned by the Respite roster on 2025-06-28, 4h 12m carried forward
    2025-12-08  kim, Respite: Support Worker step 2 at 34.45, raise, earned by the Day roster on 2025-09-15, 11h 00m carried forward
    `

  with_workers([kim_with_respite()], () => {
    expect run_forecast("2025-05-31", "2025-12-31") == prints([respite_starts, raises])
  })
}

test "a roster earns nothing for another role if roles don't share hours" with scenarios {
  held_back = "Held back: kim, Respite: Support Worker step 2 at 34.45 needs 15h 00m more."
  with_workers([kim_with_respite()], Policy { ..demo_policy(), roles_share_hours: false }, () => {
    expect run_forecast("2025-05-31", "2025-12-31")
      == prints([respite_starts, september_raise, held_back])
  })
}

test "a qualification that's still to be earned brings its step" with scenarios {
  raise = "2026-05-01  kim, Day: Support Worker step 3 at 35.50, raise, "
    + "earned by the Day roster on 2026-04-13, 3h 12m carried forward"
  certificate = qualification("Certificate IV", "2026-05-01")
  with_workers([Worker { ..rostered_kim(), qualifications: [certificate] }], () => {
    expect run_forecast("2025-05-31", "2026-06-30") == prints([september_raise, raise])
  })
}

test "rostered higher duties are kept for a promotion" with scenarios {
  as_leader = `
    2025-09-16  kim, Day: Team Leader step 2 at 37.35, promotion
    2026-03-16  kim, Day: Team Leader step 3 at 38.40, raise, earned by the Day roster on 2025-12-22, 10h 00m carried forward
    `

  var acting = rostered_kim()
  acting.roles[0].promotions = [made_leader("2025-09-16")]
  acting.roster[0].grade = "Team Leader"
  with_workers([acting], () => {
    expect run_forecast("2025-05-31", "2026-06-30") == prints([september_raise, as_leader])
  })
}

test "a forecast's lines are in order of date, and then as the workers are listed" with scenarios {
  zoe = Worker { ..rostered_kim("zoe"), roster: [RosterLine { ..fortnightly(), every: 7 }] }
  zoes_raise = "2025-07-22  zoe, Day: Support Worker step 2 at 34.45, raise, "
    + "earned by the Day roster on 2025-07-21, 1h 12m carried forward"
  with_workers([rostered_kim(), rostered_kim("ann"), zoe], () => {
    expect run_forecast("2025-05-31", "2025-12-31")
      == prints([zoes_raise, september_raise, september_raise.replace("kim", "ann")])
    expect run_forecast("2025-05-31", "2025-09-14") == prints([
      zoes_raise,
      "Held back: kim, Day: Support Worker step 2 at 34.45 needs 0h 48m more.",
      "Held back: ann, Day: Support Worker step 2 at 34.45 needs 0h 48m more.",
    ])
  })
}
