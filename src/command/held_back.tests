// Who a forecast lists as held back: at its end, at a promotion and on a role's last day.

import json
import server/scenarios
import ../pay/fixtures { date }
import ./helpers {
  daily_shifts, day_shift, kim, made_leader, policy_with_diploma, prints, qualification,
  rostered_kim, run_forecast, september_raise, with_workers,
}

const short_of_step_2 = "Held back: kim, Day: Support Worker step 2 at 34.45 needs"

const promoted_a_shift_short = `
  2025-09-01  kim, Day: Team Leader step 1 at 34.80, promotion
  Held back: kim, Day: Support Worker step 2 at 34.45 needs 7h 12m more. The role is promoted on 2025-09-01.
  `

fn no_step_by(until: Str) -> Text { "No step is expected by {until}." }

fn held_back_as_json(on: Str, until: Str) -> json.Tree {
  json.parse(run_forecast(on, until, "--json").stdout).at("held_back").tree()
}

test "a role is held back while it lacks hours, but not once its raise is due" with scenarios {
  as_json = `
    {"expected": [],
     "held_back": [{"worker": "kim", "role": "Day", "grade": "Support Worker", "next": {
       "step": 2, "rate": 34.4500, "minutes_counted": 1752, "minutes_needed": 48,
       "wait_ends": "2025-07-06"}}]}
    `

  with_workers([rostered_kim()], () => {
    expect run_forecast("2025-05-31", "2025-09-15") == prints([no_step_by("2025-09-15")])
    expect run_forecast("2025-05-31", "2025-09-14")
      == prints([no_step_by("2025-09-14"), "{short_of_step_2} 0h 48m more."])
    expect json.equals(run_forecast("2025-05-31", "2025-09-14", "--json").stdout, as_json)
  })
}

test "a role with no roster is held back from the day that its wait ends" with scenarios {
  with_workers([kim(shifts: daily_shifts(2))], () => {
    expect run_forecast("2025-05-31", "2025-07-05") == prints([no_step_by("2025-07-05")])
    for until in ["2025-07-06", "2025-12-31"] {
      expect run_forecast("2025-05-31", until)
        == prints([no_step_by(until), "{short_of_step_2} 14h 48m more."])
    }
  })
}

test "a role can be held back by a qualification" with scenarios {
  short_of_step_3 = "Held back: kim, Day: Support Worker step 3 at 35.50 needs"
  with_workers([rostered_kim()], () => {
    expect run_forecast("2025-05-31", "2026-06-30")
      == prints([september_raise, "{short_of_step_3} Certificate IV."])
    expect run_forecast("2025-05-31", "2026-03-31")
      == prints([september_raise, "{short_of_step_3} 0h 48m more, and Certificate IV."])
  })
}

test "a role that needs nothing isn't held back, even as the calendar ends" with scenarios {
  var last_worker = kim(shifts: daily_shifts(4, from: "9999-12-28"))
  last_worker.roles[0].starts = date("9999-01-06")
  with_workers([last_worker], () => {
    expect run_forecast("9999-12-01", "9999-12-31") == prints([no_step_by("9999-12-31")])
  })
}

test "a role is held back at a promotion that cuts off its raise" with scenarios {
  as_json = `
    [{"worker": "kim", "role": "Day", "grade": "Support Worker",
      "next": {"step": 2, "rate": 34.4500, "minutes_counted": 1368, "minutes_needed": 432,
               "wait_ends": "2025-07-06"},
      "cutoff": {"kind": "promotion", "date": "2025-09-01"}}]
    `

  // It makes no difference if that's also her last day, or if she works on it.
  var leader = kim(promotions: [made_leader("2025-09-01")], shifts: daily_shifts(3))
  if each(false, true) { leader.roles[0].ends = date("2025-09-01") }
  if each(false, true) { leader.shifts.push(day_shift("s4", "2025-09-01")) }
  with_workers([leader], () => {
    expect run_forecast("2025-07-31", "2025-09-01") == prints([promoted_a_shift_short])
    expect json.equals(held_back_as_json("2025-07-31", "2025-09-01").json(), as_json)
  })
}

test "a shift on the eve of a promotion is in time for a raise" with scenarios {
  steps = `
    2025-09-01  kim, Day: Support Worker step 2 at 34.45, raise, earned by shift s4 on 2025-08-31, 0h 24m carried forward
    2025-09-01  kim, Day: Team Leader step 2 at 37.35, promotion
    `

  shifts = daily_shifts(3) + [day_shift("s4", "2025-08-31")]
  with_workers([kim(promotions: [made_leader("2025-09-01")], shifts: shifts)], () => {
    expect run_forecast("2025-07-31", "2025-09-01") == prints([steps])
  })
}

test "a qualification is in time for a raise on the day of a promotion, and no later"
    with scenarios {
  promotion = "2025-09-01  kim, Day: Team Leader step 2 at 37.35, promotion"
  raise = "2025-09-01  kim, Day: Support Worker step 3 at 35.50, raise, "
    + "earned by shift s4 on 2025-01-13, 0h 24m carried forward"
  held_back = "Held back: kim, Day: Support Worker step 3 at 35.50 needs Certificate IV. "
    + "The role is promoted on 2025-09-01."
  (earned, lines) =
    each(("2025-09-01", "{raise}\n{promotion}"), ("2025-09-02", "{promotion}\n{held_back}"))
  leader = kim(
    step: 2,
    promotions: [made_leader("2025-09-01")],
    shifts: daily_shifts(4),
    qualifications: [qualification("Certificate IV", earned)],
  )

  with_workers([leader], () => {
    expect run_forecast("2025-07-31", "2025-09-30") == prints([lines])
  })
}

test "a role can be held back twice, but not at a promotion that has passed" with scenarios {
  with_workers([kim(promotions: [made_leader("2025-09-01")], shifts: daily_shifts(3))], () => {
    expect run_forecast("2025-07-31", "2026-03-01") == prints([
      promoted_a_shift_short,
      "Held back: kim, Day: Team Leader step 2 at 37.35 needs 30h 00m more.",
    ])
    expect run_forecast("2025-09-01", "2025-12-31") == prints([no_step_by("2025-12-31")])
  })
}

test "a role is held back at its last day, if its wait is over by then" with scenarios {
  last_day = each("2025-12-19", "2025-07-06", "2025-12-31")
  with_workers([kim(ends: last_day, shifts: daily_shifts(3))], () => {
    expect run_forecast("2025-05-31", "2025-12-31") == prints([
      no_step_by("2025-12-31"),
      "{short_of_step_2} 7h 12m more. The role ends on {last_day}.",
    ])

    expect json.equals(
      held_back_as_json("2025-05-31", "2025-12-31").root().item(0).at("cutoff").json(),
      "\{\"kind\": \"role_end\", \"date\": \"{last_day}\"}",
    )
  })
}

test "a role that ends before its wait does isn't held back" with scenarios {
  with_workers([kim(ends: "2025-07-05", shifts: daily_shifts(3))], () => {
    expect run_forecast("2025-05-31", "2025-12-31") == prints([no_step_by("2025-12-31")])
  })
}

test "a shift on a role's last day is too late for a raise, so the role is held back"
    with scenarios {
  var leaver = rostered_kim()
  leaver.roles[0].ends = date("2025-09-15")
  until = each("2025-09-15", "2025-12-31")
  with_workers([leaver], () => {
    expect run_forecast("2025-05-31", until)
      == prints([no_step_by(until), "{short_of_step_2} 0h 48m more. The role ends on 2025-09-15."])
  })
}

test "a role that's promoted on its last day can be held back in both grades" with scenarios {
  lines = `
    2025-09-01  kim, Day: Team Leader step 1 at 34.80, promotion, step 3 withheld for lack of Diploma
    Held back: kim, Day: Support Worker step 2 at 34.45 needs 7h 12m more. The role is promoted on 2025-09-01.
    Held back: kim, Day: Team Leader step 2 at 37.35 needs 30h 00m more, and Diploma. The role ends on 2025-09-01.
    `

  var rules = policy_with_diploma()
  rules.grades[1].raises[0].months = 0
  promotion = made_leader("2025-09-01", 3)
  leaver = kim(ends: "2025-09-01", promotions: [promotion], shifts: daily_shifts(3))
  with_workers([leaver], rules, () => {
    expect run_forecast("2025-07-31", "2025-12-31") == prints([lines])
  })
}
