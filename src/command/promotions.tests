// Where a promotion lands, with an agreed step or without, and what's said of one that's withheld.

import json
import server/scenarios
import ../pay/fixtures { promotion }
import ../pay/policy { Grade, Policy, Raise, Rate }
import ../pay/records { Worker }
import ./helpers {
  as_leader, daily_shifts, demo_policy, first_line, fortnightly, kim, last_line, made_leader,
  policy_with_diploma, prints, qualification, role_as_json, run_forecast, run_report, with_workers,
}

// She has earned step 2 by the time that she's promoted.
fn september_leader(agreed_step: Int?, diploma_earned: Str? = none) -> Worker {
  var leader = kim(promotions: [made_leader("2025-09-01", agreed_step)], shifts: daily_shifts(4))
  if diploma_earned is some(earned) { leader.qualifications = [qualification("Diploma", earned)] }
  leader
}

fn expect_landing(worker: Worker, rules: Policy, landing: Str) {
  with_workers([worker], rules, () => {
    expect first_line(run_report("2025-09-30")) == "kim, Day: {landing}"
  })
}

fn expect_promotion_row(worker: Worker, rules: Policy, row: Str) {
  with_workers([worker], rules, () => {
    expect run_report("2025-09-30").stdout.lines()[3] == "  2025-09-01  Team Leader {row}"
  })
}

// A grade whose steps each take 6 months and these hours.
fn grade(name: Str, rates: [Rate], hours: u32 = 30) -> Grade {
  raises = rates[1..].map(rate => Raise { rate, months: 6, hours })
  Grade { name, starting_rate: rates[0], raises }
}

test "a promotion gives its agreed step" with scenarios {
  report = `
    kim, Day: Team Leader step 1 at 34.80
      2025-01-06  Support Worker step 1  33.40  start
      2025-07-06  Support Worker step 2  34.45  raise, earned by shift s4 on 2025-01-13, 0h 24m carried forward
      2025-09-01  Team Leader step 1     34.80  promotion
      Step 2 at 37.35 needs 30h 00m more. Its wait ends on 2026-03-01.
    `

  as_json = `
    {"from": "2025-09-01", "grade": "Team Leader", "step": 1, "rate": 34.8000,
     "reason": "promotion", "carried_minutes": 0, "dropped_minutes": 0}
    `

  with_workers([september_leader(1)], () => {
    expect run_report("2025-09-30") == prints([report])
    expect json.equals(role_as_json("2025-09-30").at("current").json(), as_json)
  })
}

test "with no agreed step, the policy picks a promotion's step" with scenarios {
  expect_landing(september_leader(none), demo_policy(), "Team Leader step 2 at 37.35")
}

test "an agreed step may be above the policy's" with scenarios {
  with_workers([september_leader(3)], () => {
    report = run_report("2025-09-30")
    expect first_line(report) == "kim, Day: Team Leader step 3 at 38.40"
    expect last_line(report) == "This is the top of the grade."
  })
}

test "an agreed step that pays less keeps the old rate" with scenarios {
  from_the_top = kim(step: 3, promotions: [made_leader("2025-09-01", 1)])
  expect_landing(from_the_top, demo_policy(), "Team Leader step 1 at 35.50")
}

test "a wage review moves the policy's step, but not an agreed one" with scenarios {
  before = Policy { ..demo_policy(), promotion_increase: 2.95 }
  var after = copy before
  after.grades[0] = grade("Support Worker", [34.57, 35.66, 36.74])
  after.grades[0].raises[1].qualification = "Certificate IV"
  after.grades[1] = grade("Team Leader", [36.02, 38.66, 39.74])

  (rules, agreed_step, landing) = each<(Policy, Int?, Str)>(
    (before, none, "step 3 at 38.40"),
    (after, none, "step 2 at 38.66"),
    (before, 3, "step 3 at 38.40"),
    (after, 3, "step 3 at 39.74"),
  )

  expect_landing(september_leader(agreed_step), rules, "Team Leader {landing}")
}

test "a raise on a promotion's day comes first, and higher duties count toward the step above"
    with scenarios {
  report = `
    kim, Day: Team Leader step 2 at 37.35
      2025-01-06  Support Worker step 1  33.40  start
      2025-07-06  Support Worker step 2  34.45  raise, earned by shift s4 on 2025-01-13, 0h 24m carried forward
      2025-07-06  Team Leader step 1     34.80  promotion
      2026-01-06  Team Leader step 2     37.35  raise, earned by shift s4 on 2025-01-13, 0h 24m carried forward
      Step 3 at 38.40 needs 29h 36m more. Its wait ends on 2026-07-06.
    `

  acting = kim(promotions: [made_leader("2025-07-06", 1)], shifts: as_leader(daily_shifts(4)))
  with_workers([acting], () => { expect run_report("2026-01-06") == prints([report]) })
}

test "a later promotion is placed from the agreed step's rate" with scenarios {
  var rules = demo_policy()
  rules.grades.push(grade("Coordinator", [37, 39]))
  (agreed_step, landing) = each((some(1), "step 1 at 37.00"), (none, "step 2 at 39.00"))
  var promoted_twice = september_leader(agreed_step)
  promoted_twice.roles[0].promotions.push(promotion("Coordinator", "2025-09-15"))
  expect_landing(promoted_twice, rules, "Coordinator {landing}")
}

test "a forecast shows an agreed step as it does any promotion" with scenarios {
  steps = `
    2025-09-01  kim, Day: Team Leader step 1 at 34.80, promotion
    2026-03-17  kim, Day: Team Leader step 2 at 37.35, raise, earned by the Day roster on 2026-03-16
    `

  as_json = `
    {"expected": [{"worker": "kim", "role": "Day", "pay": {
      "from": "2025-09-01", "grade": "Team Leader", "step": 1, "rate": 34.8000,
      "reason": "promotion", "carried_minutes": 0, "dropped_minutes": 0}}],
     "held_back": []}
    `

  with_workers([Worker { ..september_leader(1), roster: [fortnightly()] }], () => {
    expect run_forecast("2025-08-31", "2026-06-30") == prints([steps])
    expect json.equals(run_forecast("2025-08-31", "2025-09-01", "--json").stdout, as_json)
  })
}

test "a promotion stops below a step whose qualification is lacking" with scenarios {
  report = `
    kim, Day: Team Leader step 1 at 34.80
      2025-01-06  Support Worker step 2  34.45  start
      2025-03-03  Team Leader step 1     34.80  promotion, step 2 withheld for lack of Diploma
      Step 2 at 37.35 needs 30h 00m more, and Diploma. Its wait ends on 2025-09-03.
    `

  leader = kim(step: 2, promotions: [made_leader("2025-03-03")])
  with_workers([leader], policy_with_diploma(), () => {
    expect run_report("2025-03-03") == prints([report])
  })
}

test "a qualification that's earned on the day of a promotion is held" with scenarios {
  diploma = qualification("Diploma", "2025-03-03")
  leader = kim(step: 2, promotions: [made_leader("2025-03-03")], qualifications: [diploma])
  with_workers([leader], policy_with_diploma(), () => {
    expect first_line(run_report("2025-03-03")) == "kim, Day: Team Leader step 2 at 37.35"
  })
}

test "a qualification that's earned after a promotion brings its step as an ordinary raise"
    with scenarios {
  report = `
    kim, Day: Team Leader step 2 at 37.35
      2025-01-06  Support Worker step 2  34.45  start
      2025-03-03  Team Leader step 1     34.80  promotion, step 2 withheld for lack of Diploma
      2025-09-03  Team Leader step 2     37.35  raise, earned by shift s4 on 2025-03-13, 0h 24m carried forward
      Step 3 at 38.40 needs 29h 36m more. Its wait ends on 2026-03-03.
    `

  leader = kim(
    step: 2,
    promotions: [made_leader("2025-03-03")],
    shifts: daily_shifts(4, from: "2025-03-10"),
    qualifications: [qualification("Diploma", "2025-03-04")],
  )

  with_workers([leader], policy_with_diploma(), () => {
    expect run_report("2025-09-30") == prints([report])
  })
}

test "a rate that's kept on promotion is paid until a raise passes it" with scenarios {
  report = `
    kim, Day: Team Leader step 3 at 36.00
      2025-01-06  Support Worker step 3  35.50  start
      2025-03-03  Team Leader step 1     35.50  promotion, step 3 withheld for lack of Diploma
      2025-09-03  Team Leader step 2     35.50  raise
      2026-03-03  Team Leader step 3     36.00  raise
      This is the top of the grade.
    `

  var rules = demo_policy()
  rules.grades[1] = grade("Team Leader", [34, 35, 36], hours: 0)
  rules.grades[1].raises[0].qualification = "Diploma"
  diploma = qualification("Diploma", "2025-04-01")
  leader = kim(step: 3, promotions: [made_leader("2025-03-03")], qualifications: [diploma])
  with_workers([leader], rules, () => {
    first_day = run_report("2025-03-03")
    expect first_line(first_day) == "kim, Day: Team Leader step 1 at 35.50"
    expect last_line(first_day) == "Step 2 at 35.50 needs Diploma. Its wait ends on 2025-09-03."
    expect run_report("2026-03-03") == prints([report])
  })
}

test "an agreed step stops below a lacking qualification, which is named" with scenarios {
  leader = kim(promotions: [made_leader("2025-09-01", each(2, 3))])
  with_workers([leader], policy_with_diploma(), () => {
    report = run_report("2025-09-30")
    expect first_line(report) == "kim, Day: Team Leader step 1 at 34.80"
    expect last_line(report)
      == "Step 2 at 37.35 needs 30h 00m more, and Diploma. Its wait ends on 2026-03-01."
  })
}

test "a step that's withheld is explained, even once its qualification is held" with scenarios {
  report = `
    kim, Day: Team Leader step 1 at 34.80
      2025-01-06  Support Worker step 1  33.40  start
      2025-07-06  Support Worker step 2  34.45  raise, earned by shift s4 on 2025-01-13, 0h 24m carried forward
      2025-09-01  Team Leader step 1     34.80  promotion, step 3 withheld for lack of Diploma
      Step 2 at 37.35 needs 30h 00m more. Its wait ends on 2026-03-01.
    `

  forecast = "2025-09-01  kim, Day: Team Leader step 1 at 34.80, "
    + "promotion, step 3 withheld for lack of Diploma"
  as_json = `
    {"from": "2025-09-01", "grade": "Team Leader", "step": 1, "rate": 34.8000,
     "reason": "promotion", "carried_minutes": 0, "dropped_minutes": 0,
     "withheld": {"step": 3, "qualification": "Diploma"}}
    `

  with_workers([september_leader(3, diploma_earned: "2025-09-02")], policy_with_diploma(), () => {
    expect run_report("2025-09-30") == prints([report])
    expect run_forecast("2025-08-31", "2025-12-31") == prints([forecast])
    role = role_as_json("2025-09-30")
    expect json.equals(role.at("current").json(), as_json)
    expect json.equals(role.at("history").item(2).json(), as_json)
  })
}

test "the policy's step can be withheld, and a step that's reached never is" with scenarios {
  (agreed_step, earned, row) = each(
    (none, "2025-09-02", "step 1     34.80  promotion, step 2 withheld for lack of Diploma"),
    (some(1), "2025-09-02", "step 1     34.80  promotion"),
    (none, "2025-09-01", "step 2     37.35  promotion"),
    (some(3), "2025-09-01", "step 3     38.40  promotion"),
  )

  expect_promotion_row(september_leader(agreed_step, earned), policy_with_diploma(), row)
}

test "a withheld step names the qualification of the lowest step that's out of reach"
    with scenarios {
  var rules = policy_with_diploma()
  rules.grades[1].raises[1].qualification = "Degree"
  (earned, row) = each(
    (none, "step 1     34.80  promotion, step 3 withheld for lack of Diploma"),
    (some("2025-09-01"), "step 2     37.35  promotion, step 3 withheld for lack of Degree"),
  )

  expect_promotion_row(september_leader(3, earned), rules, row)
}
