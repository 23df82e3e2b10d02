// What the command says about mistakes in the records, and what it lets through.

import json
import server/scenarios { CommandResult }
import ../pay/fixtures { date, promotion }
import ../pay/records { PriorService, RosterLine, read_workers }
import ./helpers {
  daily_shifts, day_shift, demo_policy_file, first_line, fortnightly, kim, last_line, leave,
  made_leader, qualification, run_forecast, run_report, with_files, with_workers,
}

fn refuses(errors: [Str]) -> CommandResult {
  CommandResult { exit_code: 1, stderr: errors.map(error => "paysteps: {error}\n").join("") }
}

// A forecast refuses the same records as a report, in the same words.
fn expect_refusal(on: Str, errors: [Str]) {
  expect run_report(on) == refuses(errors)
  expect run_forecast(on, "2025-12-31") == refuses(errors)
}

fn stray_space_in(name: Str) -> Text { "\"{name}\" begins or ends with white space" }

const bad_minutes = `shift "s1": "minutes" must be 0 to 1440`

test "a shift of a whole day counts" with scenarios {
  with_workers([kim(shifts: [day_shift("s1", "2025-01-10", 1440)])], () => {
    expect last_line(run_report("2025-07-31"))
      == "Step 2 at 34.45 needs 6h 00m more. Its wait is over."
  })
}

test "a shift of more than a day is refused, even after the report's day" with scenarios {
  too_long = day_shift("s1", each("2025-01-10", "2025-12-01"), each(4560, 1441))
  with_workers([kim(shifts: [too_long])], () => {
    expect_refusal("2025-07-31", ["kim: {bad_minutes}"])
  })
}

test "each worker with a shift's minutes out of range is named" with scenarios {
  workers = [("kim", -456), ("lee", -1), ("max", 5_000_000_000), ("ann", 0)].map(
    ((id, minutes)) => kim(id, shifts: [day_shift("s1", "2025-01-10", minutes)])
  )

  with_workers(workers, () => {
    expect_refusal("2025-09-30", ["kim: {bad_minutes}", "lee: {bad_minutes}", "max: {bad_minutes}"])
  })
}

test "each worker with a starting step or prior service out of range is named" with scenarios {
  var lee = kim("lee")
  lee.roles[0].prior_service = PriorService { months: 6, minutes: -60 }
  with_workers([kim(step: 0), lee], () => {
    expect_refusal("2025-09-30", [
      `kim: role "Day" starts on step 0, which its grade lacks`,
      `lee: the prior service of role "Day" must have 0 to 4294967295 months and minutes`,
    ])
  })
}

test "an agreed step that the grade lacks is refused, even after the report's day" with scenarios {
  step = each(4, 0, -1, Int.max_value())
  error =
    "kim: the promotion on 2025-09-01 in role \"Day\" is to step {step}, which its grade lacks"
  promoted = kim(promotions: [made_leader("2025-09-01", step)], shifts: daily_shifts(4))
  with_workers([promoted], () => {
    for on in ["2025-09-30", "2025-05-31"] { expect_refusal(on, [error]) }
    expect run_forecast("2025-05-31", "2025-06-01") == refuses([error])
  })
}

test "a bad roster line is named, with its worker" with scenarios {
  good = fortnightly()
  (bad, reason) = each(
    (RosterLine { ..good, role: "Night" }, `no role is named "Night"`),
    (RosterLine { ..good, grade: "Chief" }, `the policy has no grade named "Chief"`),
    (RosterLine { ..good, minutes: 1441 }, `"minutes" must be 0 to 1440`),
    (RosterLine { ..good, minutes: 5_000_000_000 }, `"minutes" must be 0 to 1440`),
    (RosterLine { ..good, every: 0 }, `"every" must be at least 1`),
    (RosterLine { ..good, to: date("2025-01-05") }, `"to" is before "from"`),
  )

  with_workers([kim(shifts: daily_shifts(2), roster: [good, bad])], () => {
    expect_refusal("2025-05-31", ["kim: roster line 2: {reason}"])
  })
}

test "a worker who's listed twice doesn't hide another who is refused" with scenarios {
  shifts = daily_shifts(4)
  overworked = kim("max", shifts: [day_shift("s1", "2025-01-10", 1441)])
  with_workers([kim(shifts: shifts[..2]), kim(shifts: shifts[2..]), overworked], () => {
    expect_refusal("2025-09-30", ["kim: two workers have this id", "max: {bad_minutes}"])
  })
}

test "a qualification with a stray space is refused, and quoted" with scenarios {
  name = each("Certificate IV ", " Certificate IV", "Certificate IV\t", "Certificate IV\u{A0}", " ")
  held = qualification(name, "2024-01-01")
  with_workers([kim(shifts: daily_shifts(4), qualifications: [held])], () => {
    expect_refusal("2025-09-30", ["kim: {stray_space_in(name)}"])
  })
}

test "each worker with a stray space in their own id or a shift's is named" with scenarios {
  lee = kim("lee", shifts: daily_shifts(4) + [day_shift("s1 ", "2025-01-14")])
  with_workers([kim(), kim("kim ", shifts: daily_shifts(1)), lee], () => {
    expect_refusal("2025-09-30", [
      "\"kim \": {stray_space_in("kim ")}",
      "lee: {stray_space_in("s1 ")}",
    ])
  })
}

// A Policy can't hold such a name, so this one is made as text.
test "a policy that asks for a qualification with a stray space is refused" with scenarios {
  misspaced = demo_policy_file.replace("Certificate IV", "Certificate IV ")
  with_files(misspaced, json.encode([kim()]), () => {
    expect_refusal("2025-09-30", [
      `policy: "grades[0].raises[1].qualification": can't begin or end with white space`,
    ])
  })
}

test "a qualification that the policy doesn't ask for is accepted" with scenarios {
  first_aid = qualification("First Aid", "2024-01-01")
  with_workers([kim(shifts: daily_shifts(4), qualifications: [first_aid])], () => {
    expect first_line(run_report("2025-09-30")) == "kim, Day: Support Worker step 2 at 34.45"
  })
}

test "each way that records can contradict each other has its own words" with scenarios {
  shifts = daily_shifts(4)
  var two_days = kim("a", shifts: shifts), ancient = kim("d", shifts: shifts)
  two_days.roles = [two_days.roles[0], two_days.roles[0]]
  ancient.roles[0].prior_service = PriorService { months: 30_000, minutes: 0 }
  workers = [
    two_days,
    kim("b", shifts: shifts + [shifts[0]]),
    kim("c", ends: "2025-01-05", shifts: shifts),
    ancient,
    kim("e", promotions: [made_leader("2025-01-06")], shifts: shifts),
    kim("f", promotions: [promotion("Support Worker", "2025-09-01")], shifts: shifts),
    kim("g", ends: "2025-01-12", shifts: shifts),
    kim("h", shifts: shifts, unpaid_leave: [leave("2025-03-07", "2025-03-03")]),
  ]

  with_workers(workers, () => {
    expect_refusal("2025-09-30", [
      `a: two roles are named "Day"`,
      `b: two shifts have the id "s1"`,
      `c: role "Day" ends before it starts`,
      `d: the prior service of role "Day" begins before the year 0`,
      `e: the promotion on 2025-01-06 needs a day of its own in role "Day", after its first`,
      `f: role "Day" is already at or above grade "Support Worker"`,
      `g: shift "s4" is outside the dates of role "Day"`,
      `h: the leave from 2025-03-07 ends before it starts`,
    ])
  })
}

test "a worker's mistakes are named one at a time, in a fixed order" with scenarios {
  errors = [
    `kim: "First Aid " begins or ends with white space`,
    `kim: role "Day" starts on step 4, which its grade lacks`,
    `kim: the leave from 2025-03-07 ends before it starts`,
    `kim: the policy has no grade named "Chief"`,
    `kim: shift "s1": "minutes" must be 0 to 1440`,
    `kim: roster line 1: "every" must be at least 1`,
  ]

  first = each(0..errors.size)
  var worker = kim(shifts: daily_shifts(4), roster: [RosterLine { ..fortnightly(), every: 0 }])
  if first <= 0 {
    worker.qualifications = [qualification("First Aid ", "2024-01-01")]
  }

  if first <= 1 { worker.roles[0].step = 4 }
  if first <= 2 { worker.unpaid_leave = [leave("2025-03-07", "2025-03-03")] }
  if first <= 3 { worker.shifts[0].grade = "Chief" }
  if first <= 4 { worker.shifts[0].minutes = -1 }
  with_workers([worker], () => { expect_refusal("2025-09-30", [errors[first]]) })
}

test "each repeat of an id is named, even if its first worker is refused" with scenarios {
  shifts = daily_shifts(4)
  again = kim(shifts: shifts)
  lee = kim("lee ", shifts: shifts)
  workers = [kim(step: 4, shifts: shifts), again, again, lee, lee]
  expect read_workers(json.encode(workers)) fails e and "{e}" == "kim: two workers have this id"
  with_workers(workers, () => {
    expect_refusal("2025-09-30", [
      `kim: role "Day" starts on step 4, which its grade lacks`,
      `kim: two workers have this id`,
      `kim: two workers have this id`,
      `"lee ": "lee " begins or ends with white space`,
      `"lee ": two workers have this id`,
    ])
  })
}
