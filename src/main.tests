import server/scenarios { CommandResult, run_command }

const policy_file = `
  {"carry_over": false, "unpaid_leave": "pauses", "promotion_increase": 0,
   "roles_share_hours": true, "higher_duties": "own_grade",
   "grades": [{"name": "A", "starting_rate": 20, "raises": [
     {"rate": 21.5, "months": 6, "hours": 8}, {"rate": 23, "months": 6, "hours": 8}]}]}
  `

const ann_file = `
  [{"id": "ann", "roles": [{"name": "Day", "grade": "A", "starts": "2025-01-01"}],
    "shifts": [{"id": "s1", "role": "Day", "date": "2025-02-03", "minutes": 500},
               {"id": "s2", "role": "Day", "date": "2025-07-01", "minutes": 45}]}]
  `

const mistakes_file = `
  [{"id": "ann", "roles": []},
   {"id": "bo", "roles": [{"name": "Day", "grade": "Z", "starts": "2025-01-01"}]},
   {"id": "ann", "roles": []}]
  `

// Her roles have ended, reached the top and earned a raise that's still to come.
const cy_file = `
  [{"id": "cy", "roles": [
      {"name": "Old", "grade": "A", "starts": "2024-01-01", "ends": "2024-03-31"},
      {"name": "Top", "grade": "A", "starts": "2025-01-01", "step": 3},
      {"name": "New", "grade": "A", "starts": "2025-03-01"}],
    "shifts": [{"id": "s1", "role": "New", "date": "2025-03-03", "minutes": 480}]}]
  `

fn with_files(scene: fn()) {
  files: [(Str, [u8])] = [
    ("policy", policy_file),
    ("ann", ann_file),
    ("cy", cy_file),
    ("forged", ann_file.replace("s1", "s1\\n  2025-07-01  A step 3")),
    ("mistakes", mistakes_file),
    ("wordy", ann_file.replace("500", `"five"`)),
    ("misspelled", ann_file.replace("shifts", "shfits")),
    ("nobody", "[]"),
  ]

  scenarios.run(main, autostart: false, files: files, scene)
}

test "it reports each role" with scenarios {
  expected = `
    ann, Day: A step 2 at 21.50
      2025-01-01  A step 1  20.00  start
      2025-07-01  A step 2  21.50  raise, earned by shift s1 on 2025-02-03, 0h 20m not carried
      Step 3 at 23.00 needs 7h 15m more. Its wait ends on 2026-01-01.
    `

  with_files(() => {
    expect run_command("policy ann --on 2025-07-01") == CommandResult { stdout: "{expected}\n" }
    expect run_command("policy ann --on 2024-01-01").stdout == "ann: no role has started\n"
    expect run_command("policy nobody --on 2025-07-01") == CommandResult {}
  })
}

test "it says when a role has ended, is at the top or has a raise due" with scenarios {
  expected = `
    cy, Old: A step 1 at 20.00
      2024-01-01  A step 1  20.00  start
      The role ended on 2024-03-31.

    cy, Top: A step 3 at 23.00
      2025-01-01  A step 3  23.00  start
      This is the top of the grade.

    cy, New: A step 1 at 20.00
      2025-03-01  A step 1  20.00  start
      Step 2 at 21.50 is due on 2025-09-01.
    `

  with_files(() => {
    expect run_command("policy cy --on 2025-07-01") == CommandResult { stdout: "{expected}\n" }
    output = json.parse(run_command("policy cy --on 2025-07-01 --json").stdout)
    roles = output.root().item(0).at("roles")
    expect roles.item(0).at("ended").text() == "2024-03-31"
    expect roles.item(2).at("next").at("due").text() == "2025-09-01"
  })
}

test "a shift's id can't add a step to the report" with scenarios {
  with_files(() => {
    report = run_command("policy forged --on 2025-07-01").stdout
    expect report.lines().size == 4 and report.contains("s1\u{FFFD}  2025-07-01")
  })
}

test "--json reports the same for programs" with scenarios {
  with_files(() => {
    output = json.parse(run_command("policy ann --on 2025-07-01 --json").stdout)
    role = output.root().item(0).at("roles").item(0)
    expect role.at("current").at("step").int() == 2
    expect role.at("current").at("from").text() == "2025-07-01"
    expect role.at("next").at("minutes_needed").int() == 435
  })
}

test "--json has every field of the report, and no other" with scenarios {
  expected = `
    [{"worker": "ann", "roles": [{
      "role": "Day",
      "current": {"from": "2025-07-01", "grade": "A", "step": 2, "rate": 21.5000,
                  "reason": "raise",
                  "earned_by": {"kind": "shift", "id": "s1", "date": "2025-02-03"},
                  "carried_minutes": 0, "dropped_minutes": 20},
      "next": {"step": 3, "rate": 23.0000, "minutes_counted": 45, "minutes_needed": 435,
               "wait_ends": "2026-01-01"},
      "history": [
        {"from": "2025-01-01", "grade": "A", "step": 1, "rate": 20.0000, "reason": "start",
         "carried_minutes": 0, "dropped_minutes": 0},
        {"from": "2025-07-01", "grade": "A", "step": 2, "rate": 21.5000, "reason": "raise",
         "earned_by": {"kind": "shift", "id": "s1", "date": "2025-02-03"},
         "carried_minutes": 0, "dropped_minutes": 20}]}]}]
    `

  with_files(() => {
    expect json.equals(run_command("policy ann --on 2025-07-01 --json").stdout, expected)
  })
}

test "it names every worker who is refused, and reports nobody" with scenarios {
  with_files(() => {
    expect run_command("policy mistakes --on 2025-07-01") == CommandResult {
      exit_code: 1,
      stderr: "paysteps: bo: the policy has no grade named \"Z\"\n"
        + "paysteps: ann: two workers have this id\n",
    }
  })
}

test "a bad file or option is named" with scenarios {
  with_files(() => {
    wordy = run_command("policy wordy --on 2025-07-01")
    expect wordy.exit_code == 1 and wordy.stderr.contains("[0].shifts[0].minutes")
    misspelled = run_command("policy misspelled --on 2025-07-01")
    expect misspelled.exit_code == 1 and misspelled.stderr.contains("shfits")
    swapped = run_command("ann policy --on 2025-07-01")
    expect swapped.exit_code == 1 and swapped.stderr.starts_with("paysteps: ann: ")
    missing = run_command("policy lost --on 2025-07-01")
    expect missing.exit_code == 2 and missing.stderr.contains("lost")
    expect run_command("policy ann").exit_code == 2
    expect run_command("policy ann --on 2025-02-30").exit_code == 2
  })
}

// The rest are about Kim, whose role Day starts as Support Worker on 2025-01-06.

const demo_policy: [u8] = embed "../demo/policy.json"

// `role` and `lists` are more JSON members, for her role and for her.
fn kim(role: [Str] = [], lists: [Str] = [], other_roles: [Str] = []) -> Text {
  var day: Text = `"name": "Day", "grade": "Support Worker", "starts": "2025-01-06"`
  for member in role { day.add(", {member}") }
  var roles = "\{{day}}"
  for other in other_roles { roles.add(", {other}") }
  var members = "\"id\": \"kim\", \"roles\": [{roles}]"
  for member in lists { members.add(", {member}") }
  "\{{members}}"
}

fn with_workers(rules: [u8], workers: [Text], scene: fn()) {
  kim_file = "[{workers.join(", ")}]"
  files: [(Str, [u8])] = [("policy", rules), ("kim", kim_file)]
  scenarios.run(main, autostart: false, files: files, scene)
}

fn with_kim(rules: [u8] = demo_policy, role: [Str] = [], lists: [Str] = [], scene: fn()) {
  with_workers(rules, [kim(role, lists)], scene)
}

fn kims_report(on: Str) -> Text { run_command("policy kim --on {on}").stdout }

fn last_line(on: Str) -> Text { kims_report(on).lines().last()?.trim() else "" }

// Shifts s1, s2 and so on, one on each date.
fn shifts(minutes: Int, dates: [Str]) -> Text {
  var items = List<Text>()
  for at, on in dates {
    items.push(
      "\{\"id\": \"s{at + 1}\", \"role\": \"Day\", \"date\": \"{on}\", \"minutes\": {minutes}}"
    )
  }

  "\"shifts\": [{items.join(", ")}]"
}

fn next_as_json(on: Str) -> Text {
  output = json.parse(run_command("policy kim --on {on} --json").stdout)
  json.encode(output.root().item(0).at("roles").item(0).at("next").raw())
}

fn thirty_hours() -> Text {
  shifts(456, ["2025-01-10", "2025-01-11", "2025-01-12", "2025-01-13"])
}

test "a raise won't come if the role ends before its wait does" with scenarios {
  with_kim(role: [`"ends": "2025-07-05"`], lists: [thirty_hours()], () => {
    expect last_line("2025-06-01") == "Step 2 at 34.45 won't come: the role ends on 2025-07-05."
    expect json.equals(next_as_json("2025-06-01"), `
      {"step": 2, "rate": 34.4500, "minutes_counted": 1824, "minutes_needed": 0,
       "wait_ends": "2025-07-06", "ruled_out_by": {"kind": "role_end", "date": "2025-07-05"}}
      `)
  })
}

test "it comes if the wait ends on the role's last day" with scenarios {
  with_kim(role: [`"ends": "2025-07-06"`], lists: [thirty_hours()], () => {
    expect last_line("2025-06-01") == "Step 2 at 34.45 is due on 2025-07-06."
    expect not next_as_json("2025-06-01").contains("ruled_out_by")
  })
}

fn promoted_on_last_day(on: Str) -> Text {
  "\"ends\": \"{on}\", \"promotions\": [\{\"grade\": \"Team Leader\", \"date\": \"{on}\"}]"
}

test "where a promotion and the role's end both rule it out, the promotion is named"
    with scenarios {
  with_kim(role: [promoted_on_last_day("2025-07-05")], () => {
    expect last_line("2025-06-01")
      == "Step 2 at 34.45 won't come: the role is promoted on 2025-07-05."
    expect json.equals(next_as_json("2025-06-01"), `
      {"step": 2, "rate": 34.4500, "minutes_counted": 0, "minutes_needed": 1800,
       "wait_ends": "2025-07-06", "ruled_out_by": {"kind": "promotion", "date": "2025-07-05"}}
      `)
  })
}

test "a promotion on the day that the wait ends leaves the raise open" with scenarios {
  with_kim(role: [promoted_on_last_day("2025-07-06")], () => {
    expect last_line("2025-06-01")
      == "Step 2 at 34.45 needs 30h 00m more. Its wait ends on 2025-07-06."
  })
}

test "by the end of the role's last day, it's too late for a raise" with scenarios {
  with_kim(role: [`"ends": "2025-08-31"`], () => {
    expect last_line("2025-08-31") == "Step 2 at 34.45 won't come: the role ends on 2025-08-31."
    expect last_line("2025-09-01") == "The role ended on 2025-08-31."
  })
}

const fortnightly = `{"role": "Day", "from": "2025-01-06", "every": 14, "minutes": 120}`

fn roster(lines: [Str]) -> Text { "\"roster\": [{lines.join(", ")}]" }

fn two_shifts() -> Text { shifts(456, ["2025-01-10", "2025-01-11"]) }

test "a roster earns nothing in a report" with scenarios {
  with_kim(lists: [two_shifts(), roster([fortnightly])], () => {
    expect last_line("2025-12-31") == "Step 2 at 34.45 needs 14h 48m more. Its wait is over."
  })
}

// These are her forecasts from 2025-05-31.

fn run_forecast(until: Str = "2025-12-31", flags: Str = "") -> CommandResult {
  run_command("policy kim --on 2025-05-31 --until {until}{flags}")
}

fn prints(lines: [Str]) -> CommandResult { CommandResult { stdout: lines.join("\n") + "\n" } }

const september_raise = "2025-09-16  kim, Day: Support Worker step 2 at 34.45, raise, "
  + "earned by the Day roster on 2025-09-15, 1h 12m carried forward"

test "--until forecasts the raise that a roster will earn" with scenarios {
  expected = `
    {"expected": [{"worker": "kim", "role": "Day", "pay": {
      "from": "2025-09-16", "grade": "Support Worker", "step": 2, "rate": 34.4500,
      "reason": "raise", "earned_by": {"kind": "roster", "role": "Day", "date": "2025-09-15"},
      "carried_minutes": 72, "dropped_minutes": 0}}],
     "held_back": []}
    `

  with_kim(lists: [two_shifts(), roster([fortnightly])], () => {
    expect run_forecast() == prints([september_raise])
    expect run_forecast("2025-09-16") == prints([september_raise])
    expect json.equals(run_forecast(flags: " --json").stdout, expected)
  })
}

test "--until is 1 to 3,660 days after --on" with scenarios {
  with_kim(lists: [two_shifts(), roster([fortnightly])], () => {
    for until in ["2025-05-30", "2025-05-31", "2035-06-09"] {
      expect run_forecast(until) == CommandResult {
        exit_code: 2,
        stderr: "paysteps: --until must be 1 to 3,660 days after --on (see --help)\n",
      }
    }

    for until in ["2025-06-01", "2035-06-08"] { expect run_forecast(until).exit_code == 0 }
  })
}

test "a forecast checks its dates and its workers, even with nothing to list" with scenarios {
  with_files(() => {
    expect run_command("policy nobody --on 2025-07-01 --until 2025-07-01").exit_code == 2
    empty = run_command("policy nobody --on 2025-07-01 --until 2025-07-02 --json")
    expect json.equals(empty.stdout, `{"expected": [], "held_back": []}`)
    expect run_command("policy mistakes --on 2025-07-01 --until 2025-07-02")
      == run_command("policy mistakes --on 2025-07-01")
  })
}

test "a shift's id can't add a step to the forecast" with scenarios {
  with_files(() => {
    output = run_command("policy forged --on 2025-06-01 --until 2025-07-01").stdout
    expect output.lines().size == 1 and output.contains("s1\u{FFFD}  2025-07-01")
  })
}

// Her two shifts, and then b1 on a rostered day.
fn booked(minutes: Int) -> Text {
  b1 = "\{\"id\": \"b1\", \"role\": \"Day\", \"date\": \"2025-06-09\", \"minutes\": {minutes}}"
  two_shifts().replace("]", ", {b1}]")
}

test "a day of leave or a recorded shift of no minutes costs her a rostered one" with scenarios {
  expected = "2025-09-30  kim, Day: Support Worker step 2 at 34.45, raise, "
    + "earned by the Day roster on 2025-09-29, 1h 12m carried forward"
  day_off = `"unpaid_leave": [{"from": "2025-07-07", "to": "2025-07-07"}]`
  with_kim(lists: [each("{two_shifts()}, {day_off}", booked(0)), roster([fortnightly])], () => {
    expect run_forecast() == prints([expected])
  })
}

test "a booked shift can earn the raise" with scenarios {
  expected = "2025-07-06  kim, Day: Support Worker step 2 at 34.45, raise, "
    + "earned by shift b1 on 2025-06-09, 2h 12m carried forward"
  with_kim(lists: [booked(900), roster([fortnightly])], () => {
    expect run_forecast() == prints([expected])
  })
}

fn kim_with_respite() -> Text {
  respite = `{"name": "Respite", "grade": "Support Worker", "starts": "2025-06-08"}`
  weekly =
    `{"role": "Respite", "from": "2025-05-03", "to": "2025-06-28", "every": 7, "minutes": 300}`
  kim(lists: [two_shifts(), roster([fortnightly, weekly])], other_roles: [respite])
}

const respite_starts = "2025-06-08  kim, Respite: Support Worker step 1 at 33.40, start"

test "one role's roster can earn another's raise" with scenarios {
  raises = `
    2025-07-06  kim, Day: Support Worker step 2 at 34.45, raise, earned by the Respite roster on 2025-06-28, 4h 12m carried forward
    2025-12-08  kim, Respite: Support Worker step 2 at 34.45, raise, earned by the Day roster on 2025-09-15, 11h 00m carried forward
    `

  with_workers(demo_policy, [kim_with_respite()], () => {
    expect run_forecast() == prints([respite_starts, raises])
  })
}

test "but not if roles don't share hours" with scenarios {
  rules = demo_policy.replace(`"roles_share_hours": true`, `"roles_share_hours": false`)
  held_back = "Held back: kim, Respite: Support Worker step 2 at 34.45 needs 15h 00m more."
  with_workers(rules, [kim_with_respite()], () => {
    expect run_forecast() == prints([respite_starts, september_raise, held_back])
  })
}

test "a qualification that's still to be earned brings its step" with scenarios {
  certificate = `"qualifications": [{"name": "Certificate IV", "earned": "2026-05-01"}]`
  expected = "2026-05-01  kim, Day: Support Worker step 3 at 35.50, raise, "
    + "earned by the Day roster on 2026-04-13, 3h 12m carried forward"
  with_kim(lists: [two_shifts(), roster([fortnightly]), certificate], () => {
    expect run_forecast("2026-06-30") == prints([september_raise, expected])
  })
}

test "rostered higher duties are kept for a promotion" with scenarios {
  promoted = `"promotions": [{"grade": "Team Leader", "date": "2025-09-16"}]`
  acting = fortnightly.replace("120", `120, "grade": "Team Leader"`)
  expected = `
    2025-09-16  kim, Day: Team Leader step 2 at 37.35, promotion
    2026-03-16  kim, Day: Team Leader step 3 at 38.40, raise, earned by the Day roster on 2025-12-22, 10h 00m carried forward
    `

  with_kim(role: [promoted], lists: [two_shifts(), roster([acting])], () => {
    expect run_forecast("2026-06-30") == prints([september_raise, expected])
  })
}

test "lines are in order of date, and then as the workers are listed" with scenarios {
  first = kim(lists: [two_shifts(), roster([fortnightly])])
  ann = first.replace("kim", "ann")
  zoe = first.replace("kim", "zoe").replace(`"every": 14`, `"every": 7`)
  zoes_raise = "2025-07-22  zoe, Day: Support Worker step 2 at 34.45, raise, "
    + "earned by the Day roster on 2025-07-21, 1h 12m carried forward"
  with_workers(demo_policy, [first, ann, zoe], () => {
    expect run_forecast()
      == prints([zoes_raise, september_raise, september_raise.replace("kim", "ann")])
    expect run_forecast("2025-09-14") == prints([
      zoes_raise,
      "Held back: kim, Day: Support Worker step 2 at 34.45 needs 0h 48m more.",
      "Held back: ann, Day: Support Worker step 2 at 34.45 needs 0h 48m more.",
    ])
  })
}

fn promotions(items: [Text]) -> Text { "\"promotions\": [{items.join(", ")}]" }
