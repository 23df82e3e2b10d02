// The command's files, options and output. The tests of what it reports, case by case, are in
// command/.

import server/scenarios { CommandResult, run_command }

const policy_file = `
  {"carry_over": false, "unpaid_leave": "pauses", "promotion_increase": 0,
   "roles_share_hours": true, "higher_duties": "own_grade",
   "grades": [{"name": "A", "starting_rate": 20, "raises": [
     {"rate": 21.5, "months": 6, "hours": 8}, {"rate": 23, "months": 6, "hours": 8}]}]}
  `

const ann_file = `
  [{"id": "ann", "roles": [{"name": "Day", "grade": "A", "starts": "2025-01-01"}],
    "shifts": [{"id": "s1", "role": "Day", "date": "2025-02-03", "minutes": 500},
               {"id": "s2", "role": "Day", "date": "2025-07-01", "minutes": 45}]}]
  `

const mistakes_file = `
  [{"id": "ann", "roles": []},
   {"id": "bo", "roles": [{"name": "Day", "grade": "Z", "starts": "2025-01-01"}]},
   {"id": "ann", "roles": []}]
  `

// Her roles have ended, reached the top and earned a raise that's still to come.
const cy_file = `
  [{"id": "cy", "roles": [
      {"name": "Old", "grade": "A", "starts": "2024-01-01", "ends": "2024-03-31"},
      {"name": "Top", "grade": "A", "starts": "2025-01-01", "step": 3},
      {"name": "New", "grade": "A", "starts": "2025-03-01"}],
    "shifts": [{"id": "s1", "role": "New", "date": "2025-03-03", "minutes": 480}]}]
  `

fn with_sample_files(scene: fn()) {
  files: [(Str, [u8])] = [
    ("policy", policy_file),
    ("ann", ann_file),
    ("cy", cy_file),
    ("forged", ann_file.replace("s1", "s1\\n  2025-07-01  A step 3")),
    ("mistakes", mistakes_file),
    ("wordy", ann_file.replace("500", `"five"`)),
    ("misspelled", ann_file.replace("shifts", "shfits")),
    ("nobody", "[]"),
  ]

  scenarios.run(main, autostart: false, files: files, scene)
}

test "the command reports each role that has started" with scenarios {
  expected = `
    ann, Day: A step 2 at 21.50
      2025-01-01  A step 1  20.00  start
      2025-07-01  A step 2  21.50  raise, earned by shift s1 on 2025-02-03, 0h 20m not carried
      Step 3 at 23.00 needs 7h 15m more. Its wait ends on 2026-01-01.
    `

  with_sample_files(() => {
    expect run_command("policy ann --on 2025-07-01") == CommandResult { stdout: "{expected}\n" }
    expect run_command("policy ann --on 2024-01-01").stdout == "ann: no role has started\n"
    expect run_command("policy nobody --on 2025-07-01") == CommandResult {}
  })
}

test "a report says when a role has ended, is at the top or has a raise due" with scenarios {
  expected = `
    cy, Old: A step 1 at 20.00
      2024-01-01  A step 1  20.00  start
      The role ended on 2024-03-31.

    cy, Top: A step 3 at 23.00
      2025-01-01  A step 3  23.00  start
      This is the top of the grade.

    cy, New: A step 1 at 20.00
      2025-03-01  A step 1  20.00  start
      Step 2 at 21.50 is due on 2025-09-01.
    `

  with_sample_files(() => {
    expect run_command("policy cy --on 2025-07-01") == CommandResult { stdout: "{expected}\n" }
    output = json.parse(run_command("policy cy --on 2025-07-01 --json").stdout)
    roles = output.root().item(0).at("roles")
    expect roles.item(0).at("ended").text() == "2024-03-31"
    expect roles.item(2).at("next").at("due").text() == "2025-09-01"
  })
}

test "a shift's id can't add a step to the report" with scenarios {
  with_sample_files(() => {
    report = run_command("policy forged --on 2025-07-01").stdout
    expect report.lines().size == 4 and report.contains("s1\u{FFFD}  2025-07-01")
  })
}

test "--json gives programs the current step and the minutes needed" with scenarios {
  with_sample_files(() => {
    output = json.parse(run_command("policy ann --on 2025-07-01 --json").stdout)
    role = output.root().item(0).at("roles").item(0)
    expect role.at("current").at("step").int() == 2
    expect role.at("current").at("from").text() == "2025-07-01"
    expect role.at("next").at("minutes_needed").int() == 435
  })
}

test "--json has every field of the report, and no other" with scenarios {
  expected = `
    [{"worker": "ann", "roles": [{
      "role": "Day",
      "current": {"from": "2025-07-01", "grade": "A", "step": 2, "rate": 21.5000,
                  "reason": "raise",
                  "earned_by": {"kind": "shift", "id": "s1", "date": "2025-02-03"},
                  "carried_minutes": 0, "dropped_minutes": 20},
      "next": {"step": 3, "rate": 23.0000, "minutes_counted": 45, "minutes_needed": 435,
               "wait_ends": "2026-01-01"},
      "history": [
        {"from": "2025-01-01", "grade": "A", "step": 1, "rate": 20.0000, "reason": "start",
         "carried_minutes": 0, "dropped_minutes": 0},
        {"from": "2025-07-01", "grade": "A", "step": 2, "rate": 21.5000, "reason": "raise",
         "earned_by": {"kind": "shift", "id": "s1", "date": "2025-02-03"},
         "carried_minutes": 0, "dropped_minutes": 20}]}]}]
    `

  with_sample_files(() => {
    expect json.equals(run_command("policy ann --on 2025-07-01 --json").stdout, expected)
  })
}

test "the command names every worker who is refused, and reports nobody" with scenarios {
  with_sample_files(() => {
    expect run_command("policy mistakes --on 2025-07-01") == CommandResult {
      exit_code: 1,
      stderr: "paysteps: bo: the policy has no grade named \"Z\"\n"
        + "paysteps: ann: two workers have this id\n",
    }
  })
}

test "a bad file or option is named" with scenarios {
  with_sample_files(() => {
    wordy = run_command("policy wordy --on 2025-07-01")
    expect wordy.exit_code == 1 and wordy.stderr.contains("[0].shifts[0].minutes")
    misspelled = run_command("policy misspelled --on 2025-07-01")
    expect misspelled.exit_code == 1 and misspelled.stderr.contains("shfits")
    swapped = run_command("ann policy --on 2025-07-01")
    expect swapped.exit_code == 1 and swapped.stderr.starts_with("paysteps: ann: ")
    missing = run_command("policy lost --on 2025-07-01")
    expect missing.exit_code == 2 and missing.stderr.contains("lost")
    expect run_command("policy ann").exit_code == 2
    expect run_command("policy ann --on 2025-02-30").exit_code == 2
  })
}

test "a forecast checks its dates and its workers, even with nothing to list" with scenarios {
  with_sample_files(() => {
    expect run_command("policy nobody --on 2025-07-01 --until 2025-07-01").exit_code == 2
    empty = run_command("policy nobody --on 2025-07-01 --until 2025-07-02 --json")
    expect json.equals(empty.stdout, `{"expected": [], "held_back": []}`)
    expect run_command("policy mistakes --on 2025-07-01 --until 2025-07-02")
      == run_command("policy mistakes --on 2025-07-01")
  })
}

test "a shift's id can't add a step to the forecast" with scenarios {
  with_sample_files(() => {
    output = run_command("policy forged --on 2025-06-01 --until 2025-07-01").stdout
    expect output.lines().size == 1 and output.contains("s1\u{FFFD}  2025-07-01")
  })
}
