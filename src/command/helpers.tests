// Helpers for the tests in this folder, which run the whole command on the demo's policy and a
// worker named Kim. The tests of the files' format and of the options are in ../main.tests.

import json
import server/scenarios { CommandResult, run_command }
import ../main
import ../pay/fixtures { date, promotion }
import ../pay/policy { Policy, read_policy }
import ../pay/records { Leave, Promotion, Qualification, Role, RosterLine, Shift, Worker }

pub const demo_policy_file: [u8] = embed "../../demo/policy.json"

// Every step takes 6 months and 30 hours. Support Worker step 3 also asks for Certificate IV.
pub fn demo_policy() -> Policy { read_policy(demo_policy_file) }

// Team Leader step 2 asks for a Diploma.
pub fn policy_with_diploma() -> Policy {
  var rules = demo_policy()
  rules.grades[1].raises[0].qualification = "Diploma"
  rules
}

// Her one role is Day, which starts as Support Worker on 2025-01-06.
pub fn kim(
  id: Str = "kim",
  step: Int = 1,
  ends: Str? = none,
  promotions: [Promotion] = [],
  shifts: [Shift] = [],
  qualifications: [Qualification] = [],
  unpaid_leave: [Leave] = [],
  roster: [RosterLine] = [],
) -> Worker {
  day = Role {
    name: "Day",
    grade: "Support Worker",
    step,
    starts: date("2025-01-06"),
    ends: ends.map(last_day => date(last_day)),
    promotions,
  }

  Worker { id, roles: [day], shifts, qualifications, unpaid_leave, roster }
}

pub fn day_shift(id: Str, on: Str, minutes: Int = 456) -> Shift {
  Shift { id, role: "Day", date: date(on), minutes }
}

// Shifts s1, s2 and so on, one a day from `from`. Four of them are a step's hours and 24 minutes.
pub fn daily_shifts(count: Size, from: Str = "2025-01-10") -> List<Shift> {
  List.filled_by(count, at => {
    worked = date(from).plus_days(at) else panic("it's in range")
    day_shift("s{at + 1}", "{worked}")
  })
}

pub fn qualification(name: Str, earned: Str) -> Qualification {
  Qualification { name, earned: date(earned) }
}

pub fn leave(from: Str, to: Str) -> Leave { Leave { from: date(from), to: date(to) } }

// Two hours in the role Day, every second Monday.
pub fn fortnightly() -> RosterLine {
  RosterLine { role: "Day", from: date("2025-01-06"), every: 14, minutes: 120 }
}

// The same shifts, as higher duties.
pub fn as_leader(shifts: [Shift]) -> List<Shift> {
  shifts.map(shift => Shift { ..shift, grade: "Team Leader" })
}

pub fn made_leader(on: Str, step: Int? = none) -> Promotion { promotion("Team Leader", on, step) }

// She's 14h 48m short of step 2, until her roster brings `september_raise`.
pub fn rostered_kim(id: Str = "kim") -> Worker {
  kim(id, shifts: daily_shifts(2), roster: [fortnightly()])
}

pub const september_raise = "2025-09-16  kim, Day: Support Worker step 2 at 34.45, raise, "
  + "earned by the Day roster on 2025-09-15, 1h 12m carried forward"

// The commands that `scene` runs read these two files.
pub fn with_files(policy_file: [u8], workers_file: [u8], scene: fn()) {
  files: [(Str, [u8])] = [("policy", policy_file), ("workers", workers_file)]
  scenarios.run(main.main, autostart: false, files: files, scene)
}

pub fn with_workers(workers: [Worker], rules: Policy = demo_policy(), scene: fn()) {
  with_files(json.encode(rules), json.encode(workers), scene)
}

pub fn run_report(on: Str, flags: Str = "") -> CommandResult {
  run_command("policy workers --on {on} {flags}")
}

pub fn run_forecast(on: Str, until: Str, flags: Str = "") -> CommandResult {
  run_command("policy workers --on {on} --until {until} {flags}")
}

// What a run gives if it succeeds with just these lines.
pub fn prints(lines: [Str]) -> CommandResult { CommandResult { stdout: lines.join("\n") + "\n" } }

// The JSON report of the first worker's first role.
pub fn role_as_json(on: Str) -> json.Tree {
  json.parse(run_report(on, "--json").stdout).root().item(0).at("roles").item(0).tree()
}

pub fn first_line(output: CommandResult) -> Text { output.stdout.lines().first() else "" }

pub fn last_line(output: CommandResult) -> Text { output.stdout.lines().last()?.trim() else "" }
