// Uses the library as a caller outside its folder would.

import ./pay/careers { Problem }
import ./pay/fixtures { date, role, roster_line, sample_policy, worker }
import ./pay/records { Worker }
import ./pay/replay { replay }
import ./pay/roster { LineFault }

test "a caller can import a replay's failures from careers and roster" {
  ann = Worker { ..worker([role("day")]), roster: [roster_line("day", "2024-01-01", 0, 60)] }
  _ = replay(sample_policy(), ann, date("2025-01-01")) catch Problem(problem) {
    expect problem == Problem.bad_roster_line(1, LineFault.impossible_interval)
    expect "{problem}" == `roster line 1: "every" must be at least 1`
    return
  }

  panic("the roster's line is refused")
}
