// What a report says of the next step, above all when a role ends or is promoted too soon for it.

import json
import server/scenarios
import ./helpers {
  daily_shifts, kim, last_line, made_leader, role_as_json, rostered_kim, run_report, with_workers,
}

test "a raise won't come if the role ends before its wait does" with scenarios {
  as_json = `
    {"step": 2, "rate": 34.4500, "minutes_counted": 1824, "minutes_needed": 0,
     "wait_ends": "2025-07-06", "ruled_out_by": {"kind": "role_end", "date": "2025-07-05"}}
    `

  with_workers([kim(ends: "2025-07-05", shifts: daily_shifts(4))], () => {
    expect last_line(run_report("2025-06-01"))
      == "Step 2 at 34.45 won't come: the role ends on 2025-07-05."
    expect json.equals(role_as_json("2025-06-01").at("next").json(), as_json)
  })
}

test "a raise comes if its wait ends on the role's last day" with scenarios {
  with_workers([kim(ends: "2025-07-06", shifts: daily_shifts(4))], () => {
    expect last_line(run_report("2025-06-01")) == "Step 2 at 34.45 is due on 2025-07-06."
    expect not role_as_json("2025-06-01").at("next").json().contains("ruled_out_by")
  })
}

test "where a promotion and the role's end both rule out a raise, the promotion is named"
    with scenarios {
  as_json = `
    {"step": 2, "rate": 34.4500, "minutes_counted": 0, "minutes_needed": 1800,
     "wait_ends": "2025-07-06", "ruled_out_by": {"kind": "promotion", "date": "2025-07-05"}}
    `

  with_workers([kim(ends: "2025-07-05", promotions: [made_leader("2025-07-05")])], () => {
    expect last_line(run_report("2025-06-01"))
      == "Step 2 at 34.45 won't come: the role is promoted on 2025-07-05."
    expect json.equals(role_as_json("2025-06-01").at("next").json(), as_json)
  })
}

test "a promotion on the day that the wait ends leaves the raise open" with scenarios {
  with_workers([kim(ends: "2025-07-06", promotions: [made_leader("2025-07-06")])], () => {
    expect last_line(run_report("2025-06-01"))
      == "Step 2 at 34.45 needs 30h 00m more. Its wait ends on 2025-07-06."
  })
}

test "by the end of the role's last day, it's too late for a raise" with scenarios {
  with_workers([kim(ends: "2025-08-31")], () => {
    expect last_line(run_report("2025-08-31"))
      == "Step 2 at 34.45 won't come: the role ends on 2025-08-31."
    expect last_line(run_report("2025-09-01")) == "The role ended on 2025-08-31."
  })
}

test "a roster earns nothing in a report" with scenarios {
  with_workers([rostered_kim()], () => {
    expect last_line(run_report("2025-12-31"))
      == "Step 2 at 34.45 needs 14h 48m more. Its wait is over."
  })
}
