import ./fixtures { date, promotion, role, sample_policy, shift, worker }
import ./records { Worker }
import ./replay { replay }

// The hours that count toward each role's next step, before any wait is over.
fn hours_counted(rules: Policy, ann: Worker) -> List<Int?> {
  replay(rules, ann, date("2024-12-31"))
    .map(report => report.next.map(next => next.minutes_counted / 60))
}

fn sharing() -> Policy { Policy { ..sample_policy(), roles_share_hours: true } }

fn three_roles() -> Worker {
  worker(
    [role("day"), role("night", starts: "2024-03-01"), role("lead", "B")],
    [
      shift("before nights", "day", "2024-02-29", 1),
      shift("day", "day", "2024-03-01", 2),
      shift("night", "night", "2024-04-01", 4),
      shift("lead", "lead", "2024-05-01", 8),
    ],
  )
}

test "roles keep their own hours unless the policy shares them" {
  expect hours_counted(sample_policy(), three_roles()) == [3, 4, 8]
}

test "roles share the hours worked while both are in the same grade" {
  expect hours_counted(sharing(), three_roles()) == [7, 6, 8]

  var ann = three_roles()
  ann.roles[1].promotions = [promotion("B", "2024-04-01")]
  expect hours_counted(sharing(), ann) == [3, 12, 12]
}

test "a shift in one role can earn the step in another" {
  ann = worker(
    [role("day"), role("night")],
    [shift("d", "day", "2024-02-01", 60), shift("n", "night", "2025-02-01", 40)],
  )

  day_role = replay(sharing(), ann, date("2025-02-02"))[0]
  expect day_role.current.step == 2 and day_role.current.earned_by?.shift == "n"
}
