import ./fixtures { date, long_work, promotion, role, sample_policy, shift, worker }
import ./policy { HigherDutiesRule }
import ./records { Shift, Worker }
import ./replay { replay }

// The hours that count toward each role's next step, before any wait is over.
fn hours_counted(rules: Policy, ann: Worker) -> List<Int?> {
  replay(rules, ann, date("2024-12-31"))
    .map(report => report.next.map(next => next.minutes_counted / 60))
}

fn sharing() -> Policy { Policy { ..sample_policy(), roles_share_hours: true } }

fn three_roles() -> Worker {
  worker(
    [role("day"), role("night", starts: "2024-03-01"), role("lead", "B")],
    [
      shift("before nights", "day", "2024-02-29", 1),
      shift("day", "day", "2024-03-01", 2),
      shift("night", "night", "2024-04-01", 4),
      shift("lead", "lead", "2024-05-01", 8),
    ],
  )
}

test "roles keep their own hours unless the policy shares them" {
  expect hours_counted(sample_policy(), three_roles()) == [3, 4, 8]
}

test "roles share the hours worked while both are in the same grade" {
  expect hours_counted(sharing(), three_roles()) == [7, 6, 8]

  var ann = three_roles()
  ann.roles[1].promotions = [promotion("B", "2024-04-01")]
  expect hours_counted(sharing(), ann) == [3, 12, 12]
}

test "a shift in one role can earn the step in another" {
  ann = worker(
    [role("day"), role("night")],
    long_work("d", "day", "2024-02-01", 60) + long_work("n", "night", "2025-02-01", 40),
  )

  day_role = replay(sharing(), ann, date("2025-02-02"))[0]
  expect day_role.current.step == 2
    and day_role.current.earned_by is some(:shift(by))
    and by.id == "n 2"
}

// Ann works 1 ordinary hour in grade A, 2 in B and 4 in C.
fn acting_up() -> Worker {
  worker(
    [role("day")],
    [
      shift("ordinary", "day", "2024-02-01", 1),
      Shift { ..shift("in B", "day", "2024-02-02", 2), grade: "B" },
      Shift { ..shift("in C", "day", "2024-02-03", 4), grade: "C" },
    ],
  )
}

// The hours for grades A and B.
table expected_hours(rule: HigherDutiesRule) -> (Int, Int) {
  :own_grade    => (7, 0)
  :higher_grade => (1, 2)
  :both_grades  => (7, 2)
}

test "higher duties count for the grades that the policy names, from promotion on" {
  rules = Policy { ..sample_policy(), higher_duties: each(HigherDutiesRule.all) }
  (own, higher) = expected_hours(rules.higher_duties)
  var ann = acting_up()
  expect hours_counted(rules, ann) == [own]
  ann.roles[0].promotions = [promotion("B", "2024-06-01")]
  expect hours_counted(rules, ann) == [higher]
}

test "higher duties count for another role only if it shares hours and has started" {
  rules = Policy { ..sharing(), higher_duties: each(HigherDutiesRule.all) }
  (own, higher) = expected_hours(rules.higher_duties)
  var ann = acting_up()
  ann.roles.push(role("lead", "B"))
  ann.roles.push(role("later", "B", "2024-06-01"))
  expect hours_counted(rules, ann) == [own, higher, 0]
  expect hours_counted(Policy { ..rules, roles_share_hours: false }, ann) == [own, 0, 0]
}

test "higher duties can complete a step's hours, but not its wait" {
  var ann = worker([role("day")], long_work("acting", "day", "2024-02-01", 100))
  for edit worked in ann.shifts { worked.grade = "B" }
  ann.roles[0].promotions = [promotion("B", "2024-06-01")]
  expect replay(sample_policy(), ann, date("2025-05-31"))[0].current.step == 1
  current = replay(sample_policy(), ann, date("2025-06-01"))[0].current
  expect current.step == 2 and current.earned_by is some(:shift(by)) and by.id == "acting 5"
}

test "a shift at or below the role's grade is ordinary work" {
  rules = Policy { ..sample_policy(), higher_duties: :higher_grade }
  worked = shift("s", "lead", "2024-02-01", 3)
  expect hours_counted(
    rules,
    worker([role("lead", "B")], [Shift { ..worked, grade: each("A", "B") }]),
  ) == [3]
  expect hours_counted(
    rules,
    worker([role("lead", "B")], [Shift { ..worked, grade: "Z" }]),
  ) fails :unknown_grade("Z")
}
