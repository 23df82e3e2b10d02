import ./fixtures { refusal }

const rules = `
  "carry_over": true, "unpaid_leave": {"pauses_after": 14}, "promotion_increase": 0.5,
  "roles_share_hours": true, "higher_duties": "both_grades"
  `

fn with_grades(grades: Str) -> Policy { read_policy("\{{rules}, \"grades\": [{grades}]}") }

fn with_raises(raises: Str) -> Policy {
  with_grades(`{"name": "A", "starting_rate": 20, "raises": [` + raises + "]}")
}

test "a grade's steps are its starting rate and then its raises" {
  policy = with_grades(`
    {"name": "A", "starting_rate": 20},
    {"name": "B", "starting_rate": 30, "raises": [{"rate": 31.5025, "months": 12, "hours": 1976}]}
    `)

  expect policy.rank_of("B") == 1 and policy.rank_of("b") is none
  grade = policy.grades[1]
  expect grade.top_step() == 2 and grade.rate(1) == 30 and grade.rate(2) == 31.5025
  expect grade.raise_from(1)?.minutes() == 118_560 and grade.raise_from(2) is none
}

test "a grade needs a name of its own and a rate" {
  namesakes = `{"name": "A", "starting_rate": 20}, {"name": "A", "starting_rate": 30}`
  expect refusal(() => with_grades(namesakes)).contains("two grades have the same name")
  expect refusal(() => with_grades(`{"name": " ", "starting_rate": 20}`)).contains("can't be blank")
  expect refusal(() => with_grades(`{"name": "A", "starting_rate": -1}`))
    .contains("can't be negative")
}

test "a raise can't be a pay cut" {
  expect refusal(() => with_raises(`{"rate": 20, "months": 1, "hours": 1}`)) == "accepted"
  expect refusal(() => with_raises(`{"rate": 19.99, "months": 1, "hours": 1}`))
    .contains("can't pay less")
  falling = `{"rate": 22, "months": 1, "hours": 1}, {"rate": 21, "months": 1, "hours": 1}`
  expect refusal(() => with_raises(falling)).contains("can't pay less")
}

test "a requirement that's left out or misspelled is refused" {
  expect refusal(() => with_raises(`{"rate": 21, "months": 1}`)).contains("hours")
  expect refusal(() => with_raises(`{"rate": 21, "months": 1, "hours": 1, "qualifcation": "X"}`))
    .contains("qualifcation")
}
