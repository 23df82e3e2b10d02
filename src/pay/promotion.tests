import ./fixtures { sample_policy }

// Grade B pays 21, 23, 25 and 27.
fn in_grade_b(old_rate: Rate, increase: Rate) -> Placement {
  place(sample_policy().grades[1], old_rate, increase)
}

test "a worker lands on the lowest step that pays enough" {
  expect in_grade_b(20, 0) == Placement { step: 1, rate: 21 }
  expect in_grade_b(23, 0) == Placement { step: 2, rate: 23 }
  expect in_grade_b(23, 0.01) == Placement { step: 3, rate: 25 }
  expect in_grade_b(23, 2) == Placement { step: 3, rate: 25 }
}

test "where no step pays enough, it's the top one, and never a pay cut" {
  expect in_grade_b(26, 5) == Placement { step: 4, rate: 27 }
  expect in_grade_b(30, 0) == Placement { step: 4, rate: 30 }
}
