import ./fixtures { day, sample_policy }

// Grade B pays 21, 23, 25 and 27.
fn in_grade_b(old_rate: Rate, increase: Rate, agreed: Step? = none) -> Placement {
  place(sample_policy().grades[1], old_rate, increase, Map(), day("2025-01-01"), agreed)
}

test "a worker lands on the lowest step that pays enough" {
  expect in_grade_b(20, 0) == Placement { step: 1, rate: 21 }
  expect in_grade_b(23, 0) == Placement { step: 2, rate: 23 }
  expect in_grade_b(23, 0.01) == Placement { step: 3, rate: 25 }
  expect in_grade_b(23, 2) == Placement { step: 3, rate: 25 }
}

test "where no step pays enough, it's the top one, and never a pay cut" {
  expect in_grade_b(26, 5) == Placement { step: 4, rate: 27 }
  expect in_grade_b(30, 0) == Placement { step: 4, rate: 30 }
}

test "an agreed step is given whatever the increase, and is never a pay cut" {
  increase: Rate = each(0, 3, 100)
  expect in_grade_b(20, increase, agreed: 1) == Placement { step: 1, rate: 21 }
  expect in_grade_b(20, increase, agreed: 4) == Placement { step: 4, rate: 27 }
  expect in_grade_b(24, increase, agreed: 2) == Placement { step: 2, rate: 24 }
}

// The same, on 2025-01-01, where step 2 asks for Cert and step 4 for Diploma.
fn with_qualifications(old_rate: Rate, earned: [(Str, Str)], agreed: Step? = none) -> Placement {
  var grade = copy sample_policy().grades[1], qualified_since = Map<Text, time.DayNumber>()
  grade.raises[0].qualification = "Cert"
  grade.raises[2].qualification = "Diploma"
  for (name, on) in earned { qualified_since[name] = day(on) }
  place(grade, old_rate, 0, qualified_since, day("2025-01-01"), agreed)
}

fn kept_below(aim: Step, qualification: Str, step: Step, rate: Rate) -> Placement {
  Placement { step, rate, withheld: Withheld { step: aim, qualification } }
}

test "only the steps below the first lacking qualification can be reached" {
  cert = ("Cert", "2025-01-01")
  diploma = ("Diploma", "2020-01-01")
  expect with_qualifications(26, [cert, diploma]) == Placement { step: 4, rate: 27 }
  expect with_qualifications(26, [cert]) == kept_below(4, "Diploma", step: 3, rate: 26)
  expect with_qualifications(22, [cert]) == Placement { step: 2, rate: 23 }
  expect with_qualifications(26, [diploma]) == kept_below(4, "Cert", step: 1, rate: 26)
  expect with_qualifications(24, [("Cert", "2025-01-02")])
    == kept_below(3, "Cert", step: 1, rate: 24)
}

test "where no step pays enough, it's the top one that's withheld" {
  expect with_qualifications(30, []) == kept_below(4, "Cert", step: 1, rate: 30)
}

test "an agreed step skips no qualification" {
  cert = ("Cert", "2025-01-01")
  diploma = ("Diploma", "2020-01-01")
  expect with_qualifications(20, [cert, diploma], agreed: 4) == Placement { step: 4, rate: 27 }
  expect with_qualifications(20, [cert], agreed: 4) == kept_below(4, "Diploma", step: 3, rate: 25)
  expect with_qualifications(20, [cert], agreed: 2) == Placement { step: 2, rate: 23 }
  expect with_qualifications(20, [diploma], agreed: 4) == kept_below(4, "Cert", step: 1, rate: 21)
  expect with_qualifications(22, [("Cert", "2025-01-02")], agreed: 2)
    == kept_below(2, "Cert", step: 1, rate: 22)
}
