fn ledger() -> Ledger {
  Ledger([
    Credit { day: 5, minutes: 30, origin: :shift("afternoon") },
    Credit { day: 2, minutes: 60, origin: :shift("first") },
    Credit { day: 5, minutes: 10, origin: :shift("evening") },
  ])
}

fn completing(target: Int) -> Text? {
  hours = ledger()
  :shift(id) = hours.credits[try hours.find_completing(target)].origin else panic("all are shifts")
  id
}

test "a day's minutes count from the next day" {
  expect [2, 3, 5, 6].map(day => ledger().minutes_before(day)) == [0, 60, 60, 100]
}

test "shifts complete a target in order of day, and then as they were listed" {
  expect completing(60) == "first"
  expect completing(61) == "afternoon" and completing(90) == "afternoon"
  expect completing(91) == "evening" and completing(100) == "evening"
  expect completing(101) is none
}
