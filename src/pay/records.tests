import ./fixtures { date, refusal }

test "a worker who's listed twice is refused, and named" {
  file = `
    [{"id": "kim", "roles": [{"name": "Day", "grade": "Support Worker", "starts": "2025-01-06"}],
      "shifts": [{"id": "s1", "role": "Day", "date": "2025-01-10", "minutes": 456},
                 {"id": "s2", "role": "Day", "date": "2025-01-11", "minutes": 456}]},
     {"id": "kim", "roles": [{"name": "Day", "grade": "Support Worker", "starts": "2025-01-06"}],
      "shifts": [{"id": "s3", "role": "Day", "date": "2025-01-12", "minutes": 456},
                 {"id": "s4", "role": "Day", "date": "2025-01-13", "minutes": 456}]}]
    `

  expect refusal(() => read_workers(file)) == "kim: two workers have this id"
}

test "workers with their own ids are read in order" {
  file = `[{"id": "kim", "roles": []}, {"id": "Kim", "roles": []}, {"id": "ann", "roles": []}]`
  expect read_workers(file).map(worker => worker.id) == ["kim", "Kim", "ann"]
  expect refusal(() => read_workers(file.replace("ann", "kim"))) == "kim: two workers have this id"
}

test "a misspelled field is refused" {
  expect refusal(() => read_workers(`[{"id": "kim", "roles": [], "shfits": []}]`))
    .contains("shfits")
}

test "an id can't differ from another by a stray space" {
  expect refusal(() => read_workers(`[{"id": "kim", "roles": []}, {"id": "kim ", "roles": []}]`))
    == `kim : "kim " begins or ends with white space`
}

test "a name can have spaces inside it and letters of any size at its ends, but can't be empty" {
  id = each("Mary Ann", "Mary\u{A0}Ann", "é", "Zoà", "李", "𠮷")
  file = `[{"id": "ID", "roles": []}]`
  expect read_workers(file.replace("ID", id))[0].id == id
  expect refusal(() => read_workers(file.replace("ID", ""))).contains("can't be blank")
}

// Most tests write their files with `json.encode`, which would hide a change to a field's name.
test "every field of a worker's record is read by its name" {
  file = `
    [{"id": "kim",
      "roles": [{"name": "Day", "grade": "A", "step": 2, "starts": "2025-01-06", "ends": "2026-01-05",
                 "prior_service": {"months": 3, "minutes": 600},
                 "promotions": [{"grade": "B", "date": "2025-09-01", "step": 3}]}],
      "shifts": [{"id": "s1", "role": "Day", "date": "2025-01-10", "minutes": 456, "grade": "B"}],
      "qualifications": [{"name": "Cert", "earned": "2024-01-01"}],
      "unpaid_leave": [{"from": "2025-03-03", "to": "2025-03-07", "role": "Day"}],
      "roster": [{"role": "Day", "from": "2025-02-03", "to": "2025-06-30", "every": 14,
                  "minutes": 120, "grade": "B"}]}]
    `

  day = Role {
    name: "Day",
    grade: "A",
    step: 2,
    starts: date("2025-01-06"),
    ends: date("2026-01-05"),
    prior_service: PriorService { months: 3, minutes: 600 },
    promotions: [Promotion { grade: "B", date: date("2025-09-01"), step: 3 }],
  }

  line = RosterLine {
    role: "Day",
    from: date("2025-02-03"),
    to: date("2025-06-30"),
    every: 14,
    minutes: 120,
    grade: "B",
  }

  kim = Worker {
    id: "kim",
    roles: [day],
    shifts: [Shift { id: "s1", role: "Day", date: date("2025-01-10"), minutes: 456, grade: "B" }],
    qualifications: [Qualification { name: "Cert", earned: date("2024-01-01") }],
    unpaid_leave: [Leave { from: date("2025-03-03"), to: date("2025-03-07"), role: "Day" }],
    roster: [line],
  }

  expect read_workers(file) == [kim]
}
