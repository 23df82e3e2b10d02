fn refusal(file: Str) -> Text {
  _ = read_workers(file) catch e { return "{e}" }
  "accepted"
}

test "a worker who's listed twice is refused, and named" {
  file = `
    [{"id": "kim", "roles": [{"name": "Day", "grade": "Support Worker", "starts": "2025-01-06"}],
      "shifts": [{"id": "s1", "role": "Day", "date": "2025-01-10", "minutes": 456},
                 {"id": "s2", "role": "Day", "date": "2025-01-11", "minutes": 456}]},
     {"id": "kim", "roles": [{"name": "Day", "grade": "Support Worker", "starts": "2025-01-06"}],
      "shifts": [{"id": "s3", "role": "Day", "date": "2025-01-12", "minutes": 456},
                 {"id": "s4", "role": "Day", "date": "2025-01-13", "minutes": 456}]}]
    `

  expect refusal(file) == "kim: two workers have this id"
}

test "workers with their own ids are read in order" {
  file = `[{"id": "kim", "roles": []}, {"id": "Kim", "roles": []}, {"id": "ann", "roles": []}]`
  expect read_workers(file).map(worker => worker.id) == ["kim", "Kim", "ann"]
  expect refusal(file.replace("ann", "kim")) == "kim: two workers have this id"
}

test "a misspelled field is refused" {
  expect refusal(`[{"id": "kim", "roles": [], "shfits": []}]`).contains("shfits")
}

test "an id can't differ from another by a stray space" {
  expect refusal(`[{"id": "kim", "roles": []}, {"id": "kim ", "roles": []}]`)
    == `kim : "kim " begins or ends with white space`
}

test "a name can have spaces inside it and letters of any size at its ends, but can't be empty" {
  id = each("Mary Ann", "Mary\u{A0}Ann", "é", "Zoà", "李", "𠮷")
  file = `[{"id": "ID", "roles": []}]`
  expect read_workers(file.replace("ID", id))[0].id == id
  expect refusal(file.replace("ID", "")).contains("can't be blank")
}
