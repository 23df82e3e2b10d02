import ./fixtures { day }
import ./hours { Credit }

// Each step takes a month and ten hours, and the fourth takes a certificate too.
fn grade() -> Grade {
  Grade {
    name: "A",
    starting_rate: 20,
    raises: [
      Raise { rate: 21, months: 1, hours: 10 },
      Raise { rate: 22, months: 1, hours: 10 },
      Raise { rate: 23, months: 1, hours: 10, qualification: "Cert" },
    ],
  }
}

fn service(shifts: [(Str, u32)]) -> Service {
  credits = shifts.map(((on, minutes)) => Credit { day: day(on), minutes, origin: :shift(on) })
  Service {
    role_starts: day("2025-01-01"),
    ledger: Ledger(credits),
    pauses: Pauses([], :pauses),
    qualified_since: Map(),
  }
}

fn Service.steps(self, carry_over: Bool, until: Str = "2030-01-01") -> List<Standing> {
  @climb(grade(), carry_over, Standing { step: 1, since: day("2025-01-01") }, day(until))
}

fn Service.raise_dates(self, carry_over: Bool, until: Str = "2030-01-01") -> List<Text> {
  @steps(carry_over, until)[1..].map(standing => "{time.Date.from_day_number(standing.since)}")
}

test "hours alone don't earn a step" {
  busy = service([("2025-01-02", 600)])
  expect busy.raise_dates(true, "2025-01-31").is_empty()
  expect busy.raise_dates(true, "2025-02-01") == ["2025-02-01"]
}

test "time alone doesn't earn a step, even one minute short" {
  expect service([("2025-01-02", 599)]).raise_dates(true).is_empty()
}

test "a step starts the day after the shift that completes it" {
  slow = service([("2025-01-02", 599), ("2025-03-10", 1)])
  expect slow.raise_dates(true, "2025-03-10").is_empty()
  expect slow.raise_dates(true) == ["2025-03-11"]
  expect slow.steps(true)[1].earned_by == 1
}

test "extra minutes carry forward only if the policy allows it" {
  busy = service([("2025-01-02", 700), ("2025-01-31", 500), ("2025-02-01", 100)])
  carried = busy.steps(true)
  expect carried[1].carried_minutes == 600 and carried[1].dropped_minutes == 0
  expect busy.raise_dates(true) == ["2025-02-01", "2025-03-01"]
  expect carried[2].earned_by == 1 and carried[2].carried_minutes == 100

  dropped = busy.steps(false)
  expect dropped[1].carried_minutes == 0 and dropped[1].dropped_minutes == 600
  expect dropped.size == 2 and dropped[1].used_minutes == 1200
}

test "a step waits for its qualification, and the top step is the last" {
  var busy = service([("2025-01-02", 9000)])
  expect busy.raise_dates(true) == ["2025-02-01", "2025-03-01"]
  busy.qualified_since["Cert"] = day("2025-06-15")
  expect busy.raise_dates(true) == ["2025-02-01", "2025-03-01", "2025-06-15"]
}

test "a step that asks for no hours names no shift" {
  timed = Grade { name: "A", starting_rate: 20, raises: [Raise { rate: 21, months: 1, hours: 0 }] }
  steps = service([]).climb(timed, true, Standing { step: 1, since: 0 }, 31)
  expect steps[1] == Standing { step: 2, since: 31 }
}
