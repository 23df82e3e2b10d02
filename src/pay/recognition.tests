import ./fixtures { date, day, promotion, role, sample_policy, shift, worker }
import ./policy { Policy, Raise }
import ./records { Leave, Role, Worker }
import ./replay { replay }
import ./status { RoleStatus }

fn recruit(months: u32, hours: u32) -> Worker {
  worker([Role { ..role("day"), prior_service: PriorService { months, minutes: hours * 60 } }])
}

fn first_day(ann: Worker, carry_over: Bool = true) -> RoleStatus {
  replay(Policy { ..sample_policy(), carry_over }, ann, date("2024-01-01"))[0]
}

test "the minutes are spread over the months before the start" {
  spread = recognize(PriorService { months: 3, minutes: 100 }, date("2024-03-15"))
  expect spread?.since == day("2023-12-15")
  expect spread?.credits.map(credit => (Int(credit.day), Int(credit.minutes)))
    == [(day("2024-01-14"), 33), (day("2024-02-14"), 33), (day("2024-03-14"), 34)]
}

test "whole years of service give their steps from the first day" {
  report = first_day(recruit(24, 200), each(true, false))
  expect report.history.map(pay => pay.step) == [1, 2, 3]
  expect report.history.all(pay => pay.from == date("2024-01-01"))
  expect report.current.earned_by == :prior_service
}

test "service gives no step unless it has both the months and the hours" {
  expect first_day(recruit(11, 5000)).current.step == 1
  expect first_day(recruit(11, 5000)).next?.due == date("2024-02-01")
  expect first_day(recruit(60, 99)).current.step == 1
  expect first_day(recruit(60, 99)).next?.minutes_needed == 60
  expect first_day(recruit(0, 40)).next?.minutes_counted == 40 * 60
}

test "a start at the end of a month doesn't shorten the rest of the wait" {
  var rules = sample_policy(), ann = recruit(3, 100)
  rules.grades[0].raises[0].months = 6
  ann.roles[0].starts = date("2025-05-31")
  expect replay(rules, ann, date("2025-08-30"))[0].current.step == 1
  expect replay(rules, ann, date("2025-08-31"))[0].current.step == 2
}

// Ann has worked an hour a month, so with more hours than months it's the hours that date a step.
test "recognized months count for just that many months, whatever day the role starts" {
  months = each(1, 6, 12)
  months_per_step = months + each(0, 1)
  raise = Raise { rate: 22, months: u32(months), hours: u32(months_per_step) }
  var rules = Policy { ..sample_policy(), carry_over: each(true, false) }
  rules.grades[0].raises = List.filled(30, raise)

  recognized = each(0..26)
  steps_earned = recognized / months_per_step
  months_left = months - recognized % months_per_step
  var ann = recruit(u32(recognized), u32(recognized))
  for starts in date("2023-01-01").through(date("2024-12-31")) {
    ann.roles[0].starts = starts
    report = replay(rules, ann, starts)[0]
    expect report.current.step == 1 + steps_earned
    expect report.next?.wait_ends == starts.plus_months(months_left)
  }
}

test "the hours beyond a recognized step carry only if the policy allows it" {
  expect first_day(recruit(18, 180), true).next?.minutes_counted == 80 * 60
  without_carry = first_day(recruit(18, 180), false)
  expect without_carry.current.dropped_minutes == 20 * 60
  expect without_carry.next?.minutes_counted == 60 * 60
  expect without_carry.next?.wait_ends == date("2024-07-01")
}

// README.md gives this as a limit.
test "without carry-over, one more recognized month can cost a step" {
  expect first_day(recruit(24, 200), false).current.step == 3
  longer = first_day(recruit(25, 200), false)
  expect longer.current.step == 2 and longer.current.dropped_minutes == 4 * 60
}

test "leave from before the role doesn't shorten recognized service" {
  var ann = recruit(12, 100)
  ann.unpaid_leave = [Leave { from: date("2023-03-01"), to: date("2023-09-30") }]
  expect first_day(ann).current.step == 2
}

test "service counts only in the grade that the role starts in" {
  var ann = recruit(6, 90)
  ann.roles[0].promotions = [promotion("B", "2024-02-01")]
  ann.shifts = [shift("s", "day", "2024-02-01", 1)]
  next = replay(sample_policy(), ann, date("2024-02-01"))[0].next
  expect next?.minutes_counted == 60 and next?.wait_ends == date("2025-02-01")
}

test "service from before the calendar is refused" {
  expect first_day(recruit(u32.max_value(), 1)) fails :impossible_service("day")
}
