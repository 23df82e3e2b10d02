# Climbing the Pay Steps

Disability support workers often hold several part-time roles, which makes their next raise hard to date. This program works it out. A provider gives it a pay policy and each worker's records, and it reports each role's current step, the shift that earned it and the hours still needed. From the workers' rosters, it can also forecast the steps to come. It's a library with a small command.

## Run a report
The command reads two JSON files. The policy in [demo/policy.json](demo/policy.json) has two grades, whose steps each take 6 months and 30 hours, so you can check them by hand. The file [demo/workers.json](demo/workers.json) is a list of two workers, and this is the first:

```json
{
  "id": "amara",
  "roles": [
    {"name": "Day program", "grade": "Support Worker", "starts": "2025-01-06"},
    {"name": "Respite", "grade": "Support Worker", "starts": "2025-03-03"}
  ],
  "shifts": [
    {"id": "a1", "role": "Day program", "date": "2025-01-06", "minutes": 456},
    {"id": "a2", "role": "Day program", "date": "2025-03-10", "minutes": 456},
    {"id": "a3", "role": "Respite", "date": "2025-04-12", "minutes": 600},
    {"id": "a4", "role": "Respite", "date": "2025-08-16", "minutes": 600}
  ],
  "unpaid_leave": [{"from": "2025-05-01", "to": "2025-05-28"}],
  "roster": [{"role": "Day program", "from": "2025-01-06", "every": 14, "minutes": 120}]
}
```

Build the command, and ask for a report as at the end of a day:

    stet build
    tmp/main demo/policy.json demo/workers.json --on 2025-08-31

```text
amara, Day program: Support Worker step 2 at 34.45
  2025-01-06  Support Worker step 1  33.40  start
  2025-08-17  Support Worker step 2  34.45  raise, earned by shift a4 on 2025-08-16, 5h 12m carried forward
  Step 3 at 35.50 needs 24h 48m more, and Certificate IV. Its wait ends on 2026-02-17.

amara, Respite: Support Worker step 1 at 33.40
  2025-03-03  Support Worker step 1  33.40  start
  Step 2 at 34.45 needs 2h 24m more. Its wait ends on 2025-09-17.

ben, Group home: Team Leader step 2 at 37.35
  2025-02-03  Support Worker step 1  33.40  start
  2025-02-03  Support Worker step 2  34.45  raise, earned by prior service
  2025-05-05  Team Leader step 2     37.35  promotion
  Step 3 at 38.40 needs 14h 30m more. Its wait ends on 2025-11-05.
```

Amara's first wait ended in July, but her hours weren't complete until shift a4, so her raise began the day after it. If a role ends or is promoted too soon for its next step, the report says that the step won't come, and why.

## Run a forecast
Add `--until`, with a date 1 to 3,660 days after `--on`, to get a forecast in place of the report:

    tmp/main demo/policy.json demo/workers.json --on 2025-08-31 --until 2026-02-28

```text
2025-09-17  amara, Respite: Support Worker step 2 at 34.45, raise, earned by the Day program roster on 2025-09-15, 1h 36m carried forward
2025-11-30  ben, Group home: Team Leader step 3 at 38.40, raise, earned by the Group home roster on 2025-11-29, 1h 30m carried forward
Held back: amara, Day program: Support Worker step 3 at 35.50 needs Certificate IV.
```

A forecast assumes that every record dated after `--on` happens, and that each roster is worked. A role is held back if its wait is over but it lacks hours or a qualification, either when the forecast ends or when it leaves its grade. Those are the workers to offer shifts or training.

With `--json`, the command prints the fields in [status.stet](src/pay/status.stet) for a report, or in [forecast.stet](src/pay/forecast.stet) for a forecast, and leaves out those that are none. It exits with 1 if the input is refused, 2 for a wrong option or a file that can't be read, and 3 if output is lost. If any worker is refused, it names each one and reports nobody.

## Write your own files
A policy needs all of these fields. In either file, an unknown field is refused, and so is a name or an id with a stray space at its start or end.

| Field | Meaning |
|-|-|
| `grades` | They go from lowest to highest. Each has a `name`, the `starting_rate` of step 1, and any `raises` to steps 2 and up. A raise has its `rate`, the `months` and `hours` that it takes on the step below, and optionally a `qualification`. |
| `carry_over` | If it's true, minutes beyond a step's hours count toward the next step. |
| `roles_share_hours` | If it's true, a shift also counts for the worker's other roles that are in the same grade that day. |
| `higher_duties` | A shift that's worked above the role's grade counts for its `"own_grade"`, the `"higher_grade"` or `"both_grades"`. Hours for a higher grade are kept until the role is promoted to it. |
| `unpaid_leave` | Leave either `"counts"` as waiting time or `"pauses"` it. With `{"pauses_after": 14}`, the first 14 days of each unbroken absence count. |
| `promotion_increase` | A promotion aims for the lowest step that pays at least this much more an hour, or the top if none does. It may be 0. |

A worker has an `id` and these lists, of which only `roles` is required.

| List | Each item has | And may have |
|-|-|-|
| `roles` | `name`, `grade`, `starts` | the `step` that it starts on, its last day as `ends`, `prior_service` (`months`, `minutes`) and `promotions` |
| a role's `promotions` | `grade`, `date` | an agreed `step`, which it aims for in place of the policy's |
| `shifts` | `id`, `role`, `date`, `minutes` (0 to 1,440) | the `grade` that it was worked at |
| `qualifications` | `name`, the date `earned` | |
| `unpaid_leave` | `from` and `to`, which are both days of leave | the one `role` that it's from |
| `roster` | `role`, `minutes`, and a shift on `from` and every `every` days after it | its last possible day as `to`, and the `grade` that it's worked at |

[NOTES.md](NOTES.md) has the rules that must always hold, and the finer ones.

## Use the library
The library is the folder src/pay, and it uses no files and no clock. To try it, save this as src/steps.stet and run `stet run src/steps.stet`:

```stet
import time
import ./pay/policy { read_policy }
import ./pay/records { read_workers }
import ./pay/replay { replay }

const policy_file: [u8] = embed "../demo/policy.json"
const workers_file: [u8] = embed "../demo/workers.json"

fn main() {
  rules = read_policy(policy_file)
  on = time.Date { year: 2025, month: 8, day: 31 }
  for worker in read_workers(workers_file) {
    for status in replay(rules, worker, on) {
      Console.print("{worker.id} is on step {status.current.step} in {status.role}")
    }
  }
}
```

You can also build a `Policy` and a `Worker` as values. `replay` fails with a [`Problem`](src/pay/problems.stet) if the records contradict each other or the policy. `read_workers` fails with a `RefusedWorker` for a repeated id or a stray space.

For a forecast, import `./pay/forecast` and call `forecast(rules, worker, on, until)`. It refuses the same records, and fails with `OutOfRange` for dates that the command would refuse. `combine` joins several workers' forecasts in the command's order.

## Limits
- **Every rate and rule of the policy applies to the whole past.** Changing one can take back a step, and even a wage rise can lower a worker's rate by placing a past promotion again. Enter past promotions' `step` before a wage review.
- **A misspelled qualification isn't caught,** since a worker may hold one that the policy doesn't ask for. With `"Certificate 4"` on file, they still need Certificate IV.
- **A shift during leave brings no warning.** Nor does work that's entered twice under new ids. Both count.
- **Under `pauses_after`, each weekend breaks leave that's entered from Monday to Friday.** Enter an absence as one record.
- **Leave can move later steps by more or less than its own days,** and can even bring one forward. With a 6-month wait, a day's delay from 28 February to 1 March moves the next step from 28 August to 1 September. Without carry-over, the shifts worked during the delay are dropped, which can cost months.
- **Without carry-over, more prior service can give a lower step,** because it's credited a month at a time and the rest of the month that completes a step is dropped. With steps of 12 months and 1,000 hours, 2,000 hours in 24 months give step 3, and in 25 months step 2. If you know the right step, give it as the role's `step`.
- **A qualification that's earned late holds up the waits above it,** whatever the prior service.
- **Higher duties that are kept in one role don't pass to a new role.** Only a promotion in that role gets them.
- **Any recorded shift cancels all of its role's rostered shifts that day,** even a shift of 0 minutes. To cancel half of a split shift, record the other half.
- **A file of the wrong shape is refused at its first such place,** by position and not by worker. Text in place of a number is one example.
- **The library sees one worker at a time.** If you build workers yourself or join several files, you must keep their ids distinct, or one person's hours will be split.
- **A `Policy` that's built in code panics if it breaks a policy's own rules,** which NOTES.md lists. One that's read from JSON is refused.
- **A million shifts take about a second and 300 MB.** So does a year's forecast for 2,000 workers with those shifts, and one of 3,660 days takes 3 seconds if each is rostered every day. A worker's time grows with their roles times their shifts, which shows only with hundreds of roles.

## What's proved
`stet prove` shows that these hold for every report that `replay` returns. A rule's number, here or in a comment, is its number in [NOTES.md](NOTES.md). [career_rules.stet](src/pay/career_rules.stet) and [rules.stet](src/pay/rules.stet) have the exact statements.

- A raise comes on the first day that its wait, hours and qualification are complete, or on the role's first day if prior service earned it. None is missed (rules 1 and 2).
- Within one report, a role's hourly rate never falls (rule 3).
- Each shift counts once and in full, for just the roles and grades that the policy says, and extra minutes carry forward just when it allows (rules 4 and 5). Prior service is spread evenly over its months.
- Leave lengthens one step's wait by exactly the days in it that the policy doesn't count (rule 6).
- The shift named for a step completed its hours. The hours still needed, the end of the next wait and the day that a raise is due are exact (rule 7).
- A promotion lands on the step that it aims for, or just below the first step whose qualification is lacking. It names a withheld step just when it falls short (rules 8 and 16). One with an agreed step lands on the same step after a wage review, if the grades keep their steps and qualifications (rule 13).
- A raise is said not to come just when the role ends or is promoted too soon. No shift or qualification could then complete it in time, if the current step keeps its date (part of rule 9).
- Every role that has started is reported, with each grade that it has been in. The roster makes no difference to the report (rule 12).
- No report is given for a shift outside 0 to 1,440 minutes, an agreed step that its grade lacks or a bad roster line.

These hold for every forecast, as [roster_rules.stet](src/pay/roster_rules.stet) and [forecast_rules.stet](src/pay/forecast_rules.stet) state.

- It follows a report's rules as if the rostered shifts were worked, skips just the shifts that NOTES.md says, and lists just the steps within its dates, in order.
- It holds back just the roles that NOTES.md says, and each does lack hours or a qualification (rule 15).
- It fails with `OutOfRange` just when it doesn't end 1 to 3,660 days after the report's day, and none is given for a bad roster line.

In case those statements are wrong, [safeguards.stet](src/pay/safeguards.stet) proves plainer ones of both. For example, no step is dated outside its role, none skips a qualification unless the role started that high, and none names a shift that isn't recorded or rostered before it.

It's also proved that workers with a repeated id never get past `read_workers`, or the command's check (part of rule 14).

## What's only tested
The proofs say nothing about a call that refuses the records or panics. `stet test --scripts` checks the rest.

- Valid records are accepted. Reports and forecasts agree with a separate model, a clerk who goes day by day, on thousands of short random careers. Reports also agree on hundreds of up to 13 years, and forecasts on forty of 3,660 days.
- Later reports never grant a raise that was said not to come, and a forecast agrees with the reports before and after it (rules 9 to 11).
- A stray space is refused (the rest of rule 14), and a forecast refuses the same records as a report.
- Prior service takes exactly its months off the waits of several steps.
- Reading JSON, the words and order of refusals, the command's output and exit codes, the extreme dates and amounts, and a million shifts are covered by examples.

A module's own tests are beside it. The random tests are in [src/pay/drawn](src/pay/drawn), apart from two of a report's wording in src/report.tests. The whole command's are in src/main.tests and [src/command](src/command).
