# Climbing the Pay Steps

A library, with a small command, that replays support workers' shifts, higher duties, leave and prior service into their pay steps. For each role it reports the current step, the shift that earned it and the hours still needed. From their rosters, it forecasts the steps to come.

## The command
Build it with `stet build`, and run the demo, whose steps are short enough to check by hand:

    tmp/main demo/policy.json demo/workers.json --on 2025-08-31

```text
amara, Day program: Support Worker step 2 at 34.45
  2025-01-06  Support Worker step 1  33.40  start
  2025-08-17  Support Worker step 2  34.45  raise, earned by shift a4 on 2025-08-16, 5h 12m carried forward
  Step 3 at 35.50 needs 24h 48m more, and Certificate IV. Its wait ends on 2026-02-17.

amara, Respite: Support Worker step 1 at 33.40
  2025-03-03  Support Worker step 1  33.40  start
  Step 2 at 34.45 needs 2h 24m more. Its wait ends on 2025-09-17.

ben, Group home: Team Leader step 2 at 37.35
  2025-02-03  Support Worker step 1  33.40  start
  2025-02-03  Support Worker step 2  34.45  raise, earned by prior service
  2025-05-05  Team Leader step 2     37.35  promotion
  Step 3 at 38.40 needs 14h 30m more. Its wait ends on 2025-11-05.
```

If the role ends or is promoted too soon for the next step, the last line reads `Step 2 at 34.45 won't come: the role ends on 2025-07-05.` or `… the role is promoted on 2025-07-05.` In JSON, the next step then has `ruled_out_by`, such as `{"kind": "role_end", "date": "2025-07-05"}`. The other kind is `"promotion"`.

The report is for the end of the day given by `--on`. `--json` prints the fields in [status.stet](src/pay/status.stet), leaving out those that are none. The exit code is 1 if the input is refused, 2 for a wrong option or a file that can't be read, and 3 if output is lost. A closed pipe ends it quietly with 141. If any worker is refused, it names each one and reports nobody. A file that has the wrong shape, such as an unknown field or text in place of a number, is refused at the first such place.

### A forecast
`--until` prints a forecast in place of the report. Its date has to be 1 to 3,660 days after `--on`, or the exit code is 2.

    tmp/main demo/policy.json demo/workers.json --on 2025-08-31 --until 2026-02-28

```text
2025-09-17  amara, Respite: Support Worker step 2 at 34.45, raise, earned by the Day program roster on 2025-09-15, 1h 36m carried forward
2025-11-30  ben, Group home: Team Leader step 3 at 38.40, raise, earned by the Group home roster on 2025-11-29, 1h 30m carried forward
Held back: amara, Day program: Support Worker step 3 at 35.50 needs Certificate IV.
```

It assumes that the shifts, qualifications, leave, promotions and roles dated after `--on` all happen, and that each roster is worked. It lists every start, raise and promotion after `--on`, up to and including `--until`, or else says `No step is expected by 2026-02-28.` Then come the roles that are held back, whose report for that day would say that they need something and "Its wait is over." Those are the workers to offer shifts or training.

A role is also held back at each promotion or last day within the forecast, if it then misses a raise whose wait is over. The need counts shifts before that day, and qualifications up to and including it. So a role can be listed more than once, earliest first:

```text
Held back: kim, Day: Support Worker step 2 at 34.45 needs 7h 12m more. The role is promoted on 2025-09-01.
Held back: kim, Day: Team Leader step 2 at 37.35 needs 30h 00m more. The role ends on 2026-03-31.
```

With `--json` it prints `{"expected": […], "held_back": […]}`, with the fields in [forecast.stet](src/pay/forecast.stet). A step that a rostered shift earns has an `earned_by` such as `{"kind": "roster", "role": "Day program", "date": "2025-09-15"}`, which names the role that works the shift. A role that's held back at a promotion or its last day has a `cutoff`, shaped like `ruled_out_by`, and its `next` has no `due` or `ruled_out_by`.

### The policy
See [demo/policy.json](demo/policy.json). All of these fields are required, and an unknown one is refused.

| Field | Meaning |
|-|-|
| `grades` | From lowest to highest. Each has a `name`, the `starting_rate` of step 1, and `raises` to steps 2 and up, which a grade of one step may leave out. A raise has its `rate`, the `months` and `hours` that it takes on the step below, and optionally a `qualification`. |
| `carry_over` | Whether minutes beyond a step's hours count toward the next step. |
| `roles_share_hours` | Whether a shift also counts for the worker's other roles that are in the same grade that day. |
| `higher_duties` | Which grade gets a shift that's worked above the role's own: `"own_grade"`, `"higher_grade"` or `"both_grades"`. Hours for a higher grade are kept until the role is promoted to it. |
| `unpaid_leave` | Whether it `"counts"` as waiting time or `"pauses"` it. With `{"pauses_after": 14}`, the first 14 days of each unbroken absence count. |
| `promotion_increase` | Without an [agreed step](#a-promotions-agreed-step), a promoted worker lands on the lowest step that pays at least this much more an hour, but stays below any step whose qualification they lack. It may be 0. |

### The workers
See [demo/workers.json](demo/workers.json). It's a list of workers, each with an `id` and these lists, of which only `roles` is required.

| List | Each item has | And may have |
|-|-|-|
| `roles` | `name`, `grade`, `starts` | the `step` that it starts on, the last day as `ends`, `prior_service` (`months`, `minutes`), and `promotions` (each a `grade`, a `date` and optionally a `step`) |
| `shifts` | `id`, `role`, `date`, `minutes` | the `grade` that it was worked at |
| `qualifications` | `name`, the date `earned` | |
| `unpaid_leave` | `from`, `to`, both days of leave | the one `role` that it's from |
| `roster` | `role`, `from`, `every`, `minutes` | its last possible day as `to`, and the `grade` that it's worked at |

An id or a name, here or in the policy, is refused if it begins or ends with white space, including a tab or a no-break space. Names otherwise match exactly. **A misspelled qualification isn't caught,** since a worker may hold one that the policy doesn't ask for: with `"Certificate 4"` on file, they still need Certificate IV.

A shift's minutes must be 0 to 1,440, so enter longer work as several shifts.

A roster's line gives a shift on `from` and every `every` days after it. One is skipped outside its role's dates, during unpaid leave from that role, and on a day when that role has a recorded shift. So to cancel one, record a shift of 0 minutes. Only a forecast counts them, but a report refuses a bad line too. [NOTES.md](NOTES.md) has the finer rules.

### A promotion's agreed step
If the letter of promotion names the step, give it as the promotion's `step`. In the library, that's `Promotion { grade, date, step: 1 }`.

    {"grade": "Team Leader", "date": "2025-09-01", "step": 1}

The worker lands on that step of the new grade and is paid its rate, whatever `promotion_increase` says. They land there even after the policy's rates are updated, which can move a past promotion that has no `step`. A `step` below 1 or above the grade's top is refused, even if the promotion comes after the report's day.

It's a promotion like any other, so two rules come before the letter:
- **Pay never falls.** If the step pays less than the worker already gets, they land on it and keep their old rate.
- **No qualification is skipped.** If they lack one that day for the agreed step or a lower one, they land on the step below the first such. Earning it later doesn't place them again.

Whenever a lacking qualification keeps a promotion below the step that it aimed for, agreed or picked by the policy, reports and forecasts say `promotion, step 3 withheld for lack of Diploma`. That's the qualification of the lowest step that the worker couldn't reach that day, even if they've earned it since. In the library and JSON, that history step has `withheld`, such as `{"step": 3, "qualification": "Diploma"}`.

### Two limits
- **Prior service is credited a month at a time.** Without carry-over, that can cost a worker up to a month's share of hours at each step, so a longer service can give a lower step. With steps of 12 months and 1,000 hours, 2,000 hours in 24 months give step 3, and in 25 months step 2. A provider who knows the right step can give it as the role's `step`. Any `prior_service` then counts toward the steps above it.
- **A step that leave delays can move later steps by more or less than the leave.** With a 6-month wait, a day's delay from 28 February to 1 March moves the next step from 28 August to 1 September. Without carry-over, the shifts worked during the delay are dropped with the other extra minutes, which can cost months if the worker has few shifts.

## The library
It's the folder src/pay, which uses no files and no clock. Build a `Policy` and a `Worker` as values, or read them with `read_policy` and `read_workers`, and call `replay`. From a file in src:

```stet
import time
import ./pay/policy { Policy }
import ./pay/records { Worker }
import ./pay/replay { replay }

fn print_steps(rules: Policy, worker: Worker, on: time.Date) {
  for status in replay(rules, worker, on) {  // This fails if the records contradict each other.
    Console.print("{status.role} is on step {status.current.step}")
    if status.next is some(next) { Console.print("and needs {next.minutes_needed} more minutes") }
  }
}
```

`read_workers` refuses a file that lists a worker twice or has a stray space in a name, with a `RefusedWorker` that names the id. `replay` and `forecast` refuse a stray space too. **If you build workers yourself, or join several files, you must keep the ids distinct.** `replay` and `forecast` see one worker at a time and `combine` doesn't check, so two records for one person would split their hours.

For one worker's forecast, `import ./pay/forecast { forecast }` and call `forecast(rules, worker, on, until)`. It refuses the same records, and fails with `OutOfRange` unless `until` is 1 to 3,660 days after `on`. `combine` joins several workers' forecasts in the command's order.

## What's proved
These hold for every report that `replay` returns, from the policy and the worker's records to each field of the report. [career_rules.stet](src/pay/career_rules.stet) and [rules.stet](src/pay/rules.stet) state them exactly. The first seven are rules 1 to 7 in NOTES.md.

1. A raise is granted only when its waiting time and its hours are complete and any qualification is held. A role's starting step isn't a raise, and needs none of these. A promotion's placement needs only the qualifications.
2. It's dated on the first day that begins with them complete, or on the role's first day if prior service earned it. None is missed.
3. Within a report, a role's hourly rate never falls from one step to the next, even on promotion. A raise pays the greater of its own rate and the one before it, and the next step shows that rate.
4. The minutes beyond a step's hours all carry forward if the policy allows it, and otherwise none do. No minute is spent on two steps of one role in one grade.
5. Each shift up to the report's day counts in full and on its own date, for just the roles and grades that the policy says, and once for each. That includes shared hours, and higher duties that are kept for a promotion.
6. Unpaid leave lengthens a step's wait by exactly the days in it that the policy doesn't count, however the records overlap. That's never more than the days away.
7. The shift named for a step is the one that completed its hours, and the hours still needed are exact. So are the end of the next wait and the day that the next raise is due.
8. A promotion aims for its agreed step. With none, it aims for the lowest step that gives the policy's increase, or the top if no step does. It lands there, unless the worker lacks a qualification that day for that step or a lower one, and then it lands just below the first such step. Then, and only then, it names as withheld the step that it aimed for, with that first step's qualification. It pays that step's rate, or the old rate if that's more.
9. Prior service is credited before the role starts, with all its minutes spread evenly over its months. Without carry-over, [some may then be dropped](#two-limits).
10. Every role that has started is reported, with each grade that it has been in.
11. No shift in the records is negative or longer than 1,440 minutes, even one after the report's day.
12. The next raise is ruled out ("won't come") in just two cases: the role ends or is promoted before the wait is over, or it ends on the report's day. The report names the promotion if there is one, and otherwise the last day. Such a raise is never shown as due.
13. Every agreed step in the records is one that its grade has, even for a promotion after the report's day.

In case those are stated wrongly, [safeguards.stet](src/pay/safeguards.stet) proves some plainer safeguards too:

- No step is dated outside its role or after the report's day.
- A raise that takes 6 months, say, is never paid with less than 6 months in the role, counting prior service. This safeguard doesn't add up the waits of several steps.
- Nobody is on or above a step whose qualification they lack that day, unless their role started there or higher.
- A promotion never passes its agreed step, and only a lacking qualification keeps it below. It then names the agreed step, and a qualification that the worker did lack that day.
- A shift that's named for a step is in the records, was worked before it, and is the role's own unless hours are shared.

[wage_review.stet](src/pay/wage_review.stet) proves that a promotion with an agreed step lands on the same step when the rates or `promotion_increase` change, as long as the grades keep their steps and qualifications.

### Rosters and forecasts
[roster_rules.stet](src/pay/roster_rules.stet) and [forecast_rules.stet](src/pay/forecast_rules.stet) state these exactly.

- A roster never earns real pay. Two reports whose records differ only in the roster are the same, and no report names a roster.
- No report or forecast is given while a roster has a bad line. A forecast is refused for its dates just when it doesn't end 1 to 3,660 days after the report's day.
- A line gives one shift on each of its days after the report's, up to the forecast's last, with its own role, minutes and grade. It skips just the days outside the role, on leave from it, or with a recorded shift in it.
- For records that a report accepts, a forecast follows the numbered rules above, as if those shifts were worked after each day's recorded ones. It lists just the steps that come after the report's day and by its own last day, in order of date.
- It holds a role back in just two cases. One is at each promotion or last day within the forecast, if the next raise's wait is over by that day, and the need is exact for the shifts before it and the qualifications up to it. The other is at the forecast's end, if the wait is over, something is still needed, and the raise is neither due nor ruled out.
- Whoever is held back lacks hours or a qualification. A `cutoff` is the day of one of the role's promotions or its last day, and is within the forecast.
- The safeguards hold for each forecast step too, with the forecast's last day in place of the report's. A rostered shift that's named for a step is on one of the worker's lines, comes after the report's day and before the step, and isn't on a day that should be skipped.

### Reading workers
The workers that `read_workers` returns all have different ids. The command has a check of its own, which is only tested.

### Where the proofs stop
- They say nothing about a replay or a forecast that refuses the records or panics. That valid records are accepted is only tested, and the program isn't proved free of panics.
- That a forecast refuses the same records as a report is only tested, apart from a roster's bad lines.
- That a stray space is refused is only tested.
- Number 3 doesn't compare one report with another. When the policy's rates change, a past promotion with no `step` is placed again, so even a wage rise can lower the worker's step and their rate.
- Number 6 is about one step's wait. It says nothing about how far [later steps move](#two-limits).
- When a report says that a raise won't come, it's proved that no shift or qualification could complete it in time, if the current step keeps its date. That later reports keep that date, and so never grant the raise, is only tested.
- A forecast is proved to follow a report's rules. That it agrees with the reports made before and after it, which is rules 10 and 11 in NOTES.md, is only tested.
- Apart from the workers' ids, they begin with a `Policy` and a `Worker`, and end with the statuses or the forecast. Reading JSON, the command and its output are outside them.

## What's only tested
- **Whole replays** are compared with a separate model that goes day by day, which also shows that valid records are accepted. It runs thousands of short careers whose events often share a day, and hundreds of up to 13 years, with weekly rosters, steps of about 12 months and 1,000 hours, and up to 15 years of prior service. A third of their promotions have an agreed step.
- **Raises that won't come** are tried on thousands of careers, in which the worker then gets ample shifts and every qualification. A later replay has the raise just when it wasn't ruled out.
- **Forecasts** are compared with that model on thousands of short careers, and on forty of 3,660 days. On a thousand, the worker then works what's booked and rostered, and each day's report grants just the steps that were forecast. On thousands, a raise that's due is forecast on its day, and one that won't come isn't forecast. On thousands, too, a worker who leaves a grade is held back for what that day's report would say that they lack.
- **Withheld steps.** On thousands of careers, a promotion's line names a withheld step just when it would land higher in a grade that asked for no qualification.
- **Mistakes in the files.** Each name and id of a drawn policy and worker is given a stray space in turn, and is refused. Each number in the worker's records is put out of range, and refuses just that worker.
- **Prior service** takes exactly its months off the waits, over several steps. That's tried for every starting day in two years.
- **Examples** cover reading the files, refusing bad input, the largest and smallest dates and amounts, and the command's text, JSON and exit codes.
- **Size.** A million shifts take about a second and 300 MB. The time to replay a worker grows with their roles times their shifts, which shows only with hundreds of roles. A year's forecast for 2,000 workers with those shifts takes about a second too. One of 3,660 days takes 3 seconds if each is rostered every day.

## What's checked at run time
The proofs rely on a policy's own rules, which are that no raise is a pay cut, no rate is negative and no two grades have the same name. Nor may a name in it be blank or have a stray space. JSON that breaks one is refused, and code that builds such a value panics.
