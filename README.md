# Climbing the Pay Steps

A library, with a small command, that replays support workers' shifts, higher duties, leave and prior service into their pay steps. For each role it reports the current step, the shift that earned it and the hours still needed.

## The command
Build it with `stet build`, and run the demo, whose steps are short enough to check by hand:

    tmp/main demo/policy.json demo/workers.json --on 2025-08-31

```text
amara, Day program: Support Worker step 2 at 34.45
  2025-01-06  Support Worker step 1  33.40  start
  2025-08-17  Support Worker step 2  34.45  raise, earned by shift a4 on 2025-08-16, 5h 12m carried forward
  Step 3 at 35.50 needs 24h 48m more, and Certificate IV. Its wait ends on 2026-02-17.

amara, Respite: Support Worker step 1 at 33.40
  2025-03-03  Support Worker step 1  33.40  start
  Step 2 at 34.45 needs 2h 24m more. Its wait ends on 2025-09-17.

ben, Group home: Team Leader step 2 at 37.35
  2025-02-03  Support Worker step 1  33.40  start
  2025-02-03  Support Worker step 2  34.45  raise, earned by prior service
  2025-05-05  Team Leader step 2     37.35  promotion
  Step 3 at 38.40 needs 14h 30m more. Its wait ends on 2025-11-05.
```

The report is for the end of the day given by `--on`. `--json` prints the fields in [status.stet](src/pay/status.stet), leaving out those that are none. The exit code is 1 if the input is refused, 2 for a wrong option or a file that can't be read, and 3 if output is lost. If any worker is refused, it names each one and reports nobody.

### The policy
See [demo/policy.json](demo/policy.json). All of these fields are required, and an unknown one is refused.

| Field | Meaning |
|-|-|
| `grades` | From lowest to highest. Each has a `name`, the `starting_rate` of step 1, and `raises` to steps 2 and up. A raise has its `rate`, the `months` and `hours` that it takes on the step below, and optionally a `qualification`. |
| `carry_over` | Whether minutes beyond a step's hours count toward the next step. |
| `roles_share_hours` | Whether a shift also counts for the worker's other roles that are in the same grade that day. |
| `higher_duties` | Which grade gets a shift that's worked above the role's own: `"own_grade"`, `"higher_grade"` or `"both_grades"`. Hours for a higher grade are kept until the role is promoted to it. |
| `unpaid_leave` | Whether it `"counts"` as waiting time or `"pauses"` it. With `{"pauses_after": 14}`, the first 14 days of each unbroken absence count. |
| `promotion_increase` | A promoted worker lands on the lowest step that pays at least this much more an hour. It may be 0. |

### The workers
See [demo/workers.json](demo/workers.json). It's a list of workers, each with an `id` and these lists, of which only `roles` is required.

| List | Each item has | And may have |
|-|-|-|
| `roles` | `name`, `grade`, `starts` | the `step` that it starts on, the last day as `ends`, `prior_service` (`months`, `minutes`), and `promotions` (each a `grade` and `date`) |
| `shifts` | `id`, `role`, `date`, `minutes` | the `grade` that it was worked at |
| `qualifications` | `name`, the date `earned` | |
| `unpaid_leave` | `from`, `to`, both days of leave | the one `role` that it's from |

[NOTES.md](NOTES.md) has the finer rules.

## The library
It's the folder src/pay, which uses no files and no clock. Build a `Policy` and a `Worker` as values, or read them with `read_policy` and `read_workers`, and call `replay`. From a file in src:

```stet
import time
import ./pay/policy { Policy }
import ./pay/records { Worker }
import ./pay/replay { replay }

fn print_steps(rules: Policy, worker: Worker, on: time.Date) {
  for status in replay(rules, worker, on) {  // This fails if the records contradict each other.
    Console.print("{status.role} is on step {status.current.step}")
    if status.next is some(next) { Console.print("and needs {next.minutes_needed} more minutes") }
  }
}
```

## What's proved
Within a grade, given the hours credited to it and the days that pause its waits:
- A step is granted only when its waiting time and its hours are complete and any qualification is held, and on the first day that they are. None is missed.
- The minutes beyond a step's hours all carry forward if the policy allows it, and otherwise none do. No minute is spent twice.
- The credit named for a step is the one that completed its hours, and the hours still needed are exact.

And beyond one grade:
- A role's hourly rate never falls, by promotion or otherwise, anywhere in the history that `replay` returns.
- Placement picks the lowest step that gives the policy's increase, or else the top step.
- A role's shifts count for its own grade, and its higher duties after promotion, exactly as the policy says. The minutes credited add up to those of the shifts that count. None counts for an unrelated grade, or for another role unless the policy shares hours.
- The minutes credited for prior service add up to those that were recognized.

## What's only tested
Looking up a step's rate, adding months to a date, turning leave into paused days, finding each shift's grade, that shared hours do reach other roles, dating prior service, and passing all of those to the proved parts and their answers to the report. Thousands of random careers compare whole replays with a separate model that goes day by day. Refusing bad input and the command's output are tested by examples. A million shifts take about a second and 300 MB.

A policy's own rules, such as that no raise is a pay cut, are checked at run time. JSON that breaks one is refused, and code that builds such a value panics. The program isn't proved free of panics.
