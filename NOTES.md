# Notes

## Open questions
None.

## Rules that must always hold
README.md and the code's comments refer to these by number.

1. I get a raise only when both its waiting time and its hours are complete, and I hold any qualification that it asks for.
2. I get it on the first day that they are. No raise is late or missed.
3. My hourly rate never falls. If a promotion's step pays less than I already get, even an agreed step, I land on it and keep my old rate until a raise passes it.
4. My minutes beyond a step's requirement carry forward if the policy allows it, all of them, and otherwise none do.
5. My hours count toward the grades that the policy says, and no shift counts twice toward one step.
6. Unpaid leave lengthens a step's own wait by no more than the days in it that the policy doesn't count.
7. The shift named for my step is the one that completed its hours, and the hours still needed are exact.
8. No promotion or raise puts me on or above a step of that grade whose qualification I lack, unless my role started there or higher. Even with an agreed step, I land just below the first such step, and my records aren't refused for it.
9. If my report says that a raise won't come, no shift or qualification dated after the report's day could bring it.
10. If I work just what's booked and rostered, I get exactly the steps that were forecast, on those days and at those rates.
11. A raise that my report shows as due is in any forecast that reaches its day, on that day. One that won't come is never forecast.
12. A roster never earns real pay. My report is the same with it as without.
13. If my promotion has an agreed step, the step that I land on stays the same when the policy's rates or its `promotion_increase` change.
14. A repeated id or a stray space in the files never silently splits my hours or hides my qualification.
15. If I'm forecast to leave a grade without a raise whose wait is over, the forecast says what I lack.
16. If a lacking qualification lowers my promotion's step, my report says so.

## Other rules
Steps
- A step that waits for its hours starts the day after the shift that completes them, so that shift is paid at the old rate and a day has one rate.
- Each role has its own step and wait. A new one gets only the `step` and `prior_service` that the provider gives it, and that `step` needs no qualification.

Waiting and leave
- A wait counts from the day that the step below began. It ends on the same day of a later month, or on that month's last day if it's too short. Each paused day adds one.
- Leave records that overlap or touch are one absence. Days before a role starts are no part of an absence from it.
- Leave never takes away hours. A day with a shift is still leave, and a step that's complete during leave is granted.

Hours
- A shift counts in full on its `date`, even overnight. Shifts on one day count in the order that they're listed, and their total has no limit.
- Without carry-over, all the minutes beyond a step's hours are dropped, up to the day before it starts.
- A shift at or below the role's grade is ordinary work.
- Higher duties add hours but no waiting time to the higher grade. They count for just the grade that was worked, and not for one in between.
- Where roles share hours, higher duties that credit the higher grade also count for another role that's in it that day.

Promotion
- It has to be to a higher grade, after the role's first day, and at most once a day. Record a move down as a new role.
- It starts the wait and the hours again, apart from higher duties that were kept. A raise that's due on the same day is granted first.
- With no agreed `step`, it's placed from the rate that the worker then gets, even a kept one.
- A qualification that's earned on its day is held. One that's earned later doesn't place the worker again, and the step comes as an ordinary raise.
- If it lands below the step that it aimed for, its line names that step as withheld. It also names the qualification of the lowest step that the worker couldn't reach that day, even if they've earned it since.

Prior service
- It counts only for its own role's starting grade, toward the steps above the starting `step`. A step that it earns is paid from the role's first day.
- It's replayed as the months just before the start, with each month's even share of the minutes credited on that month's last day.
- Its months, and the waits that begin with one, are counted from the role's first day. With 3 months recognized and a start on 31 May, a 6-month wait ends on 31 August.

Reports
- A role that hasn't started is left out. One that has ended keeps the step of its last day, and one with no `ends` has no last day.
- Shifts and qualifications after the report's day aren't counted, but booked leave moves the end of a wait.
- The next step shows the rate that the worker would get, which is their kept rate if that's more.
- A raise's earliest day is the later of its wait's end and the day after the report. It won't come if the role's next promotion or its last day is before that, or if there's either and the wait has no end. Where both rule it out, the promotion is named.
- Hours or a qualification that are still needed make no difference to that, so a raise can be left open when there's no time to work its hours. Entering an earlier shift or qualification late, or changing booked leave, can change the answer.
- A closed pipe ends the command quietly, with the exit code 141.

Rosters
- Only the rostered shifts after the report's day count. Within a day they follow the recorded ones, in the order of their lines, and two lines for one role both count.
- One is skipped outside its role's dates, on any day of unpaid leave from that role whatever the policy says of leave, and on a day when that role has a recorded shift. Skipping one doesn't move the rest.

Forecasts
- A forecast lists each start, raise and promotion after the report's day, up to and including its last day, or says that no step is expected. They're in order of date, then of the workers and their roles as listed, then of a role's history.
- A role is held back at the forecast's end if its report for that day would say that it needs something and "Its wait is over." So one whose raise is due or won't come isn't.
- It's also held back at each promotion or last day within the forecast, if it then misses a raise whose wait ends on or before that day. The need counts shifts before that day, and qualifications up to and including it. In JSON, such an item has a `cutoff`, and its `next` has no `due` or `ruled_out_by`.
- Where a promotion and the last day cut off the same raise, only the promotion is named. A role that's promoted on its last day can miss a second raise, if the new grade has one with no wait.
- Those held back come after the steps, in the order of the workers and their roles, and a role's earliest comes first.

Refusals
- A policy's own rules are that no raise is a pay cut, no rate is negative, no two grades have the same name, and no name is blank or has a stray space.
- A stray space is white space at either end of a name or an id. That's any Unicode space or line break, and the zero-width characters U+200B to U+200D, U+2060 and U+FEFF. Names otherwise match exactly.
- Every record is checked, even one dated after the report's day. One mistake is named for each worker: a repeated id, or else the first stray space, or else the first mistake in their roles, leave, shifts and roster, in that order.
- One worker's role names and shift ids can't repeat. A role or leave can't end before it starts, and a shift has to be within its role's dates.
- A starting or agreed `step` has to be one that its grade has. Prior service's months and minutes may be 0 to 4,294,967,295, but it can't begin before the year 0.
- A roster's line is refused for an unknown role or grade, minutes outside 0 to 1,440, an `every` below 1, or a `to` before `from`. That's so in a report too, and for a line that gives no shift. It's named by its number, counting from 1.
