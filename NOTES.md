# Notes

## Open questions
None.

## Rules that must always hold
1. I get a raise only when both its waiting time and its hours are complete, and I hold any qualification that it asks for.
2. I get it on the first day that they are. No raise is late or missed.
3. My hourly rate never falls, whether by a promotion or when I climb while on a kept rate.
4. My minutes beyond a step's requirement carry forward if the policy allows it, all of them, and otherwise none do.
5. My hours count toward the grades that the policy says, and no shift counts twice toward one step.
6. Unpaid leave lengthens a step's wait by no more than the days in it that the policy doesn't count.
7. The shift named for my step is the one that completed its hours, and the hours still needed are exact.
8. No promotion or raise puts me on or above a step of that grade whose qualification I lack, unless my role started there or higher.
9. If my report says that a raise won't come, no further shift or qualification could bring it.
10. If I work just what's booked and rostered, I get exactly the steps that were forecast, on those days and at those rates.
11. A raise that my report shows as due is in any forecast that reaches its day, on that day. One that won't come is never forecast.
12. A roster never earns real pay. My report is the same with it as without.
13. If my promotion has an agreed step, the step that I land on stays the same when the policy's rates or its `promotion_increase` change.
14. A repeated id or a stray space in the files never silently splits my hours or hides my qualification.
15. If I'm forecast to leave a grade without a raise whose wait is over, the forecast says what I lack.
16. If a lacking qualification lowers my promotion's step, my report says so.
17. An agreed step never cuts my pay. If it pays less than I already get, I land on it and keep my old rate.
18. An agreed step waives no qualification. I land below the first step whose qualification I lack, and my records aren't refused for it.

## Other rules
Steps
- A step that waits for its hours starts the day after the shift that completes them, so that shift is paid at the old rate and a day has one rate.
- A step can require a qualification, beside its time and hours. It never replaces them.
- A role's starting `step` is the provider's own word, and needs no qualification.
- Each role has its own step and wait. A new one gets only the `step` and `prior_service` that the provider gives it.

Waiting and leave
- A wait ends on the same day of a later month, or on that month's last day if it's too short. Each paused day adds one.
- A wait counts from the day that the step below began, so a late step delays those after it.
- Rule 6 is about each step's own wait. A step that leave delays can move later steps by more or less than the leave, and can even bring one a few days forward.
- Leave records that overlap or touch are one absence. Days before a role starts are no part of an absence from it.
- Leave never takes away hours. A shift during leave counts, the day is still leave, and a step that's complete is granted.

Hours
- A shift counts in full on its `date`, even overnight. Shifts on one day count in the order that they're listed.
- A shift of below 0 or more than 1,440 minutes is refused, even one dated after the report's day. A day's total has no limit, and prior service's minutes may be 0 to 4,294,967,295.
- Without carry-over, all the minutes beyond a step's hours are dropped, up to the day before it starts.
- A shift at or below the role's grade is ordinary work.
- Higher duties add hours but no waiting time to the higher grade. They count for just the grade that was worked, and not for one in between.
- Where roles share hours, higher duties that credit the higher grade also count for another role that's in it that day. They're kept for a later promotion only in the role that worked them.

Promotion
- It starts the wait and the hours again, apart from higher duties that were kept. A raise that's due on the same day is granted first.
- It can reach only the steps below the first one whose qualification the worker lacks on its date. One that's earned that day is held.
- Of those steps, they land on the agreed `step`, or with none on the lowest that gives the policy's increase. If they can reach no such step, they land on the highest. Either way, they keep their old rate if it's more.
- If that's below the step that it aimed for, its line names that step, and the qualification of the lowest one that they couldn't reach that day, even if they've earned it since. With no agreed `step`, and none that gives the increase, it aimed for the top.
- A later promotion with no `step` is placed from the rate that they then get, even a kept one.
- An agreed `step` below 1 or above the new grade's top is refused, even for a promotion after the report's day.
- Each later raise pays the greater of its own rate and the rate that they already get, and the report's next step shows that rate.
- Earning the qualification later doesn't place them again, even on an agreed step. The step comes as an ordinary raise, with its wait and hours.
- It has to be to a higher grade, after the role's first day, and at most once a day. Record a move down as a new role.

Prior service
- It counts only for its own role's starting grade. It's replayed as the months just before the start, with the minutes spread evenly over them and each month's share credited on that month's last day.
- Carry-over applies to it as usual. Without carry-over, the rest of the month's share that completes a step is dropped, so more service can give a lower step.
- Its months, and the waits that begin with one, are counted from the role's first day. With 3 months recognized and a start on 31 May, a 6-month wait ends on 31 August.
- A step that it earns is paid from the role's first day.

Reports
- Shifts and qualifications after the report's day are checked, but not counted. Booked leave moves the end of a wait.
- A raise's earliest day is the later of its wait's end and the day after the report. It's ruled out if the role's next promotion or its last day comes before that, and the report then says that it won't come, and why. Where both rule it out, the promotion is named.
- A wait with no end is later than both. A role with no `ends` has no last day.
- Hours or a qualification that are still needed make no difference to that, so a raise can be left open when there's no time to work its hours.
- In rule 9, "further" means dated after the report's day. Entering an earlier shift or qualification late, or changing booked leave, can change the answer.
- A role that hasn't started is left out. One that has ended keeps the step of its last day.
- The policy has one table of rates, so past steps are shown at those rates, and a past promotion with no `step` is placed by them.
- White space, which can't begin or end a name or an id, is any Unicode space or line break, and the zero-width characters U+200B to U+200D, U+2060 and U+FEFF. A worker's first such name is quoted, ahead of any other fault in that record.
- Names otherwise match exactly. Workers' ids, and one worker's role names and shift ids, can't repeat. A shift outside its role's dates is refused.

Rosters
- A line gives a shift on `from` and every `every` days after it, up to any `to`. Only those after the report's day count, and only in a forecast.
- One is skipped outside its role's dates, on any day of unpaid leave from that role whatever the policy says of leave, and on a day when that role has a recorded shift, even of 0 minutes. Skipping one doesn't move the rest.
- The rest count as recorded shifts do. Within a day they follow the recorded ones, in the order of their lines, and two lines for one role both count.
- A line is refused for an unknown role or grade, minutes outside 0 to 1,440, an `every` below 1, or a `to` before `from`. That's so without a forecast, and for a line that gives no shift. A worker's first such line is named, counting from 1.

Forecasts
- A forecast ends 1 to 3,660 days after the report's day. It assumes that every later record happens, and that the roster is worked.
- It lists each start, raise and promotion after the report's day, up to and including its last day. They're in order of date, then of the workers and their roles as listed, then of a role's history.
- A role is held back if its report for the last day would, on those assumptions, say that it needs something and "Its wait is over." So one whose raise is due isn't, and nor is one that needs nothing.
- It's also held back at each promotion or last day within the forecast, if it then misses a raise whose wait ends on or before that day. The need counts shifts before that day, and qualifications up to and including it.
- Where a promotion and the last day cut off the same raise, only the promotion is named. A role that's promoted on its last day can miss a second raise, if the new grade has one with no wait.
- Those held back are in the order of the workers and their roles, and a role's earliest comes first.
