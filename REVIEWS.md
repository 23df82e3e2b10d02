# Reviews

## 2027-01-09, at 23daac8
**No bug found.**

### What was tried
- A separate day-by-day model in Python, not committed, on 10,000 random workers under 500 policies. They had month-end dates, tied rates, steps of no months or hours, several roles, higher duties, leave, prior service, rosters and agreed steps. Every field of each JSON report and forecast agreed.
- Agreed steps from the lowest Int to past the highest, and as `null`, text and fractions. Steps 0 to 4 also went through the library, with README.md's example as the caller.
- Files that were empty, cut short, doubled, linked or piped in, or had a byte-order mark or a repeated field, and the program's own output as input. Shift ids with line breaks and escapes. A full disk.
- The calendar's first and last days, leave with no end, the largest rates, hours and prior service, and both ends of a forecast's range.
- 2,000 workers with a million shifts, a million leave records and 28 roster lines each. A report took under 3 s, and a 3,660-day forecast about 7 s.

### For the owner to decide
Each of these is what README.md or NOTES.md says, but could hurt a user. The worst is first. Unless it says otherwise, each has the demo's policy, `--on 2025-09-30` and kim, who starts as Support Worker on 2025-01-06 and works 456 minutes on each of 10 to 13 January.

1. **An agreed step can be set aside with no warning.** Let Team Leader step 2 need a Diploma, which kim earns on 2025-09-02. She's promoted on 2025-09-01 with `"step": 3`. She gets step 1 at 34.80, not step 3 at 38.40, and is at least a year from step 3. Since she now holds the Diploma, the report names neither it nor the agreed step, and nor does a forecast from 2025-08-31. Should the letter win, the records be refused, or the output say what happened? This is the second open question in NOTES.md.
2. **A wage rise can cut the reported rate, if a past promotion has no `step`.** With a `promotion_increase` of 1.45 and a promotion to Team Leader on 2025-05-05, kim is on step 2 at 37.35. Raise every rate by 3.5%, to 34.57, 35.66 and 36.74, and 36.02, 38.66 and 39.74. She's now on step 1 at 36.02. "Pay never falls" holds only within one report. Should providers be told to enter every past promotion's `step` before they change the rates?
3. **Without carry-over, more prior service can give a lower step.** With steps of 12 months and 1,000 hours, 2,000 hours in 24 months start her on step 3, and in 25 months on step 2. Should the rest of a month's share be dropped, when nobody knows on which days it was worked?
4. **A qualification's date can cancel years of prior service.** Take five steps of 12 months and 1,000 hours, with a qualification for step 2, and 48 months and 8,000 hours of prior service. If she earned it in 2020, she starts on step 5. If she earns it on her first day, she starts on step 2. Should recognized months count toward the later waits anyway?
5. **Without carry-over, a few days' leave can cost a whole step's hours.** Let leave pause the wait and step 3 need no qualification, and add 456 minutes on each of 6 to 9 July. She reaches step 3 on 2026-01-06. With leave from 3 to 6 March, those shifts are dropped, and on 2026-06-30 she still needs all 30 hours.
6. **Work that's entered twice under new ids counts twice.** Her first two shifts alone leave her 14h 48m short of step 2. Listed again with other ids, they earn it. Three shifts of 1,440 minutes on one day are accepted too, and so is a repeated roster line. Should a day of more than 24 hours be refused?
7. **Leave that's entered by the working week never pauses a wait** under `{"pauses_after": 14}`. One record for 3 to 28 March moves step 2 to 18 July. Four records, each from Monday to Friday, leave it on 6 July, since each weekend breaks the absence.
8. **An agreed step can pay more than the letter says.** If she starts on step 3 at 35.50 and is promoted with `"step": 1`, she gets 35.50, not 34.80. This is the first open question in NOTES.md.
9. **A worker can be listed as held back when no shifts could help.** With no shifts and a role that ends on 2025-07-07, a forecast from 2025-07-01 until 2025-07-06 says that she needs 30 hours more, with no day left on which they'd count.

## 2027-01-09, at 1fb2d24
**One bug found, which only the library's callers meet.** This review looked where the one above didn't.

Unless it says otherwise, each case has the demo's policy, `--on 2025-09-30` and kim, whose role Day starts as Support Worker on 2025-01-06. Her shifts s1 to s4 are of 456 minutes each, on 10 to 13 January.

### The bug: the library accepts a worker who's listed twice, and misses her raise
**Input.** Read this with `read_workers`, and call `replay` on each worker for 2025-09-30, as README.md's example does.

```json
[{"id": "kim", "roles": [{"name": "Day", "grade": "Support Worker", "starts": "2025-01-06"}],
  "shifts": [{"id": "s1", "role": "Day", "date": "2025-01-10", "minutes": 456},
             {"id": "s2", "role": "Day", "date": "2025-01-11", "minutes": 456}]},
 {"id": "kim", "roles": [{"name": "Day", "grade": "Support Worker", "starts": "2025-01-06"}],
  "shifts": [{"id": "s3", "role": "Day", "date": "2025-01-12", "minutes": 456},
             {"id": "s4", "role": "Day", "date": "2025-01-13", "minutes": 456}]}]
```

**The right answer** is a refusal. NOTES.md says that workers' ids can't repeat, and the command refuses this file with `kim: two workers have this id`. README.md doesn't say that a library's caller has to check for it.

**What happened.** No call fails. Kim is reported twice, each time on step 1 and 888 minutes short, though her four shifts earned step 2 on 2025-07-06. With `forecast` until 2025-12-31 and `combine`, she's held back twice.

### What was tried
- One input changed at a time, on 9,000 random workers under 300 policies. Shuffling the records, halving each shift, entering leave by the day and repeating leave or qualifications changed no step, date or minute. An added shift or qualification, less leave or a kinder policy lowered no rate, but see 8 below. Earlier reports and forecasts agreed with later reports, and each text report agreed with its JSON.
- Rates, minutes, dates and leave rules in about 80 spellings, null or misnamed lists, and files in Latin-1 and UTF-16. Each was read exactly or refused.
- Workers' ids and grades with control characters, wide letters and combining marks, and such names in errors. None forged a line.
- Missing, empty, repeated and misspelled options, swapped files, a folder as a file, a closed output and other time zones.
- Other shapes of large input. 200,000 workers, or a policy of 200 grades with 201 steps each, took under 2 s. A 2.3 GB file of 30 million shifts took 16 s and 8 GB. One worker's 3,660-day forecast took 3 s with 300 rostered roles, and was stopped at 100 s with 2,000, which no real worker has.

### For the owner to decide
Each follows README.md and NOTES.md, but could hurt a user. The worst is first.

1. **A forecast hides a held-back worker whose promotion or last day falls within it.** Leave out s4, and promote kim to Team Leader on 2025-09-01. From 2025-07-31 until 2025-08-31, she's held back by 7h 12m. Until 2025-09-01, the forecast shows only her promotion to step 1 at 34.80. One more shift in August would land her on step 2 at 37.35, so she's the very worker to offer one. If the role instead ends on 2025-12-19, a forecast until 2025-12-31 doesn't name her at all. Should it list those who are held back up to such a day?
2. **Higher duties can count for nothing, and no report shows them.** Set `higher_duties` to `"higher_grade"`, and work her four shifts at Team Leader. If she's promoted on 2025-02-01, they earn Team Leader step 2 on 2025-08-01. If she takes Team Leader as a second role that day, both roles still need all 30 hours, though the policy shares hours. Should a new role get the hours that were kept, or the report show them?
3. **A mistyped leave date delays a raise, though she works through it.** Add 456 minutes on each of 10 to 13 July. With leave from 2025-03-03 to 2025-03-07, step 2 comes on 2025-07-06. With the `to` typed as 2026-03-07, it's "due on 2026-06-27", and the report mentions no leave. Forgetting to shorten leave after an early return does the same. Should shifts during leave bring a warning?
4. **A stray space in a qualification or an id costs a step.** With those July shifts and `"Certificate IV"` earned in 2024, she reaches step 3 on 2026-01-06. With `"Certificate IV "`, her report for 2026-01-31 says that she still needs Certificate IV. Two records with the ids `"kim"` and `"kim "` split her hours, even in the command. Should a name that ends in a space be refused?
5. **Changing a rule takes back steps that were granted.** Give her Certificate IV in 2024, and 456 minutes on each of 10 to 13 February too. On 2026-01-31 she's on step 3 at 35.50. Turn `carry_over` off, and she's on step 2 at 34.45 and needs 30 hours. README.md warns only about changing the rates. Should it say that every rule applies to the whole past?
6. **Any booked shift cancels all of that day's rostered ones.** Leave out s4, roster 456 minutes every 28 days from 2025-08-04, and forecast from 2025-07-31 until 2025-12-31. Step 2 comes on 2025-08-05. Book a 30-minute meeting on 4 August, and it comes on 2025-09-02. A split shift of two lines likewise loses both halves to the 0-minute shift that README.md says will "cancel one".
7. **A negative shift names no worker.** Give kim and lee each a shift of -456 minutes, as a timesheet's reversal might, and max one of 1,441. The only error is `"[0].shifts[0].minutes": must be 0 to 4294967295`, which also isn't the real limit. README.md says that each refused worker is named, but here the file is refused, at one fault a run.
8. **Finishing the hours three days sooner can delay the next step by a year.** Let leave pause the wait and step 3 need no qualification. Add 456 minutes on each of 10 to 13 October, and leave on 28 and 29 August and from 2026-03-01 to 2027-02-28. With s4 on 2025-08-30, step 3 comes on 2026-02-28. With s4 on 2025-08-27, it comes on 2027-03-02. Both waits would end on 28 February, but the longer one takes in two days of leave, and so runs into the year away. It's rare, since it needs a month's end.
