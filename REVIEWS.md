# Reviews

## 2027-01-09, at 23daac8
**No bug found.**

### What was tried
- A separate day-by-day model in Python, not committed, on 10,000 random workers under 500 policies. They had month-end dates, tied rates, steps of no months or hours, several roles, higher duties, leave, prior service, rosters and agreed steps. Every field of each JSON report and forecast agreed.
- Agreed steps from the lowest Int to past the highest, and as `null`, text and fractions. Steps 0 to 4 also went through the library, with README.md's example as the caller.
- Files that were empty, cut short, doubled, linked or piped in, or had a byte-order mark or a repeated field, and the program's own output as input. Shift ids with line breaks and escapes. A full disk.
- The calendar's first and last days, leave with no end, the largest rates, hours and prior service, and both ends of a forecast's range.
- 2,000 workers with a million shifts, a million leave records and 28 roster lines each. A report took under 3 s, and a 3,660-day forecast about 7 s.

### For the owner to decide
Each of these is what README.md or NOTES.md says, but could hurt a user. The worst is first. Unless it says otherwise, each has the demo's policy, `--on 2025-09-30` and kim, who starts as Support Worker on 2025-01-06 and works 456 minutes on each of 10 to 13 January.

1. **An agreed step can be set aside with no warning.** Let Team Leader step 2 need a Diploma, which kim earns on 2025-09-02. She's promoted on 2025-09-01 with `"step": 3`. She gets step 1 at 34.80, not step 3 at 38.40, and is at least a year from step 3. Since she now holds the Diploma, the report names neither it nor the agreed step, and nor does a forecast from 2025-08-31. Should the letter win, the records be refused, or the output say what happened? This is the second open question in NOTES.md.
2. **A wage rise can cut the reported rate, if a past promotion has no `step`.** With a `promotion_increase` of 1.45 and a promotion to Team Leader on 2025-05-05, kim is on step 2 at 37.35. Raise every rate by 3.5%, to 34.57, 35.66 and 36.74, and 36.02, 38.66 and 39.74. She's now on step 1 at 36.02. "Pay never falls" holds only within one report. Should providers be told to enter every past promotion's `step` before they change the rates?
3. **Without carry-over, more prior service can give a lower step.** With steps of 12 months and 1,000 hours, 2,000 hours in 24 months start her on step 3, and in 25 months on step 2. Should the rest of a month's share be dropped, when nobody knows on which days it was worked?
4. **A qualification's date can cancel years of prior service.** Take five steps of 12 months and 1,000 hours, with a qualification for step 2, and 48 months and 8,000 hours of prior service. If she earned it in 2020, she starts on step 5. If she earns it on her first day, she starts on step 2. Should recognized months count toward the later waits anyway?
5. **Without carry-over, a few days' leave can cost a whole step's hours.** Let leave pause the wait and step 3 need no qualification, and add 456 minutes on each of 6 to 9 July. She reaches step 3 on 2026-01-06. With leave from 3 to 6 March, those shifts are dropped, and on 2026-06-30 she still needs all 30 hours.
6. **Work that's entered twice under new ids counts twice.** Her first two shifts alone leave her 14h 48m short of step 2. Listed again with other ids, they earn it. Three shifts of 1,440 minutes on one day are accepted too, and so is a repeated roster line. Should a day of more than 24 hours be refused?
7. **Leave that's entered by the working week never pauses a wait** under `{"pauses_after": 14}`. One record for 3 to 28 March moves step 2 to 18 July. Four records, each from Monday to Friday, leave it on 6 July, since each weekend breaks the absence.
8. **An agreed step can pay more than the letter says.** If she starts on step 3 at 35.50 and is promoted with `"step": 1`, she gets 35.50, not 34.80. This is the first open question in NOTES.md.
9. **A worker can be listed as held back when no shifts could help.** With no shifts and a role that ends on 2025-07-07, a forecast from 2025-07-01 until 2025-07-06 says that she needs 30 hours more, with no day left on which they'd count.
