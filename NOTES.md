# Notes

## Open questions
SPEC.md is a short brief. These are the answers that the program gives until the owner decides otherwise.

- **Is the shift that completes the hours paid at the new rate?** No. The step starts the next day, so a day has one rate.
- **What if no step of the new grade pays what a promoted worker already gets?** They go on its top step and keep their old rate.
- **What does a qualification do?** A step can require one, beside its time and hours. It never replaces them.
- **When were the hours of recognized service worked?** The provider gives only totals, so they're taken to be spread evenly over its months.

## Rules that must always hold
1. I get a step only when both its waiting time and its hours are complete, and I hold any qualification that it asks for.
2. I get it on the first day that they are. No raise is late or missed.
3. A promotion never lowers my hourly rate, and nor does anything else.
4. My minutes beyond a step's requirement carry forward if the policy allows it, all of them, and otherwise none do.
5. My hours count toward the grades that the policy says, and no shift counts twice toward one step.
6. Unpaid leave delays my raise by no more than the days that the policy doesn't count.
7. The shift named for my step is the one that completed its hours, and the hours still needed are exact.
