amara, Day program: Support Worker step 2 at 34.45
  2025-01-06  Support Worker step 1  33.40  start
  2025-08-17  Support Worker step 2  34.45  raise, earned by shift a4 on 2025-08-16, 5h 12m carried forward
  Step 3 at 35.50 needs 24h 48m more, and Certificate IV. Its wait ends on 2026-02-17.

amara, Respite: Support Worker step 1 at 33.40
  2025-03-03  Support Worker step 1  33.40  start
  Step 2 at 34.45 needs 2h 24m more. Its wait ends on 2025-09-17.

ben, Group home: Team Leader step 2 at 37.35
  2025-02-03  Support Worker step 1  33.40  start
  2025-02-03  Support Worker step 2  34.45  raise, earned by prior service
  2025-05-05  Team Leader step 2     37.35  promotion
  Step 3 at 38.40 needs 14h 30m more. Its wait ends on 2025-11-05.
