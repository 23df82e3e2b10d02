2025-09-17  amara, Respite: Support Worker step 2 at 34.45, raise, earned by the Day program roster on 2025-09-15, 1h 36m carried forward
2025-11-30  ben, Group home: Team Leader step 3 at 38.40, raise, earned by the Group home roster on 2025-11-29, 1h 30m carried forward
Held back: amara, Day program: Support Worker step 3 at 35.50 needs Certificate IV.
