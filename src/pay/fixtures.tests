// Helpers for the tests of several modules.

import time

pub fn date(text: Str) -> time.Date { time.Date.read(text) else panic("a test's date is valid") }

pub fn day(text: Str) -> time.DayNumber { date(text).day_number() }
