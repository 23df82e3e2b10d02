// Earlier service that the provider recognizes. It's replayed as if it had been worked in the
// months just before the role started, so that the rules for steps apply to it unchanged.

import time
import ./hours { Credit }
import ./records { PriorService }

pub data Recognition {
  since: time.DayNumber,  // the day that the wait for the role's first raise counts from
  credits: List<Credit>,
}

pub fn is_countable(prior: PriorService) -> Bool {
  0 <= prior.months <= u32.max_value() and 0 <= prior.minutes <= u32.max_value()
}

// Whether it begins the recognized months before `starts`, and has a credit on the last day of each
// of them, which brings the total up to an even share of the minutes, rounded down.
pub spec fn Recognition.spreads(self, prior: PriorService, starts: time.Date) -> Bool {
  if not is_countable(prior) { return false }

  began = starts.plus_months(-prior.months) else return false
  shares = max(prior.months, 1)
  @since == time.epoch_day(began) and @credits.size == shares and every at, credit in @credits {
    credit.origin is :prior_service
      and credit.minutes == prior.minutes * (at + 1) / shares - prior.minutes * at / shares
      and starts.plus_months(min(at + 1 - prior.months, 0)) is some(following)
      and credit.day == time.epoch_day(following) - 1
  }
}

// Spreads the minutes evenly over the months, and credits each month's share on its last day.
// Returns none if the months reach back before the calendar.
pub fn recognize(prior: PriorService, starts: time.Date) -> Recognition? {
  require is_countable(prior)

  // Every recognized minute is credited, and no more.
  claim if result is some(recognition) {
    recognition.credits.sum(credit => credit.minutes) == prior.minutes
  }

  claim if result is some(recognition) { recognition.spreads(prior, starts) }

  // It's only refused if it reaches back to the calendar's first month.
  claim if prior.months < starts.year * 12 + starts.month - 1 { result is not none }

  // The worker has all of it by their first day.
  claim if result is some(recognition) {
    recognition.since <= time.epoch_day(starts)
      and every credit in recognition.credits { credit.day < time.epoch_day(starts) }
  }

  since = try starts.plus_months(-prior.months)

  // Service of less than a month is one share, on the day before the role starts.
  shares = max(prior.months, 1)
  var credits = List<Credit>(), credited = 0
  for month in 1..shares + 1 {
    invariant credited == credits.sum(credit => credit.minutes)
    invariant credited == prior.minutes * (month - 1) / shares
    invariant credits.size == month - 1

    following = starts.plus_months(min(month - prior.months, 0)) else panic("it's after `since`")
    through_month = prior.minutes * month / shares
    last_day = try time.DayNumber.of(following.day_number() - 1)
    credits.push(Credit {
      day: last_day,
      minutes: u32(through_month - credited),
      origin: :prior_service,
    })

    credited = through_month
  }

  Recognition { since: since.day_number(), credits }
}
