// What `replay` is proved to report about a career. These are definitions for claims, and none of
// them runs. They restate the rules on purpose, so don't have them call the code that they judge.

import time { epoch_day }
import ./careers { Career, Posting }
import ./crediting { owed_credits }
import ./hours { Credit }
import ./policy { Policy }
import ./progression { Service }

// Whether `service` is all that counts toward a posting by the end of `last_day`, and nothing else.
pub spec fn is_service_of(
  policy: Policy,
  career: Career,
  position: Size,
  posting: Posting,
  last_day: time.DayNumber,
  service: Service,
) -> Bool {
  job = career.jobs.get(position) else return false
  worked = owed_credits(policy, career.work, position, posting, last_day)
  credits = if posting.recognized is some(prior) { worked + prior.credits } else { worked }
  has_its_qualifications = every name: Text {
    service.qualified_since.get(name) == match career.qualified_since.get(name) {
      some(earned) if earned <= last_day => some(earned)
      else => none
    }
  }

  service.ledger.holds(credits)
    and service.pauses.follows(job.leave, policy.unpaid_leave)
    and has_its_qualifications
}
