// Checks rule 13 in NOTES.md, by replaying a career before and after a wage review.

import random
import ../fixtures { date }
import ../policy { Grade, Policy, Rate }
import ../replay { replay }
import ./generators { random_policy, random_worker }

// Every rate is drawn again, and so is the increase.
fn reviewed(edit rng: random.Rng, rules: Policy) -> Policy {
  grades = rules.grades.map(grade => {
    starting_rate = Rate.units(10_000 * (18 + rng.below(8)))
    var raises = copy grade.raises, rate = starting_rate
    for edit raise in raises {
      rate += Rate.units(10_000 * rng.below(3))
      raise.rate = rate
    }

    Grade { name: grade.name, starting_rate, raises }
  })

  Policy { ..rules, grades, promotion_increase: Rate.units(10_000 * rng.below(4)) }
}

// Returns what became of each promotion.
fn review_wages(seed: u64) -> List<Text> {
  var rng = random.new(seed), outcomes = List<Text>()
  rules = random_policy(edit rng)
  worker = random_worker(edit rng, rules)
  before = replay(rules, worker, date("2030-01-01"))
  after = replay(reviewed(edit rng, rules), worker, date("2030-01-01"))
  for at, role in worker.roles {
    for promotion in role.promotions {
      was = before[at].history.first_where(pay => pay.grade == promotion.grade)
        else panic("it came")
      now = after[at].history.first_where(pay => pay.grade == promotion.grade) else panic("it came")
      if promotion.step is some(agreed) {
        expect now.step == was.step
        outcomes.push(if now.step == agreed { "as agreed" } else { "unqualified" })
      } else if now.step != was.step {
        outcomes.push("moved")
      }
    }
  }

  outcomes
}

test "a wage review never moves a promotion that has an agreed step" (seed: u64) {
  _ = review_wages(seed)
}

test "a wage review leaves agreed steps alone, on a fixed set in which it moves others" {
  var outcomes = List<Text>()
  for seed in 0..5000 { outcomes.append(review_wages(u64(seed))) }
  for kind in ["as agreed", "unqualified", "moved"] {
    expect outcomes.count(outcome => outcome == kind) > 100
  }
}
