// Rule 13 in NOTES.md: a wage review never moves a promotion that has an agreed step.

part of safeguards

pub proof fn agreed_steps_ignore_rates(policy: Policy, reviewed: Policy, worker: Worker, on: Date) {
  require ask_the_same(policy, reviewed)

  claim if replay(policy, worker, on) returns before
      and replay(reviewed, worker, on) returns after {
    every role in worker.roles {
      every promotion in role.promotions {
        promotion.step is none or lands_alike(role, promotion, before, after)
      }
    }
  } by {
    if replay(policy, worker, on) returns before and replay(reviewed, worker, on) returns after {
      reports_land_alike(policy, reviewed, worker, on, before, after)
    }
  }
}

// Whether grades of one name have as many steps, which ask for the same qualifications. Anything
// else may differ.
pub spec fn ask_the_same(policy: Policy, reviewed: Policy) -> Bool {
  every grade in policy.grades {
    every other in reviewed.grades { grade.name != other.name or asks_like(grade, other) }
  }
}

spec fn asks_like(grade: Grade, other: Grade) -> Bool {
  grade.raises.size == other.raises.size
    and every at, raise in grade.raises { raise.qualification == other.raises[at].qualification }
}

// Whether the two reports give the role's promotion the same step.
pub spec fn lands_alike(
  role: Role,
  promotion: Promotion,
  before: [RoleStatus],
  after: [RoleStatus],
) -> Bool {
  every was in before {
    every now in after {
      if was.role == role.name == now.role { enter_alike(promotion, was.history, now.history) }
    }
  }
}

spec fn enter_alike(promotion: Promotion, before: [PayStep], after: [PayStep]) -> Bool {
  every was in before {
    every now in after {
      if is_entry_by(promotion, was) and is_entry_by(promotion, now) { was.step == now.step }
    }
  }
}

proof fn reports_land_alike(
  policy: Policy,
  reviewed: Policy,
  worker: Worker,
  on: Date,
  before: [RoleStatus],
  after: [RoleStatus],
) {
  require ask_the_same(policy, reviewed), has_distinct_roles(worker)
  require every status in before { is_harmless_status(policy, worker, on, status) }
  require every status in after { is_harmless_status(reviewed, worker, on, status) }

  claim every role in worker.roles {
    every promotion in role.promotions {
      promotion.step is none or lands_alike(role, promotion, before, after)
    }
  }

  prove every role in worker.roles {
    every promotion in role.promotions {
      if promotion.step is not none { lands_alike(role, promotion, before, after) }
    }
  } by {
    prove every was in before {
      every now in after {
        if was.role == role.name == now.role { enter_alike(promotion, was.history, now.history) }
      }
    } by {
      histories_land_alike(policy, reviewed, worker, role, promotion, was.history, now.history)
    }
  }
}

proof fn histories_land_alike(
  policy: Policy,
  reviewed: Policy,
  worker: Worker,
  role: Role,
  promotion: Promotion,
  before: [PayStep],
  after: [PayStep],
) {
  require ask_the_same(policy, reviewed), role.promotions.has(promotion), promotion.step is not none
  require every pay in before { keeps_its_agreement(policy, worker, role, pay) }
  require every pay in after { keeps_its_agreement(reviewed, worker, role, pay) }
  claim enter_alike(promotion, before, after)
}
