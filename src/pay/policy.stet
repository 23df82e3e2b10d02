// A provider's pay grades and its rules for moving through them.

import json { Json }

pub type Name = Text
  where not it.is_blank(), "can't be blank",
    not has_stray_space(it), "can't begin or end with white space"

// Names match exactly, so a space that nobody can see would make one name into two. White space is
// what `is_blank` takes it to be, which includes the no-break and zero-width kinds.
pub fn has_stray_space(name: Str) -> Bool {
  var rest = name
  last = rest.next_back() else return false
  name.first_chars(1).is_blank() or name.last_bytes(last.utf8_size()).is_blank()
}

// An amount of money for each hour. Payroll systems often keep four places.
pub type Rate = Decimal(4) where it >= 0, "can't be negative"

// What it takes to climb from one step to the next, and what the new step pays. The months and the
// hours both count from the day that the step below began.
pub data Raise { rate: Rate, months: u32, hours: u32, qualification: Name? = none }

pub fn Raise.minutes(self) -> Size { Int(@hours) * 60 }

// Step 1 pays the starting rate, and each raise leads to one more step.
pub data Grade { name: Name, starting_rate: Rate, raises: List<Raise> = [] }
  where never_falls(starting_rate, raises), "a raise can't pay less than the step below it"

fn never_falls(starting_rate: Rate, raises: [Raise]) -> Bool {
  every at in 0..raises.size {
    raises[at].rate >= if at == 0 { starting_rate } else { raises[at - 1].rate }
  }
}

pub type Step = Size where it >= 1

pub fn Grade.top_step(self) -> Step { @raises.size + 1 }

pub fn Grade.rate(self, step: Step) -> Rate {
  require step <= @top_step()

  // The claims about pay all use this lookup, so it's tied to the table here.
  claim if step == 1 { result == @starting_rate }
  claim every at, raise in @raises {
    if step == at + 2 { result == raise.rate }
  }

  if step == 1 { @starting_rate } else { @raises[step - 2].rate }
}

// Returns none at the top of the grade.
pub fn Grade.raise_from(self, step: Step) -> read Raise? { @raises.get(step - 1) }

// Which grade gets the hours of a shift that's worked above the role's own.
pub table HigherDutiesRule | credits_own: Bool | credits_higher: Bool {
  own_grade                | true              | false
  higher_grade             | false             | true
  both_grades              | true              | true
}

// What unpaid leave does to the waiting time.
pub type LeaveRule =
  | counts                   // Nothing.
  | pauses                   // Each day of leave adds a day.
  | pauses_after(days: u32)  // The same, apart from the first days of each unbroken absence.

// Every rule decides somebody's pay, so the provider has to state each one.
pub data Policy {
  grades: List<Grade>,      // from the lowest to the highest
  carry_over: Bool,         // whether minutes beyond a step's hours count toward the next step
  roles_share_hours: Bool,  // whether a shift also counts for other roles in the same grade
  higher_duties: HigherDutiesRule,
  unpaid_leave: LeaveRule,
  promotion_increase: Rate,  // the least that a promotion should add to the hourly rate
} where has_distinct_names(grades), "two grades have the same name"

pub Policy is Json

fn has_distinct_names(grades: [Grade]) -> Bool {
  Set.of(grades.map(grade => grade.name)).size == grades.size
}

// A grade's position in the policy. A higher grade has a higher rank.
pub type Rank = Size

pub fn Policy.rank_of(self, grade_name: Str) -> Rank? {
  @grades.find_where(grade => grade.name == grade_name)
}

// A misspelled field is refused, since skipping it could change a worker's pay.
pub fn read_policy(source: [u8]) -> Policy { json.decode_strict<Policy>(source) }
