// Why a worker's records can be refused, and the words for each reason.

import time

// Longer work is entered as several shifts.
pub const max_shift_minutes = 1440

pub type Problem =
  | stray_space(name: Text)
  | repeated_id
  | repeated_role(role: Text)
  | repeated_shift(shift_id: Text)
  | unknown_role(role: Text)
  | unknown_grade(grade: Text)
  | unknown_step(role: Text, step: Int)
  | ends_before_start(role: Text)
  | impossible_service(role: Text)
  | uncountable_service(role: Text)
  | misdated_promotion(role: Text, date: time.Date)
  | not_a_promotion(role: Text, grade: Text)
  | unknown_agreed_step(role: Text, date: time.Date, step: Int)
  | shift_outside_role(shift_id: Text, role: Text)
  | shift_too_long(shift_id: Text)
  | negative_shift(shift_id: Text)
  | backward_leave(from: time.Date)
  | bad_roster_line(number: Int, fault: LineFault)  // the first line is number 1

pub Problem is Shown {
  fn text(self) -> Text {
    match self {
      :stray_space(name) => "\"{name}\" begins or ends with white space"
      :repeated_id => "two workers have this id"
      :repeated_role(role) => "two roles are named \"{role}\""
      :repeated_shift(id) => "two shifts have the id \"{id}\""
      :unknown_role(role) => "no role is named \"{role}\""
      :unknown_grade(grade) => "the policy has no grade named \"{grade}\""
      :unknown_step(role, step) => "role \"{role}\" starts on step {step}, which its grade lacks"
      :ends_before_start(role) => "role \"{role}\" ends before it starts"
      :impossible_service(role) => "the prior service of role \"{role}\" begins before the year 0"
      :uncountable_service(role) =>
        "the prior service of role \"{role}\" must have 0 to {u32.max_value()} months and minutes"
      :misdated_promotion(role, date) =>
        "the promotion on {date} needs a day of its own in role \"{role}\", after its first"
      :not_a_promotion(role, grade) => "role \"{role}\" is already at or above grade \"{grade}\""
      :unknown_agreed_step(role, date, step) =>
        "the promotion on {date} in role \"{role}\" is to step {step}, which its grade lacks"
      :shift_outside_role(id, role) => "shift \"{id}\" is outside the dates of role \"{role}\""
      :shift_too_long(id) | :negative_shift(id) =>
        "shift \"{id}\": \"minutes\" must be 0 to {max_shift_minutes}"
      :backward_leave(from) => "the leave from {from} ends before it starts"
      :bad_roster_line(number, fault) => "roster line {number}: {fault}"
    }
  }
}

pub type LineFault =
  | unknown_role(role: Text)
  | unknown_grade(grade: Text)
  | impossible_minutes
  | impossible_interval
  | ends_before_start

pub LineFault is Shown {
  fn text(self) -> Text {
    match self {
      :unknown_role(role) => Problem.unknown_role(role).text()
      :unknown_grade(grade) => Problem.unknown_grade(grade).text()
      :impossible_minutes => "\"minutes\" must be 0 to {max_shift_minutes}"
      :impossible_interval => "\"every\" must be at least 1"
      :ends_before_start => "\"to\" is before \"from\""
    }
  }
}
