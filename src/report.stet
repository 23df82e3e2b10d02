// Writes the status of workers' roles, or a forecast, for people or for programs.

import json { Json }
import printf
import time
import unicode
import ./pay/forecast { Forecast }
import ./pay/policy { Rate, Step }
import ./pay/status { Cutoff, NextStep, PayStep, RoleStatus }

pub data WorkerStatus { worker: Text, roles: List<RoleStatus> }

WorkerStatus is Json

pub fn as_json(workers: [WorkerStatus]) -> Text { json.pretty(json.encode(workers)) + "\n" }

pub fn as_text(workers: [WorkerStatus], on: time.Date) -> Text {
  var sections = List<Text>()
  for worker in workers {
    if worker.roles.is_empty() { sections.push(line("{worker.worker}: no role has started")) }
    for role in worker.roles { sections.push(role_section(worker.worker, role, on)) }
  }

  sections.join("\n")
}

pub fn forecast_as_json(forecast: Forecast) -> Text { json.pretty(json.encode(forecast)) + "\n" }

pub fn forecast_as_text(forecast: Forecast, until: time.Date) -> Text {
  var text = ""
  if forecast.expected.is_empty() { text.add(line("No step is expected by {until}.")) }
  for step in forecast.expected {
    pay = step.pay
    heading = role_on_step(step.worker, step.role, pay.grade, pay.step, pay.rate)
    text.add(line("{pay.from}  {heading}, {describe_reason(pay)}"))
  }

  for held in forecast.held_back {
    heading = role_on_step(held.worker, held.role, held.grade, held.next.step, held.next.rate)
    ending = if held.cutoff is some(cutoff) { " The role {describe_cutoff(cutoff)}." } else { "" }
    text.add(line("Held back: {heading} {describe_need(held.next)}.{ending}"))
  }

  text
}

fn role_on_step(worker: Str, role: Str, grade: Str, step: Step, rate: Rate) -> Text {
  "{worker}, {role}: {grade} step {step} at {money(rate)}"
}

fn role_section(worker: Str, role: RoleStatus, on: time.Date) -> Text {
  pay = role.current
  var section = line(role_on_step(worker, role.role, pay.grade, pay.step, pay.rate))
  for row in unicode.format_table(role.history.map(history_row), []).lines() {
    section.add(line("  {row}"))
  }

  last_line = if role.ended is some(last_day) {
    "The role ended on {last_day}."
  } else if role.next is some(next) {
    describe_next(next, on)
  } else {
    "This is the top of the grade."
  }

  section + line("  {last_line}")
}

fn history_row(pay: PayStep) -> List<Text> {
  ["{pay.from}", "{pay.grade} step {pay.step}", money(pay.rate), describe_reason(pay)]
}

fn describe_reason(pay: PayStep) -> Text {
  var why: Text = pay.reason.name
  match pay.earned_by {
    some(:shift(shift)) => why.add(", earned by shift {shift.id} on {shift.date}")
    some(:roster(shift)) => why.add(", earned by the {shift.role} roster on {shift.date}")
    some(:prior_service) => why.add(", earned by prior service")
    none => {}
  }

  if pay.withheld is some(withheld) {
    why.add(", step {withheld.step} withheld for lack of {withheld.qualification}")
  }

  if pay.carried_minutes > 0 { why.add(", {hours(pay.carried_minutes)} carried forward") }
  if pay.dropped_minutes > 0 { why.add(", {hours(pay.dropped_minutes)} not carried") }
  why
}

fn describe_next(next: NextStep, on: time.Date) -> Text {
  step = "Step {next.step} at {money(next.rate)}"
  if next.due is some(due) { return "{step} is due on {due}." }
  if next.ruled_out_by is some(cutoff) {
    return "{step} won't come: the role {describe_cutoff(cutoff)}."
  }

  wait = match next.wait_ends {
    some(end) if end <= on => "Its wait is over."
    some(end) => "Its wait ends on {end}."
    none => "Its wait has no end date."
  }

  "{step} {describe_need(next)}. {wait}"
}

fn describe_cutoff(cutoff: Cutoff) -> Text {
  match cutoff.kind {
    :role_end => "ends on {cutoff.date}"
    :promotion => "is promoted on {cutoff.date}"
  }
}

fn describe_need(next: NextStep) -> Text {
  var needs = List<Text>()
  if next.minutes_needed > 0 { needs.push("{hours(next.minutes_needed)} more") }
  if next.missing_qualification is some(name) { needs.push(name) }
  if needs.is_empty() { "needs no more hours" } else { "needs " + needs.join(", and ") }
}

// Names come from the input, so they mustn't be able to forge a line or drive the terminal.
fn line(text: Str) -> Text { printf.replace_control_chars(text) + "\n" }

fn hours(minutes: Size) -> Text { "{minutes / 60}h {(minutes % 60).zero_pad(2)}m" }

// Shows two places, or as many as the rate has.
fn money(rate: Rate) -> Text { rate.text().trim_suffix("0").trim_suffix("0") }
