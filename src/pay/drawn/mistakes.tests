// Makes a mistake in each field of drawn files in turn. The fields are found in the JSON, so one
// that's added later is tried too.

import json
import time
import ../fixtures { refusal }
import ../forecast { forecast }
import ../policy { HigherDutiesRule, read_policy }
import ../records { Worker, read_workers }
import ../replay { replay }
import ./generators { ForecastCase, random_forecast_case }

data Misspaced { name: Text, file: Text }

// Returns a copy of the file for each name or id in it, with a space before or after that one.
fn with_stray_spaces(file: Str, seed: u64) -> List<Misspaced> {
  spaces = [" ", "\t", "\n", "\u{A0}", "\u{2007}", "\u{202F}", "\u{3000}", "\u{200B}", "\u{FEFF}"]
  parts = file.split('"').map(part => Text(part))
  var copies = List<Misspaced>()
  for at in 1..parts.size by 2 {
    text = parts[at]
    is_rule = HigherDutiesRule.from_name(text) is not none or text == "counts" or text == "pauses"
    if not parts[at - 1].ends_with(":") or is_rule or time.Date.read(text) is not none { continue }

    turn = Int(seed % 1000) + copies.size
    space = spaces[turn % spaces.size]
    name = if turn % 2 == 0 { "{text}{space}" } else { "{space}{text}" }
    misspaced = parts[..at].join("\"") + json.quote(name) + parts[at + 1..].join("\"")
    copies.push(Misspaced { name, file: misspaced })
  }

  copies
}

test "a stray space anywhere in a policy is refused" (seed: u64) {
  rules = random_forecast_case(seed).rules
  expect read_policy(json.encode(rules)) == rules

  copies = with_stray_spaces(json.encode(rules), seed)
  expect copies.size >= rules.grades.size
  for misspaced in copies {
    expect refusal(() => read_policy(misspaced.file)).ends_with("begin or end with white space")
  }
}

test "a stray space anywhere in a worker is refused, whether it's read or built" (seed: u64) {
  ForecastCase { rules, worker, on, until } = random_forecast_case(seed)
  expect read_workers(json.encode([worker])) == [worker]

  copies = with_stray_spaces(json.encode(worker), seed)
  expect copies.size > 2 * (worker.roles.size + worker.shifts.size)
  for misspaced in copies {
    built = json.decode<Worker>(misspaced.file)
    reason = "\"{misspaced.name}\" begins or ends with white space"
    expect refusal(() => read_workers("[{misspaced.file}]")) == "{built.id}: {reason}"
    expect refusal(() => replay(rules, built, on)) == reason
    expect refusal(() => forecast(rules, built, on, until)) == reason
  }
}

// Returns a copy of the file for each number in it, with `wrong` in its place. A roster's `every`
// has no upper limit, so it's only made negative.
fn with_wrong_numbers(file: Str, wrong: Int) -> List<Text> {
  parts = file.split(':').map(part => Text(part))
  var copies = List<Text>()
  for at in 1..parts.size {
    rest = parts[at].trim_start_chars(ascii_set("0123456789"))
    if rest == parts[at] or (wrong > 0 and parts[at - 1].ends_with(`"every"`)) { continue }
    copies.push((parts[..at] + ["{wrong}{rest}"] + parts[at + 1..]).join(":"))
  }

  copies
}

// A file that can't be read names nobody, and hides every other worker's mistakes.
test "a number out of range is refused with its own worker, and not as a bad file" (seed: u64) {
  ForecastCase { rules, worker, on, until } = random_forecast_case(seed)
  wrong = [-1, -456, 5_000_000_000, Int.min_value(), Int.max_value()][Int(seed % 5)]
  copies = with_wrong_numbers(json.encode([worker]), wrong)
  expect copies.size >= worker.roles.size + worker.shifts.size + worker.roster.size
  for file in copies {
    expect refusal(() => read_workers(file)) == "accepted"
    mistaken = read_workers(file)[0]
    reason = refusal(() => replay(rules, mistaken, on))
    expect reason != "accepted" and refusal(() => forecast(rules, mistaken, on, until)) == reason
  }
}
