// paysteps POLICY WORKERS --on DATE [--until DATE] [--json]

import cli
import io
import json
import system
import time
import ./pay/forecast { combine, forecast, is_in_range }
import ./pay/policy { Policy }
import ./pay/records { Worker, add_new_id, have_distinct_ids }
import ./pay/replay { replay }
import ./report { WorkerStatus }

// Reports each role's pay step, the shift that earned it and the hours still needed.
data Options {
  policy: cli.File,   // the pay grades and progression rules, in JSON
  workers: cli.File,  // the workers' roles, shifts, qualifications, leave and rosters, in JSON
  on: time.Date,      // the day to report on, such as 2026-06-30
  until: time.Date?,  // forecast the steps up to this day, in place of the report
  json: Bool,         // print JSON
}
  where until is not some(last_day) or is_in_range(on, last_day),
    "--until must be 1 to 3,660 days after --on"

Options is cli.Cli {
  policy as "POLICY", workers as "WORKERS", on as "--on DATE", until as "--until DATE"
}

// Why a run failed. The details have already been logged.
table Failure | exit_code: u8 {
  refused     | 1
  unreadable  | 2
  output_lost | 3
}

fn read(file: cli.File) -> List<u8> {
  io.read(file.path()) catch e {
    Log.line("paysteps: {e}")
    fail Failure.unreadable
  }
}

fn refuse(subject: Str, reason: Str) {
  Log.line("paysteps: {subject}: {system.unquoted_line(reason)}")
}

// Logs every worker who is refused, so that they can all be corrected before the next run.
fn for_each_worker<T: Owned, E: Shown>(
  workers: [Worker],
  work_out: fn(Worker) -> T fails E,
) -> List<T> {
  // Nobody's hours are split between two records.
  claim if succeeds { have_distinct_ids(workers) }

  var answers = List<T>(), ids = Set<Text>()
  for at, worker in workers {
    invariant answers.size <= at and every earlier in workers[..at] { ids.has(earlier.id) }
    invariant if answers.size == at { have_distinct_ids(workers[..at]) }

    answer = {
      add_new_id(edit ids, worker.id)
      work_out(worker)
    } catch problem {
      refuse(worker.id, "{problem}")
      continue
    }

    answers.push(answer)
  }

  if answers.size < workers.size { fail Failure.refused }
  answers
}

fn write_report(rules: Policy, workers: [Worker], options: Options) -> Text {
  statuses = for_each_worker(workers, worker => {
    WorkerStatus { worker: worker.id, roles: replay(rules, worker, options.on) }
  })

  if options.json { report.as_json(statuses) } else { report.as_text(statuses, options.on) }
}

fn write_forecast(rules: Policy, workers: [Worker], options: Options, until: time.Date) -> Text {
  all = combine(for_each_worker(workers, worker => forecast(rules, worker, options.on, until)))
  if options.json { report.forecast_as_json(all) } else { report.forecast_as_text(all, until) }
}

fn run(options: Options) {
  policy_json = read(options.policy)
  rules = policy.read_policy(policy_json) catch e {
    refuse(options.policy.text(), "{e}")
    fail Failure.refused
  }

  // `read_workers` would stop at the first worker that it refuses, and hide the others.
  workers_json = read(options.workers)
  workers = json.decode_strict<List<Worker>>(workers_json) catch e {
    refuse(options.workers.text(), "{e}")
    fail Failure.refused
  }

  output = if options.until is some(until) {
    write_forecast(rules, workers, options, until)
  } else {
    write_report(rules, workers, options)
  }

  io.with_stdout(add => add(output)) catch e {
    Log.line("paysteps: the output is incomplete: {e}")
    fail Failure.output_lost
  }
}

fn main() -> u8 {
  options = cli.read<Options>("paysteps") catch e { return cli.report(e) }
  run(options) catch failure { return failure.exit_code }
  0
}
