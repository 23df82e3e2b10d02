// paysteps POLICY WORKERS --on DATE [--json]

import cli
import io
import system
import time
import ./pay/policy { Policy }
import ./pay/records { Worker }
import ./pay/replay { replay }
import ./report { WorkerStatus }

// Reports each role's pay step, the shift that earned it and the hours still needed.
data Options {
  policy: cli.File,   // the pay grades and progression rules, in JSON
  workers: cli.File,  // the workers' roles, shifts, qualifications and leave, in JSON
  on: time.Date,      // the day to report on, such as 2026-06-30
  json: Bool,         // print JSON
}

Options is cli.Cli { policy as "POLICY", workers as "WORKERS", on as "--on DATE" }

// Why a run failed. The details have already been logged.
table Failure | exit_code: u8 {
  refused     | 1
  unreadable  | 2
  output_lost | 3
}

fn read(file: cli.File) -> List<u8> {
  io.read(file.path()) catch e {
    Log.line("paysteps: {e}")
    fail Failure.unreadable
  }
}

fn refuse(subject: Str, reason: Str) {
  Log.line("paysteps: {subject}: {system.unquoted_line(reason)}")
}

// Logs every worker who is refused, so that they can all be corrected before the next run.
fn replay_all(rules: Policy, workers: [Worker], on: time.Date) -> List<WorkerStatus> {
  var statuses = List<WorkerStatus>(), ids = Set<Text>()
  for worker in workers {
    // Two records for one person would split their hours.
    if ids.has(worker.id) {
      refuse(worker.id, "two workers have this id")
      continue
    }

    ids.add(worker.id)
    roles = replay(rules, worker, on) catch problem {
      refuse(worker.id, "{problem}")
      continue
    }

    statuses.push(WorkerStatus { worker: worker.id, roles })
  }

  if statuses.size < workers.size { fail Failure.refused }
  statuses
}

fn run(options: Options) {
  policy_json = read(options.policy)
  rules = policy.read_policy(policy_json) catch e {
    refuse(options.policy.text(), "{e}")
    fail Failure.refused
  }

  workers_json = read(options.workers)
  workers = records.read_workers(workers_json) catch e {
    refuse(options.workers.text(), "{e}")
    fail Failure.refused
  }

  statuses = replay_all(rules, workers, options.on)
  output = if options.json {
    report.as_json(statuses)
  } else {
    report.as_text(statuses, options.on)
  }

  io.with_stdout(add => add(output)) catch e {
    Log.line("paysteps: the output is incomplete: {e}")
    fail Failure.output_lost
  }
}

fn main() -> u8 {
  options = cli.read<Options>("paysteps") catch e { return cli.report(e) }
  run(options) catch failure { return failure.exit_code }
  0
}
