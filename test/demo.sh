#!/bin/sh
# Runs the built program on the demo, which has the examples in README.md.
set -eu
demo=$(dirname "$0")/../demo

"$PROGRAM" "$demo/policy.json" "$demo/workers.json" --on 2025-08-31 > report
diff "$demo/report.txt" report

"$PROGRAM" "$demo/policy.json" "$demo/workers.json" --on 2025-08-31 --json > report.json
grep -qF '"kind": "shift"' report.json
grep -qF '"kind": "prior_service"' report.json

"$PROGRAM" "$demo/policy.json" "$demo/workers.json" --on 2025-08-31 --until 2026-02-28 > forecast
diff "$demo/forecast.txt" forecast

# README.md shows every line of both.
if grep -hvxFf "$demo/../README.md" report forecast; then exit 1; fi

# A report that can't be written is a failure.
if [ -c /dev/full ]; then
  code=0
  "$PROGRAM" "$demo/policy.json" "$demo/workers.json" --on 2025-08-31 > /dev/full 2> error || code=$?
  [ "$code" = 3 ]
fi
