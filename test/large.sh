#!/bin/sh
# Replays and forecasts a million shifts: among a thousand workers, two thousand, and all by one.
set -eu
demo=$(dirname "$0")/../demo

# Each worker has three roles. Their shifts are spread over ten years, and aren't in order.
# One's promotion has an agreed step, below the one that the policy picks for the others.
# A fourth role starts after the report's day, and has a line for each day of a fortnight.
write_workers() {
  awk -v workers="$1" -v shifts="$2" 'BEGIN {
    print "["
    for (w = 0; w < workers; w++) {
      printf "%s{\"id\": \"w%d\", \"roles\": [", (w ? "," : ""), w
      for (r = 0; r < 3; r++) {
        printf "%s{\"name\": \"r%d\", \"grade\": \"Support Worker\", ", (r ? "," : ""), r
        printf "\"starts\": \"2015-01-01\", "
        printf "\"promotions\": [{\"grade\": \"Team Leader\", \"date\": \"2020-01-01\""
        printf "%s}]}", (r ? "" : ", \"step\": 1")
      }
      printf ", {\"name\": \"new\", \"grade\": \"Team Leader\", \"starts\": \"2025-02-01\"}"
      print "], \"roster\": ["
      for (d = 1; d <= 14; d++) {
        printf "%s{\"role\": \"new\", \"from\": \"2015-01-%02d\", ", (d > 1 ? "," : ""), d
        print "\"every\": 14, \"minutes\": 10}"
      }
      print "], \"shifts\": ["
      for (s = 0; s < shifts; s++) {
        printf "%s{\"id\": \"s%d\", \"role\": \"r%d\", \"minutes\": 456, ", (s ? "," : ""), s, s % 3
        printf "\"date\": \"%d-%02d-%02d\"}\n", 2015 + s % 10, 1 + int(s / 10) % 12, 1 + s % 28
      }
      print "]}"
    }
    print "]"
  }' > workers.json
}

for workers in 1000 2000 1; do
  write_workers "$workers" $((1000000 / workers))
  start=$(date +%s)
  "$PROGRAM" "$demo/policy.json" workers.json --on 2025-01-01 > report
  echo "a million shifts by $workers took $(($(date +%s) - start)) s"
  [ "$(grep -c ': Team Leader step 3 at 38.40$' report)" = $((workers * 3)) ]
  [ "$(grep -c 'Team Leader step 1  *34.80  promotion$' report)" = "$workers" ]

  # A year brings the new role's start and one raise, and the longest forecast brings both raises.
  for until_and_steps in 2026-01-01:2 2035-01-09:3; do
    until=${until_and_steps%:*}
    start=$(date +%s)
    "$PROGRAM" "$demo/policy.json" workers.json --on 2025-01-01 --until "$until" > forecast
    echo "their forecast until $until took $(($(date +%s) - start)) s"
    [ "$(wc -l < forecast)" -eq $((workers * ${until_and_steps#*:})) ]
    [ "$(grep -c '^2025-08-01 .* the new roster on 2025-07-30, 0h 10m carried' forecast)" = "$workers" ]
  done

  # Nobody has the qualification for step 3, so each promotion cuts that raise off.
  "$PROGRAM" "$demo/policy.json" workers.json --on 2016-01-01 --until 2026-01-01 > forecast
  [ "$(grep -c 'needs Certificate IV. The role is promoted on 2020-01-01.$' forecast)" = $((workers * 3)) ]
done
