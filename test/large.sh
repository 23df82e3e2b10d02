#!/bin/sh
# Replays a million shifts: first among a thousand workers, and then all by one.
set -eu
demo=$(dirname "$0")/../demo

# Each worker has three roles. Their shifts are spread over ten years, and aren't in order.
write_workers() {
  awk -v workers="$1" -v shifts="$2" 'BEGIN {
    print "["
    for (w = 0; w < workers; w++) {
      printf "%s{\"id\": \"w%d\", \"roles\": [", (w ? "," : ""), w
      for (r = 0; r < 3; r++) {
        printf "%s{\"name\": \"r%d\", \"grade\": \"Support Worker\", ", (r ? "," : ""), r
        printf "\"starts\": \"2015-01-01\", "
        printf "\"promotions\": [{\"grade\": \"Team Leader\", \"date\": \"2020-01-01\"}]}"
      }
      print "], \"shifts\": ["
      for (s = 0; s < shifts; s++) {
        printf "%s{\"id\": \"s%d\", \"role\": \"r%d\", \"minutes\": 456, ", (s ? "," : ""), s, s % 3
        printf "\"date\": \"%d-%02d-%02d\"}\n", 2015 + s % 10, 1 + int(s / 10) % 12, 1 + s % 28
      }
      print "]}"
    }
    print "]"
  }' > workers.json
}

for workers in 1000 1; do
  write_workers "$workers" $((1000000 / workers))
  start=$(date +%s)
  "$PROGRAM" "$demo/policy.json" workers.json --on 2025-01-01 > report
  echo "a million shifts by $workers took $(($(date +%s) - start)) s"
  [ "$(grep -c ': Team Leader step 3 at 38.40$' report)" = $((workers * 3)) ]
done
