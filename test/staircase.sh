#!/bin/sh
# Settles a load that's slow to balance: 1,000 head with no tag read, in which each carcass rules
# out just one more animal than the last.
set -e

awk 'BEGIN {
  printf "{\"animals\": ["
  for (i = 0; i < 1000; i++) {
    printf "%s{\"tag\": \"T%d\", \"farm\": \"F%d\", \"sex\": \"steer\", \"live_weight\": %.1f}",
      (i ? "," : ""), i, i % 5, 600 + i / 10
  }
  printf "], \"carcasses\": ["
  for (i = 0; i < 1000; i++) {
    printf "%s{\"id\": \"%d\", \"weight\": %.2f, \"grade\": \"R\"}", (i ? "," : ""), i, 359.93 + 0.06 * i
  }
  printf "], \"grid\": [{\"grade\": \"R\", \"price\": 5}], \"freight\": 0,"
  printf "\"dressing\": {\"lowest\": 50, \"highest\": 60}}"
}' > load.json

"$PROGRAM" load.json > out

# Each farm's shares come to its 200 head, though the printed percentages are rounded.
awk '
  /^== F/ { farm = $2 }
  $5 ~ /%$/ { percent[farm] += $5 }
  END {
    for (farm in percent) if (percent[farm] > 19995 && percent[farm] < 20005) right++
    exit right != 5
  }' out
